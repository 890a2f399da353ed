// Turns the search's findings into warnings.
//
// A helper's search is shared, so it finds a problem once, however many callers run into it. If
// fifty callers each finish a request twice through one helper, that's fifty bugs. So each kind of
// problem is passed up from a helper to every call that lent it a handle.
import ./bytecode { Location }
import ./holders { Holders }
import ./search { Analysis, Finding, History, Link, NodeId, Problem, SearchId, Value }

part lenders

// `trail` is a position in `Warnings.trails`, from which the warning's path can be rebuilt.
pub data Warning { problem: Problem, at: Location, history: History, trail: Size }

// Warnings are reported in this order.
pub fn Warning.rank(self) -> (u32, u32, u32, u32) {
  (@at.function, @at.pc, @history.origin.function, @history.origin.pc)
}

// The step at which a problem was found, or a call on the way down to it. `inner` is the next one
// down, and `depth` is how many there are below.
pub data Trail { link: Link, inner: Size? = none, depth: Size = 0 }

// If `has_more`, there were too many for one report, and `all` has just some of them.
pub data Warnings { all: List<Warning>, trails: List<Trail>, has_more: Bool }

// The most warnings that a report holds.
pub const default_limit = 100_000
pub type Limit = Size where 1 <= it <= default_limit

// Why a warning is in the report. Among those of the same rank, this comes first in their order.
type Reason = owners_step | offending_instruction | lenders_call

// A warning on its way up. It started at a `finding`, and has been passed up by some `calls`, the
// last of them from `callee`.
data Candidate {
  at: Location,
  history: History,
  trail: Size,
  finding: Size,
  calls: Size = 0,
  callee: SearchId? = none,
  reason: Reason = :owners_step,
}

// A warning, and where it goes among those of the same rank.
data Choice { warning: Warning, order: (Int, Size, Size) }

spec fn has_warning(all: [Warning], at: Location, problem: Problem) -> Bool {
  any warning in all { warning.at == at and warning.problem == problem }
}

// Whether each of the findings at these positions has a warning of this problem at its place.
spec fn are_chosen(all: [Choice], analysis: Analysis, findings: [Size], problem: Problem) -> Bool {
  every finding in findings {
    any choice in all {
      choice.warning.at == analysis.findings.get(finding)?.at and choice.warning.problem == problem
    }
  }
}

// A trail skips the calls that are too far up to be among its path's last `max_steps` steps.
pub fn collect(analysis: Analysis, max_steps: Size, limit: Limit = default_limit) -> Warnings {
  // Each problem that was found has a warning at its place, or else the report is full and says so.
  claim result.all.size <= limit
    and if result.has_more {
      result.all.size == limit
    } else {
      every finding in analysis.findings { has_warning(result.all, finding.at, finding.problem) }
    }

  // Leaving some out never hides that there's a violation.
  claim if analysis.findings.any(finding => finding.problem is not :unchecked(_)) {
    result.all.any(warning => warning.problem is not :unchecked(_))
  }

  var kinds = Map<Problem, List<Size>>()
  for index, finding in analysis.findings {
    invariant every done in 0..index {
      kinds.get(analysis.findings[done].problem)?.has(done) == true
    }

    kinds.get_or_insert(finding.problem, []).push(index)
  }

  // The budget has paid for each call once, so only one kind of problem is on its way up at a time.
  var trails = List<Trail>(), violations = List<Choice>(), unchecked = List<Choice>()
  for problem, findings in kinds {
    invariant every choice in violations { choice.warning.problem is not :unchecked(_) }
    invariant every kind, done in kinds {
      _rest.has(kind)
        or if kind is :unchecked(_) {
          unchecked.size > limit or are_chosen(unchecked, analysis, done, kind)
        } else {
          violations.size > limit or are_chosen(violations, analysis, done, kind)
        }
    }

    edit gathered = if problem is :unchecked(_) { unchecked } else { violations }
    if gathered.size > limit { continue }
    room = limit - gathered.size
    gathered.append(choose(analysis, problem, findings, max_steps, room, edit trails))
  }

  var chosen = violations + unchecked
  has_more = chosen.size > limit
  chosen.truncate(limit)
  chosen.sort_by(choice => (choice.warning.rank(), choice.order))
  Warnings { all: chosen.map(choice => choice.warning), trails, has_more }
}

// Returns the warnings of one kind of problem, without repeats, and adds their trails to `kept`. It
// may stop short once it has more than there's `room` for.
fn choose(
  analysis: Analysis,
  problem: Problem,
  findings: [Size],
  max_steps: Size,
  room: Int,
  edit kept: List<Trail>,
) -> List<Choice> {
  claim are_chosen(result, analysis, findings, problem)
  claim every choice in result { choice.warning.problem == problem }

  var ascent = Ascent { analysis, max_steps }
  ascent.pass_up(findings, room)
  var chosen = ascent.owned.values()
  ascent.add_others(findings, edit chosen)
  chosen.append(ascent.missing_lenders(chosen))

  places = ascent.copy_trails(chosen, edit kept)
  chosen.map(candidate => {
    Candidate { at, history, trail, finding, calls, reason, .. } = candidate
    Choice {
      warning: Warning { problem, at, history, trail: places[trail] },
      order: (Int(reason), calls, finding),
    }
  })
}

// A handle's origin, a place in its owner, and an offending instruction.
data Cause { origin: Location, place: Location, at: Location }

// One kind of problem, on its way up.
type Ascent {
  analysis: read Analysis,
  max_steps: Size,
  trails: List<Trail> = [],
  // The first in each search that has been lent a value.
  borrowed: Map<SearchId, Candidate> = Map(),
  owned: Map<Cause, Candidate> = Map(),
  // Owners' facts that differ only in what's known count as one, with the first one's cause.
  causes: Map<(Location, Holders, Value), Cause> = Map(),
}

// Passes the findings to each call of a search that has one, and so on up to the owners.
fn Ascent.pass_up(edit self, findings: [Size], room: Int) {
  for finding in findings {
    if @owned.size > room { return }
    @offer(@start(finding))
  }

  analysis = @analysis
  var next = 0
  while next < @borrowed.size {
    for caller in analysis.searches[@borrowed.key_at(next)].callers {
      if @owned.size > room { return }
      @offer(@raise(next, caller))
    }

    next += 1
  }
}

// Makes a candidate at the step where its problem was found.
fn Ascent.start(edit self, finding: Size) -> Candidate {
  Finding { at, link, history, .. } = @analysis.findings[finding]
  @trails.push(Trail { link })
  Candidate { at, history, trail: @trails.size - 1, finding }
}

// Makes one at a call of the search that's at some position in `borrowed`.
inline fn Ascent.raise(edit self, position: Size, caller: NodeId) -> Candidate {
  analysis = @analysis
  callee = @borrowed.key_at(position)
  inner = @borrowed.value_at(position)
  var history = analysis.arrival(caller).history
  value = analysis.fact(analysis.findings[inner.finding].link.node).value
  if value != analysis.searches[callee].context.value { history.since = inner.history.since }

  trail = @trails[inner.trail]
  link = Link { node: caller, way: :enter }
  @trails.push(
    if trail.depth < @max_steps {
      Trail { link, inner: inner.trail, depth: trail.depth + 1 }
    } else {
      Trail { ..trail, link }
    }
  )

  Candidate { ..inner, history, trail: @trails.size - 1, calls: inner.calls + 1, callee }
}

// The fact that a candidate has been passed up to.
fn Ascent.node(self, candidate: Candidate) -> NodeId { @trails[candidate.trail].link.node }

// Takes a candidate whose trail is the last one, unless it's a repeat.
fn Ascent.offer(edit self, candidate: Candidate) {
  node = @node(candidate)
  kept = if @analysis.searches[node.search].is_borrowing() {
    @borrowed.get_or_insert(node.search, candidate).trail
  } else {
    @offer_to_owner(node, candidate).trail
  }

  if kept != candidate.trail { _ = @trails.pop() }
}

// Returns the candidate that's kept for its cause. That's the first, except that a path to one of
// an export's own handles starts at that export if it can, whoever else calls it.
fn Ascent.offer_to_owner(edit self, node: NodeId, candidate: Candidate) -> Candidate {
  analysis = @analysis
  Candidate { at, history, .. } = candidate
  cause = Cause { origin: history.origin, place: analysis.location(node), at }
  if not analysis.subject.follows_flags() { return @owned.get_or_insert(cause, candidate) }

  fact = analysis.fact(node)
  common = @causes.get_or_insert((cause.place, fact.holders, fact.value), cause)
  edit kept = @owned.get_or_insert(common, candidate)
  rival = @trails[kept.trail].link.node
  if common == cause and is_hosts(analysis, node) and not is_hosts(analysis, rival) {
    kept = candidate
  }

  kept
}

fn is_hosts(analysis: Analysis, node: NodeId) -> Bool {
  analysis.subject.is_called_by_host(analysis.searches[node.search].context.variant)
}

// Only one instruction is passed up from each search, so this adds a helper's others, once each.
fn Ascent.add_others(edit self, findings: [Size], edit chosen: List<Candidate>) {
  claim every finding in findings {
    any candidate in chosen { candidate.at == (old @analysis).findings.get(finding)?.at }
  }

  var covered = Set.of(chosen.map(candidate => candidate.at))
  for finding in findings {
    invariant every place in covered {
      any candidate in chosen { candidate.at == place }
    }

    if covered.add(@analysis.findings[finding].at) {
      chosen.push(Candidate { ..@start(finding), reason: :offending_instruction })
    }
  }
}

// Copies just the trails that some candidates need to `kept`, and returns where each one went.
fn Ascent.copy_trails(self, chosen: [Candidate], edit kept: List<Trail>) -> List<Size> {
  var is_needed = List.filled(@trails.size, false)
  for candidate in chosen { is_needed[candidate.trail] = true }
  for index, trail in reverse @trails {
    if is_needed[index] and trail.inner is some(inner) { is_needed[inner] = true }
  }

  var places = List<Size>()
  for index, trail in @trails {
    places.push(kept.size)
    if is_needed[index] {
      kept.push(Trail { ..trail, inner: trail.inner.map(at => places[at]) })
    }
  }

  places
}

pub type Verdict = passed | violated | unchecked

pub fn verdict(warnings: [Warning]) -> Verdict {
  // A module with any warning doesn't pass, even if all that's wrong is an unchecked handle.
  claim (result == :passed) == warnings.is_empty()
  claim (result == :violated) == any warning in warnings { warning.problem is not :unchecked(_) }

  if warnings.is_empty() { return :passed }
  if warnings.all(warning => warning.problem is :unchecked(_)) { :unchecked } else { :violated }
}
