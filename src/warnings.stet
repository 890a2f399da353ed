// Turns the search's findings into warnings.
//
// A helper's search is shared, so it finds a problem once, however many callers run into it. If
// fifty callers each finish a request twice through one helper, that's fifty bugs. So each kind of
// problem is passed up from a helper to every call that lent it a handle.
import ./bytecode { Location }
import ./holders { Holders }
import ./search { Analysis, Finding, History, Link, NodeId, Problem, SearchId, Value }

part lenders

// `trail` is a position in `Warnings.trails`, from which the warning's path can be rebuilt.
pub data Warning { problem: Problem, at: Location, history: History, trail: Size }

// Warnings are reported in this order.
pub fn Warning.rank(self) -> (u32, u32, u32, u32) {
  (@at.function, @at.pc, @history.origin.function, @history.origin.pc)
}

// The step at which a problem was found, or a call on the way down to it. `inner` is the next one
// down, and `depth` is how many there are below.
pub data Trail { link: Link, inner: Size? = none, depth: Size = 0 }

pub data Warnings { all: List<Warning>, trails: List<Trail> }

// Why a warning is in the report. Among those of the same rank, this comes first in their order.
type Reason = owners_step | offending_instruction | lenders_call

// A warning on its way up. It started at a `finding`, and has been passed up by some `calls`, the
// last of them from `callee`.
data Candidate {
  warning: Warning,
  finding: Size,
  calls: Size = 0,
  callee: SearchId? = none,
  reason: Reason = :owners_step,
}

spec fn has_warning(all: [Warning], at: Location, problem: Problem) -> Bool {
  any warning in all { warning.at == at and warning.problem == problem }
}

spec fn has_candidate(all: [Candidate], at: Location, problem: Problem) -> Bool {
  any candidate in all {
    candidate.warning.at == at and candidate.warning.problem == problem
  }
}

// Whether the finding at some position has a candidate at its place.
spec fn is_chosen(all: [Candidate], analysis: Analysis, position: Int) -> Bool {
  analysis.findings.get(position) is some(finding)
    and has_candidate(all, finding.at, finding.problem)
}

// A trail skips the calls that are too far up to be among its path's last `max_steps` steps.
pub fn collect(analysis: Analysis, max_steps: Size) -> Warnings {
  // Removing repeats never hides a problem: each one that was found has a warning at its place.
  claim every finding in analysis.findings { has_warning(result.all, finding.at, finding.problem) }

  var kinds = Map<Problem, List<Size>>()
  for index, finding in analysis.findings {
    invariant every done in 0..index {
      kinds.get(analysis.findings[done].problem)?.has(done) == true
    }

    kinds.get_or_insert(finding.problem, []).push(index)
  }

  // The budget has paid for each call once, so only one kind of problem is on its way up at a time.
  var trails = List<Trail>(), chosen = List<Candidate>()
  for _, findings in kinds {
    invariant every problem, done in kinds {
      _rest.has(problem) or every finding in done { is_chosen(chosen, analysis, finding) }
    }

    chosen.append(choose(analysis, findings, max_steps, edit trails))
  }

  prove every finding in 0..analysis.findings.size { is_chosen(chosen, analysis, finding) }
  chosen.sort_by(
    candidate => (
      candidate.warning.rank(),
      Int(candidate.reason),
      candidate.calls,
      candidate.finding,
    )
  )
  Warnings { all: chosen.map(candidate => candidate.warning), trails }
}

// Returns the candidates for one kind of problem, without repeats, and adds their trails to `kept`.
fn choose(
  analysis: Analysis,
  findings: [Size],
  max_steps: Size,
  edit kept: List<Trail>,
) -> List<Candidate> {
  claim every finding in findings { is_chosen(result, analysis, finding) }

  var ascent = Ascent { analysis, max_steps }
  ascent.pass_up(findings)
  var chosen = ascent.owned.values()
  ascent.add_others(findings, edit chosen)
  chosen.append(ascent.missing_lenders(chosen))
  ascent.move_trails(edit chosen, edit kept)
  chosen
}

// A handle's origin, a place in its owner, and an offending instruction.
data Cause { origin: Location, place: Location, at: Location }

// One kind of problem, on its way up.
type Ascent {
  analysis: read Analysis,
  max_steps: Size,
  trails: List<Trail> = [],
  // The first in each search that has been lent a value.
  borrowed: Map<SearchId, Candidate> = Map(),
  owned: Map<Cause, Candidate> = Map(),
  // Owners' facts that differ only in what's known count as one, with the first one's cause.
  causes: Map<(Location, Holders, Value), Cause> = Map(),
}

// Passes the findings to each call of a search that has one, and so on up to the owners.
fn Ascent.pass_up(edit self, findings: [Size]) {
  for finding in findings { @offer(@start(finding)) }

  analysis = @analysis
  var next = 0
  while next < @borrowed.size {
    for caller in analysis.searches[@borrowed.key_at(next)].callers { @offer(@raise(next, caller)) }
    next += 1
  }
}

// Makes a candidate at the step where its problem was found.
fn Ascent.start(edit self, finding: Size) -> Candidate {
  Finding { problem, at, link, history } = @analysis.findings[finding]
  @trails.push(Trail { link })
  Candidate { warning: Warning { problem, at, history, trail: @trails.size - 1 }, finding }
}

// Makes one at a call of the search that's at some position in `borrowed`.
inline fn Ascent.raise(edit self, position: Size, caller: NodeId) -> Candidate {
  analysis = @analysis
  callee = @borrowed.key_at(position)
  Candidate { warning, finding, calls, .. } = @borrowed.value_at(position)
  var history = analysis.arrival(caller).history
  value = analysis.fact(analysis.findings[finding].link.node).value
  if value != analysis.searches[callee].context.value { history.since = warning.history.since }

  trail = @trails[warning.trail]
  link = Link { node: caller, way: :enter }
  @trails.push(
    if trail.depth < @max_steps {
      Trail { link, inner: warning.trail, depth: trail.depth + 1 }
    } else {
      Trail { ..trail, link }
    }
  )

  raised = Warning { ..warning, history, trail: @trails.size - 1 }
  Candidate { warning: raised, finding, calls: calls + 1, callee }
}

// The fact that a candidate has been passed up to.
fn Ascent.node(self, candidate: Candidate) -> NodeId { @trails[candidate.warning.trail].link.node }

// Takes a candidate whose trail is the last one, unless it's a repeat.
fn Ascent.offer(edit self, candidate: Candidate) {
  node = @node(candidate)
  kept = if @analysis.searches[node.search].is_borrowing() {
    @borrowed.get_or_insert(node.search, candidate).warning.trail
  } else {
    @offer_to_owner(node, candidate).warning.trail
  }

  if kept != candidate.warning.trail { _ = @trails.pop() }
}

// Returns the candidate that's kept for its cause. That's the first, except that a path to one of
// an export's own handles starts at that export if it can, whoever else calls it.
fn Ascent.offer_to_owner(edit self, node: NodeId, candidate: Candidate) -> Candidate {
  analysis = @analysis
  Warning { at, history, .. } = candidate.warning
  cause = Cause { origin: history.origin, place: analysis.location(node), at }
  if not analysis.subject.follows_flags() { return @owned.get_or_insert(cause, candidate) }

  fact = analysis.fact(node)
  common = @causes.get_or_insert((cause.place, fact.holders, fact.value), cause)
  edit kept = @owned.get_or_insert(common, candidate)
  rival = @trails[kept.warning.trail].link.node
  if common == cause and is_hosts(analysis, node) and not is_hosts(analysis, rival) {
    kept = candidate
  }

  kept
}

fn is_hosts(analysis: Analysis, node: NodeId) -> Bool {
  analysis.subject.is_called_by_host(analysis.searches[node.search].context.variant)
}

// Only one instruction is passed up from each search, so this adds a helper's others, once each.
fn Ascent.add_others(edit self, findings: [Size], edit chosen: List<Candidate>) {
  claim every finding in findings { is_chosen(chosen, old @analysis, finding) }

  var covered = Set<(Location, Problem)>()
  for candidate in chosen {
    invariant every place in covered { has_candidate(chosen, place.0, place.1) }

    covered.add((candidate.warning.at, candidate.warning.problem))
  }

  for finding in findings {
    invariant every place in covered { has_candidate(chosen, place.0, place.1) }

    Finding { at, problem, .. } = @analysis.findings[finding]
    if covered.add((at, problem)) {
      chosen.push(Candidate { ..@start(finding), reason: :offending_instruction })
    }
  }
}

// Moves just the trails that the chosen candidates need to `kept`.
fn Ascent.move_trails(self, edit chosen: List<Candidate>, edit kept: List<Trail>) {
  claim every candidate in old chosen {
    has_candidate(chosen, candidate.warning.at, candidate.warning.problem)
  }

  var is_needed = List.filled(@trails.size, false)
  for candidate in chosen { is_needed[candidate.warning.trail] = true }
  for index, trail in reverse @trails {
    if is_needed[index] and trail.inner is some(inner) { is_needed[inner] = true }
  }

  var places = List<Size>()
  for index, trail in @trails {
    places.push(kept.size)
    if is_needed[index] {
      kept.push(Trail { ..trail, inner: trail.inner.map(at => places[at]) })
    }
  }

  for edit candidate in chosen { candidate.warning.trail = places[candidate.warning.trail] }
}

pub type Verdict = passed | violated | unchecked

pub fn verdict(warnings: [Warning]) -> Verdict {
  // A module with any warning doesn't pass, even if all that's wrong is an unchecked handle.
  claim (result == :passed) == warnings.is_empty()
  claim (result == :violated) == any warning in warnings { warning.problem is not :unchecked(_) }

  if warnings.is_empty() { return :passed }
  if warnings.all(warning => warning.problem is :unchecked(_)) { :unchecked } else { :violated }
}
