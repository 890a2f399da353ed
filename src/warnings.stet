// Turns the search's findings into warnings.
//
// A helper's search is shared, so it finds a problem once, however many callers run into it. If
// fifty callers each finish a request twice through one helper, that's fifty bugs. So each kind of
// problem is passed up from a helper to every call that lent it a handle.
import ./bytecode { Location }
import ./holders { Holders }
import ./search { Analysis, Finding, History, Link, NodeId, Problem, SearchId, Value }

// `trail` is a position in `Warnings.trails`, from which the warning's path can be rebuilt.
pub data Warning { problem: Problem, at: Location, history: History, trail: Size }

// Warnings are reported in this order.
pub fn Warning.rank(self) -> (u32, u32, u32, u32) {
  (@at.function, @at.pc, @history.origin.function, @history.origin.pc)
}

// The step at which a problem was found, or a call on the way down to it. `inner` is the next one
// down, and `depth` is how many there are below.
pub data Trail { link: Link, inner: Size? = none, depth: Size = 0 }

pub data Warnings { all: List<Warning>, trails: List<Trail> }

// A warning on its way up. It started at a `finding`, and has been passed up by some `calls`.
data Candidate { warning: Warning, finding: Size, calls: Size = 0 }

spec fn has_warning(all: [Warning], at: Location, problem: Problem) -> Bool {
  any warning in all { warning.at == at and warning.problem == problem }
}

// A trail skips the calls that are too far up to be among its path's last `max_steps` steps.
pub fn collect(analysis: Analysis, max_steps: Size) -> Warnings {
  // Removing repeats never hides a problem: each one that was found has a warning at its place.
  claim every finding in analysis.findings { has_warning(result.all, finding.at, finding.problem) }

  var kinds = Map<Problem, List<Size>>()
  for index, finding in analysis.findings { kinds.get_or_insert(finding.problem, []).push(index) }

  // The budget has paid for each call once, so only one kind of problem is on its way up at a time.
  var trails = List<Trail>(), owned = List<Candidate>()
  for _, findings in kinds {
    owned.append(pass_up(analysis, findings, max_steps, edit trails))
  }

  // Among warnings of the same rank, the one that's passed up by the fewest calls comes first.
  owned.sort_by(candidate => (candidate.calls, candidate.finding))
  var all = owned.map(candidate => candidate.warning)
  add_others(analysis.findings, edit all, edit trails)
  all.sort_by(warning => warning.rank())
  Warnings { all, trails }
}

// Makes a warning at the step where its problem was found.
fn warn_of(finding: Finding, edit trails: List<Trail>) -> Warning {
  Finding { problem, at, link, history } = finding
  trails.push(Trail { link })
  Warning { problem, at, history, trail: trails.size - 1 }
}

// Passes one kind of problem to each call of a search that has it, and so on up. Returns the
// candidates that reach an owner, without repeats.
fn pass_up(
  analysis: Analysis,
  findings: [Size],
  max_steps: Size,
  edit kept: List<Trail>,
) -> List<Candidate> {
  var ascent = Ascent {}
  for finding in findings {
    warning = warn_of(analysis.findings[finding], edit ascent.trails)
    ascent.offer(analysis, Candidate { warning, finding })
  }

  var next = 0
  while next < ascent.borrowed.size {
    search = analysis.searches[ascent.borrowed.key_at(next)]
    Candidate { warning, finding, calls } = ascent.borrowed.value_at(next)
    next += 1
    trail = ascent.trails[warning.trail]
    value = analysis.fact(analysis.findings[finding].link.node).value
    for caller in search.callers {
      var history = analysis.arrival(caller).history
      if value != search.context.value { history.since = warning.history.since }
      raised = Warning { ..warning, history, trail: ascent.trails.size }
      link = Link { node: caller, way: :enter }
      ascent.trails.push(
        if trail.depth < max_steps {
          Trail { link, inner: warning.trail, depth: trail.depth + 1 }
        } else {
          Trail { ..trail, link }
        }
      )

      ascent.offer(analysis, Candidate { warning: raised, finding, calls: calls + 1 })
    }
  }

  ascent.finish(edit kept)
}

// A handle's origin, a place in its owner, and an offending instruction.
data Cause { origin: Location, place: Location, at: Location }

// One kind of problem, on its way up.
type Ascent {
  trails: List<Trail> = [],
  // The first in each search that has been lent a value.
  borrowed: Map<SearchId, Candidate> = Map(),
  owned: Map<Cause, Candidate> = Map(),
  // Owners' facts that differ only in what's known count as one, with the first one's cause.
  causes: Map<(Location, Holders, Value), Cause> = Map(),
}

// Takes a candidate whose trail is the last one, unless it's a repeat.
fn Ascent.offer(edit self, analysis: Analysis, candidate: Candidate) {
  trail = candidate.warning.trail
  node = @trails[trail].link.node
  kept = if analysis.searches[node.search].is_borrowing() {
    @borrowed.get_or_insert(node.search, candidate).warning.trail
  } else {
    @offer_to_owner(analysis, node, candidate).warning.trail
  }

  if kept != trail { _ = @trails.pop() }
}

// Returns the candidate that's kept for its cause. That's the first, except that a path to one of
// an export's own handles starts at that export if it can, whoever else calls it.
fn Ascent.offer_to_owner(
  edit self,
  analysis: Analysis,
  node: NodeId,
  candidate: Candidate,
) -> Candidate {
  Warning { at, history, .. } = candidate.warning
  cause = Cause { origin: history.origin, place: analysis.location(node), at }
  if not analysis.subject.follows_flags() { return @owned.get_or_insert(cause, candidate) }

  fact = analysis.fact(node)
  common = @causes.get_or_insert((cause.place, fact.holders, fact.value), cause)
  edit kept = @owned.get_or_insert(common, candidate)
  rival = @trails[kept.warning.trail].link.node
  if common == cause and is_hosts(analysis, node) and not is_hosts(analysis, rival) {
    kept = candidate
  }

  kept
}

fn is_hosts(analysis: Analysis, node: NodeId) -> Bool {
  analysis.subject.is_called_by_host(analysis.searches[node.search].context.variant)
}

// Returns the owners' candidates, and moves just the trails that they need to `kept`.
fn Ascent.finish(self, edit kept: List<Trail>) -> List<Candidate> {
  var owned = @owned.values(), is_needed = List.filled(@trails.size, false)
  for candidate in owned { is_needed[candidate.warning.trail] = true }
  for index, trail in reverse @trails {
    if is_needed[index] and trail.inner is some(inner) { is_needed[inner] = true }
  }

  var places = List<Size>()
  for index, trail in @trails {
    places.push(kept.size)
    if is_needed[index] {
      kept.push(Trail { ..trail, inner: trail.inner.map(at => places[at]) })
    }
  }

  for edit candidate in owned { candidate.warning.trail = places[candidate.warning.trail] }
  owned
}

// Only one instruction is passed up for each kind of problem, so this adds a helper's others, once
// each.
fn add_others(findings: [Finding], edit all: List<Warning>, edit trails: List<Trail>) {
  claim every finding in findings { has_warning(all, finding.at, finding.problem) }

  var covered = Set<(Location, Problem)>()
  for warning in all {
    invariant every place in covered { has_warning(all, place.0, place.1) }

    covered.add((warning.at, warning.problem))
  }

  for finding in findings {
    invariant every place in covered { has_warning(all, place.0, place.1) }

    if covered.add((finding.at, finding.problem)) { all.push(warn_of(finding, edit trails)) }
  }
}

pub type Verdict = passed | violated | unchecked

pub fn verdict(warnings: [Warning]) -> Verdict {
  // A module with any warning doesn't pass, even if all that's wrong is an unchecked handle.
  claim (result == :passed) == warnings.is_empty()
  claim (result == :violated) == any warning in warnings { warning.problem is not :unchecked(_) }

  if warnings.is_empty() { return :passed }
  if warnings.all(warning => warning.problem is :unchecked(_)) { :unchecked } else { :violated }
}
