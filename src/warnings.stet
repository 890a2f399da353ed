// Turns the search's findings into warnings.
//
// A helper's search is shared, so it finds a problem once, however many callers run into it. If
// fifty callers each finish a request twice through one helper, that's fifty bugs. So each kind of
// problem is passed up from a helper to every call that lent it a handle.
import ./bytecode { Location }
import ./search { Analysis, History, Link, Problem, SearchId, Value }

// `trail` is a position in `Warnings.trails`, from which the warning's path can be rebuilt.
pub data Warning { problem: Problem, at: Location, history: History, trail: Size }

// Warnings are reported in this order.
pub fn Warning.rank(self) -> (u32, u32, u32, u32) {
  (@at.function, @at.pc, @history.origin.function, @history.origin.pc)
}

// The step at which a problem was found, or a call on the way down to it. `inner` is the next one
// down, and `depth` is how many there are below.
pub data Trail { link: Link, inner: Size? = none, depth: Size = 0 }

pub data Warnings { all: List<Warning>, trails: List<Trail> }

// A warning on its way up, and the value that it's about.
data Candidate { warning: Warning, value: Value }

spec fn has_warning(all: [Warning], at: Location, problem: Problem) -> Bool {
  any warning in all { warning.at == at and warning.problem == problem }
}

// A trail skips the calls that are too far up to be among its path's last `max_steps` steps.
pub fn collect(analysis: Analysis, max_steps: Size) -> Warnings {
  // Removing repeats never hides a problem: each one that was found has a warning at its place.
  claim every finding in analysis.findings {
    has_warning(result.all, analysis.location(finding.link.node), finding.problem)
  }

  var trails = List<Trail>(), candidates = List<Candidate>()
  for index, finding in analysis.findings {
    invariant candidates.size == index
    invariant every i in 0..index {
      candidates[i].warning.problem == analysis.findings[i].problem
        and candidates[i].warning.at == analysis.location(analysis.findings[i].link.node)
    }

    node = finding.link.node
    at = analysis.location(node)
    warning = Warning { problem: finding.problem, at, history: finding.history, trail: trails.size }
    candidates.push(Candidate { warning, value: analysis.fact(node).value })
    trails.push(Trail { link: finding.link })
  }

  pass_up(analysis, max_steps, edit candidates, edit trails)
  var all = choose(analysis, candidates, trails)
  all.sort_by(warning => warning.rank())
  Warnings { all, trails }
}

// Adds a candidate at each call of a search that has a problem, and so on up to the owners.
fn pass_up(
  analysis: Analysis,
  max_steps: Size,
  edit candidates: List<Candidate>,
  edit trails: List<Trail>,
) {
  claim candidates.size >= (old candidates).size
    and candidates[..(old candidates).size] == old candidates

  var passed = Set<(SearchId, Problem)>(), next = 0
  while next < candidates.size {
    Candidate { warning, value } = candidates[next]
    next += 1
    trail = trails[warning.trail]
    id = trail.link.node.search
    search = analysis.searches[id]
    if not search.is_borrowing() or not passed.add((id, warning.problem)) { continue }

    for caller in search.callers {
      var history = analysis.arrival(caller).history
      if value != search.context.value { history.since = warning.history.since }
      candidates.push(Candidate {
        warning: Warning { ..warning, history, trail: trails.size },
        value,
      })

      link = Link { node: caller, way: :enter }
      trails.push(
        if trail.depth < max_steps {
          Trail { link, inner: warning.trail, depth: trail.depth + 1 }
        } else {
          Trail { ..trail, link }
        }
      )
    }
  }
}

// Keeps the candidates that reached an owner, without repeats. Only one instruction is passed up
// for each kind of problem, so a helper's others are then added, once each.
fn choose(analysis: Analysis, candidates: [Candidate], trails: [Trail]) -> List<Warning> {
  claim every candidate in candidates {
    has_warning(result, candidate.warning.at, candidate.warning.problem)
  }

  var chosen = List<Warning>(), covered = Set<(Location, Problem)>()
  var seen = Set<(Location, Location, Location, Problem)>()
  for candidate in candidates {
    warning = candidate.warning
    node = trails[warning.trail].link.node
    if analysis.searches[node.search].is_borrowing() { continue }
    if seen.add((warning.history.origin, analysis.location(node), warning.at, warning.problem)) {
      chosen.push(warning)
      covered.add((warning.at, warning.problem))
    }
  }

  for index, candidate in candidates {
    invariant every place in covered { has_warning(chosen, place.0, place.1) }
    invariant every done in candidates[..index] {
      covered.has((done.warning.at, done.warning.problem))
    }

    warning = candidate.warning
    if covered.add((warning.at, warning.problem)) { chosen.push(warning) }
  }

  chosen
}

pub type Verdict = passed | violated | unchecked

pub fn verdict(warnings: [Warning]) -> Verdict {
  // A module with any warning doesn't pass, even if all that's wrong is an unchecked handle.
  claim (result == :passed) == warnings.is_empty()
  claim (result == :violated) == any warning in warnings { warning.problem is not :unchecked(_) }

  if warnings.is_empty() { return :passed }
  if warnings.all(warning => warning.problem is :unchecked(_)) { :unchecked } else { :violated }
}
