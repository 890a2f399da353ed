// The plain way to turn findings into warnings.
import ../bytecode { Location }
import ./search { Analysis, History, Link, Problem, SearchId, Value }

// `trail` is a position in `Warnings.trails`, from which the warning's path can be rebuilt.
pub data Warning { problem: Problem, at: Location, history: History, trail: Size }

// The step at which a problem was found, or a call on the way down to it. `inner` is the next one
// down, and `depth` is how many there are below.
pub data Trail { link: Link, inner: Size? = none, depth: Size = 0 }

pub data Warnings { all: List<Warning>, trails: List<Trail> }

// A warning on its way up, the value that it's about, and the calls that have passed it up.
data Candidate { warning: Warning, value: Value, calls: List<Location> = [] }

// A trail skips the calls that are too far up to be among its path's last `max_steps` steps.
pub fn collect(analysis: Analysis, max_steps: Size) -> Warnings {
  var trails = List<Trail>(), candidates = List<Candidate>()
  for index, finding in analysis.findings {
    node = finding.link.node
    at = analysis.location(node)
    warning = Warning { problem: finding.problem, at, history: finding.history, trail: trails.size }
    candidates.push(Candidate { warning, value: analysis.fact(node).value })
    trails.push(Trail { link: finding.link })
  }

  pass_up(analysis, max_steps, edit candidates, edit trails)
  chosen = choose(analysis, candidates, trails)
  var all = (chosen + missing(analysis, candidates, chosen, trails)).map(each => each.warning)
  all.sort_by(warning => {
    origin = warning.history.origin
    (warning.at.function, warning.at.pc, origin.function, origin.pc)
  })

  Warnings { all, trails }
}

// Adds a candidate at each call of a search that has a problem, and so on up to the owners.
fn pass_up(
  analysis: Analysis,
  max_steps: Size,
  edit candidates: List<Candidate>,
  edit trails: List<Trail>,
) {
  var passed = Set<(SearchId, Problem)>(), next = 0
  while next < candidates.size {
    Candidate { warning, value, calls } = copy candidates[next]
    next += 1
    trail = trails[warning.trail]
    id = trail.link.node.search
    search = analysis.searches[id]
    if not search.is_borrowing() or not passed.add((id, warning.problem)) { continue }

    for caller in search.callers {
      var history = analysis.arrival(caller).history
      if value != search.context.value { history.since = warning.history.since }
      candidates.push(Candidate {
        warning: Warning { ..warning, history, trail: trails.size },
        value,
        calls: calls + [analysis.location(caller)],
      })

      link = Link { node: caller, way: :enter }
      trails.push(
        if trail.depth < max_steps {
          Trail { link, inner: warning.trail, depth: trail.depth + 1 }
        } else {
          Trail { ..trail, link }
        }
      )
    }
  }
}

// Keeps the candidates that reached an owner, without repeats. Only one instruction is passed up
// for each kind of problem, so a helper's others are then added, once each.
fn choose(analysis: Analysis, candidates: [Candidate], trails: [Trail]) -> List<Candidate> {
  var chosen = List<Candidate>(), covered = Set<(Location, Problem)>()
  var seen = Set<(Location, Location, Location, Problem)>()
  for candidate in candidates {
    warning = candidate.warning
    node = trails[warning.trail].link.node
    if analysis.searches[node.search].is_borrowing() { continue }
    if seen.add((warning.history.origin, analysis.location(node), warning.at, warning.problem)) {
      chosen.push(candidate)
      covered.add((warning.at, warning.problem))
    }
  }

  for index, candidate in candidates {
    warning = candidate.warning
    if covered.add((warning.at, warning.problem)) { chosen.push(candidate) }
  }

  chosen
}

// Adds each candidate whose last call is on no path to its kind of problem. Then, from the last,
// it drops those whose calls are all on other paths.
fn missing(
  analysis: Analysis,
  candidates: [Candidate],
  chosen: [Candidate],
  trails: [Trail],
) -> List<Candidate> {
  var paths = Map<(Problem, Location), Int>(), added = List<Candidate>()
  for candidate in chosen {
    for call in lenders(analysis, candidate, trails) { paths.increment(call) }
  }

  for candidate in candidates {
    if candidate.calls.last() is some(last) and not paths.has((candidate.warning.problem, last)) {
      added.push(candidate)
      for call in lenders(analysis, candidate, trails) { paths.increment(call) }
    }
  }

  for at in reverse 0..added.size {
    calls = lenders(analysis, added[at], trails)
    if calls.any((call) => paths.get(call) == 1) { continue }
    for call in calls { paths.get_or_insert(call, 0) -= 1 }
    _ = added.remove(at)
  }

  added
}

// All the calls that lend the value on a candidate's path, each with its problem.
fn lenders(analysis: Analysis, candidate: Candidate, trails: [Trail]) -> Set<(Problem, Location)> {
  var calls = copy candidate.calls, search = trails[candidate.warning.trail].link.node.search
  while analysis.searches[search].is_borrowing() {
    caller = analysis.searches[search].first_caller else panic("a call has lent it the value")
    calls.push(analysis.location(caller))
    search = caller.search
  }

  Set.of(calls.map(call => (candidate.warning.problem, call)))
}

pub type Verdict = passed | violated | unchecked

pub fn verdict(warnings: [Warning]) -> Verdict {
  if warnings.is_empty() { return :passed }
  if warnings.all(warning => warning.problem is :unchecked(_)) { :unchecked } else { :violated }
}
