// Adds warnings for the calls inside helpers that lead a handle into a problem, and that no other
// warning's path is inside.
//
// A search passes up only its first candidate, so the owners' warnings miss its other calls. The
// path through one of those comes down to it by each search's first caller, and goes on by each
// one's first candidate. It covers every call on the way, so combinations don't multiply.
part of warnings

// The calls that some paths are inside at their ends. Paths that come to the same search go on
// alike, so each search is climbed out of once, and gone down into once.
type CoveredCalls {
  calls: Set<Location> = Set(),
  climbed: Set<SearchId> = Set(),
  descended: Set<SearchId> = Set(),
}

fn CoveredCalls.add_path(edit self, ascent: Ascent, candidate: Candidate) {
  analysis = ascent.analysis
  var above = ascent.node(candidate).search
  while analysis.searches[above].is_borrowing() and @climbed.add(above) {
    caller = analysis.searches[above].first_caller else panic("a call has lent it the value")
    @calls.add(analysis.location(caller))
    above = caller.search
  }

  var below = candidate
  while below.callee is some(callee) {
    @calls.add(analysis.location(ascent.node(below)))
    if not @descended.add(callee) { return }
    below = ascent.borrowed.get(callee) else panic("it has passed a candidate up")
  }
}

// A candidate, and where in `CoveredCalls.calls` those are that it was the first to cover.
data Addition { candidate: Candidate, start: Size, end: Size }

fn Ascent.missing_lenders(edit self, chosen: [Candidate]) -> List<Candidate> {
  analysis = @analysis
  var covered = CoveredCalls {}, additions = List<Addition>()
  for candidate in chosen { covered.add_path(self, candidate) }
  for position in 0..@borrowed.size {
    for caller in analysis.searches[@borrowed.key_at(position)].callers {
      if not analysis.searches[caller.search].is_borrowing() { continue }
      if covered.calls.has(analysis.location(caller)) { continue }
      candidate = Candidate { ..@raise(position, caller), reason: :lenders_call }
      start = covered.calls.size
      covered.add_path(self, candidate)
      additions.push(Addition { candidate, start, end: covered.calls.size })
    }
  }

  // Later paths may cover all that one was added for, and then it's dropped.
  var later = CoveredCalls {}, needed = List<Candidate>()
  for Addition { candidate, start, end } in reverse additions {
    if every at in start..end { later.calls.has(covered.calls.key_at(at)) } { continue }
    later.add_path(self, candidate)
    needed.push(candidate)
  }

  needed.reversed()
}
