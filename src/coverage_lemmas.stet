// An analysis only grows, so whatever it has covered stays covered. Nothing here is compiled.
part of search

spec fn Search.extends(self, earlier: Search) -> Bool {
  @context == earlier.context
    and identical(@code, earlier.code)
    and @first_live == earlier.first_live
    and earlier.facts.size <= @facts.size
    and (every at in 0..earlier.facts.size { @facts.key_at(at) == earlier.facts.key_at(at) })
    and earlier.exits.size <= @exits.size
    and (every at in 0..earlier.exits.size { @exits.key_at(at) == earlier.exits.key_at(at) })
    and every caller in earlier.callers { @callers.has(caller) }
}

// Whether it has only grown.
spec fn Analysis.extends(self, earlier: Analysis) -> Bool {
  identical(@subject, earlier.subject)
    and earlier.live.is_prefix_of(@live)
    and earlier.findings.is_prefix_of(@findings)
    and earlier.given_up.size <= @given_up.size
    and (every context, id in earlier.search_ids { @search_ids.get(context) == id })
    and earlier.searches.size <= @searches.size
    and every id in 0..earlier.searches.size { @searches[id].extends(earlier.searches[id]) }
}

spec fn Search.has_progress_of(self, earlier: Search) -> Bool {
  @facts_visited == earlier.facts_visited and @exits_announced == earlier.exits_announced
}

// Whether all that's new is findings, and the facts and exits of one search.
spec fn Analysis.adds_to(self, earlier: Analysis, changed: SearchId) -> Bool {
  @extends(earlier)
    and (@guide is none) == (earlier.guide is none)
    and (@rehearsal is none) == (earlier.rehearsal is none)
    and identical(@search_ids, earlier.search_ids)
    and @scheduled == earlier.scheduled
    and @searches.size == earlier.searches.size
    and every id in 0..@searches.size {
      @searches[id].has_progress_of(earlier.searches[id])
        and @searches[id].callers == earlier.searches[id].callers
        and @searches[id].is_scheduled == earlier.searches[id].is_scheduled
        and (id == changed or @searches[id].is_done() == earlier.searches[id].is_done())
    }
}

proof fn stays_put(now: Analysis, earlier: Analysis, node: NodeId) {
  require now.extends(earlier), earlier.has_node(node)
  claim now.has_node(node)
    and now.address_of(node) == earlier.address_of(node)
    and now.case_at(node) == earlier.case_at(node)
}

proof fn stays_noted(now: Analysis, earlier: Analysis, node: NodeId, effect: Effect) {
  about now.extends(earlier), earlier.has_noted(node, effect)

  require now.extends(earlier), earlier.has_noted(node, effect)

  claim now.has_noted(node, effect)

  stays_put(now, earlier, node)
}

proof fn all_stay_noted(now: Analysis, earlier: Analysis, node: NodeId, effects: [Effect]) {
  require now.extends(earlier), earlier.has_noted_all(node, effects)
  claim every effect in effects { now.has_noted(node, effect) }
}

proof fn stays_visited(now: Analysis, earlier: Analysis, node: NodeId) {
  require now.extends(earlier), earlier.has_visited(node)
  claim now.has_visited(node)

  stays_put(now, earlier, node)
  spec search = earlier.searches[node.search]
  all_stay_noted(
    now,
    earlier,
    node,
    effects_of(earlier.subject, search.code, earlier.case_at(node)),
  )
}

proof fn stays_started(now: Analysis, earlier: Analysis, id: Size) {
  require now.extends(earlier), id < earlier.searches.size
  require has_started(earlier.subject, earlier.live, earlier.searches[id])
  claim has_started(now.subject, now.live, now.searches[id])

  spec search = earlier.searches[id]
  liveness.live_sets_stay(earlier.live, now.live, search.first_live, search.code)
}

// Work that has been done stays done as the analysis grows.
proof fn stays_done(now: Analysis, earlier: Analysis) {
  require now.extends(earlier)
  claim every node: NodeId {
    if earlier.has_visited(node) { now.has_visited(node) }
  } by {
    stays_visited(now, earlier, node)
  }

  claim every id in 0..earlier.searches.size {
    if has_started(earlier.subject, earlier.live, earlier.searches[id]) {
      has_started(now.subject, now.live, now.searches[id])
    }
  } by {
    stays_started(now, earlier, id)
  }

  claim every node: NodeId {
    every callee: Context {
      every exit: Exit {
        if earlier.has_crossed(node, callee, exit) { now.has_crossed(node, callee, exit) }
      }
    }
  }
}

proof fn stays_on_track(now: Analysis, earlier: Analysis, changed: SearchId) {
  require now.adds_to(earlier, changed)
  claim if earlier.is_on_track() { now.is_on_track() }
  claim if earlier.has_all_scheduled() and earlier.searches.get(changed)?.is_scheduled == true {
    now.has_all_scheduled()
  }

  stays_done(now, earlier)
}
