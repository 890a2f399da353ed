// What it means for a search to have missed nothing. Nothing here is compiled.
part of search

spec fn has_finding_at(findings: [Finding], at: Location, problem: Problem) -> Bool {
  any finding in findings { finding.at == at and finding.problem == problem }
}

// Whether the problem has been found at a fact's instruction.
spec fn Analysis.has_finding(self, node: NodeId, problem: Problem) -> Bool {
  if not @has_node(node) { return false }
  at = Location { function: @searches[node.search].context.function, pc: @case_at(node).pc }
  has_finding_at(@findings, at, problem)
}

// Whether a value that has ended was allowed to, or else has been found to leak.
spec fn Analysis.has_judged(self, node: NodeId, value: Value) -> Bool {
  :handle(state) = value else return true
  @subject.protocol.states.get(state)?.may_end == true or @has_finding(node, :leak(state))
}

// Whether an effect of the fact at `node` has become a fact, an exit or a finding. The budget can
// prevent a new fact, but then a handle has been reported as unchecked. A step that the flags rule
// out has no effect.
spec fn Analysis.has_noted(self, node: NodeId, effect: Effect) -> Bool {
  opaque

  if not @has_node(node) { return false }
  match effect {
    :meets(problem) => @has_finding(node, problem)
    :reaches(way, returned, position, all_holders, value) => {
      search = @searches.get(node.search) else return false
      pc = Pc.of(position) else return false
      point = listed_landing(@subject, @address_of(node), way, returned, pc) else return true
      live = @live.get(search.first_live + search.code.ops_before(pc)) else return false
      holders = all_holders.within(live)
      if holders.is_empty() and search.owns(value) { return @has_judged(node, value) }
      search.facts.has(Fact { holders, point, value }) or not @given_up.is_empty()
    }
    :leaves(ending, value) => {
      returned = listed_point(@subject, @address_of(node))?.result else 0
      exit = Exit { ending, value, result: returned }
      search = @searches.get(node.search) else return false
      if not search.owns(exit.value) { return search.exits.has(exit) }
      if exit.ending != :returns_value { return @has_judged(node, exit.value) }
      is_exported = @subject.is_called_by_host(search.context.variant)
      escapes = is_exported and exit.value != :null
      search.exits.has(exit) and (not escapes or @has_finding(node, :unchecked(:returned_to_host)))
    }
  }
}

spec fn Analysis.has_noted_all(self, node: NodeId, effects: [Effect]) -> Bool {
  every effect in effects { @has_noted(node, effect) }
}

spec fn Cursor.fact(self) -> Case {
  Case { holders: @holders, pc: @at.pc, value: @value, result: @result }
}

spec fn Analysis.case_at(self, node: NodeId) -> Case {
  require @has_node(node)

  fact = @searches[node.search].facts.key_at(node.index)
  pc = listed_point(@subject, @address_of(node))?.pc else fact.point
  Case { holders: fact.holders, pc, value: fact.value }
}

spec fn Analysis.address_of(self, node: NodeId) -> Address {
  require @has_node(node)

  search = @searches[node.search]
  Address { variant: search.context.variant, point: search.facts.key_at(node.index).point }
}

spec fn Analysis.has_node(self, node: NodeId) -> Bool {
  node.search < @searches.size and node.index < @searches[node.search].facts.size
}

spec fn Analysis.has_exit(self, exit: ExitId) -> Bool {
  exit.search < @searches.size and exit.index < @searches[exit.search].exits.size
}

spec fn has_live_sets(
  subject: Subject,
  all_live: [Holders],
  function: FunctionId,
  first: Int,
) -> Bool {
  code_of(subject, function) is some(code) and liveness.has_live_sets(all_live, first, code)
}

// It's optional since a proof takes a call that doesn't return for none.
fn code_of(subject: Subject, function: FunctionId) -> Code? { subject.outline.code(function) }

// Whether a search is of its function's code, and has the facts that hold as that starts.
spec fn has_started(subject: Subject, all_live: [Holders], search: Search) -> Bool {
  opaque

  Context { holders, function, value, .. } = search.context
  live = all_live.get(search.first_live) else return false
  parameters = subject.outline.shapes.get(function)?.handles else 0
  identical(search.code, subject.outline.code(function))
    and liveness.has_live_sets(all_live, search.first_live, search.code)
    and search.facts.has(Fact { holders: holders.within(live), point: 0, value })
    and every slot: Slot {
      if value == :nothing and slot >= parameters and live.has(slot) {
        search.facts.has(Fact { holders: only(slot), point: 0, value: :null })
      }
    }
}

// Whether a fact's effects are noted. At a call of a helper, it has to be among that one's callers.
// Where the flags weren't followed to the end, it has to have been reported as unchecked.
spec fn Analysis.has_visited(self, node: NodeId) -> Bool {
  opaque

  if not @has_node(node) { return false }
  code = @searches[node.search].code
  fact = @case_at(node)
  if listed_point(@subject, @address_of(node))?.is_cut == true
      and fact.value != :null
      and @given_up.is_empty() {
    return false
  }

  @has_noted_all(node, effects_of(@subject, code, fact))
    and if helper_call(@subject, code, fact) is some(call) {
      @has_called(node, call, fact)
    } else {
      true
    }
}

spec fn Analysis.has_called(self, node: NodeId, call: Op, fact: Case) -> Bool {
  if not @has_node(node) { return false }
  if not @given_up.is_empty() { return true }
  variant = listed_callee(@subject, @address_of(node), call) else return true
  context = context_of(@searches[node.search].code, call, variant, fact)
  @search_ids.get(context) is some(id) and id < @searches.size and @searches[id].callers.has(node)
}

// Whether the fact at a call has gone on by one of the callee's exits.
spec fn Analysis.has_crossed(self, node: NodeId, callee: Context, exit: Exit) -> Bool {
  opaque

  if not @has_node(node) { return false }
  fact = @case_at(node)
  call = @searches[node.search].code.op_at(fact.pc) else return false
  @has_noted_all(node, exit_effects(call, fact, callee, exit))
}

spec fn Analysis.has_crossed_first(self, node: NodeId, callee: Search, count: Int) -> Bool {
  count <= callee.exits.size
    and every at in 0..count { @has_crossed(node, callee.context, callee.exits.key_at(at)) }
}

// Whether the work that a search counts as done really is.
spec fn Analysis.is_up_to_date(self, id: SearchId, search: Search) -> Bool {
  has_started(@subject, @live, search)
    and search.facts_visited <= min(search.facts.size, 1 << 32)
    and search.exits_announced <= search.exits.size
    and (every index in 0..search.facts_visited {
      @has_visited(NodeId { search: id, index: u32(index) })
    })
    and every caller in search.callers {
      @has_crossed_first(caller, search, search.exits_announced)
    }
}

spec fn Search.is_done(self) -> Bool {
  @facts_visited >= @facts.size and @exits_announced >= @exits.size
}

// What holds of a whole search all along.
spec fn Analysis.is_on_track(self) -> Bool {
  opaque

  @guide is none
    and @rehearsal is none
    and @searches.size <= 1 << 32
    and (every context, id in @search_ids {
      id < @searches.size and @searches[id].context == context
    })
    and every id in 0..@searches.size { @is_up_to_date(SearchId(id), @searches[id]) }
}

// Whether every search that has work left will be taken up.
spec fn Analysis.has_all_scheduled(self) -> Bool {
  every id in 0..@searches.size {
    if @searches[id].is_scheduled {
      any waiting in @scheduled { waiting == id }
    } else {
      @searches[id].is_done()
    }
  }
}

spec fn Analysis.is_in_order(self) -> Bool { @is_on_track() and @has_all_scheduled() }

spec fn Analysis.is_at(self, cursor: Cursor) -> Bool {
  @has_node(cursor.node) and cursor.fact() == @case_at(cursor.node)
}

spec fn Analysis.is_at_call(self, cursor: Cursor, call: Op) -> Bool {
  @is_at(cursor) and @searches[cursor.node.search].code.op_at(cursor.at.pc) == call
}

spec fn Analysis.is_working_on(self, cursor: Cursor) -> Bool {
  @is_in_order() and @is_at(cursor) and @searches[cursor.node.search].is_scheduled
}

// Whether every effect of every fact is noted, and every call has gone on by every exit of its
// callee.
pub spec fn Analysis.is_complete(self) -> Bool {
  @is_on_track() and every search in @searches { search.is_done() }
}

// Whether the host's call of an export has been searched.
pub spec fn Analysis.has_entered(self, function: FunctionId) -> Bool {
  search = @search_ids.get(Context { function, variant: function }) else return false
  @subject.outline.shapes.get(function)?.handles == 0
    or @has_finding(NodeId { search, index: 0 }, :unchecked(:given_by_host))
}
