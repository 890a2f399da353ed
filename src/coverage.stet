// What it means for a search to have missed nothing. Nothing here is compiled.
part of search

spec fn has_finding(findings: [Finding], node: NodeId, problem: Problem) -> Bool {
  any finding in findings { finding.link.node == node and finding.problem == problem }
}

// Whether a value that has ended was allowed to, or else has been found to leak.
spec fn Analysis.has_judged(self, node: NodeId, value: Value) -> Bool {
  :handle(state) = value else return true
  @subject.protocol.states.get(state)?.may_end == true or has_finding(@findings, node, :leak(state))
}

// Whether an effect of the fact at `node` has become a fact, an exit or a finding. The budget can
// prevent a new fact, but then a handle has been reported as unchecked.
spec fn Analysis.has_noted(self, node: NodeId, effect: Effect) -> Bool {
  opaque

  match effect {
    :meets(problem) => has_finding(@findings, node, problem)
    :reaches(position, all_holders, value) => {
      search = @searches.get(node.search) else return false
      pc = Pc.of(position) else return false
      live = @live.get(search.first_live + search.code.ops_before(pc)) else return false
      holders = all_holders.within(live)
      if holders.is_empty() and search.owns(value) { return @has_judged(node, value) }
      search.facts.has(Fact { holders, pc, value }) or not @given_up.is_empty()
    }
    :leaves(exit) => {
      search = @searches.get(node.search) else return false
      if not search.owns(exit.value) { return search.exits.has(exit) }
      if exit.ending != :returns_value { return @has_judged(node, exit.value) }
      is_exported = @subject.outline.shapes.get(search.context.function)?.linkage == :exported
      escapes = is_exported and exit.value != :null
      search.exits.has(exit)
        and (not escapes or has_finding(@findings, node, :unchecked(:returned_to_host)))
    }
  }
}

spec fn Analysis.has_noted_all(self, node: NodeId, effects: [Effect]) -> Bool {
  every effect in effects { @has_noted(node, effect) }
}

// Whether it has forgotten nothing that it had noted earlier.
spec fn Analysis.remembers(self, earlier: Analysis) -> Bool {
  every node: NodeId {
    every effect: Effect {
      if earlier.has_noted(node, effect) { @has_noted(node, effect) }
    }
  }
}

spec fn Cursor.fact(self) -> Fact { Fact { holders: @holders, pc: @at.pc, value: @value } }
