// A guided search has the same findings and paths as a whole one, but skips nearly all of the work.
//
// It searches the troubled contexts as usual. All of their callers are troubled too, so it meets
// them in the usual order. Of any other context it only needs the exits and what can become of a
// handle, which the screen knows. But it needs the exits in the order that a search finds them,
// since that decides between paths of the same length. A short rehearsal usually tells that order.
// If not, or if a path that's printed goes into the context, it's searched apart from its callers.
part of search

type Guide {
  screening: read Screening,
  // A scout searches these in place of the troubled contexts.
  approaches: Approaches? = none,
  cyclic: Set<Context> = Set(),  // The members of the cycles that have been searched apart.
  stand_ins: Map<Context, SearchId> = Map(),  // Searches that have exits, but no facts.
  depth: Int = 0,
  effort: Int = 0,
}

// Searches that are done apart nest on the native stack.
const max_depth = 200

// What a rehearsal has met. It takes its callees' exits from the screen, in any order.
data Rehearsal { has_guessed: Bool = false, recursive_callees: List<Context> = [] }

// The screen's count of facts doesn't hold for a flat module, so a search with flags has a budget.
pub fn analyze_suspects(
  subject: Subject,
  screening: Screening,
  exports: [FunctionId],
  spare_facts: Size,
) -> Analysis fails TooHard {
  spare_leaks = budget.max_leaks(subject.follows_flags(), spare_facts)
  var analysis = Analysis { subject, budget: none, spare_leaks, guide: Guide { screening } }
  if subject.follows_flags() {
    analysis.budget = Budget.pooled(subject.outline, exports, spare_facts)
  }

  for export in exports {
    analysis.start_export(export)
    analysis.run_down_to(0)
  }

  analysis.report_stuck()
  analysis
}

fn Analysis.guidance(self) -> edit Guide { @guide else panic("only a guided search has a need") }

// The work that another guided search may have to do again, and a whole one does once at most.
pub fn Analysis.effort(self) -> Int { @guidance().effort + @live.size + (@budget?.spent else 0) }

fn Analysis.add_effort(edit self, effort: Int) fails TooHard {
  @guidance().effort += effort
  if @effort() > @guidance().screening.max_effort { fail TooHard {} }
}

// Only a whole search reports that the budget has run out.
inline fn Analysis.check_budget(self) fails TooHard {
  if @guide is not none and not @given_up.is_empty() { fail TooHard {} }
}

// Whether a call has to search the context, as it would with no guide.
fn Analysis.is_wanted(self, context: Context) -> Bool {
  guide = @guide else return true
  if guide.cyclic.has(context) { return true }
  approaches = guide.approaches else return guide.screening.is_troubled(context)
  guide.screening.is_approach(approaches, context)
}

// Returns a search that has all of a context's exits, in order.
fn Analysis.summary_for(edit self, context: Context) -> SearchId fails TooHard {
  if (@search_ids.get(context) else @guidance().stand_ins.get(context)) is some(id) { return id }
  exits = @exits_in_order(context) else return @search_apart(context)

  subject = @subject
  code = subject.outline.code(context.function)
  var stand_in = Search { context, first_caller: none, code, first_live: 0 }
  for exit in exits {
    stand_in.exits[exit] = Link { node: NodeId { search: 0, index: 0 }, way: :stop }
  }

  stand_in.exits_announced = exits.size
  id = SearchId(@searches.size)
  @searches.push(stand_in)
  @guidance().stand_ins[context] = id
  id
}

// Returns the same exit in a search that has the path to it.
pub fn Analysis.with_path(edit self, exit: ExitId) -> ExitId fails TooHard {
  context = @searches[exit.search].context
  ExitId { ..exit, search: @search_ids.get(context) else @search_apart(context) }
}

fn Analysis.search_apart(edit self, context: Context) -> SearchId fails TooHard {
  @guidance().depth += 1
  if @guidance().depth > max_depth { fail TooHard {} }

  // What the contexts of a cycle find first depends on which of them is entered first.
  cycle = @cycle_through(context)
  entrance = if cycle.size > 1 { @scout_for(cycle) } else { context }
  @guidance().cyclic.add_all(cycle)

  waiting = @scheduled.size
  _ = @search_for(entrance, none)
  @run_down_to(waiting)
  @guidance().depth -= 1
  id = @search_ids.get(context) else panic("each member of a cycle leads to the rest")
  @add_effort(@searches[id].facts.size)
  id
}

// A breadth-first search finds the nearest exit first, and how far each is doesn't depend on the
// order of the callees' exits. Returns none if that doesn't settle it.
fn Analysis.exits_in_order(edit self, context: Context) -> List<Exit>? fails TooHard {
  var exits = List<Exit>()
  @guidance().screening.list_exits(context, edit exits)
  if exits.size < 2 { return exits }

  id = @start_rehearsal(context)
  var placed = 0, is_sure = true
  while is_sure and placed < exits.size - 1 {
    @visit_level(id)
    found = @searches[id].exits
    rehearsal = @rehearsal else panic("it was started")
    is_sure = found.size <= placed + 1 or not rehearsal.has_guessed
    while placed < found.size {
      // A recursive call can hold a fact up, so that it's found later than its distance suggests.
      if not rehearsal.recursive_callees.is_empty() and @crosses_recursion(found.value_at(placed)) {
        is_sure = false
      }

      exits.swap(placed, exits.find(found.key_at(placed)) else panic("the screen has every exit"))
      placed += 1
    }
  }

  _ = @end_rehearsal()
  if is_sure { exits } else { none }
}

fn Analysis.start_rehearsal(edit self, context: Context) -> SearchId {
  @rehearsal = Rehearsal {}
  @searches.push(@new_search(context, none))
  SearchId(@searches.size - 1)
}

fn Analysis.end_rehearsal(edit self) -> Rehearsal fails TooHard {
  search = @searches.pop() else panic("it was started")
  @add_effort(search.facts.size)
  @rehearsal.take() else panic("it was started")
}

// Visits the facts that are one step further than the last ones.
fn Analysis.visit_level(edit self, id: SearchId) fails TooHard {
  require @searches[id].facts_visited < @searches[id].facts.size

  end = @searches[id].facts.size
  for index in replace(edit @searches[id].facts_visited, end)..end {
    @visit(@cursor(NodeId { search: id, index: u32(index) }))
  }

  @check_budget()
}

fn Analysis.rehearse_call(edit self, cursor: Cursor, call: Op, context: Context) {
  screening = @guidance().screening
  var exits = List<Exit>()
  screening.list_exits(context, edit exits)
  edit rehearsal = @rehearsal else panic("it was started")
  rehearsal.has_guessed |= exits.size > 1
  if screening.is_recursive(@searches[cursor.node.search].context.variant, context.variant) {
    rehearsal.recursive_callees.push(context)
  }

  for exit in exits { @cross(cursor, call, context, exit) }
}

fn Analysis.crosses_recursion(self, last: Link) -> Bool {
  var step: Link? = last
  while step is some(link) {
    cursor = @cursor(link.node)
    if @code(cursor).op_at(cursor.at.pc) is some(op)
        and op.action == :call
        and callee_at(@subject, @address(link.node), op) is some(callee)
        and @guidance().screening
          .is_recursive(@searches[link.node.search].context.variant, callee) {
      return true
    }

    step = @arrival(link.node).link
  }

  false
}

// The contexts that both lead to this one and follow from it, along with itself.
fn Analysis.cycle_through(edit self, context: Context) -> Set<Context> fails TooHard {
  var contexts = Set.of([context]), calls = graph.Graph()
  if not @guidance().screening.may_recurse(context.variant) { return contexts }
  while calls.node_count < contexts.size {
    id = @start_rehearsal(contexts.key_at(calls.node_count))
    while @searches[id].facts_visited < @searches[id].facts.size { @visit_level(id) }
    for callee in @end_rehearsal().recursive_callees {
      // One that has been searched is complete, so it's in some other cycle.
      if @search_ids.has(callee) { continue }
      contexts.add(callee)
      calls.add(contexts.position(callee) else panic("it was just added"))
    }

    calls.end_node()
  }

  cycles = calls.strongly_connected_components()
  Set.of(cycles.members(cycles.labels[0]).map(node => contexts.key_at(node)))
}

// Finds where a whole search would first enter a cycle, by searching just what leads there.
fn Analysis.scout_for(edit self, cycle: Set<Context>) -> Context fails TooHard {
  screening = @guidance().screening
  approaches = screening.approaches_to(cycle.key_at(0))
  guide = Guide { screening, approaches, depth: @guidance().depth, effort: @guidance().effort }
  var scout = Analysis {
    subject: @subject,
    budget: @budget?.rest(),
    spare_leaks: @spare_leaks,
    guide,
  }

  scout.add_effort(approaches.work + budget.effort_to_scan(@subject.outline.shapes.size))
  for id, shape in @subject.outline.shapes {
    if shape.linkage != :exported { continue }
    scout.add_effort(@subject.outline.code(FunctionId(id)).op_count)
    if not screening.may_approach(approaches, FunctionId(id)) { continue }

    scout.start_export(FunctionId(id))
    while scout.scheduled.last() is some(current) {
      context = scout.searches[current].context
      if cycle.has(context) {
        @guidance().effort = scout.effort()
        return context
      }

      scout.add_effort(1)
      scout.advance()
    }
  }

  panic("an export has led to the cycle")
}
