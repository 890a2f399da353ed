// Builds each search's summary, and applies it at calls.
part of search

// `returns_value` is a return whose result is the value that's being followed.
pub type Ending = returns | returns_value | failure

// One way out of a function, and what has become of the value by then. `result` is a position among
// the variant's results.
pub data Exit { ending: Ending, value: Value, result: u32 = 0 }

pub data ExitId { search: SearchId, index: u32 }

pub fn Analysis.exit(self, id: ExitId) -> Exit { @searches[id.search].exits.key_at(id.index) }

// The last step of the path to an exit.
pub fn Analysis.exit_link(self, id: ExitId) -> Link {
  @searches[id.search].exits.value_at(id.index)
}

// Takes an edge out of the function.
fn Analysis.depart(edit self, cursor: Cursor, ending: Ending) {
  claim @adds_to(old self, cursor.node.search)
  claim @has_noted(cursor.node, cursor.fact().leaving(ending))

  returned = point_at(@subject, @address(cursor.node))?.result else 0
  way: Way = if ending == :failure { :failure } else { :leave }
  @searches[cursor.node.search].note_move(cursor, way_out)
  search = @searches[cursor.node.search]
  if search.owns(cursor.value) {
    if ending != :returns_value { return @lose(cursor, way) }
    is_exported = @subject.is_called_by_host(search.context.variant)
    if is_exported and cursor.value != :null { @report(cursor, way, :unchecked(:returned_to_host)) }
  }

  exit = Exit { ending, value: cursor.value, result: returned }
  _ = @searches[cursor.node.search].exits.position_or_insert(exit, cursor.link(way))
}

fn Analysis.call_helper(edit self, cursor: Cursor, call: Op) {
  proved require cursor.node.search < @searches.size and @code(cursor).op_at(cursor.at.pc) == call
  claim if succeeds and (old self).is_working_on(cursor) {
    @is_working_on(cursor) and @extends(old self) and @has_called(cursor.node, call, cursor.fact())
  }

  variant = callee_at(@subject, @address(cursor.node), call) else return
  holders = @code(cursor).passed(call, cursor.holders)
  value: Value = if holders.is_empty() { :nothing } else { cursor.value }
  context = Context { holders, function: call.callee, variant, value }
  is_paid = @spend(cursor.at.function, @cost_of_call(cursor, context))
  if not is_paid { @give_up(cursor, :over_budget) }
  proof stays_on_track(self, old self, cursor.node.search)
  if not is_paid { return }
  if @rehearsal is not none { return @rehearse_call(cursor, call, context) }
  if not @is_wanted(context) { return @wait_on(cursor, call, @summary_for(context)) }

  // A path to one of an export's own handles starts at that export, whoever else calls it.
  is_root = value == :nothing and @subject.is_called_by_host(variant)
  first_caller: NodeId? = if is_root { none } else { cursor.node }
  @wait_on(cursor, call, @search_for(context, first_caller))
}

// A value pays for lending itself in a new context, and for each of the callee's results but one.
fn Analysis.cost_of_call(self, cursor: Cursor, callee: Context) -> Size {
  if cursor.value == :nothing or @budget is none { return 0 }
  is_new_loan = callee.value != :nothing and not @search_ids.has(callee)
  results = @subject.variant(callee.variant)?.results.size else 1
  max(results - 1, 0) + if is_new_loan { budget.context_cost } else { 0 }
}

// The caller goes on by the exits that a search has announced, and is told of the later ones.
fn Analysis.wait_on(edit self, cursor: Cursor, call: Op, search: SearchId) {
  claim @extends(old self)
    and search < @searches.size
    and @searches[search].callers.has(cursor.node)
  claim if (old self).is_working_on(cursor) and (old self).is_at_call(cursor, call) {
    @is_working_on(cursor)
  }

  @resume_all(cursor, call, search)
  proof stays_on_track(self, old self, cursor.node.search)
  spec resumed = self
  @searches[search].callers.push(cursor.node)
  proof stays_done(self, resumed)
  prove if (old self).is_working_on(cursor) and (old self).is_at_call(cursor, call) {
    @is_up_to_date(search, @searches[search])
  }
}

fn Analysis.resume_all(edit self, cursor: Cursor, call: Op, search: SearchId) {
  require search < @searches.size
  spec callee = (old @searches)[search]
  claim @adds_to(old self, cursor.node.search)
  claim if (old self).is_at_call(cursor, call) and callee.exits_announced <= callee.exits.size {
    @has_crossed_first(cursor.node, callee, callee.exits_announced)
  }

  for index in 0..@searches[search].exits_announced {
    invariant @adds_to(old self, cursor.node.search)
    invariant if (old self).is_at_call(cursor, call)
        and index <= (old @searches)[search].exits.size {
      @has_crossed_first(cursor.node, (old @searches)[search], index)
    }

    spec before = self
    @resume(cursor, call, ExitId { search, index: u32(index) })
    proof stays_done(self, before)
  }
}

// Lets every call that's waiting on a search go on by an exit that it has just found.
fn Analysis.announce_next(edit self, search: SearchId) {
  proved require search < @searches.size
    and @searches[search].exits_announced < @searches[search].exits.size
  claim if (old self).is_in_order() { @is_in_order() and @extends(old self) }

  spec callee = @searches[search]
  exit = ExitId { search, index: u32(@searches[search].exits_announced) }
  for index in 0..@searches[search].callers.size {
    invariant @extends(old self) and if (old self).is_in_order() { @is_in_order() }
    invariant @searches[search].callers == callee.callers
      and @searches[search].has_progress_of(callee)
    invariant every at in 0..index {
      @has_crossed(callee.callers[at], callee.context, callee.exits.key_at(exit.index))
    }

    @tell(@searches[search].callers[index], exit)
  }

  spec told = self
  @searches[search].exits_announced += 1
  proof stays_done(self, told)
}

fn Analysis.tell(edit self, caller: NodeId, exit: ExitId) {
  proved require @has_exit(exit)
  spec callee = (old @searches)[exit.search]
  claim @extends(old self) and if (old self).is_in_order() { @is_in_order() }
  claim @searches[exit.search].callers == callee.callers
    and @searches[exit.search].has_progress_of(callee)
  claim @has_crossed(caller, callee.context, callee.exits.key_at(exit.index))

  cursor = @cursor(caller)
  call = @code(cursor).op_at(cursor.at.pc) else panic("a caller is at a call")
  @resume(cursor, call, exit)
  proof stays_on_track(self, old self, caller.search)
  spec resumed = self
  @schedule(caller.search)
  proof stays_done(self, resumed)
}

// Carries a fact across a call, by one of the callee's exits.
fn Analysis.resume(edit self, caller: Cursor, call: Op, id: ExitId) {
  claim @adds_to(old self, caller.node.search) and (old self).has_exit(id)
  claim if (old self).is_at_call(caller, call) {
    @has_crossed(caller.node, (old @searches)[id.search].context, (old self).exit(id))
  }

  @cross(Cursor { ..caller, through: id }, call, @searches[id.search].context, @exit(id))
}

fn Analysis.cross(edit self, caller: Cursor, call: Op, callee: Context, exit: Exit) {
  claim @adds_to(old self, caller.node.search)
  claim @has_noted_all(caller.node, exit_effects(call, caller.fact(), callee, exit))

  var cursor = Cursor { ..caller, result: exit.result }
  if callee.value != :nothing {
    cursor = cursor.with_value(exit.value)
  } else if exit.value != :nothing {
    // The callee returns a value of its own, which the caller owns from now on.
    if caller.value == :nothing { @go_on(cursor.starting(exit.value, call.to)) }
    return
  }

  if exit.ending == :failure { return @fail_call(cursor, call) }
  if call.output == :handle {
    cursor = cursor.after_write(call.to, exit.ending == :returns_value)
  }

  @go_on(cursor)
}
