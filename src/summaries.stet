// Builds each search's summary, and applies it at calls.
part of search

// `returns_value` is a return whose result is the value that's being followed.
pub type Ending = returns | returns_value | failure

// One way out of a function, and what has become of the value by then.
pub data Exit { ending: Ending, value: Value }

pub data ExitId { search: SearchId, index: u32 }

pub fn Analysis.exit(self, id: ExitId) -> Exit { @searches[id.search].exits.key_at(id.index) }

// The last step of the path to an exit.
pub fn Analysis.exit_link(self, id: ExitId) -> Link {
  @searches[id.search].exits.value_at(id.index)
}

// Takes an edge out of the function.
fn Analysis.depart(edit self, cursor: Cursor, ending: Ending) {
  claim @remembers(old self)
  claim @has_noted(cursor.node, cursor.fact().leaving(ending))

  way: Way = if ending == :failure { :failure } else { :leave }
  search = @searches[cursor.node.search]
  if search.owns(cursor.value) {
    if ending != :returns_value { return @lose(cursor, way) }
    is_exported = @subject.outline.shapes[search.context.function].linkage == :exported
    if is_exported and cursor.value != :null { @report(cursor, way, :unchecked(:returned_to_host)) }
  }

  exit = Exit { ending, value: cursor.value }
  _ = @searches[cursor.node.search].exits.position_or_insert(exit, cursor.link(way))
}

fn Analysis.call_helper(edit self, cursor: Cursor, call: Op) {
  holders = @code(cursor).passed(call, cursor.holders)
  value: Value = if holders.is_empty() { :nothing } else { cursor.value }
  context = Context { holders, function: call.callee, value }
  if @rehearsal is not none { return @rehearse_call(cursor, call, context) }
  if not @is_wanted(context) { return @resume_all(cursor, call, @summary_for(context)) }

  is_new_loan = value != :nothing and not @search_ids.has(context)
  if is_new_loan and not @spend(cursor.at.function, budget.context_cost) { return @give_up(cursor) }

  // A path to one of an export's own handles starts at that export, whoever else calls it.
  is_root = value == :nothing and @subject.outline.shapes[call.callee].linkage == :exported
  first_caller: NodeId? = if is_root { none } else { cursor.node }
  search = @search_for(context, first_caller)

  // The caller is told of the later exits as they're announced.
  @searches[search].callers.push(cursor.node)
  @resume_all(cursor, call, search)
}

fn Analysis.resume_all(edit self, cursor: Cursor, call: Op, search: SearchId) {
  for index in 0..@searches[search].exits_announced {
    @resume(cursor, call, ExitId { search, index: u32(index) })
  }
}

// Lets every call that's waiting on a search go on by an exit that it has just found.
fn Analysis.announce(edit self, exit: ExitId) {
  for index in 0..@searches[exit.search].callers.size {
    cursor = @cursor(@searches[exit.search].callers[index])
    call = @code(cursor).op_at(cursor.at.pc) else panic("a caller is at a call")
    @resume(cursor, call, exit)
    @schedule(cursor.node.search)
  }
}

// Carries a fact across a call, by one of the callee's exits.
fn Analysis.resume(edit self, caller: Cursor, call: Op, id: ExitId) {
  @cross(Cursor { ..caller, through: id }, call, @searches[id.search].context, @exit(id))
}

fn Analysis.cross(edit self, caller: Cursor, call: Op, callee: Context, exit: Exit) {
  claim @remembers(old self)
  claim @has_noted_all(caller.node, exit_effects(call, caller.fact(), callee, exit))

  var cursor = caller
  if callee.value != :nothing {
    cursor = cursor.with_value(exit.value)
  } else if exit.value != :nothing {
    // The callee returns a value of its own, which the caller owns from now on.
    if caller.value == :nothing { @go_on(cursor.starting(exit.value, call.to)) }
    return
  }

  if exit.ending == :failure { return @fail_call(cursor, call) }
  if call.output == :handle {
    cursor = cursor.after_write(call.to, exit.ending == :returns_value)
  }

  @go_on(cursor)
}
