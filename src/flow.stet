// What each instruction does to a fact. After a violation or an escape the handle has no state to
// speak of, so that path isn't followed any further.
part of search

fn Analysis.visit(edit self, cursor: Cursor) {
  claim if succeeds and (old self).is_working_on(cursor) {
    @is_working_on(cursor) and @extends(old self) and @has_visited(cursor.node)
  }

  if point_at(@subject, @address(cursor.node))?.is_cut == true { @stop_short(cursor) }
  if @code(cursor).op_at(cursor.at.pc) is some(op) {
    if not @apply(cursor, op) {
      proof stays_on_track(self, old self, cursor.node.search)
      return @call_helper(cursor, op)
    }
  } else {
    @go_on(cursor)
  }

  proof stays_on_track(self, old self, cursor.node.search)
}

// The flags weren't followed everywhere that this point leads, so any value may have a way out.
fn Analysis.stop_short(edit self, cursor: Cursor) {
  claim @adds_to(old self, cursor.node.search)
  claim cursor.value == :null or not @given_up.is_empty()

  @searches[cursor.node.search].note_move(cursor, way_out)
  match cursor.value {
    :nothing => @give_up(cursor, :tangled_flags)
    :handle(_) => @give_up(cursor, :over_budget)
    :null => {}  // The warning about the flags covers it.
  }
}

// Returns false, and does nothing, if the op is a call of a helper.
inline fn Analysis.apply(edit self, cursor: Cursor, op: Op) -> Bool {
  proved require cursor.node.search < @searches.size and @code(cursor).op_at(cursor.at.pc) == op
  claim result == (op.action != :call or @subject.role(op.callee) != :helper)
  claim @adds_to(old self, cursor.node.search)
  claim @has_noted_all(
    cursor.node,
    effects_of(old @subject, (old self).code(cursor), cursor.fact()),
  )

  is_read = op.handles > 0 and cursor.holders.has(op.first)
  match op.action {
    :clear => @produce(cursor, op.to, :null)
    :assign => @go_on(cursor.after_write(op.to, is_read))
    :load => @receive_unknown(cursor, op.to, :loaded)
    :store => if is_read and cursor.value is :handle(_) {
      @report(cursor, :stop, :unchecked(:stored))
    } else {
      @go_on(cursor)
    }
    :jump => @go(cursor, :jump, op.target)
    :fork | :if_set | :if_null => {
      // Only a test of the value that's being followed has a known outcome.
      jumps = (cursor.value != :null) == (op.action == :if_set)
      is_known = is_read and op.action != :fork
      if not is_known or not jumps { @go_on(cursor) }
      if not is_known or jumps { @go(cursor, :jump, op.target) }
    }
    :call => match @subject.role(op.callee) {
      :governed(id) => @call_governed(cursor, op, id)
      :foreign(can_fail) => @call_foreign(cursor, op, can_fail)
      :helper => return false
    }
    :leave => @depart(cursor, if is_read { :returns_value } else { :returns })
    :raise => @depart(cursor, :failure)
  }

  true
}

fn Analysis.call_governed(edit self, cursor: Cursor, call: Op, id: CallId) {
  claim @adds_to(old self, cursor.node.search)
  claim @has_noted_all(cursor.node, governed_effects(@subject.protocol, id, call, cursor.fact()))

  subject = @subject
  rule = subject.protocol.calls[id]
  var failed = cursor
  if rule.effect is :opens(state) {
    @produce(cursor, call.to, :handle(state))
  } else if cursor.holders.has(call.first) {
    :handle(state) = cursor.value else return @report(cursor, :stop, :null_use(id))
    move = rule.move_from(state) else return @report(cursor, :stop, :misuse(id, state))
    @go_on(cursor.with_value(:handle(move.on_success)))
    failed = cursor.with_value(:handle(move.on_failure))
  } else {
    @go_on(cursor)
  }

  if rule.can_fail { @fail_call(failed, call) }
}

fn Analysis.call_foreign(edit self, cursor: Cursor, call: Op, can_fail: Bool) {
  claim @adds_to(old self, cursor.node.search)
  claim @has_noted_all(
    cursor.node,
    foreign_effects((old self).code(cursor), call, can_fail, cursor.fact()),
  )

  if cursor.value is :handle(_) and not @code(cursor).passed(call, cursor.holders).is_empty() {
    return @report(cursor, :stop, :unchecked(:sent_to_host))
  }

  if call.output == :handle {
    @receive_unknown(cursor, call.to, :got_from_host)
  } else {
    @go_on(cursor)
  }

  if can_fail { @fail_call(cursor, call) }
}

fn Analysis.fail_call(edit self, cursor: Cursor, call: Op) {
  claim @adds_to(old self, cursor.node.search)
  claim @has_noted(cursor.node, cursor.fact().failing(call))

  if call.target != no_target {
    @go(cursor, :failure, call.target)
  } else {
    @depart(cursor, :failure)
  }
}

fn Analysis.go_on(edit self, cursor: Cursor) { @go(cursor, :next, cursor.at.pc + 1) }

// The instruction writes a new handle or null to a register.
fn Analysis.produce(edit self, cursor: Cursor, to: Slot, value: Value) {
  claim @adds_to(old self, cursor.node.search)
  claim @has_noted_all(cursor.node, cursor.fact().making(to, value))

  @go_on(cursor.after_write(to, false))
  if cursor.value == :nothing { @go_on(cursor.starting(value, to)) }
}

// The instruction writes a handle from outside to a register. Nobody knows its state or who else
// holds it, so it's reported here whatever is done with it.
fn Analysis.receive_unknown(edit self, cursor: Cursor, to: Slot, blind: Blind) {
  claim @adds_to(old self, cursor.node.search)
  claim @has_noted_all(cursor.node, cursor.fact().receiving(to, blind))

  if cursor.value == :nothing { @report(cursor, :stop, :unchecked(blind)) }
  @go_on(cursor.after_write(to, false))
}

fn Cursor.after_write(self, to: Slot, is_this_handle: Bool) -> Cursor {
  Cursor {
    ..self,
    holders: @holders.after_write(Register { kind: :handle, slot: to }, is_this_handle),
  }
}

fn Cursor.with_value(self, value: Value) -> Cursor {
  if value == @value { return self }
  Cursor { ..self, value, history: History { ..@history, since: @at } }
}

fn Cursor.starting(self, value: Value, to: Slot) -> Cursor {
  Cursor { ..self, holders: only(to), value, history: History { origin: @at, since: @at } }
}
