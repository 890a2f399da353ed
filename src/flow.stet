// What each instruction does to a fact. After a violation or an escape the handle has no state to
// speak of, so that path isn't followed any further.
part of search

fn Analysis.visit(edit self, cursor: Cursor) {
  subject = @subject
  match subject.module.instruction(cursor.at) {
    :constant(_, _) | :compute(_, _, _, _) => @go_on(cursor)
    :null(slot) => @produce(cursor, Register { kind: :handle, slot }, :null)
    :assign(to, source) => @go_on(cursor.after_write(to, cursor.holders.holds(source)))
    :load(to, _) => @receive_unknown(cursor, to, :loaded)
    :store(_, source) => if cursor.has_handle_in(source) {
      @report(cursor, :stop, :unchecked(:stored))
    } else {
      @go_on(cursor)
    }
    :jump(target) => @go(cursor, :jump, target)
    :branch(branch) => {
      // Only a test of the value that's being followed has a known outcome.
      is_known = cursor.holders.holds(branch.tested)
      jumps = (cursor.value != :null) == branch.jumps_if_set
      if not is_known or not jumps { @go_on(cursor) }
      if not is_known or jumps { @go(cursor, :jump, branch.target) }
    }
    :call(call) => match subject.roles[call.callee] {
      :governed(id) => @call_governed(cursor, call, id)
      :foreign => @call_foreign(cursor, call)
      :helper => @call_helper(cursor, call)
    }
    :leave(result) => {
      is_returned = result is some(source) and cursor.holders.holds(source)
      @depart(cursor, if is_returned { :returns_value } else { :returns })
    }
    :raise => @depart(cursor, :failure)
  }
}

fn Analysis.call_governed(edit self, cursor: Cursor, call: Call, id: CallId) {
  subject = @subject
  rule = subject.protocol.calls[id]
  var failed = cursor
  if rule.effect is :opens(state) {
    @produce(cursor, call.result else panic("a call that opens has a result"), :handle(state))
  } else if cursor.holders.holds(call.arguments[0]) {
    :handle(state) = cursor.value else return @report(cursor, :stop, :null_use(id))
    move = rule.move_from(state) else return @report(cursor, :stop, :misuse(id, state))
    @go_on(cursor.with_value(:handle(move.on_success)))
    failed = cursor.with_value(:handle(move.on_failure))
  } else {
    @go_on(cursor)
  }

  if rule.can_fail { @fail_call(failed, call) }
}

fn Analysis.call_foreign(edit self, cursor: Cursor, call: Call) {
  if call.arguments.any(argument => cursor.has_handle_in(argument)) {
    return @report(cursor, :stop, :unchecked(:sent_to_host))
  }

  if call.result is some(to) {
    @receive_unknown(cursor, to, :got_from_host)
  } else {
    @go_on(cursor)
  }

  @fail_call(cursor, call)
}

fn Analysis.fail_call(edit self, cursor: Cursor, call: Call) {
  if call.handler is some(handler) {
    @go(cursor, :failure, handler)
  } else {
    @depart(cursor, :failure)
  }
}

fn Analysis.go_on(edit self, cursor: Cursor) { @go(cursor, :next, cursor.at.pc + 1) }

// The instruction writes a new handle or null to a register.
fn Analysis.produce(edit self, cursor: Cursor, to: Register, value: Value) {
  @go_on(cursor.after_write(to, false))
  if cursor.value == :nothing { @go_on(cursor.starting(value, to)) }
}

// The instruction writes something from outside to a register. If that's a handle, nobody knows its
// state or who else holds it, so it's reported here whatever is done with it.
fn Analysis.receive_unknown(edit self, cursor: Cursor, to: Register, blind: Blind) {
  if cursor.value == :nothing and to.kind == :handle { @report(cursor, :stop, :unchecked(blind)) }
  @go_on(cursor.after_write(to, false))
}

fn Cursor.has_handle_in(self, register: Register) -> Bool {
  @value is :handle(_) and @holders.holds(register)
}

fn Cursor.after_write(self, to: Register, is_this_handle: Bool) -> Cursor {
  Cursor { ..self, holders: @holders.after_write(to, is_this_handle) }
}

fn Cursor.with_value(self, value: Value) -> Cursor {
  if value == @value { return self }
  Cursor { ..self, value, history: History { ..@history, since: @at } }
}

fn Cursor.starting(self, value: Value, to: Register) -> Cursor {
  Cursor { ..self, holders: only(to.slot), value, history: History { origin: @at, since: @at } }
}
