// What each instruction may do to the value that's being followed. The search's claims say that it
// takes note of every one of these effects. Nothing here is compiled.
part of search

// A fact, at its point's instruction. `result` is that of the exit by which it's crossing a call.
spec data Case { holders: Holders, pc: Pc, value: Value, result: u32 = 0 }

spec type Effect =
  | reaches(way: Way, result: u32, pc: Int, holders: Holders, value: Value)
  | leaves(Ending, Value)
  | meets(Problem)

// A call of a helper has none of these, since its effects come from the callee's exits.
spec fn effects_of(subject: Subject, code: Code, fact: Case) -> List<Effect> {
  op = code.op_at(fact.pc) else return [fact.going_on()]
  is_read = op.handles > 0 and fact.holders.has(op.first)
  jumping = Effect.reaches(:jump, fact.result, op.target, fact.holders, fact.value)
  match op.action {
    :clear => fact.making(op.to, :null)
    :assign => [fact.writing(op.to, is_read)]
    :load => fact.receiving(op.to, :loaded)
    :store if is_read and fact.value is :handle(_) => [:meets(:unchecked(:stored))]
    :store => [fact.going_on()]
    :jump => [jumping]
    :if_set if is_read => [if fact.value == :null { fact.going_on() } else { jumping }]
    :if_null if is_read => [if fact.value == :null { jumping } else { fact.going_on() }]
    :fork | :if_set | :if_null => [fact.going_on(), jumping]
    :leave => [fact.leaving(if is_read { :returns_value } else { :returns })]
    :raise => [fact.leaving(:failure)]
    :call => match subject.role(op.callee) {
      :governed(id) => governed_effects(subject.protocol, id, op, fact)
      :foreign(can_fail) => foreign_effects(code, op, can_fail, fact)
      :helper => []
    }
  }
}

spec fn governed_effects(
  rules: protocol.Protocol,
  id: CallId,
  call: Op,
  fact: Case,
) -> List<Effect> {
  rule = rules.calls.get(id) else return []
  failure: List<Effect> = if rule.can_fail { [fact.failing(call)] } else { [] }
  match rule.effect {
    :opens(state) => fact.making(call.to, :handle(state)) + failure
    :moves(_) if not fact.holders.has(call.first) => [fact.going_on()] + failure
    :moves(cells) => {
      :handle(state) = fact.value else return [:meets(:null_use(id))]
      some(some(move)) = cells.get(state) else return [:meets(:misuse(id, state))]
      succeeded = Case { ..fact, value: :handle(move.on_success) }.going_on()
      failed = Case { ..fact, value: :handle(move.on_failure) }.failing(call)
      if rule.can_fail { [succeeded, failed] } else { [succeeded] }
    }
  }
}

spec fn foreign_effects(code: Code, call: Op, can_fail: Bool, fact: Case) -> List<Effect> {
  if fact.value is :handle(_) and not code.passed(call, fact.holders).is_empty() {
    return [:meets(:unchecked(:sent_to_host))]
  }

  failure: List<Effect> = if can_fail { [fact.failing(call)] } else { [] }
  if call.output != :handle { return [fact.going_on()] + failure }
  fact.receiving(call.to, :got_from_host) + failure
}

spec fn helper_call(subject: Subject, code: Code, fact: Case) -> Op? {
  op = try code.op_at(fact.pc)
  if op.action == :call and subject.role(op.callee) == :helper { op } else { none }
}

// The context in which a call starts its helper.
spec fn context_of(code: Code, call: Op, variant: VariantId, fact: Case) -> Context {
  holders = code.passed(call, fact.holders)
  Context {
    holders,
    function: call.callee,
    variant,
    value: if holders.is_empty() { :nothing } else { fact.value },
  }
}

// What a call of a helper does if the helper takes an exit.
spec fn exit_effects(call: Op, caller: Case, callee: Context, exit: Exit) -> List<Effect> {
  fact = Case { ..caller, result: exit.result }
  is_lent = callee.value != :nothing
  if not is_lent and exit.value != :nothing { return fact.starting(call.to, exit.value) }

  after = if is_lent { Case { ..fact, value: exit.value } } else { fact }
  if exit.ending == :failure { return [after.failing(call)] }
  if call.output != :handle { return [after.going_on()] }
  [after.writing(call.to, exit.ending == :returns_value)]
}

spec fn Case.going_on(self) -> Effect { :reaches(:next, @result, @pc + 1, @holders, @value) }

spec fn Case.leaving(self, ending: Ending) -> Effect { :leaves(ending, @value) }

spec fn Case.failing(self, call: Op) -> Effect {
  if call.target == no_target {
    @leaving(:failure)
  } else {
    :reaches(:failure, @result, call.target, @holders, @value)
  }
}

spec fn Case.writing(self, slot: Slot, is_this_value: Bool) -> Effect {
  :reaches(
    :next,
    @result,
    @pc + 1,
    @holders.after_write(Register { kind: :handle, slot }, is_this_value),
    @value,
  )
}

// A new value starts from the fact that only says that its instruction is reached.
spec fn Case.starting(self, to: Slot, value: Value) -> List<Effect> {
  if @value == :nothing { [:reaches(:next, @result, @pc + 1, only(to), value)] } else { [] }
}

spec fn Case.making(self, to: Slot, value: Value) -> List<Effect> {
  [@writing(to, false)] + @starting(to, value)
}

spec fn Case.receiving(self, to: Slot, blind: Blind) -> List<Effect> {
  if @value == :nothing {
    [@writing(to, false), :meets(:unchecked(blind))]
  } else {
    [@writing(to, false)]
  }
}
