// What a guided search asks the screen about a context.
part of screening

// A variant's copies differ only in their exits, so the first speaks for it in all else.
fn Screening.mode_of(self, context: Context, result: u32 = 0) -> ModeId {
  handles = @subject.outline.shapes[context.variant].handles
  function = @subject.copy_of(context.variant, result)
  index = @numbering.mode_index(function, handles, context.holders)
    else panic("the screen saw every call")
  @first_modes[function] + index
}

pub fn Screening.is_troubled(self, context: Context) -> Bool {
  @summaries.of(@mode_of(context)).troubled & just(lane_of(context.value)) != 0
}

// These two are for a context that isn't troubled, and say what stuck.stet would find in its facts.
pub fn Screening.can_relieve(self, context: Context) -> Bool {
  @summaries.of(@mode_of(context)).relieved & just(lane_of(context.value)) != 0
}

pub fn Screening.has_trap(self, context: Context) -> Bool {
  lanes = if context.value == :nothing { every_lane } else { just(lane_of(context.value)) }
  @summaries.of(@mode_of(context)).trapped & lanes != 0
}

// Adds the exits that a search of the context would find, though not in the order that it would.
pub fn Screening.list_exits(self, context: Context, edit exits: List<Exit>) {
  for result in 0..@subject.copy_count(context.variant) {
    @list_exits_with(context, result, edit exits)
  }
}

// Every copy has the failures, which count as having the first result.
fn Screening.list_exits_with(self, context: Context, result: u32, edit exits: List<Exit>) {
  summary = @summaries.of(@mode_of(context, result))
  lane = just(lane_of(context.value))
  for ending in Ending.all {
    if ending == :failure and result > 0 { continue }
    kept = summary.kept[Int(ending)]
    if context.value == :nothing and ending == :returns_value {
      modes.for_each_lane(kept, made => exits.push(Exit { ending, value: value_in(made), result }))
    } else if kept & lane != 0 {
      exits.push(Exit { ending, value: context.value, result })
    }
  }

  for change in summary.changes {
    if change.lanes & lane != 0 and (change.ending != :failure or result == 0) {
      exits.push(Exit { ending: change.ending, value: value_in(change.to), result })
    }
  }
}

// Whether a helper that's called can lead back to its caller.
pub fn Screening.is_recursive(self, caller: VariantId, callee: VariantId) -> Bool {
  @first_modes[callee] >= @modes[@first_modes[caller]].group
}

pub fn Screening.may_recurse(self, variant: VariantId) -> Bool {
  mode = @first_modes[variant]
  @calls_of(mode).any(call => call.callee >= @modes[mode].group)
}

// The contexts from which calls can lead to a goal. With each context, it has all of its callers.
pub type Approaches { by_mode: List<Lanes>, pub readonly work: Int }

pub fn Screening.approaches_to(self, goal: Context) -> Approaches fails TooHard {
  var found = Approaches {
    by_mode: List.filled(@modes.size, 0),
    work: budget.effort_to_scan(@modes.size),
  }

  found.by_mode[@mode_of(goal)] = if goal.value == :nothing {
    every_lane
  } else {
    just(lane_of(goal.value))
  }

  var mode = @modes[@mode_of(goal)].group, has_grown = false
  while mode < @modes.size {
    if found.work > @max_effort { fail TooHard {} }
    var lanes = found.by_mode[mode] | found.by_mode[@first_modes[@modes[mode].function]]
    for call in @calls_of(mode) { lanes |= call.cases.leading_to(found.by_mode[call.callee]) }
    if lanes != found.by_mode[mode] {
      found.by_mode[mode] = if @is_first_mode(mode) { every_lane } else { lanes }
      has_grown = true
    }

    group = @modes[mode].group
    is_last = @modes.get(mode + 1)?.group != group
    mode = if is_last and replace(edit has_grown, false) { group } else { mode + 1 }
    found.work += 1
  }

  found
}

pub fn Screening.is_approach(self, approaches: Approaches, context: Context) -> Bool {
  approaches.by_mode[@mode_of(context)] & just(lane_of(context.value)) != 0
}

// Whether the search of an export may come to one of the approaches.
pub fn Screening.may_approach(self, approaches: Approaches, export: FunctionId) -> Bool {
  if @first_modes[export] != no_mode { return approaches.by_mode[@first_modes[export]] != 0 }
  outline = @subject.outline
  code = outline.code(export)
  for index in 0..code.op_count {
    op = code.op(index)
    if op.action != :call { continue }
    first = @first_modes[op.callee]
    count = @mode_count(op.callee)
    if approaches.by_mode[first..first + count].any(lanes => lanes != 0) { return true }
  }

  false
}
