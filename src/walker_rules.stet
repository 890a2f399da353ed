// What it means for a walk to have missed nothing, in terms of one lane at a time. Nothing here is
// compiled.
part of walker

// A value at an op. As in `Cases`, it came in `lane`, and is still there unless it has `moved`.
data Item { at: u32, holders: Holders, moved: u8, lane: Lane }

spec fn Item.now(self) -> Lane {
  if @moved == unmoved { @lane } else { @moved % 32 }
}

spec fn Flight.item(self, lane: Lane) -> Item {
  Item { at: @at, holders: @holders, moved: @cases.moved, lane }
}

spec fn Flight.has(self, item: Item) -> Bool {
  has_lane(@cases.lanes, item.lane) and item == @item(item.lane)
}

spec fn Arrival.is_for(self, item: Item) -> Bool {
  @at == item.at and @holders == item.holders and @moved == item.moved
}

// Whether an item has been carried to its op, or is waiting there.
spec fn is_found(trail: [Flight], arrivals: [Arrival], item: Item) -> Bool {
  opaque

  (any flight in trail { flight.has(item) }) or any arrival in arrivals {
    arrival.is_for(item) and has_lane(arrival.waiting, item.lane)
  }
}

spec fn Walker.has(self, item: Item) -> Bool { is_found(@trail, @arrivals, item) }

// Whether every item that it would skip as seen has really been found.
spec fn is_honest(trail: [Flight], arrivals: [Arrival]) -> Bool {
  opaque

  every arrival in arrivals {
    every item: Item {
      if arrival.is_for(item) and has_lane(arrival.seen, item.lane) {
        is_found(trail, arrivals, item)
      }
    }
  }
}

spec fn Walker.has_judged(self, job: Job, lane: Lane) -> Bool {
  has_lane(job.may_end, lane) or has_lane(@summary.troubled, lane)
}

spec fn Walker.has_arrived(self, job: Job, is_lent: Bool, item: Item) -> Bool {
  site = @sites.get(item.at) else return false
  holders = item.holders.within(site.live)
  if not is_lent and holders.is_empty() {
    @has_judged(job, item.lane)
  } else {
    @has(Item { ..item, holders })
  }
}

spec fn Walker.has_jumped(self, job: Job, is_lent: Bool, item: Item) -> Bool {
  site = @sites.get(item.at) else return false
  if site.target != @end {
    return @has_arrived(job, is_lent, Item { ..item, at: site.target })
  }

  if is_lent {
    @summary.leads(item.lane, ending_of(site.word), item.now())
  } else {
    @has_judged(job, item.lane)
  }
}

// What an op may do with an item.
type Effect = goes_on(Item) | jumps(Item) | is_returned(Item) | is_trouble(Lane)

spec fn Walker.has_noted(self, job: Job, is_lent: Bool, effect: Effect) -> Bool {
  match effect {
    :goes_on(item) =>
      u32.of(item.at + 1) is some(at) and @has_arrived(job, is_lent, Item { ..item, at })
    :jumps(item) => @has_jumped(job, is_lent, item)
    :is_returned(item) => @summary.leads(item.lane, :returns_value, item.now())
    :is_trouble(lane) => has_lane(@summary.troubled, lane)
  }
}

spec fn is_effect(
  job: Job,
  is_lent: Bool,
  site: Site,
  turn: Turn,
  item: Item,
  effect: Effect,
) -> Bool {
  word = site.word
  is_read = not item.holders.within(site.reads).is_empty()
  if is_read and word.does(:call) {
    callee =
      callee_of(job, word, turn.callee, item.holders) else return effect == :is_trouble(item.lane)
    return is_call_effect(callee, is_lent, site, item, effect)
  }

  spared = Item { ..item, holders: item.holders.within(site.spares) }
  if not is_read or word.does(:assign) {
    after = if is_read {
      Item { ..item, holders: item.holders.union(only(word.to())) }
    } else {
      spared
    }

    return (turn.goes_on and effect == :goes_on(after)) or (turn.jumps and effect == :jumps(item))
  }

  is_null = item.now() == modes.null_lane
  escapes = not is_null and not is_lent and job.shape.linkage == :exported
  match word.action() {
    :if_set => effect == if is_null { Effect.goes_on(spared) } else { Effect.jumps(item) }
    :if_null => effect == if is_null { Effect.jumps(item) } else { Effect.goes_on(spared) }
    :store => effect == if is_null { Effect.goes_on(spared) } else { Effect.is_trouble(item.lane) }
    else => effect == :is_returned(item) or (escapes and effect == :is_trouble(item.lane))
  }
}

// It's none for an overlap that has no mode.
fn callee_of(job: Job, word: Word, first_mode: ModeId, holders: Holders) -> Summary? {
  job.summary(try job.mode_for(word, first_mode, holders))
}

spec fn is_call_effect(
  callee: Summary,
  is_lent: Bool,
  site: Site,
  item: Item,
  effect: Effect,
) -> Bool {
  (has_lane(callee.troubled, item.now()) and effect == :is_trouble(item.lane))
    or (any ending: Ending {
      has_lane(callee.kept[Int(ending)], item.now()) and effect == after_call(site, item, ending)
    })
    or any change in callee.changes { is_change_effect(change, is_lent, site, item, effect) }
}

spec fn is_change_effect(
  change: modes.Change,
  is_lent: Bool,
  site: Site,
  item: Item,
  effect: Effect,
) -> Bool {
  changed = if is_lent {
    Item { ..item, moved: change.to }
  } else {
    Item { ..item, lane: change.to }
  }

  has_lane(change.lanes, item.now()) and effect == after_call(site, changed, change.ending)
}

spec fn after_call(site: Site, item: Item, ending: Ending) -> Effect {
  spared = item.holders.within(site.spares)
  match ending {
    :returns => :goes_on(Item { ..item, holders: spared })
    :returns_value => :goes_on(Item { ..item, holders: spared.union(only(site.word.to())) })
    :failure => :jumps(item)
  }
}

spec fn Walker.leads_to(self, job: Job, is_lent: Bool, flight: Flight, effect: Effect) -> Bool {
  site = @sites.get(flight.at) else return true
  turn = @turns.get(flight.at) else return true
  has_effect(job, is_lent, site, Turn { ..turn, last_arrival: 0 }, flight, effect)
}

spec fn has_effect(
  job: Job,
  is_lent: Bool,
  site: Site,
  turn: Turn,
  flight: Flight,
  effect: Effect,
) -> Bool {
  opaque

  any lane: Lane {
    has_lane(flight.cases.lanes, lane)
      and is_effect(job, is_lent, site, turn, flight.item(lane), effect)
  }
}

// Whether every effect of the trail's first flights has been noted.
spec fn Walker.has_crossed(self, job: Job, is_lent: Bool, count: Int) -> Bool {
  every index in 0..min(count, @trail.size) {
    every effect: Effect {
      if @leads_to(job, is_lent, @trail[index], effect) { @has_noted(job, is_lent, effect) }
    }
  }
}

// Whether every item that it has found has been carried across its op.
spec fn Walker.is_complete(self, job: Job, is_lent: Bool) -> Bool {
  @has_crossed(job, is_lent, @trail.size) and every arrival in @arrivals { arrival.waiting == 0 }
}

// What an op does when it doesn't read the value. `made` has the lanes of the value that it starts.
data Course { goes_on: Bool, jumps: Bool, made: Lanes = 0, troubled: Lanes = 0 }

// It's optional since a proof takes a call that doesn't return for none.
fn course_of(job: Job, site: Site, callee: ModeId, end: u32) -> Course? {
  word = site.word
  if word.does(:call) {
    summary = job.summary(callee)
    [returned, made, failed] = summary.kept
    return Course { goes_on: returned != 0, jumps: failed != 0, made, troubled: summary.troubled }
  }

  Course {
    goes_on: word.falls_through(),
    jumps: site.target != end or not word.falls_through(),
    made: if word.does(:clear) { null_only } else { 0 },
    troubled: if word.does(:load) { every_lane } else { 0 },
  }
}

// Whether an op's turn, its trouble, its new value and its way out have all been noted.
spec fn Walker.has_turned(self, job: Job, at: u32) -> Bool {
  opaque

  site = @sites.get(at) else return false
  turn = @turns.get(at) else return false
  course = course_of(job, site, turn.callee, @end) else return true
  made = Flight { at, holders: only(site.word.to()), cases: Cases { lanes: course.made } }
  leaves = course.jumps and site.target == @end
  turn.goes_on == course.goes_on and turn.jumps == course.jumps and every lane: Lane {
    (not has_lane(course.troubled, lane) or has_lane(@summary.troubled, lane))
      and (not has_lane(course.made, lane) or @has_noted(job, false, :goes_on(made.item(lane))))
      and (not leaves or @summary.leads(lane, ending_of(site.word), lane))
  }
}

spec fn is_edge(sites: [Site], turns: [Turn], end: u32, at: Int, to: Int) -> Bool {
  turn = turns.get(at) else return false
  turn.is_reached
    and ((turn.goes_on and to == at + 1)
      or (turn.jumps and to != end and sites.get(at)?.target == to))
}

// Whether it has been to every op that control can come to.
spec fn Walker.has_all_turns(self, job: Job) -> Bool {
  @turns.first()?.is_reached == true
    and (every at: u32 {
      if @turns.get(at)?.is_reached == true { @has_turned(job, at) }
    })
    and every at: u32 {
      every to: u32 {
        if is_edge(@sites, @turns, @end, at, to) { @turns.get(to)?.is_reached == true }
      }
    }
}

spec fn null_in(slot: bytecode.Slot) -> Item {
  Item { at: 0, holders: only(slot), moved: unmoved, lane: modes.null_lane }
}

// Whether it has started with a null in each live register that isn't a parameter.
spec fn Walker.has_nulls(self, parameters: u8) -> Bool {
  first = @sites.first() else return false
  every slot: bytecode.Slot {
    if slot >= parameters and first.live.has(slot) { @has(null_in(slot)) }
  }
}
