// Why a walk never loses an item. Nothing here is compiled.
part of walker

spec fn is_queued(arrivals: [Arrival], waiting: [u32]) -> Bool {
  opaque

  every index, arrival in arrivals {
    arrival.waiting == 0 or any queued in waiting { queued == index }
  }
}

spec fn Walker.is_in_order(self) -> Bool {
  is_honest(@trail, @arrivals) and is_queued(@arrivals, @waiting)
}

// Whether it's walking the same code as before, and has forgotten nothing.
spec fn Walker.remembers(self, earlier: Walker) -> Bool {
  @sites == earlier.sites
    and @end == earlier.end
    and @turns.size == earlier.turns.size
    and @summary.includes(earlier.summary)
    and (every item: Item {
      if earlier.has(item) { @has(item) }
    })
    and (@is_in_order() or not earlier.is_in_order())
}

// The same, with no change to the turns.
spec fn Walker.extends(self, earlier: Walker) -> Bool {
  @remembers(earlier) and @unreached == earlier.unreached and every at, turn in @turns {
    turn == Turn { ..earlier.turns[at], last_arrival: turn.last_arrival }
  }
}

spec fn Walker.adds_to(self, earlier: Walker) -> Bool {
  @extends(earlier) and @trail == earlier.trail
}

// Whether an effect is one of the lanes that are left to go on from a flight's op, or to jump.
spec fn Flight.is_left_with(
  self,
  effect: Effect,
  holders: Holders,
  onward: Lanes,
  jumping: Lanes,
) -> Bool {
  match effect {
    :goes_on(item) => has_lane(onward, item.lane) and item == Item { ..@item(item.lane), holders }
    :jumps(item) => has_lane(jumping, item.lane) and item == @item(item.lane)
    else => false
  }
}

// Nothing is lost when a flight takes all that's waiting at an arrival.
proof fn stays_found(
  trail: [Flight],
  arrivals: [Arrival],
  index: Int,
  emptied: Arrival,
  flight: Flight,
) {
  require 0 <= index < arrivals.size

  spec was = arrivals[index]

  require was.is_for(flight.item(0)), emptied.is_for(flight.item(0))
  require was.waiting & ~flight.cases.lanes == 0,
    emptied.seen & ~(was.seen | flight.cases.lanes) == 0

  spec after = arrivals.with_item_at(index, emptied)
  claim every item: Item {
    if is_found(trail, arrivals, item) or flight.has(item) {
      is_found(trail + [flight], after, item)
    }
  }

  claim if is_honest(trail, arrivals) { is_honest(trail + [flight], after) }

  prove every item: Item {
    if emptied.is_for(item) and has_lane(emptied.seen, item.lane) {
      flight.has(item) or has_lane(was.seen, item.lane)
    }
  }
}

// Nor is anything lost if only the lanes that an arrival hasn't seen are made to wait there.
proof fn finds_fresh(trail: [Flight], arrivals: [Arrival], index: Int, lanes: Lanes) {
  require 0 <= index < arrivals.size, is_honest(trail, arrivals)

  spec was = arrivals[index]
  spec fresh = lanes & ~was.seen
  spec after = arrivals.with_item_at(index, Arrival {
    ..was,
    seen: was.seen | fresh,
    waiting: was.waiting | fresh,
  })

  claim every item: Item {
    if is_found(trail, arrivals, item) or (was.is_for(item) and has_lane(lanes, item.lane)) {
      is_found(trail, after, item)
    }
  }

  claim is_honest(trail, after)
}

spec fn Turn.has_course_of(self, other: Turn) -> Bool {
  @goes_on == other.goes_on
    and @jumps == other.jumps
    and @callee == other.callee
    and @is_reached == other.is_reached
}

proof fn stays_turned(now: Walker, earlier: Walker, job: Job) {
  require now.remembers(earlier)
  claim every at: u32 {
    if earlier.has_turned(job, at)
        and at < now.turns.size
        and now.turns[at].has_course_of(earlier.turns[at]) {
      now.has_turned(job, at)
    }
  }
}

// Whether an op has been reached, or will be.
spec fn Walker.is_due(self, at: u32, next: u32?) -> Bool {
  @turns.get(at)?.is_reached == true or @unreached.has(at) or next == at
}

spec fn Walker.has_turns_so_far(self, job: Job, next: u32?) -> Bool {
  @is_due(0, next)
    and (every at: u32 {
      if @turns.get(at)?.is_reached == true { @has_turned(job, at) }
    })
    and (every at: u32 {
      if @turns.get(at)?.is_join == true { @is_due(at, next) }
    })
    and every at: u32 {
      every to: u32 {
        if is_edge(@sites, @turns, @end, at, to) { @is_due(to, next) }
      }
    }
}
