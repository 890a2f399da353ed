// Why the skimmer's states never lose a case. Nothing here is compiled.
part of skimmer

// Whether `value` is the one value that a register holds, or 0 if it holds none or isn't read.
spec fn is_value_in(value: u32, held: u64, register: u8, is_read: Bool) -> Bool {
  value == (if is_read { values_in(held, register) } else { 0 }) and value & (value -% 1) == 0
}

proof fn reading_finds(held: u64, register: Home, value: u32, home: Home, holders: Holders) {
  require is_value_in(value, held, register, true)
  claim if is_retired(held, holders) { not holders.has(register) }
  claim if is_tracked(held, home, holders) {
    value != 0
      and has_home(value, home) == holders.has(register)
      and (value == u32(1) << home) == holders.has(register)
  }
}

proof fn copying_tracks(held: u64, to: Home, value: u32, home: Home, holders: Holders) {
  require value < 256, value & (value -% 1) == 0

  spec after = with_values(held, to, value)
  claim if is_retired(held, holders) { is_retired(after, written(holders, to, false)) }
  claim if is_tracked(held, home, holders) and value != 0 {
    is_tracked(after, home, written(holders, to, has_home(value, home)))
  }
}

proof fn unheld_is_retired(held: u64, home: Home, holders: Holders) {
  claim if is_tracked(held, home, holders) and held & (lowest_bits <<% home) == 0 {
    is_retired(held, holders)
  }
}

proof fn making_tracks(held: u64, to: Home, home: Home, holders: Holders) {
  spec after = with_new_value(held, to)
  spec left = written(holders, to, false)
  claim if is_retired(held, holders) { is_retired(after, left) }
  claim if is_tracked(held, home, holders) and home == to { is_retired(after, left) }
  claim if is_tracked(held, home, holders) and home != to { is_tracked(after, home, left) }
}

proof fn more_tracks(held: u64, more: u64, home: Home, holders: Holders) {
  require held & ~more == 0
  claim if is_retired(held, holders) { is_retired(more, holders) }
  claim if is_tracked(held, home, holders) { is_tracked(more, home, holders) }
  claim if is_reached(held) { is_reached(more) }
}

proof fn lowest_lane(lanes: Lanes) {
  claim every lane: Lane {
    has_lane(lanes, lane)
      == (lane == lanes.trailing_zeros() or has_lane(lanes & (lanes -% 1), lane))
  }
}

// Whether a pass has the same terms as before, and hasn't dropped a doubt.
spec fn Pass.continues(self, earlier: Pass) -> Bool {
  identical(@terms, earlier.terms) and (earlier.doubts == 0 or @doubts != 0)
}

proof fn more_has(
  less: State,
  more: State,
  home: Home,
  holders: Holders,
  lanes: Lanes,
  may_end: Lanes,
) {
  require more.includes(less)
  claim if less.has_each(home, holders, lanes, may_end) {
    more.has_each(home, holders, lanes, may_end)
  }

  more_tracks(less.held, more.held, home, holders)
}

// An op stays safe if the states that it leads to grow, and its own doesn't.
proof fn stays_safe_at(
  terms: Terms,
  words: [Word],
  stops: [Stop],
  less: [State],
  more: [State],
  at: Int,
) {
  require less.size == more.size, every i in 0..less.size { more[i].includes(less[i]) }
  require terms.is_safe_at(words, stops, less, at), less[at] == more[at]
  claim terms.is_safe_at(words, stops, more, at)

  spec stop = stops[at]
  step_stays_safe(
    terms,
    words[at],
    stop.callee,
    stop.target < words.size,
    less[at],
    (less[at + 1], less[stop.target]),
    (more[at + 1], more[stop.target]),
  )
}

// Each pair has the state that goes on, and the one that jumps.
proof fn step_stays_safe(
  terms: Terms,
  word: Word,
  callee: ModeId,
  has_target: Bool,
  here: State,
  less: (State, State),
  more: (State, State),
) {
  require more.0.includes(less.0) or not word.falls_through(), more.1.includes(less.1)
  require terms.is_safe_step(word, callee, has_target, here, less.0, less.1)
  claim terms.is_safe_step(word, callee, has_target, here, more.0, more.1)

  spec may_end = terms.may_end
  if word.falls_through() {
    more_tracks(less.0.held, more.0.held, 0, Holders {})
    more_has(less.0, more.0, word.to() % 8, only(word.to()), terms.made_by(word, callee), may_end)
  }

  prove every case: Case {
    if here.has(case, may_end) {
      terms.is_safe_case(word, callee, has_target, case, more.0, more.1)
    }
  } by {
    if terms.outcome(word, callee, case) is some(outcome) {
      more_has(less.1, more.1, case.home, case.holders, outcome.failed, may_end)
      if word.falls_through() {
        more_has(
          less.0,
          more.0,
          case.home,
          holders_after(word, case.holders),
          outcome.returned,
          may_end,
        )
      }
    }
  }
}

proof fn stays_safe(
  terms: Terms,
  words: [Word],
  stops: [Stop],
  less: [State],
  changed: Int,
  state: State,
  end: Int,
  new_end: Int,
) {
  require 0 <= changed < less.size, state.includes(less[changed])
  require new_end <= end, changed >= new_end or state == less[changed]

  spec more = less.with_item_at(changed, state)
  claim if terms.is_safe_before(words, stops, less, end) {
    terms.is_safe_before(words, stops, more, new_end)
  }

  if terms.is_safe_before(words, stops, less, end) {
    prove every at in 0..new_end { terms.is_safe_at(words, stops, more, at) } by {
      stays_safe_at(terms, words, stops, less, more, at)
    }
  }
}

// Adding what a safe step leads to makes one more op safe, unless that changes an earlier one's
// state.
proof fn one_more_is_safe(
  terms: Terms,
  words: [Word],
  stops: [Stop],
  states: [State],
  at: Int,
  onward: State,
  jumping: State,
) {
  require 0 <= at < words.size, words.size == stops.size, states.size == words.size + 1

  spec stop = stops[at]

  require stop.target < states.size, states[stop.target].includes(jumping)
  require states[at + 1].includes(onward) or not words[at].falls_through()
  require terms.is_safe_before(words, stops, states, at)
  require terms.is_safe_step(
    words[at],
    stop.callee,
    stop.target < words.size,
    states[at],
    onward,
    jumping,
  )

  claim terms.is_safe_before(words, stops, states, at + 1)

  step_stays_safe(
    terms,
    words[at],
    stop.callee,
    stop.target < words.size,
    states[at],
    (onward, jumping),
    (states[at + 1], states[stop.target]),
  )
}
