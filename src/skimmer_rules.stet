// What it means for an export to be clear, in terms of one value at a time, as the search sees it.
// Nothing here is compiled.
part of skimmer

type Home = u8 where it < register_count

// A value on some path: just which registers hold it, and the lane that it's in.
data Case { home: Home, holders: Holders, lane: Lane }

spec fn values_in(held: u64, register: u8) -> u32 { u32((held >> (8 * (register % 8))) & 255) }

spec fn has_home(values: u32, home: Home) -> Bool { (values >> home) & 1 == 1 }

// Whether each of a value's holders may hold it, and each other register may hold something else.
spec fn is_tracked(held: u64, home: Home, holders: Holders) -> Bool {
  opaque

  every register in u8(0)..8 {
    if holders.has(register) {
      has_home(values_in(held, register), home)
    } else {
      values_in(held, register) & ~(u32(1) <<% home) != 0
    }
  }
}

// Whether a read of any of these registers would raise a doubt.
spec fn is_retired(held: u64, holders: Holders) -> Bool {
  opaque

  every register in u8(0)..8 {
    if holders.has(register) { values_in(held, register) == 255 }
  }
}

spec fn is_reached(held: u64) -> Bool {
  opaque

  every register in u8(0)..8 { values_in(held, register) != 0 }
}

// Whether a state accounts for a case. It needn't track a value that may end and is never read
// again.
spec fn State.has(self, case: Case, may_end: Lanes) -> Bool {
  (has_lane(@lanes[case.home], case.lane) and is_tracked(@held, case.home, case.holders))
    or (has_lane(may_end, case.lane) and is_retired(@held, case.holders))
}

// An op reads the value in none of its operands, its first, its second or both: 0, 1, 2 or 3.
spec fn operands_with(word: Word, holders: Holders) -> Int {
  Int(word.handles() > 0 and holders.has(word.first()))
    + 2 * Int(word.handles() == 2 and holders.has(word.second()))
}

spec fn Terms.digest(self, mode: Int) -> Digest? { @digests.get(try @ids.get(mode)) }

// What a call does to a value that's lent. It's none for trouble, or if the value may be handed
// back.
spec fn Terms.loan(self, mode: Int, lane: Lane) -> Outcome? {
  digest = try @digest(mode)
  if has_lane(digest.refused | digest.trapped | digest.made, lane) {
    none
  } else {
    digest.outcomes[lane]
  }
}

// What an op does to a value's lane, or none if that may be a problem.
spec fn Terms.outcome(self, word: Word, callee: ModeId, case: Case) -> Outcome? {
  same = modes.just(case.lane)
  operands = operands_with(word, case.holders)
  if operands == 0 { return Outcome { returned: same, failed: same } }
  if word.does(:call) or word.handles() == 2 { return @loan(callee + operands, case.lane) }
  if word.does(:assign) { return Outcome { returned: same } }
  outcome_of_test(word, case.lane)
}

spec fn outcome_of_test(word: Word, lane: Lane) -> Outcome? {
  if word.action() is not :if_set | :if_null { return none }
  same = modes.just(lane)
  jumps = (lane == modes.null_lane) == (word.action() == :if_null)
  if jumps { Outcome { failed: same } } else { Outcome { returned: same } }
}

spec fn Outcome.has_all(self, other: Outcome) -> Bool {
  every lane: Lane {
    (has_lane(@returned, lane) or not has_lane(other.returned, lane))
      and (has_lane(@failed, lane) or not has_lane(other.failed, lane))
  }
}

// Whether a state has a case in each of some lanes.
spec fn State.has_each(self, home: Home, holders: Holders, lanes: Lanes, may_end: Lanes) -> Bool {
  opaque

  every lane: Lane {
    if has_lane(lanes, lane) { @has(Case { home, holders, lane }, may_end) }
  }
}

spec fn written(holders: Holders, slot: u8, is_this_value: Bool) -> Holders {
  holders.after_write(bytecode.Register { kind: :handle, slot: slot % 64 }, is_this_value)
}

spec fn holders_after(word: Word, holders: Holders) -> Holders {
  if word.output() != :handle { return holders }
  written(holders, word.to(), is_copy(word) and holders.has(word.first()))
}

// Whether an op has no problem with any case in `here`, and leads it to cases in the other two.
// This is before the op writes its result.
spec fn Terms.carries(
  self,
  word: Word,
  callee: ModeId,
  here: State,
  onward: State,
  jumping: State,
) -> Bool {
  opaque

  every case: Case {
    if here.has(case, @may_end) {
      @outcome(word, callee, case) is some(outcome)
        and onward.has_each(case.home, case.holders, outcome.returned, @may_end)
        and jumping.has_each(case.home, case.holders, outcome.failed, @may_end)
    }
  }
}

spec fn Terms.can_jump(self, word: Word, callee: ModeId, has_target: Bool) -> Bool {
  if word.does(:call) {
    @digest(callee)?.can_fail != false
  } else {
    has_target or not word.falls_through()
  }
}

// The lanes of the new value that an op makes, if any.
spec fn Terms.made_by(self, word: Word, callee: ModeId) -> Lanes {
  if word.output() != :handle or is_copy(word) { return 0 }
  if word.does(:call) { @digest(callee)?.made else 0 } else { null_only }
}

// Whether a call that may never come back can leave open a handle that it isn't passed.
spec fn Terms.may_strand(self, word: Word, callee: ModeId, here: State) -> Bool {
  digest = @digest(callee) else return true
  any case: Case {
    here.has(case, @may_end)
      and operands_with(word, case.holders) == 0
      and has_lane(digest.trapped & ~@may_end, case.lane)
  }
}

// Whether an op has no problem, and all that it leads to is in the states on its two edges.
spec fn Terms.is_safe_step(
  self,
  word: Word,
  callee: ModeId,
  has_target: Bool,
  here: State,
  onward: State,
  jumping: State,
) -> Bool {
  opaque

  if word.does(:call) and @digest(callee)?.refused != 0 { return false }
  if word.does(:load) and word.output() == :handle { return false }
  if word.does(:call) and @may_strand(word, callee, here) { return false }
  goes_on = is_reached(onward.held)
    and onward.has_each(word.to() % 8, only(word.to()), @made_by(word, callee), @may_end)
  if is_reached(here.held)
      and not (is_reached(jumping.held) and (goes_on or not word.falls_through())) {
    return false
  }

  every case: Case {
    if here.has(case, @may_end) {
      @is_safe_case(word, callee, has_target, case, onward, jumping)
    }
  }
}

spec fn Terms.is_safe_case(
  self,
  word: Word,
  callee: ModeId,
  has_target: Bool,
  case: Case,
  onward: State,
  jumping: State,
) -> Bool {
  outcome = @outcome(word, callee, case) else return false
  goes_on =
    onward.has_each(case.home, holders_after(word, case.holders), outcome.returned, @may_end)
  jumps = jumping.has_each(case.home, case.holders, outcome.failed, @may_end)
  (goes_on or not word.falls_through()) and (jumps or not @can_jump(word, callee, has_target))
}

spec fn Terms.is_safe_at(self, words: [Word], stops: [Stop], states: [State], at: Int) -> Bool {
  if not (0 <= at < words.size <= min(stops.size, states.size - 1)) { return false }
  Stop { target, callee, .. } = stops[at]
  target < states.size
    and @is_safe_step(
      words[at],
      callee,
      target < words.size,
      states[at],
      states[at + 1],
      states[target],
    )
}

spec fn Terms.is_safe_before(
  self,
  words: [Word],
  stops: [Stop],
  states: [State],
  end: Int,
) -> Bool {
  opaque

  every at in 0..end { @is_safe_at(words, stops, states, at) }
}

// Whether each of these registers starts with a null of its own.
spec fn State.has_nulls(self, registers: u32) -> Bool {
  all_at_home & ~@held == 0 and every home: Home {
    if has_home(registers, home) { has_lane(@lanes[home], modes.null_lane) }
  }
}

spec fn State.includes(self, other: State) -> Bool {
  other.held & ~@held == 0 and every k in 0..8 { other.lanes[k] & ~@lanes[k] == 0 }
}

spec fn Stop.describes(self, job: Job, word: Word) -> Bool {
  @target == job.code.ops_before(min(word.target(), job.code.size))
    and (not word.does(:call) or job.first_modes.get(word.callee()) == @callee)
}

// Whether there's a stop for each op, and `registers` has each register that one of them reads.
spec fn are_stops(job: Job, words: [Word], stops: [Stop], registers: u32) -> Bool {
  words.size <= stops.size and every at, word in words {
    is_usual(word)
      and stops[at].describes(job, word)
      and has_home(registers, word.first())
      and has_home(registers, word.second())
  }
}

spec fn is_usual(word: Word) -> Bool {
  not word.is_wide()
    and word.first() < 8
    and word.second() < 8
    and (word.output() != :handle or word.to() < 8)
}
