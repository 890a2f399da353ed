// Clears an ordinary export in one pass, with all of its handles side by side in a vector.
//
// That works if it uses only h0 to h7, and if each register that it reads holds the same value on
// every path. A value is named by its home: the register that it was made in, or that it started in
// as null. An export that's unusual, or that may have a problem, is left to the walker.
import ./bytecode
import ./holders { Holders, only }
import ./modes { Lane, Lanes, ModeId, Summaries, Summary, has_lane, null_only }
import ./ops { Word }
import ./search { Ending }
import ./walker { Call, Cases, Cost, Job }

part skimmer_rules, skimmer_lemmas

const register_count = 8

// The lanes that a value can be in as a call returns, and as it fails.
data Outcome { returned: Lanes = 0, failed: Lanes = 0 }

// A summary, laid out for the skimmer. `refused` has its troubled lanes. `made` has those of the
// function's own results, or if it's lent a value, those in which it may hand that back. There's an
// outcome for each lane, and an empty one for no lane.
data Digest { refused: Lanes, trapped: Lanes, made: Lanes, can_fail: Bool, outcomes: [Outcome; 33] }

// There's one for each distinct summary.
pub type Digests { list: List<Digest> }

pub fn Digests.new(summaries: Summaries) -> Digests {
  claim result.list.size == summaries.distinct.size
  claim every id, digest in result.list { digest.has_all_of(summaries.distinct.key_at(id)) }

  distinct = summaries.distinct
  Digests { list: List.filled_by(distinct.size, id => Digest(distinct.key_at(id))) }
}

spec fn Digest.leads(self, lent: Lane, ending: Ending, to: Lane) -> Bool {
  match ending {
    :returns => has_lane(@outcomes[lent].returned, to)
    :failure => has_lane(@outcomes[lent].failed, to)
    :returns_value => has_lane(@made, lent)
  }
}

// Whether it has all of a summary's trouble and traps, and all of its ways out.
spec fn Digest.has_all_of(self, summary: Summary) -> Bool {
  @refused == summary.troubled
    and @trapped == summary.trapped
    and @can_fail == (summary.kept[Int(Ending.failure)] != 0)
    and every lent: Lane {
      every ending: Ending {
        every to: Lane {
          if summary.leads(lent, ending, to) { @leads(lent, ending, to) }
        }
      }
    }
}

fn Digest.new(summary: Summary) -> Digest {
  claim result.has_all_of(summary)

  var outcomes = [Outcome {}; 33], made: Lanes = 0
  for lane in 0..32 {
    invariant every lent: Lane {
      every to: Lane {
        if lent < lane {
          summary.leads(lent, :returns, to) == has_lane(outcomes[lent].returned, to)
            and summary.leads(lent, :failure, to) == has_lane(outcomes[lent].failed, to)
            and if summary.leads(lent, :returns_value, to) { has_lane(made, lent) }
        }
      }
    }

    outcomes[lane] = Outcome {
      returned: summary.lanes_after(Lane(lane), :returns),
      failed: summary.lanes_after(Lane(lane), :failure),
    }

    if summary.lanes_after(Lane(lane), :returns_value) != 0 { made |= modes.just(Lane(lane)) }
  }

  can_fail = summary.kept[Int(Ending.failure)] != 0
  Digest { refused: summary.troubled, trapped: summary.trapped, made, can_fail, outcomes }
}

type LanesByHome = [Lanes; register_count]

// What's known at an op: each value's lanes, and a byte for each register with the values it may
// hold.
data State { lanes: LanesByHome = [0; register_count], held: u64 = 0 }

const all_at_home: u64 = 0x8040_2010_0804_0201
const lowest_bits: u64 = 0x0101_0101_0101_0101

data Stop { target: u32 = 0, length: u32 = 0, callee: ModeId = 0 }

pub type Skimmer {
  stops: List<Stop> = [],
  states: List<State> = [],  // One for each op, and one for all the ways out.
  loans: List<Call> = [],
}

pub fn Skimmer.new() -> Skimmer { Skimmer {} }

// Returns the export's cost if it has no problem, and adds the calls at which it may lend a value.
pub simd fn Skimmer.clear(edit self, job: Job, digests: Digests, edit calls: List<Call>) -> Cost? {
  // An export is only cleared if its states have every case that can arise, no op has a problem
  // with any of them, and each that leaves may end there.
  spec terms = Terms(job, digests)
  spec ops = job.code.words()
  claim if result is not none {
    job.shape.handles == 0
      and ops.size < @states.size
      and terms.is_safe_before(
        ops,
        @stops[..min(ops.size, @stops.size)],
        @states[..ops.size + 1],
        ops.size,
      )
      and every home: Home { @states[ops.size].lanes[home] & ~terms.may_end == 0 }
  }

  claim if result is not none {
    any registers: u32 {
      are_stops(job, ops, @stops, registers) and @states[0].has_nulls(registers)
    }
  }

  if job.shape.handles > 0 { return none }
  ever_read = try @find_stops(job)

  words = job.code.words()
  stops = @stops[..words.size]
  edit states = @states[..words.size + 1]
  states.fill(State {})
  edit loans = @loans[..]
  var pass = Pass { terms: Terms(job, digests) }
  var state = State { held: all_at_home }, at = 0, spare_steps = words.size
  set_lanes(edit state.lanes, ever_read, null_only)
  while at < words.size {
    invariant (if at == 0 { state.union(states[0]) } else { states[0] }).has_nulls(ever_read)
    invariant pass.doubts != 0
      or terms.is_safe_before(words, stops, states.with_item_at(at, state.union(states[at])), at)

    word = words[at]
    stop = stops[at]
    state = state.union(states[at])
    states[at] = state
    jumping =
      try pass.step(word, stop.callee, stop.target < words.size, states[at], edit state, edit loans)
    spec before = states
    spec onward = state
    has_grown = stop.target <= at and not states[stop.target].covers(jumping)
    states[stop.target] = states[stop.target].union(jumping)

    // A loop that has something new is taken again.
    goes_on = word.falls_through() & (not has_grown)
    keep_if(edit state.lanes, goes_on)
    state.held &= 0 -% u64(Int(goes_on))
    spec next = if has_grown { Int(stop.target) } else { at + 1 }
    spec joined = state.union(states[next])
    proof stays_safe(
      terms,
      words,
      stops,
      before,
      stop.target,
      states[stop.target],
      at,
      min(at, next),
    )
    proof stays_safe(terms, words, stops, states, next, joined, min(at, next), min(at, next))
    proof if pass.doubts == 0 and not has_grown {
      one_more_is_safe(terms, words, stops, states.with_item_at(next, joined), at, onward, jumping)
    }

    at += 1
    if has_grown {
      spare_steps -= replace(edit at, stop.target) - stop.target
      if spare_steps < 0 { return none }
    }
  }

  states[words.size] = state.union(states[words.size])
  if pass.doubts != 0 or states[words.size].lanes.any(left => left & ~pass.terms.may_end != 0) {
    return none
  }

  calls.extend(loans[..pass.loan_count])
  var facts = 0
  for index, stop in stops { facts += Int(stop.length) * count_lanes(states[index].lanes) }
  Cost { facts, loans: pass.lanes_lent }
}

// Returns a bit for each register that's read, or none if the code is unusual.
inline fn Skimmer.find_stops(edit self, job: Job) -> u32? {
  claim if result is some(registers) { are_stops(job, job.code.words(), @stops, registers) }

  code = job.code
  words = code.words()
  if @stops.size < words.size {
    @stops.grow_to(words.size, Stop {})
    @states.grow_to(words.size + 1, State {})
    @loans.grow_to(4 * words.size + 1, Call { callee: 0, cases: Cases { lanes: 0 } })
  }

  edit stops = @stops[..words.size]
  var positions = code.op_positions(), start: u32 = 0, is_unusual = false, ever_read: u64 = 0
  for at, word in words {
    invariant every done in 0..at {
      stops[done].describes(job, words[done]) and (is_unusual or is_usual(words[done]))
    }

    invariant every done in 0..at {
      Holders { bits: ever_read }.has(words[done].first())
        and Holders { bits: ever_read }.has(words[done].second())
    }

    if word.is_wide() { return none }
    target = code.landing(word.target())
    end = positions.next() + 1
    callee = job.first_modes[word.callee()] * u32(Int(word.does(:call)))
    job.earlier.prefetch(callee)
    stops[at] = Stop { target, length: end - replace(edit start, end), callee }
    ever_read |= (u64(1) << word.first()) | (u64(1) << word.second())

    // A leak is only noticed at an exit, and a stuck handle not at all, so every loop has to have a
    // way on that any value can take.
    registers = word.first() | word.second() | (word.to() * u8(Int(word.output() == :handle)))
    is_unusual |= (registers >= register_count) | ((target <= at) & (not word.does(:fork)))
  }

  if is_unusual { none } else { u32(ever_read) }
}

// What calls do, and where a value may end. A null always may.
data Terms { ids: [u16], digests: [Digest], first_helper_mode: ModeId, may_end: Lanes }
  where may_end & null_only != 0

inline fn Terms.new(job: Job, digests: Digests) -> Terms {
  Terms {
    ids: job.earlier.ids,
    digests: digests.list,
    first_helper_mode: job.first_helper_mode,
    may_end: job.may_end | null_only,
  }
}

// What a pass over an export has found. It can only clear the export if `doubts` stays zero.
data Pass { terms: Terms, doubts: u32 = 0, loan_count: Int = 0, lanes_lent: Int = 0 }

inline fn Pass.digest(self, mode: ModeId) -> read Digest { @terms.digests[@terms.ids[mode]] }

// Carries `state`, which starts as a copy of `here`, on to the next op. Returns the one that jumps.
inline fn Pass.step(
  edit self,
  word: Word,
  callee: ModeId,
  has_target: Bool,
  here: State,
  edit state: State,
  edit loans: [Call],
) -> State? {
  proved require state == here and is_usual(word)
  claim @continues(old self)
  claim if @doubts == 0 and result is some(jumped) {
    @terms.is_safe_step(word, callee, has_target, here, state, jumped)
  }

  is_call = word.does(:call)
  own = @digest(callee)
  (can_fail, made, trapped) = (own.can_fail, own.made, own.trapped)
  @doubts |= own.refused * u32(Int(is_call))
  first = @read(here.held, word.first(), word.handles() > 0)
  if is_call & (trapped != 0) { @doubts |= lanes_of_others(here.lanes, first) & trapped }
  prove every case: Case {
    if @doubts == 0
        and is_call
        and here.has(case, @terms.may_end)
        and operands_with(word, case.holders) == 0 {
      not has_lane(trapped & ~@terms.may_end, case.lane)
    }
  } by {
    if word.handles() > 0 {
      reading_finds(here.held, word.first(), first, case.home, case.holders)
    }
  }

  var jumping = copy state
  if not @cross(word, callee, first, here, edit state.lanes, edit jumping.lanes, edit loans) {
    return none
  }

  spec crossed = state
  spec failed = jumping
  has_other_edge = has_target | (not word.falls_through())
  keep_if(edit jumping.lanes, (is_call & can_fail) | ((not is_call) & has_other_edge))
  if word.output() == :handle {
    if word.does(:load) { return none }
    @write(word, first, if is_call { made } else { null_only }, edit state)
  }

  prove every case: Case {
    if @doubts == 0 and here.has(case, @terms.may_end) {
      @terms.is_safe_case(word, callee, has_target, case, state, jumping)
    }
  } by {
    prove @terms.outcome(word, callee, case) is some(outcome)
      and crossed.has_each(case.home, case.holders, outcome.returned, @terms.may_end)
      and failed.has_each(case.home, case.holders, outcome.failed, @terms.may_end)
  }

  jumping
}

inline fn is_copy(word: Word) -> Bool { word.does(:assign) & (word.handles() > 0) }

// Writes an op's result: a copy of the value `first`, or else a new one in the lanes `made`.
inline fn Pass.write(edit self, word: Word, first: u32, made: Lanes, edit state: State) {
  proved require word.output() == :handle and is_usual(word)
  proved require @doubts != 0 or is_value_in(first, state.held, word.first(), word.handles() > 0)
  claim @continues(old self)
  claim every case: Case {
    if @doubts == 0 and (old state).has(case, @terms.may_end) {
      state.has(Case { ..case, holders: holders_after(word, case.holders) }, @terms.may_end)
    }
  } by {
    if is_copy(word) {
      reading_finds(old state.held, word.first(), first, case.home, case.holders)
      copying_tracks(old state.held, word.to(), first, case.home, case.holders)
      unheld_is_retired(state.held, case.home, holders_after(word, case.holders))
    }
  }

  claim if @doubts == 0 and is_reached(old state.held) {
    is_reached(state.held)
      and (is_copy(word) or state.has_each(word.to(), only(word.to()), made, @terms.may_end))
  }

  if is_copy(word) { state.assign(word.to(), first) } else { @make(edit state, word.to(), made) }
}

// Sets the lanes of the values that an op reads, as they go on and as they jump. `first` is the
// value in its first register. Returns false for a handle that's stored or returned.
inline fn Pass.cross(
  edit self,
  word: Word,
  callee: ModeId,
  first: u32,
  here: State,
  edit onward: LanesByHome,
  edit jumping: LanesByHome,
  edit loans: [Call],
) -> Bool {
  proved require onward == here.lanes and jumping == here.lanes and is_usual(word)
  proved require @doubts != 0 or is_value_in(first, here.held, word.first(), word.handles() > 0)
  claim @continues(old self)
  claim if result and @doubts == 0 {
    @terms.carries(
      word,
      callee,
      here,
      State { ..here, lanes: onward },
      State { ..here, lanes: jumping },
    )
  }

  // Most ops lend one value or none, and all of those take the same path through here.
  first_lanes = lanes_of(here.lanes, first)
  var outcome = Outcome { returned: first_lanes }
  if word.handles() == 2 {
    second = @read(here.held, word.second(), true)
    outcome = @lend(callee + if second == first { 3 } else { 1 }, first_lanes, edit loans)
    if second != first {
      other = @lend(callee + 2, lanes_of(here.lanes, second), edit loans)
      set_lanes(edit onward, second, other.returned)
      set_lanes(edit jumping, second, other.failed)
    }
  } else if word.does(:call) | (word.handles() == 0) {
    outcome = @lend(callee + word.handles(), first_lanes, edit loans)
  } else if not word.does(:assign) {
    outcome = test_for_null(word, first_lanes) else return false
  }

  set_lanes(edit onward, first, outcome.returned)
  set_lanes(edit jumping, first, outcome.failed)
  prove every case: Case {
    if @doubts == 0 and here.has(case, @terms.may_end) {
      @terms.outcome(word, callee, case) is some(expected)
        and if operands_with(word, case.holders) == 0 {
          not is_tracked(here.held, case.home, case.holders)
            or (onward[case.home] == here.lanes[case.home]
              and jumping[case.home] == here.lanes[case.home])
        } else {
          is_tracked(here.held, case.home, case.holders)
            and Outcome { returned: onward[case.home], failed: jumping[case.home] }.has_all(
              expected
            )
        }
    }
  } by {
    if word.handles() > 0 {
      reading_finds(here.held, word.first(), first, case.home, case.holders)
    }

    if word.handles() == 2 {
      reading_finds(
        here.held,
        word.second(),
        values_in(here.held, word.second()),
        case.home,
        case.holders,
      )
    }
  }

  true
}

// Returns a bit for the value in a register, or 0 if the op doesn't read it.
inline fn Pass.read(edit self, held: u64, register: u8, is_read: Bool) -> u32 {
  claim @continues(old self)
  claim if @doubts == 0 { is_value_in(result, held, register, is_read) }

  values = u32((held >> (8 * (register % register_count))) & 255) * u32(Int(is_read))
  @doubts |= values & (values -% 1)
  values
}

inline fn Pass.lend(edit self, mode: ModeId, lanes: Lanes, edit loans: [Call]) -> Outcome {
  claim @continues(old self)
  claim every lane: Lane {
    if @doubts == 0 and has_lane(lanes, lane) {
      @terms.loan(mode, lane) is some(outcome) and result.has_all(outcome)
    }
  }

  is_loan = (mode >= @terms.first_helper_mode) & (lanes != 0)
  loans[@loan_count] = Call { callee: mode, cases: Cases { lanes } }
  @loan_count += Int(is_loan)
  @lanes_lent += Int(is_loan) * lanes.count_ones()

  digest = @digest(mode)
  @doubts |= lanes & (digest.refused | digest.trapped | digest.made)
  var outcome = digest.outcomes[lanes.trailing_zeros()]
  var rest = lanes & (lanes -% 1)
  proof lowest_lane(lanes)
  while rest != 0 {
    invariant every lane: Lane {
      if has_lane(lanes, lane) {
        has_lane(rest, lane) or outcome.has_all(digest.outcomes[lane])
      }
    }

    proof lowest_lane(rest)
    lane = rest.trailing_zeros()
    outcome.returned |= digest.outcomes[lane].returned
    outcome.failed |= digest.outcomes[lane].failed
    rest &= rest - 1
  }

  outcome
}

// Starts a new value. The one that was at home there has to be finished with, and its copies
// mustn't be read, so they're marked as holding anything.
inline fn Pass.make(edit self, edit state: State, to: Home, made: Lanes) {
  claim @continues(old self)
  claim every case: Case {
    if @doubts == 0 and (old state).has(case, @terms.may_end) {
      state.has(Case { ..case, holders: written(case.holders, to, false) }, @terms.may_end)
    }
  } by {
    making_tracks(old state.held, to, case.home, case.holders)
  }

  claim if is_reached(old state.held) {
    is_reached(state.held) and is_tracked(state.held, to, only(to))
  }

  claim state.lanes[to] == made

  home = u32(1) << to
  @doubts |= lanes_of(state.lanes, home) & ~@terms.may_end
  state.held = with_new_value(state.held, to)
  set_lanes(edit state.lanes, home, made)
}

inline fn State.assign(edit self, to: Home, value: u32) {
  claim @held == with_values(old @held, to, value)
  claim every home: Home {
    every lane: Lane {
      if has_lane((old @lanes)[home], lane) {
        has_lane(@lanes[home], lane)
          or (lane == modes.null_lane and @held & (lowest_bits <<% home) == 0)
      }
    }
  }

  @held = with_values(@held, to, value)

  // A null that's overwritten has no more facts.
  if @held & (lowest_bits << to) == 0 {
    home = u32(1) << to
    set_lanes(edit @lanes, home, lanes_of(@lanes, home) & ~null_only)
  }
}

inline fn with_new_value(held: u64, home: Home) -> u64 {
  copies = (held >> home) & lowest_bits
  with_values(held | (copies * 255), home, u32(1) << home)
}

inline fn with_values(held: u64, register: Home, values: u32) -> u64 {
  claim if is_reached(held) and 0 < values < 256 { is_reached(result) }

  (held & ~(u64(255) << (8 * register))) | (u64(values % 256) << (8 * register))
}

// The lanes that go on, and those that jump. It's none for a handle that's stored or returned.
inline fn test_for_null(word: Word, lanes: Lanes) -> Outcome? {
  claim every lane: Lane {
    if result is some(outcome) and has_lane(lanes, lane) {
      outcome_of_test(word, lane) is some(expected) and outcome.has_all(expected)
    }
  }

  match word.action() {
    :if_set => Outcome { returned: lanes & null_only, failed: lanes & ~null_only }
    :if_null => Outcome { returned: lanes & ~null_only, failed: lanes & null_only }
    else => none
  }
}

// `value` has one bit set, or none.
inline fn lanes_of(lanes: LanesByHome, value: u32) -> Lanes {
  claim every home: Home {
    if value == u32(1) << home { result == lanes[home] }
  }

  lanes[value.trailing_zeros() % register_count] * u32(Int(value != 0))
}

// The lanes of every value but this one.
inline fn lanes_of_others(lanes: LanesByHome, value: u32) -> Lanes {
  claim every home: Home { has_home(value, home) or lanes[home] & ~result == 0 }

  var others: Lanes = 0
  for k in 0..register_count {
    if value & (u32(1) << k) == 0 { others |= lanes[k] }
  }

  others
}

inline fn set_lanes(edit lanes: LanesByHome, values: u32, to: Lanes) {
  claim every home: Home {
    lanes[home] == if has_home(values, home) { to } else { (old lanes)[home] }
  }

  for k in 0..register_count {
    lanes[k] = if values & (u32(1) << k) != 0 { to } else { lanes[k] }
  }
}

inline fn count_lanes(lanes: LanesByHome) -> Int {
  var count = 0
  for k in 0..register_count by 2 {
    count += (u64(lanes[k]) | (u64(lanes[k + 1]) << 32)).count_ones()
  }

  count
}

inline fn keep_if(edit lanes: LanesByHome, is_kept: Bool) {
  claim if is_kept {
    lanes == old lanes
  } else {
    every k in 0..8 { lanes[k] == 0 }
  }

  for k in 0..register_count { lanes[k] &= 0 -% u32(Int(is_kept)) }
}

inline fn State.union(self, other: State) -> State {
  claim result.includes(self) and result.includes(other)
  claim if @includes(other) { result == self }
  claim every registers: u32 {
    if @has_nulls(registers) or other.has_nulls(registers) { result.has_nulls(registers) }
  }

  var both = State { held: @held | other.held }
  for k in 0..register_count { both.lanes[k] = @lanes[k] | other.lanes[k] }
  both
}

inline fn State.covers(self, other: State) -> Bool {
  claim result == @includes(other)

  var missing: Lanes = 0
  for k in 0..register_count { missing |= other.lanes[k] & ~@lanes[k] }
  missing == 0 and other.held & ~@held == 0
}
