// Works out one function's summaries. It covers the same facts as the search does, but many at a
// time, in whatever order is quickest, and without keeping the paths to them.
import ./holders { Holders, only }
import ./liveness { Site }
import ./modes { Lane, Lanes, ModeId, Summaries, Summary, TooHard, every_lane, just, null_only }
import ./ops { Word }
import ./pieces { Code, Shape }
import ./search { Ending }
import ./bytecode

// The function to walk, and what's known about those that it calls.
pub data Known {
  shape: Shape,
  code: Code,
  may_end: Lanes,
  first_modes: [ModeId],
  first_helper_mode: ModeId,  // The imports' come before it.
  earlier: read Summaries,
  recent: read Summaries,
}

inline fn Known.summary(self, mode: ModeId) -> read Summary {
  if mode < @recent.first { @earlier.of(mode) } else { @recent.of(mode) }
}

// Some cases of a value. For one that's lent, `lanes` are those that it came in. It's still in
// them, unless it has `moved`. A function's own value never has, since its `lanes` are kept up to
// date.
pub data Cases { lanes: Lanes, moved: u8 = unmoved }

const unmoved: u8 = 32

// The lanes that the value is in now, if it came in one of `entered`.
pub inline fn Cases.now(self, entered: Lanes) -> Lanes {
  lanes = @lanes & entered
  if @moved == unmoved or lanes == 0 { lanes } else { just(Lane(@moved)) }
}

// Those of its lanes that have led to one of `present`.
pub inline fn Cases.leading_to(self, present: Lanes) -> Lanes {
  if @moved == unmoved { return @lanes & present }
  if present & just(Lane(@moved)) == 0 { 0 } else { @lanes }
}

pub data Call { callee: ModeId, cases: Cases }

// At least as many facts as the search would pay for, and calls at which it would lend a value. For
// a mode that's lent a value, that's in any one lane.
pub data Cost { facts: Int = 0, loans: Int = 0 }

// Where control can go from an op that doesn't read the value. A jump to the end leaves the
// function.
data Turn {
  is_reached: Bool = false,
  is_join: Bool = false,
  goes_on: Bool = false,
  jumps: Bool = false,
  callee: ModeId = 0,  // Its first mode.
  last_arrival: u32 = 0,
}

// The lanes that have reached an op in some registers, and those that have yet to go on from it.
data Arrival {
  holders: Holders = Holders {},
  moved: u8 = 0,
  at: u32 = 0,
  seen: Lanes = 0,
  waiting: Lanes = 0,
  previous: u32 = 0,
}

// Tangled code can take exponential time, so the walker gives up if it takes more steps than these.
const steps_per_op = 256
const spare_steps = 1 << 20

pub type Walker {
  // These two are about the last mode that was walked.
  pub readonly summary: Summary = Summary {},
  pub readonly cost: Cost = Cost {},
  pub calls: List<Call> = [],  // Each walk adds its calls of helpers.
  end: u32 = 0,                // The number of ops.
  sites: List<Site> = [],
  turns: List<Turn> = [],
  arrivals: List<Arrival> = [Arrival {}],  // The first stands for none.
  waiting: List<u32> = [],
  unreached: List<u32> = [],
  has_own_trouble: Bool = false,
  facts_by_lane: [Int; 32] = [0; 32],
  steps_left: Int = spare_steps,
}

pub fn Walker.new() -> Walker { Walker {} }

// Allows the steps for a function. One that's recursive is walked several times on one allowance.
pub fn Walker.allow(edit self, code: Code) { @steps_left += Int(code.op_count) * steps_per_op }

// Walks a function's first mode.
pub simd fn Walker.walk_own(edit self, known: Known) fails TooHard {
  shape = known.shape
  liveness.survey(known.code, edit @sites)
  @end = known.code.op_count
  @look_up_callees(known)
  @arrivals.truncate(1)
  @start_mode()
  @spend(@end)

  // Each register that isn't a parameter starts with a null of its own.
  var unwritten = @sites[0].live.bits
  while unwritten != 0 {
    slot = bytecode.Slot(unwritten.trailing_zeros())
    if slot >= shape.handles { @enqueue(0, only(slot), Cases { lanes: null_only }) }
    unwritten &= unwritten - 1
  }

  @find_turns(known)
  @follow_all(known, false)
  if shape.linkage == :exported and shape.handles > 0 { @summary.troubled = every_lane }
  @has_own_trouble = @summary.troubled != 0
  if @has_own_trouble { @summary.troubled = every_lane }
}

// Walks another mode of the same function.
pub simd fn Walker.walk_lent(edit self, known: Known, parameters: Holders) fails TooHard {
  for arrival in @arrivals { @turns[arrival.at].last_arrival = 0 }
  @arrivals.truncate(1)
  @start_mode()
  @enqueue(0, parameters.within(@sites[0].live), Cases { lanes: every_lane })
  @follow_all(known, true)

  // This walk leaves out the calls that aren't passed the value, so it takes on all of their
  // trouble.
  if @has_own_trouble { @summary.troubled = every_lane }
}

// The callees are seldom in the cache. This loop has no branches, so its misses overlap.
inline fn Walker.look_up_callees(edit self, known: Known) {
  if @turns.size < @end { @turns.grow_to(@end, Turn {}) }
  edit turns = @turns[..@end]
  for at, word in known.code.words() {
    callee = known.first_modes[known.code.with_op(word, op => op.callee)]
    known.earlier.prefetch(callee)
    turns[at] = Turn { callee }
  }
}

inline fn Walker.start_mode(edit self) {
  @summary.troubled = 0
  @summary.kept = [0; 3]
  @summary.changes.clear()
  @cost = Cost {}
}

inline fn Walker.spend(edit self, steps: Int) fails TooHard {
  @steps_left -= steps
  if @steps_left < 0 { fail TooHard {} }
}

// Finds the ops that can be reached, and starts a value at each that makes one.
inline fn Walker.find_turns(edit self, known: Known) {
  @unreached.push(0)
  while @unreached.pop() is some(first) {
    var at = first
    while not @turns[at].is_reached {
      word = @sites[at].word
      target = @sites[at].target
      var goes_on = word.falls_through()
      var jumps = (target != @end) | (not goes_on)
      var made: Lanes = 0
      if word.does(:call) {
        mode = @turns[at].callee
        callee = known.summary(mode)
        if mode >= known.first_helper_mode {
          @calls.push(Call { callee: mode, cases: Cases { lanes: every_lane } })
        }

        @summary.troubled |= callee.troubled
        goes_on = callee.kept[Int(Ending.returns)] != 0
        jumps = callee.kept[Int(Ending.failure)] != 0
        made = callee.kept[Int(Ending.returns_value)]
      } else if word.does(:clear) {
        made = null_only
      } else if word.does(:load) {
        @summary.troubled = every_lane
      }

      if made != 0 {
        @arrive(known, false, at + 1, only(word.to()), Cases { lanes: made })
      }

      if jumps {
        if target == @end {
          @summary.kept[Int(ending_of(word))] = every_lane
        } else if not replace(edit @turns[target].is_join, true) {
          @unreached.push(target)
        }
      }

      edit turn = @turns[at]
      (turn.is_reached, turn.goes_on, turn.jumps) = (true, goes_on, jumps)
      if not goes_on { break }
      at += 1
    }
  }
}

inline fn ending_of(word: Word) -> Ending {
  if word.does(:leave) { :returns } else { :failure }
}

inline fn Walker.follow_all(edit self, known: Known, is_lent: Bool) fails TooHard {
  var has_moved = false
  while @waiting.pop() is some(index) {
    Arrival { holders, moved, at, waiting, .. } = @arrivals[index]
    if waiting == 0 { continue }
    @arrivals[index].waiting = 0
    (lanes, facts) = @follow(known, is_lent, at, holders, Cases { lanes: waiting, moved })

    // Lanes that have moved to different states have different facts, so they're counted apart.
    if moved == unmoved {
      @cost.facts += facts
    } else {
      modes.for_each_lane(lanes, lane => { @facts_by_lane[lane] += facts })
      has_moved = true
    }
  }

  if has_moved {
    @cost.facts += replace(edit @facts_by_lane, [0; 32]).max() else 0
  }
}

// Carries a value down the code, until it stops or meets its own tracks. Its jumps wait, so that
// those to one place go on together. Returns the lanes that it carried, and its count of facts.
inline fn Walker.follow(
  edit self,
  known: Known,
  is_lent: Bool,
  start: u32,
  first_holders: Holders,
  first_cases: Cases,
) -> (Lanes, Int) fails TooHard {
  var at = start, holders = first_holders, cases = first_cases, carried = cases.lanes, facts = 0
  loop {
    site = @sites[at]
    facts += Int(site.length) * if is_lent { 1 } else { cases.lanes.count_ones() }
    var onward = cases.lanes * u32(Int(@turns[at].goes_on))
    var jumping = cases.lanes * u32(Int(@turns[at].jumps))
    var next_holders = holders.within(site.spares)
    if not holders.within(site.reads).is_empty() {
      if site.word.does(:call) {
        (onward, jumping) = @cross_call(known, is_lent, at, holders, cases)
      } else if site.word.does(:assign) {
        next_holders = holders.union(only(site.word.to()))
      } else {
        (onward, jumping) = @cross_other(known, is_lent, site.word, cases)
      }
    }

    if jumping != 0 {
      @jump(known, is_lent, at, holders, Cases { ..cases, lanes: jumping })
    }

    if onward == 0 { break }

    at += 1
    holders = next_holders.within(@sites[at].live)
    cases.lanes = onward
    if not is_lent and holders.is_empty() {
      @lose(known, onward)
      break
    }

    if @turns[at].is_join {
      edit arrival = @arrivals[@arrival_at(at, holders, cases.moved)]
      cases.lanes = (onward & ~arrival.seen) | replace(edit arrival.waiting, 0)
      arrival.seen |= onward
      carried |= cases.lanes
      if cases.lanes == 0 { break }
    }
  }

  @spend(at - start + 1)
  (carried, facts)
}

// These two take an op that reads the value, and return the lanes that go on and those that jump.
inline fn Walker.cross_other(
  edit self,
  known: Known,
  is_lent: Bool,
  word: Word,
  cases: Cases,
) -> (Lanes, Lanes) {
  nulls = cases.leading_to(null_only)
  handles = cases.lanes & ~nulls
  match word.action() {
    :if_set => (nulls, handles)
    :if_null => (handles, nulls)
    :store => {
      @summary.troubled |= handles
      (nulls, 0)
    }
    :leave => {
      if not is_lent and known.shape.linkage == :exported { @summary.troubled |= handles }
      @add_exit(:returns_value, cases)
      (0, 0)
    }
    else => panic("no other op reads a handle")
  }
}

inline fn Walker.cross_call(
  edit self,
  known: Known,
  is_lent: Bool,
  at: u32,
  holders: Holders,
  cases: Cases,
) -> (Lanes, Lanes) fails TooHard {
  word = @sites[at].word
  (handles, passed) = known.code.with_op(word, op => (op.handles, known.code.passed(op, holders)))
  mode = @turns[at].callee + modes.mode_index(handles, passed)
  callee = known.summary(mode)
  @summary.troubled |= cases.leading_to(callee.troubled)
  if mode >= known.first_helper_mode {
    @calls.push(Call { callee: mode, cases })
    @cost.loans += if is_lent { 1 } else { cases.lanes.count_ones() }
  }

  var after = [Lanes(0); 3]
  for ending in 0..3 { after[ending] = cases.leading_to(callee.kept[ending]) }
  for change in callee.changes {
    lanes = cases.leading_to(change.lanes)
    if not is_lent {
      after[Int(change.ending)] |= u32(Int(lanes != 0)) << change.to
    } else if lanes != 0 {
      @resume(known, is_lent, at, change.ending, holders, Cases { lanes, moved: change.to })
    }
  }

  returned = Cases { ..cases, lanes: after[Int(Ending.returns_value)] }
  if returned.lanes != 0 {
    @resume(known, is_lent, at, :returns_value, holders, returned)
  }

  (after[Int(Ending.returns)], after[Int(Ending.failure)])
}

// Has a value wait on the far side of a call.
fn Walker.resume(
  edit self,
  known: Known,
  is_lent: Bool,
  at: u32,
  ending: Ending,
  holders: Holders,
  cases: Cases,
) {
  if ending == :failure { return @jump(known, is_lent, at, holders, cases) }
  var after = holders.within(@sites[at].spares)
  if ending == :returns_value { after = after.union(only(@sites[at].word.to())) }
  @arrive(known, is_lent, at + 1, after, cases)
}

inline fn Walker.jump(
  edit self,
  known: Known,
  is_lent: Bool,
  at: u32,
  holders: Holders,
  cases: Cases,
) {
  target = @sites[at].target
  if target != @end {
    @arrive(known, is_lent, target, holders, cases)
  } else if is_lent {
    @add_exit(ending_of(@sites[at].word), cases)
  } else {
    @lose(known, cases.lanes)
  }
}

inline fn Walker.arrive(
  edit self,
  known: Known,
  is_lent: Bool,
  at: u32,
  holders: Holders,
  cases: Cases,
) {
  live = holders.within(@sites[at].live)
  if not is_lent and live.is_empty() {
    @lose(known, cases.lanes)
  } else {
    @enqueue(at, live, cases)
  }
}

inline fn Walker.lose(edit self, known: Known, lanes: Lanes) {
  @summary.troubled |= lanes & ~known.may_end
}

inline fn Walker.add_exit(edit self, ending: Ending, cases: Cases) {
  if cases.moved == unmoved {
    @summary.kept[Int(ending)] |= cases.lanes
  } else {
    @summary.add_change(cases.lanes, ending, Lane(cases.moved))
  }
}

inline fn Walker.enqueue(edit self, at: u32, holders: Holders, cases: Cases) {
  index = @arrival_at(at, holders, cases.moved)
  edit arrival = @arrivals[index]
  fresh = cases.lanes & ~arrival.seen
  starts_waiting = (fresh != 0) & (arrival.waiting == 0)
  arrival.seen |= fresh
  arrival.waiting |= fresh
  if starts_waiting { @waiting.push(index) }
}

inline fn Walker.arrival_at(edit self, at: u32, holders: Holders, moved: u8) -> u32 {
  var index = @turns[at].last_arrival
  while index != 0 {
    arrival = @arrivals[index]
    if (arrival.holders == holders) & (arrival.moved == moved) { return index }
    index = arrival.previous
    @steps_left -= 1
  }

  added = u32(@arrivals.size)
  previous = replace(edit @turns[at].last_arrival, added)
  @arrivals.push(Arrival { holders, moved, at, previous })
  added
}
