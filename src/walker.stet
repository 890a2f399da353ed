// Works out one function's summaries. It covers the same facts as the search does, but many at a
// time, in whatever order is quickest, and without keeping the paths to them.
import ./holders { Holders, only }
import ./liveness { Site }
import ./loops
import ./modes { Lane, Lanes, ModeId, Summaries, Summary, TooHard, every_lane, just, null_only }
import ./modes { Overlap, Numbering, has_lane }
import ./ops { Word }
import ./pieces { Code, Shape }
import ./search { Ending }
import ./bytecode

part traps, walker_rules, walker_lemmas

// A function to walk, and the summaries of those that it calls.
pub data Job {
  shape: Shape,
  code: Code,
  may_end: Lanes,
  first_modes: [ModeId],
  first_helper_mode: ModeId,  // The imports' come before it.
  numbering: read Numbering,
  earlier: read Summaries,
  recent: read Summaries,
}

inline fn Job.summary(self, mode: ModeId) -> read Summary {
  if mode < @recent.first { @earlier.of(mode) } else { @recent.of(mode) }
}

// The mode that a call is made in, if these registers hold the value. An overlap may not have one.
inline fn Job.mode_for(self, word: Word, first_mode: ModeId, holders: Holders) -> ModeId? {
  (callee, handles, passed) =
    @code.with_op(word, op => (op.callee, op.handles, @code.passed(op, holders)))
  first_mode + (try @numbering.mode_index(callee, handles, passed))
}

fn Job.overlap_at(self, word: Word, holders: Holders) -> Overlap {
  @code.with_op(word, op => Overlap { function: op.callee, passed: @code.passed(op, holders) })
}

// Some cases of a value. For one that's lent, `lanes` are those that it came in. It's still in
// them, unless it has `moved`. A function's own value never has, since its `lanes` are kept up to
// date.
pub data Cases { lanes: Lanes, moved: u8 = unmoved }

const unmoved: u8 = 32

// The lanes that the value is in now, if it came in one of `entered`.
pub inline fn Cases.now(self, entered: Lanes) -> Lanes {
  lanes = @lanes & entered
  if @moved == unmoved or lanes == 0 { lanes } else { just(Lane(@moved)) }
}

// Those of its lanes that have led to one of `present`.
pub inline fn Cases.leading_to(self, present: Lanes) -> Lanes {
  claim every lane: Lane {
    has_lane(result, lane)
      == (has_lane(@lanes, lane)
        and has_lane(present, if @moved == unmoved { lane } else { @moved % 32 }))
  }

  if @moved == unmoved { return @lanes & present }
  if present & just(Lane(@moved)) == 0 { 0 } else { @lanes }
}

// Some cases that are being carried together, and the op that they've come to.
data Flight { at: u32, holders: Holders, cases: Cases }

pub data Call { callee: ModeId, cases: Cases }

// What some walks have called: helpers, and overlaps that have no mode yet.
pub data CallLog { calls: List<Call> = [], new_overlaps: List<Overlap> = [] }

// At least as many facts as the search would pay for, and calls at which it would lend a value. For
// a mode that's lent a value, that's in any one lane.
pub data Cost { facts: Int = 0, loans: Int = 0 }

// Where control can go from an op that doesn't read the value. A jump to the end leaves the
// function.
data Turn {
  is_reached: Bool = false,
  is_join: Bool = false,
  goes_on: Bool = false,
  jumps: Bool = false,
  callee: ModeId = 0,  // Its first mode.
  last_arrival: u32 = 0,
}

// The lanes that have reached an op in some registers, and those that have yet to go on from it.
data Arrival {
  holders: Holders = Holders {},
  moved: u8 = 0,
  at: u32 = 0,
  seen: Lanes = 0,
  waiting: Lanes = 0,
  previous: u32 = 0,
}

// Tangled code can take exponential time, so the walker gives up if it takes more steps than these.
const steps_per_op = 256
const spare_steps = 1 << 20

pub type Walker {
  // These two are about the last mode that was walked.
  pub readonly summary: Summary = Summary {},
  pub readonly cost: Cost = Cost {},
  pub log: CallLog = CallLog {},  // Each walk adds to it.
  end: u32 = 0,                   // The number of ops.
  sites: List<Site> = [],
  turns: List<Turn> = [],
  arrivals: List<Arrival> = [Arrival {}],  // The first stands for none.
  waiting: List<u32> = [],
  trail: ProofOnly<List<Flight>> = proof_only([]),  // Every flight of this walk, at every op.
  unreached: List<u32> = [],
  has_own_trouble: Bool = false,
  may_loop: Bool = false,  // Whether the function may have a loop with no way out.
  callees_traps: Lanes = 0,
  facts_by_lane: [Int; 32] = [0; 32],
  steps_left: Int = spare_steps,
}

pub fn Walker.new() -> Walker { Walker {} }

// Allows the steps for a function. One that's recursive is walked several times on one allowance.
pub fn Walker.allow(edit self, code: Code) { @steps_left += Int(code.op_count) * steps_per_op }

// Walks a function's first mode.
pub simd fn Walker.walk_own(edit self, job: Job) fails TooHard {
  // It starts every value that the function can own, and follows each to every problem and way out.
  claim if succeeds {
    @has_nulls(job.shape.handles) and @has_all_turns(job) and @is_complete(job, false)
  }

  claim if succeeds and job.shape.linkage == :exported and job.shape.handles > 0 {
    @summary.troubled != 0
  }

  shape = job.shape
  liveness.survey(job.code, edit @sites)
  @end = job.code.op_count
  @may_loop = not loops.can_all_be_left(@sites[..Int(@end) + 1])
  @look_up_callees(job)
  @start_mode()
  @spend(@end)
  @start_nulls(shape.handles)
  @find_turns(job)
  spec turned = self
  @follow_all(job, false)
  @has_own_trouble = @summary.troubled != 0 or (shape.linkage == :exported and shape.handles > 0)
  if @has_own_trouble { @summary.troubled = every_lane }
  proof stays_turned(self, turned, job)
}

// Each register that isn't a parameter starts with a null of its own.
inline fn Walker.start_nulls(edit self, parameters: u8) {
  proved require @is_in_order()
  claim @adds_to(old self) and @has_nulls(parameters)

  live = @sites[0].live
  var unwritten = live.bits
  while unwritten != 0 {
    invariant every other: bytecode.Slot {
      if other >= parameters and live.has(other) {
        Holders { bits: unwritten }.has(other) or @has(null_in(other))
      }
    }

    slot = bytecode.Slot(unwritten.trailing_zeros())

    if slot >= parameters { @enqueue(0, only(slot), Cases { lanes: null_only }) }
    unwritten &= unwritten - 1
  }
}

// Walks another mode of the same function.
pub simd fn Walker.walk_lent(edit self, job: Job, parameters: Holders) fails TooHard {
  // It follows a value that's lent in any lane, to every problem and every way out.
  claim if succeeds { @is_complete(job, true) }
  claim every lane: Lane {
    if succeeds {
      @has_arrived(job, true, Item { at: 0, holders: parameters, moved: unmoved, lane })
    }
  }

  for arrival in @arrivals { @turns[arrival.at].last_arrival = 0 }
  @start_mode()
  @enqueue(0, parameters.within(@sites[0].live), Cases { lanes: every_lane })
  @follow_all(job, true)

  // This walk leaves out the calls that aren't passed the value, so it takes on all of their
  // trouble.
  if @has_own_trouble { @summary.troubled = every_lane }
}

// The callees are seldom in the cache. This loop has no branches, so its misses overlap.
inline fn Walker.look_up_callees(edit self, job: Job) {
  proved require @end == job.code.op_count
  claim every turn in @turns { not turn.is_reached and not turn.is_join }

  @turns.grow_to(@end, Turn {})
  @turns.truncate(@end)
  edit turns = @turns[..]
  for at, word in job.code.words() {
    callee = job.first_modes[job.code.with_op(word, op => op.callee)]
    job.earlier.prefetch(callee)
    turns[at] = Turn { callee }
  }
}

inline fn Walker.start_mode(edit self) {
  claim @is_in_order() and @trail.is_empty()

  @summary.troubled = 0
  @summary.relieved = 0
  @summary.trapped = 0
  @callees_traps = 0
  @summary.kept = [0; 3]
  @summary.changes.clear()
  @cost = Cost {}
  @arrivals.clear()
  @arrivals.push(Arrival {})
  @trail = proof_only([])
}

inline fn Walker.spend(edit self, steps: Int) fails TooHard {
  @steps_left -= steps
  if @steps_left < 0 { fail TooHard {} }
}

// Finds the ops that can be reached, and starts a value at each that makes one.
inline fn Walker.find_turns(edit self, job: Job) {
  proved require @is_in_order()
    and every turn in @turns { not turn.is_reached and not turn.is_join }
  claim @remembers(old self) and @trail == old @trail and @has_all_turns(job)

  @unreached.push(0)
  loop {
    invariant @remembers(old self) and @trail == old @trail and @has_turns_so_far(job, none)

    var at = @unreached.pop() else return
    while not @turns[at].is_reached {
      invariant @remembers(old self) and @trail == old @trail and @has_turns_so_far(job, at)

      spec before = self
      goes_on = @find_turn(job, at)
      proof stays_turned(self, before, job)
      if not goes_on { break }
      at += 1
    }
  }
}

// Returns whether control can go on to the next op.
inline fn Walker.find_turn(edit self, job: Job, at: u32) -> Bool {
  proved require @is_in_order() and at < @turns.size
  claim @remembers(old self) and @trail == old @trail and at < @sites.size
  claim @has_turned(job, at) and @turns[at].is_reached and result == @turns[at].goes_on
  claim every other, each in @turns { other == at or each.has_course_of((old @turns)[other]) }
  claim every other in old @unreached { @unreached.has(other) }
  claim every other: u32 {
    if @turns.get(other)?.is_join == true { (old @turns)[other].is_join or @unreached.has(other) }
  }

  claim if @turns[at].jumps and @sites[at].target != @end {
    @turns.get(@sites[at].target)?.is_join == true
  }

  word = @sites[at].word
  target = @sites[at].target
  var goes_on = word.falls_through()
  var jumps = (target != @end) | (not goes_on)
  var made: Lanes = 0
  if word.does(:call) {
    mode = @turns[at].callee
    callee = job.summary(mode)
    if mode >= job.first_helper_mode {
      @log.calls.push(Call { callee: mode, cases: Cases { lanes: every_lane } })
    }

    @summary.troubled |= callee.troubled
    @callees_traps |= callee.trapped
    goes_on = callee.kept[Int(Ending.returns)] != 0
    jumps = callee.kept[Int(Ending.failure)] != 0
    made = callee.kept[Int(Ending.returns_value)]
  } else if word.does(:clear) {
    made = null_only
  } else if word.does(:load) {
    @summary.troubled = every_lane
  }

  if made != 0 {
    @arrive(job, false, at + 1, only(word.to()), Cases { lanes: made })
  }

  if jumps {
    if target == @end {
      @summary.kept[Int(ending_of(word))] = every_lane
    } else if not replace(edit @turns[target].is_join, true) {
      @unreached.push(target)
    }
  }

  edit turn = @turns[at]
  (turn.is_reached, turn.goes_on, turn.jumps) = (true, goes_on, jumps)
  goes_on
}

inline fn ending_of(word: Word) -> Ending {
  if word.does(:leave) { :returns } else { :failure }
}

inline fn Walker.follow_all(edit self, job: Job, is_lent: Bool) fails TooHard {
  proved require @is_in_order() and @trail.is_empty()
  claim if succeeds { @extends(old self) and @is_complete(job, is_lent) }

  var has_moved = false
  while not @waiting.is_empty() {
    invariant @extends(old self) and @has_crossed(job, is_lent, @trail.size)

    flight = @take_off() else continue
    (lanes, facts) = @follow(job, is_lent, flight)

    // Lanes that have moved to different states have different facts, so they're counted apart.
    if flight.cases.moved == unmoved {
      @cost.facts += facts
    } else {
      modes.for_each_lane(lanes, lane => { @facts_by_lane[lane] += facts })
      has_moved = true
    }
  }

  if has_moved {
    @cost.facts += replace(edit @facts_by_lane, [0; 32]).max() else 0
  }
}

// Takes the last arrival off the queue, and returns whatever is still waiting there.
inline fn Walker.take_off(edit self) -> Flight? {
  claim @extends(old self)
  claim @trail == if result is some(flight) { old @trail + [flight] } else { old @trail }

  index = try @waiting.pop()
  Arrival { holders, moved, at, waiting, .. } = @arrivals[index]
  if waiting == 0 { return none }
  @arrivals[index].waiting = 0
  taken = Flight { at, holders, cases: Cases { lanes: waiting, moved } }
  @trail = proof_only(@trail + [taken])
  proof stays_found(old @trail, old @arrivals, index, @arrivals[index], taken)
  taken
}

// Carries a value down the code, until it stops or meets its own tracks. Its jumps wait, so that
// those to one place go on together. Returns the lanes that it carried, and its count of facts.
inline fn Walker.follow(edit self, job: Job, is_lent: Bool, start: Flight) -> (Lanes, Int)
    fails TooHard {
  proved require @is_in_order()
    and @trail.last() == start
    and @has_crossed(job, is_lent, @trail.size - 1)
  claim if succeeds {
    @extends(old self) and @has_crossed(job, is_lent, @trail.size)
  }

  var flight = start, carried = start.cases.lanes, facts = 0
  loop {
    invariant @extends(old self) and @trail.last() == flight
    invariant @has_crossed(job, is_lent, @trail.size - 1)

    facts += Int(@sites[flight.at].length)
      * if is_lent { 1 } else { flight.cases.lanes.count_ones() }
    flight = @cross(job, is_lent, flight)
    if flight.cases.lanes == 0 or not @go_on(job, is_lent, edit flight) { break }
    carried |= flight.cases.lanes
  }

  @spend(flight.at - start.at + 1)
  (carried, facts)
}

// Takes a flight across its op, and returns the part of it that has yet to go on to the next.
inline fn Walker.cross(edit self, job: Job, is_lent: Bool, flight: Flight) -> Flight fails TooHard {
  proved require @is_in_order()
  claim if succeeds { @adds_to(old self) }
  claim every effect: Effect {
    if succeeds and @leads_to(job, is_lent, flight, effect) {
      @has_noted(job, is_lent, effect) or (effect is :goes_on(item) and result.has(item))
    }
  }

  Flight { at, holders, cases } = flight
  site = @sites[at]
  var onward = if @turns[at].goes_on { cases.lanes } else { 0 }
  var jumping = if @turns[at].jumps { cases.lanes } else { 0 }
  var next_holders = holders.within(site.spares)
  if not holders.within(site.reads).is_empty() {
    if site.word.does(:call) {
      (onward, jumping) = @cross_call(job, is_lent, at, holders, cases)
    } else if site.word.does(:assign) {
      next_holders = holders.union(only(site.word.to()))
    } else {
      (onward, jumping) = @cross_other(job, is_lent, site.word, cases)
    }
  }

  spec turn = Turn { ..@turns[at], last_arrival: 0 }
  prove every lane: Lane {
    every effect: Effect {
      if has_lane(cases.lanes, lane)
          and is_effect(job, is_lent, site, turn, flight.item(lane), effect) {
        @has_noted(job, is_lent, effect)
          or flight.is_left_with(effect, next_holders, onward, jumping)
      }
    }
  }

  if jumping != 0 {
    @jump(job, is_lent, at, holders, Cases { ..cases, lanes: jumping })
  }

  Flight { at, holders: next_holders, cases: Cases { ..cases, lanes: onward } }
}

// Moves a flight to the next op. Returns false if none of it has to be carried further.
inline fn Walker.go_on(edit self, job: Job, is_lent: Bool, edit flight: Flight) -> Bool {
  proved require @is_in_order()
  claim @extends(old self) and @trail == if result { old @trail + [flight] } else { old @trail }
  claim every item: Item {
    if (old flight).has(item) { @has_noted(job, is_lent, :goes_on(item)) }
  }

  flight.at += 1
  flight.holders = flight.holders.within(@sites[flight.at].live)
  if not is_lent and flight.holders.is_empty() {
    @lose(job, flight.cases.lanes)
    return false
  }

  if @turns[flight.at].is_join { return @join(edit flight) }
  @trail = proof_only(@trail + [flight])
  true
}

// Drops the lanes that have been at a flight's op before, and picks up those that are waiting
// there.
inline fn Walker.join(edit self, edit flight: Flight) -> Bool {
  proved require @is_in_order()
  claim @extends(old self) and @trail == if result { old @trail + [flight] } else { old @trail }
  claim every item: Item {
    if (old flight).has(item) { @has(item) }
  }

  index = @arrival_at(flight.at, flight.holders, flight.cases.moved)
  spec before = @arrivals
  edit arrival = @arrivals[index]
  flight.cases.lanes = (flight.cases.lanes & ~arrival.seen) | arrival.waiting
  prove every item: Item {
    if (old flight).has(item) { flight.has(item) or has_lane(before[index].seen, item.lane) }
  }

  if flight.cases.lanes == 0 { return false }
  arrival.seen |= flight.cases.lanes
  arrival.waiting = 0
  proof stays_found(@trail, before, index, @arrivals[index], flight)
  @trail = proof_only(@trail + [flight])
  true
}

// These two take an op that reads the value, and return the lanes that go on and those that jump.
inline fn Walker.cross_other(
  edit self,
  job: Job,
  is_lent: Bool,
  word: Word,
  cases: Cases,
) -> (Lanes, Lanes) {
  claim @adds_to(old self)

  nulls = cases.leading_to(null_only)
  handles = cases.lanes & ~nulls
  match word.action() {
    :if_set => (nulls, handles)
    :if_null => (handles, nulls)
    :store => {
      @summary.troubled |= handles
      (nulls, 0)
    }
    :leave => {
      if not is_lent and job.shape.linkage == :exported { @summary.troubled |= handles }
      @add_exit(:returns_value, cases)
      (0, 0)
    }
    else => panic("no other op reads a handle")
  }
}

inline fn Walker.cross_call(
  edit self,
  job: Job,
  is_lent: Bool,
  at: u32,
  holders: Holders,
  cases: Cases,
) -> (Lanes, Lanes) fails TooHard {
  proved require @is_in_order()
  proved require at < @sites.size and at < @turns.size
  spec flight = Flight { at, holders, cases }
  spec site = (old @sites)[at]
  claim if succeeds { @adds_to(old self) }
  claim if succeeds and callee_of(job, site.word, (old @turns)[at].callee, holders) is none {
    every lane: Lane {
      if has_lane(cases.lanes, lane) { has_lane(@summary.troubled, lane) }
    }
  }

  claim if succeeds
      and callee_of(job, site.word, (old @turns)[at].callee, holders) is some(summary) {
    every lane: Lane {
      every effect: Effect {
        if has_lane(cases.lanes, lane)
            and is_call_effect(summary, is_lent, site, flight.item(lane), effect) {
          @has_noted(job, is_lent, effect)
            or flight.is_left_with(effect, holders.within(site.spares), result.0, result.1)
        }
      }
    }
  }

  mode = job.mode_for(@sites[at].word, @turns[at].callee, holders) else {
    // Nothing can be cleared by this walk, but it goes on to find any other new overlaps.
    @log.new_overlaps.push(job.overlap_at(@sites[at].word, holders))
    @summary.troubled |= cases.lanes
    return (cases.lanes, cases.lanes)
  }

  callee = job.summary(mode)
  @summary.troubled |= cases.leading_to(callee.troubled)
  if is_lent { @summary.relieved |= cases.leading_to(callee.relieved) }
  @callees_traps |= callee.trapped
  if mode >= job.first_helper_mode {
    @log.calls.push(Call { callee: mode, cases })
    @cost.loans += if is_lent { 1 } else { cases.lanes.count_ones() }
  }

  var after = [Lanes(0); 3]
  for ending in 0..3 { after[ending] = cases.leading_to(callee.kept[ending]) }
  for done, change in callee.changes {
    invariant @adds_to(old self)
    invariant every lane: Lane {
      if has_lane(cases.lanes, lane) and has_lane(callee.troubled, flight.item(lane).now()) {
        has_lane(@summary.troubled, lane)
      }
    }

    invariant every lane: Lane {
      every ending: Ending {
        if has_lane(cases.lanes, lane)
            and has_lane(callee.kept[Int(ending)], flight.item(lane).now()) {
          has_lane(after[Int(ending)], lane)
        }
      }
    }

    invariant every lane: Lane {
      every earlier in callee.changes[..done] {
        if has_lane(cases.lanes, lane) and has_lane(earlier.lanes, flight.item(lane).now()) {
          if is_lent {
            @has_noted(
              job,
              is_lent,
              after_call(
                @sites[at],
                Item { ..flight.item(lane), moved: earlier.to },
                earlier.ending,
              ),
            )
          } else {
            has_lane(after[Int(earlier.ending)], earlier.to)
          }
        }
      }
    }

    lanes = cases.leading_to(change.lanes)
    if not is_lent {
      after[Int(change.ending)] |= u32(Int(lanes != 0)) << change.to
    } else if lanes != 0 {
      @resume(job, is_lent, at, change.ending, holders, Cases { lanes, moved: change.to })
    }
  }

  returned = Cases { ..cases, lanes: after[Int(Ending.returns_value)] }
  if returned.lanes != 0 { @resume(job, is_lent, at, :returns_value, holders, returned) }

  (onward, jumping) = (after[Int(Ending.returns)], after[Int(Ending.failure)])
  spec spared = holders.within(site.spares)
  prove every lane: Lane {
    every ending: Ending {
      if has_lane(after[Int(ending)], lane) {
        @has_noted(job, is_lent, after_call(site, flight.item(lane), ending))
          or flight.is_left_with(
            after_call(site, flight.item(lane), ending),
            spared,
            onward,
            jumping,
          )
      }
    }
  }

  prove every change in callee.changes {
    every lane: Lane {
      every effect: Effect {
        if has_lane(cases.lanes, lane)
            and is_change_effect(change, is_lent, site, flight.item(lane), effect) {
          @has_noted(job, is_lent, effect) or flight.is_left_with(effect, spared, onward, jumping)
        }
      }
    }
  } by {
    prove is_lent
      or (has_lane(after[Int(change.ending)], change.to)
        and effect == after_call(site, flight.item(change.to), change.ending))
  }

  (onward, jumping)
}

// Has a value wait on the far side of a call.
fn Walker.resume(
  edit self,
  job: Job,
  is_lent: Bool,
  at: u32,
  ending: Ending,
  holders: Holders,
  cases: Cases,
) {
  proved require @is_in_order()

  spec flight = Flight { at, holders, cases }
  claim @adds_to(old self) and at < @sites.size
  claim every lane: Lane {
    if has_lane(cases.lanes, lane) {
      @has_noted(job, is_lent, after_call(@sites[at], flight.item(lane), ending))
    }
  }

  if ending == :failure { return @jump(job, is_lent, at, holders, cases) }
  var after = holders.within(@sites[at].spares)
  if ending == :returns_value { after = after.union(only(@sites[at].word.to())) }
  @arrive(job, is_lent, at + 1, after, cases)
}

inline fn Walker.jump(edit self, job: Job, is_lent: Bool, at: u32, holders: Holders, cases: Cases) {
  proved require @is_in_order()

  spec flight = Flight { at, holders, cases }
  claim @adds_to(old self)
  claim every lane: Lane {
    if has_lane(cases.lanes, lane) { @has_jumped(job, is_lent, flight.item(lane)) }
  }

  target = @sites[at].target
  if target != @end {
    @arrive(job, is_lent, target, holders, cases)
  } else if is_lent {
    @add_exit(ending_of(@sites[at].word), cases)
  } else {
    @lose(job, cases.lanes)
  }
}

inline fn Walker.arrive(
  edit self,
  job: Job,
  is_lent: Bool,
  at: u32,
  holders: Holders,
  cases: Cases,
) {
  proved require @is_in_order()

  spec flight = Flight { at, holders, cases }
  claim @adds_to(old self)
  claim every lane: Lane {
    if has_lane(cases.lanes, lane) { @has_arrived(job, is_lent, flight.item(lane)) }
  }

  live = holders.within(@sites[at].live)
  if not is_lent and live.is_empty() { @lose(job, cases.lanes) } else { @enqueue(at, live, cases) }
}

inline fn Walker.lose(edit self, job: Job, lanes: Lanes) {
  claim @adds_to(old self)
  claim every lane: Lane {
    if has_lane(lanes, lane) { @has_judged(job, lane) }
  }

  @summary.troubled |= lanes & ~job.may_end
}

inline fn Walker.add_exit(edit self, ending: Ending, cases: Cases) {
  claim @adds_to(old self)
  claim every lane: Lane {
    if has_lane(cases.lanes, lane) {
      @summary.leads(lane, ending, if cases.moved == unmoved { lane } else { cases.moved % 32 })
    }
  }

  if cases.moved == unmoved {
    @summary.kept[Int(ending)] |= cases.lanes
  } else {
    @summary.add_change(cases.lanes, ending, Lane(cases.moved))
  }
}

inline fn Walker.enqueue(edit self, at: u32, holders: Holders, cases: Cases) {
  proved require @is_in_order()

  spec flight = Flight { at, holders, cases }
  claim @adds_to(old self)
  claim every lane: Lane {
    if has_lane(cases.lanes, lane) { @has(flight.item(lane)) }
  }

  index = @arrival_at(at, holders, cases.moved)
  proof finds_fresh(@trail, @arrivals, index, cases.lanes)
  edit arrival = @arrivals[index]
  fresh = cases.lanes & ~arrival.seen
  starts_waiting = (fresh != 0) & (arrival.waiting == 0)
  arrival.seen |= fresh
  arrival.waiting |= fresh
  if starts_waiting { @waiting.push(index) }
}

inline fn Walker.arrival_at(edit self, at: u32, holders: Holders, moved: u8) -> u32 {
  claim @adds_to(old self)
  claim result < @arrivals.size and @arrivals[result].is_for(Item { at, holders, moved, lane: 0 })

  var index = @turns[at].last_arrival
  while index != 0 {
    arrival = @arrivals[index]
    if (arrival.at == at) & (arrival.holders == holders) & (arrival.moved == moved) { return index }
    index = arrival.previous
    @steps_left -= 1
  }

  added = u32(@arrivals.size)
  previous = replace(edit @turns[at].last_arrival, added)
  @arrivals.push(Arrival { holders, moved, at, previous })
  added
}
