// The terms in which the screen sums up a function, for all of a table's states at once.
//
// A mode is a way of calling a function: the set of parameters that hold the value being followed.
// In its first mode that's none of them, and it only has the handles that it owns.
import ./bytecode { FunctionId }
import ./holders { Holders }
import ./pieces { Shape }
import ./protocol { Call, Move, Protocol }
import ./roles { Role }
import ./search { Ending, Value }

// The screen, or the search that it guides, can't vouch for this module, or not quickly. So all of
// it has to be searched.
pub data TooHard {}

// A lane is one of the states, or null. A set of them has a bit for each.
pub type Lane = u8 where it < 32
pub type Lanes = u32

// The most states that the screen takes, since each needs a lane, and so does null.
pub const max_states = 31

pub const null_lane: Lane = max_states
pub const null_only: Lanes = 1 << 31
pub const every_lane: Lanes = u32.max_value()

pub inline fn just(lane: Lane) -> Lanes { u32(1) << lane }

pub spec fn has_lane(lanes: Lanes, lane: Lane) -> Bool { (lanes >> lane) & 1 == 1 }

// A set about a first mode is either empty or full, so any lane can stand for `nothing`.
pub fn lane_of(value: Value) -> Lane {
  if value is :handle(state) { Lane(state) } else { null_lane }
}

pub fn value_in(lane: Lane) -> Value {
  if lane == null_lane { :null } else { :handle(lane) }
}

pub inline fn for_each_lane<E>(lanes: Lanes, visit: fn(Lane) fails E) {
  var rest = lanes
  while rest != 0 {
    visit(Lane(rest.trailing_zeros()))
    rest &= rest - 1
  }
}

// The modes of all functions are numbered together, and each function's are consecutive.
pub type ModeId = u32

// With more handle parameters than this, there's a mode for each, but not for each set of them.
const max_for_every_set = 4

// A function with many handle parameters, and several of them that a call lends one value in.
pub data Overlap { function: FunctionId, passed: Holders }

// Gives each of a function's modes an index, counted from its first. With few handle parameters,
// the index is the set's own bits. With many, the empty set and each single parameter come first,
// and then the overlaps that have been added.
pub type Numbering { overlaps: Map<FunctionId, List<Holders>> = Map() }
  claim every _, sets in @overlaps { sets.size <= max_overlaps_per_function }

// Hostile code could have any number.
const max_overlaps_per_function = 256

pub fn Numbering.new() -> Numbering { Numbering {} }

pub fn Numbering.add(edit self, overlap: Overlap) fails TooHard {
  edit sets = @overlaps.get_or_insert(overlap.function, [])
  if sets.has(overlap.passed) { return }
  if sets.size == max_overlaps_per_function { fail TooHard {} }
  sets.push(overlap.passed)
}

pub inline fn Numbering.mode_count(self, function: FunctionId, handles: u8) -> u32 {
  if handles <= max_for_every_set { return u32(1) << handles }
  first_overlap(handles) + u32(@overlaps.get(function)?.size else 0)
}

// The parameters that hold the value in a mode.
pub fn Numbering.holders_in(self, function: FunctionId, handles: u8, index: u32) -> Holders {
  if handles <= max_for_every_set or index == 0 { return Holders { bits: index } }
  if index < first_overlap(handles) { return Holders { bits: u64(1) << (index - 1) } }
  (@overlaps.get(function) else panic("it has more modes"))[index - first_overlap(handles)]
}

// Returns none for an overlap that hasn't been added.
pub inline fn Numbering.mode_index(
  self,
  function: FunctionId,
  handles: u8,
  passed: Holders,
) -> u32? {
  if handles <= max_for_every_set { return u32(passed.bits) }
  if passed.bits.count_ones() > 1 { return @overlap_index(function, handles, passed) }
  u32(passed.bits.bit_width())
}

fn Numbering.overlap_index(self, function: FunctionId, handles: u8, passed: Holders) -> u32? {
  first_overlap(handles) + u32(try (try @overlaps.get(function)).find(passed))
}

inline fn first_overlap(handles: u8) -> u32 { u32(handles) + 1 }

// A call's mode is one of its callee's, and is the one that was walked for just those parameters.
pub proof fn finds_its_mode(
  numbering: Numbering,
  callee: FunctionId,
  shape: Shape,
  passed: Holders,
) {
  require passed.bits < 1 << shape.handles
  claim if numbering.mode_index(callee, shape.handles, passed) is some(index) {
    index < numbering.mode_count(callee, shape.handles)
      and numbering.holders_in(callee, shape.handles, index) == passed
      and (index == 0) == passed.is_empty()
  }

  spec bits = passed.bits
  prove if bits != 0 and bits.count_ones() <= 1 { bits & (bits -% 1) == 0 } by bits
  prove if bits != 0 and bits & (bits -% 1) == 0 {
    bits == u64(1) <<% (bits.bit_width() - 1)
  } by bits
}

// A value that's lent in any of `lanes` can leave by `ending` in the lane `to`, which isn't one of
// them.
pub data Change { lanes: Lanes, ending: Ending, to: Lane }

pub data Summary {
  // The lanes in which the search may find a problem, in this function or one that it calls.
  troubled: Lanes = 0,
  // The lanes from which a call in it may move the value to a state in which it may end.
  relieved: Lanes = 0,
  // The untroubled lanes in which the value may get stuck in it. In a first mode, that's a handle
  // that a caller is holding. Either way, it's only trouble for the handle's owner.
  trapped: Lanes = 0,
  // For each ending, the lanes that can leave that way as they came. In a first mode, the ones for
  // `returns_value` are those of the function's own values that it can return.
  kept: [Lanes; 3] = [0; 3],
  changes: List<Change> = [],  // They're sorted, so that equal summaries compare equal.
  is_dead_end: Bool = false,   // It has no exits, but stands for a way out of its caller.
}

// Whether a value that's lent in one lane can leave by this ending in another, or in the same.
pub spec fn Summary.leads(self, lent: Lane, ending: Ending, to: Lane) -> Bool {
  (lent == to and has_lane(@kept[Int(ending)], lent)) or has_change(@changes, lent, ending, to)
}

pub spec fn Summary.includes(self, other: Summary) -> Bool {
  (every lane: Lane {
    if has_lane(other.troubled, lane) { has_lane(@troubled, lane) }
  })
    and every lent: Lane {
      every ending: Ending {
        every to: Lane {
          if other.leads(lent, ending, to) { @leads(lent, ending, to) }
        }
      }
    }
}

spec fn has_change(changes: [Change], lent: Lane, ending: Ending, to: Lane) -> Bool {
  any change in changes {
    change.ending == ending and change.to == to and has_lane(change.lanes, lent)
  }
}

pub fn Summary.lanes_after(self, lent: Lane, ending: Ending) -> Lanes {
  claim every to: Lane { has_lane(result, to) == @leads(lent, ending, to) }

  var lanes = @kept[Int(ending)] & just(lent)
  for change in @changes {
    if change.ending == ending and change.lanes & just(lent) != 0 { lanes |= just(change.to) }
  }

  lanes
}

pub fn Summary.add_change(edit self, lanes: Lanes, ending: Ending, to: Lane) {
  claim @troubled == old @troubled
  claim every lent: Lane {
    every way: Ending {
      every end: Lane {
        @leads(lent, way, end)
          == ((old self).leads(lent, way, end)
            or (has_lane(lanes, lent) and way == ending and end == to))
      }
    }
  }

  @kept[Int(ending)] |= lanes & just(to)
  changed = lanes & ~just(to)
  if changed == 0 { return }
  at = @changes.partition_point(change => (change.to, Int(change.ending)) < (to, Int(ending)))
  if edit @changes.get(at) is some(change) and change.to == to and change.ending == ending {
    change.lanes |= changed
  } else {
    @changes.insert(at, Change { lanes: changed, ending, to })
  }
}

// The summaries of consecutive modes. Most are alike, so each is kept once, and stays in the cache.
pub type Summaries {
  pub readonly first: ModeId,
  pub readonly ids: List<u16> = [],
  pub readonly distinct: Set<Summary>,  // The first is empty.
}

pub fn Summaries.new(first: ModeId) -> Summaries {
  Summaries { first, distinct: Set.of([Summary {}]) }
}

pub fn Summaries.end(self) -> ModeId { ModeId(@first + @ids.size) }

pub inline fn Summaries.of(self, mode: ModeId) -> read Summary {
  @distinct.key_at(@ids[mode - @first])
}

pub inline fn Summaries.prefetch(self, mode: ModeId) { @ids.prefetch(Int(mode) - @first) }

pub fn Summaries.push(edit self, summary: Summary) { @ids.push(@id_for(summary)) }

pub fn Summaries.push_empty(edit self, count: Int) { @ids.grow_by(count, 0) }

// Returns whether that changed it.
pub fn Summaries.update(edit self, mode: ModeId, summary: Summary) -> Bool {
  id = @id_for(summary)
  replace(edit @ids[mode - @first], id) != id
}

pub fn Summaries.extend(edit self, later: Summaries) {
  require later.first == @end()

  var ids = List<u16>()
  for summary in later.distinct { ids.push(@id_for(summary)) }
  for id in later.ids { @ids.push(ids[id]) }
}

fn Summaries.id_for(edit self, summary: Summary) -> u16 fails TooHard {
  if @distinct.position(summary) is some(id) { return u16(id) }
  @distinct.add(summary)
  u16.of(@distinct.size - 1) else fail TooHard {}
}

// What a call of an import does, so that it can be treated like a call of a helper.
pub fn import_summary(protocol: Protocol, role: Role, shape: Shape, is_lent: Bool) -> Summary {
  // A handle never goes to an import that isn't in the table, or comes from one, without trouble.
  claim if role is :foreign(_) and (is_lent or shape.output == :handle) {
    every lane: Lane { lane == null_lane or has_lane(result.troubled, lane) }
  }

  // Such an import can always return, and has an error exit just if it can fail.
  claim every lane: Lane {
    if role is :foreign(can_fail) and not has_lane(result.troubled, lane) {
      result.leads(lane, :returns, lane) and every to: Lane {
        result.leads(lane, :failure, to) == (can_fail and to == lane)
      }
    }
  }

  claim if role is :governed(id) and is_lent {
    result.is_column(protocol.calls[id], protocol.states.size)
  }

  :governed(id) = role else {
    failed: Lanes = if role is :foreign(can_fail: false) { 0 } else { every_lane }
    if is_lent {
      return Summary { troubled: ~null_only, kept: [null_only, 0, failed & null_only] }
    }

    troubled = if shape.output == :handle { every_lane } else { 0 }
    return Summary { troubled, kept: [every_lane, 0, failed] }
  }

  rule = protocol.calls[id]
  if not is_lent {
    opened = if rule.effect is :opens(state) { just(Lane(state)) } else { 0 }
    return Summary { kept: [every_lane, opened, if rule.can_fail { every_lane } else { 0 }] }
  }

  var summary = summary_of_moves(rule, protocol.states.size)
  for change in summary.changes {
    if protocol.states[change.to].may_end { summary.relieved |= change.lanes }
  }

  summary
}

// The table's cell for a call on a value, or none if the call isn't allowed.
spec fn cell_for(rule: Call, state_count: Int, lane: Lane) -> Move? {
  :moves(cells) = rule.effect else return none
  if lane < min(state_count, cells.size) { cells[lane] } else { none }
}

spec fn is_move(rule: Call, cell: Move?, ending: Ending, to: Lane) -> Bool {
  move = cell else return false
  match ending {
    :returns => to == move.on_success
    :failure => rule.can_fail and to == move.on_failure
    :returns_value => false
  }
}

spec fn Summary.is_column(self, rule: Call, state_count: Int) -> Bool {
  (every lane: Lane {
    has_lane(@troubled, lane) == (cell_for(rule, state_count, lane) is none)
  })
    and every lane: Lane {
      every ending: Ending {
        every to: Lane {
          @leads(lane, ending, to) == is_move(rule, cell_for(rule, state_count, lane), ending, to)
        }
      }
    }
}

fn summary_of_moves(rule: Call, state_count: Size) -> Summary {
  require state_count <= max_states

  // The screen sees just the table's column, and a call on null is always trouble.
  claim result.is_column(rule, state_count) and has_lane(result.troubled, null_lane)

  var summary = Summary { troubled: every_lane }
  for state in 0..state_count {
    invariant summary.is_column(rule, state)

    move = rule.move_from(u16(state)) else continue
    lanes = just(Lane(state))
    summary.troubled &= ~lanes
    summary.add_change(lanes, :returns, Lane(move.on_success))
    if rule.can_fail { summary.add_change(lanes, :failure, Lane(move.on_failure)) }
  }

  summary
}

pub fn may_end_in(protocol: Protocol) -> Lanes {
  claim every lane: Lane {
    has_lane(result, lane) == (lane == null_lane or protocol.states.get(lane)?.may_end == true)
  }

  var lanes = null_only
  for at, state in protocol.states {
    if state.may_end { lanes |= just(Lane(at)) }
  }

  lanes
}
