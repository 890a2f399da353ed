// An op is what the checker needs to know of an instruction: the handles that it reads and writes,
// and where control goes. An instruction that only works on numbers has no op.
import ./bytecode { FunctionId, Kind, ParameterCount, Pc, Slot }

pub type Action =
  | clear
  | assign
  | load
  | store
  | fork  // A branch on a number, which goes both ways.
  | if_set
  | if_null
  | call
  | jump  // Control doesn't go on to the next op after this or a later action.
  | leave
  | raise

// What an op writes to a register, or what a `leave` returns.
pub type Output = nothing | handle | number

pub fn output_of(kind: Kind?) -> Output {
  match kind {
    none => :nothing
    some(:handle) => :handle
    some(:number) => :number
  }
}

// This stands in for an optional, so that hot loops can treat every op alike, without a branch.
pub const no_target: Pc = u32.max_value()

pub data Op {
  action: Action,
  output: Output = :nothing,
  to: Slot = 0,
  // It reads this many handles: `first`, `second`, and then those at `more` in its piece's list.
  handles: ParameterCount = 0,
  first: Slot = 0,
  second: Slot = 0,
  more: u32 = 0,
  numbers: ParameterCount = 0,  // How many numbers a call passes.
  target: Pc = no_target,
  callee: FunctionId = 0,
}

// An op as it's stored. From the lowest bit, the fields and their widths are action 4, to 6, first
// 6, second 6, output 2, handles 2, numbers 3, target + 1 in 14, and callee 21.
//
// The few ops that don't fit are wide, and are kept in a list. Such an op's word has the first five
// fields, then 3 for `handles`, and then the op's position in the list.
pub data Word { bits: u64 }

inline fn Op.fits(self) -> Bool {
  @handles <= 2 and @more == 0 and @numbers < 8 and @target +% 1 < 1 << 14 and @callee < 1 << 21
}

inline fn Op.first_fields(self) -> u64 {
  u64(Int(@action))
    | (u64(@to) << 4)
    | (u64(@first) << 10)
    | (u64(@second) << 16)
    | (u64(Int(@output)) << 22)
}

// Returns none if the op is wide.
pub inline fn Op.word(self) -> Word? {
  claim if result is some(packed) { packed.op() == self and not packed.is_wide() }

  if not @fits() { return none }
  counts = (u64(@handles) << 24) | (u64(@numbers) << 26)
  Word { bits: @first_fields() | counts | (u64(@target +% 1) << 29) | (u64(@callee) << 43) }
}

pub fn Op.wide_word(self, position: u32) -> Word {
  claim result.is_wide() and result.wide_position() == position
  claim result.action() == @action and result.output() == @output and result.to() == @to

  Word { bits: @first_fields() | (3 << 24) | (u64(position) << 32) }
}

// These are padded, so that looking up a field needs no guard.
const actions: List<Action> = List.filled_by(16, code => Action.all.get(code) else :raise)
const outputs: [Output; 4] = [:nothing, :handle, :number, :nothing]

pub inline fn Word.action(self) -> Action { actions[Int(@bits & 15)] }

pub inline fn Word.does(self, action: Action) -> Bool { @bits & 15 == Int(action) }

pub inline fn Word.falls_through(self) -> Bool { @bits & 15 < Int(Action.jump) }

pub inline fn Word.to(self) -> Slot { Slot((@bits >> 4) & 63) }

pub inline fn Word.first(self) -> Slot { Slot((@bits >> 10) & 63) }

pub inline fn Word.second(self) -> Slot { Slot((@bits >> 16) & 63) }

pub inline fn Word.output(self) -> Output { outputs[Int((@bits >> 22) & 3)] }

pub inline fn Word.is_wide(self) -> Bool { @handles() == 3 }

pub inline fn Word.wide_position(self) -> u32 { u32(@bits >> 32) }

// The rest are for a word that isn't wide.
pub inline fn Word.handles(self) -> ParameterCount { ParameterCount((@bits >> 24) & 3) }

pub inline fn Word.numbers(self) -> ParameterCount { ParameterCount((@bits >> 26) & 7) }

pub inline fn Word.target(self) -> Pc { u32((@bits >> 29) & 0x3fff) -% 1 }

pub inline fn Word.callee(self) -> FunctionId { u32(@bits >> 43) }

pub inline fn Word.op(self) -> Op {
  Op {
    action: @action(),
    output: @output(),
    to: @to(),
    handles: @handles(),
    first: @first(),
    second: @second(),
    numbers: @numbers(),
    target: @target(),
    callee: @callee(),
  }
}

// These two change one field, or return none if the op is then wide.
pub inline fn Word.with_callee(self, callee: FunctionId) -> Word? {
  claim if result is some(changed) { changed.op() == Op { ..@op(), callee } }

  if @is_wide() or callee >= 1 << 21 { return none }
  Word { bits: (@bits & ((1 << 43) - 1)) | (u64(callee) << 43) }
}

pub inline fn Word.with_target(self, target: Pc) -> Word? {
  claim if result is some(changed) { changed.op() == Op { ..@op(), target } }

  if @is_wide() or target >= 0x3fff { return none }
  Word { bits: (@bits & ~(u64(0x3fff) << 29)) | (u64(target + 1) << 29) }
}

test "an op that fits in a word reads back the same" (op: Op) {
  small = Op {
    ..op,
    handles: op.handles % 3,
    more: 0,
    numbers: op.numbers % 8,
    target: each(0, 16_382, no_target),
    callee: op.callee % (1 << 21),
  }

  word = small.word() else panic("it fits")
  expect word.op() == small and not word.is_wide()
  expect word.falls_through() == (op.action is not :jump | :leave | :raise)
}
