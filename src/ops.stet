// An op is what the checker needs to know of an instruction: the handles that it reads and writes,
// and where control goes. An instruction that only works on numbers has no op.
import ./bytecode { FunctionId, Kind, ParameterCount, Pc, Slot }

pub type Action =
  | clear
  | assign
  | load
  | store
  | fork  // A branch on a number, which goes both ways.
  | if_set
  | if_null
  | call
  | jump
  | leave
  | raise

pub fn Action.falls_through(self) -> Bool { self is not :jump | :leave | :raise }

// What an op writes to a register, or what a `leave` returns.
pub type Output = nothing | handle | number

pub fn output_of(kind: Kind?) -> Output {
  match kind {
    none => :nothing
    some(:handle) => :handle
    some(:number) => :number
  }
}

// This stands in for an optional, so that hot loops can treat every op alike, without a branch.
pub const no_target: Pc = u32.max_value()

pub data Op {
  action: Action,
  output: Output = :nothing,
  to: Slot = 0,
  // It reads this many handles: `first`, `second`, and then those at `more` in its piece's list.
  handles: ParameterCount = 0,
  first: Slot = 0,
  second: Slot = 0,
  more: u32 = 0,
  numbers: ParameterCount = 0,  // How many numbers a call passes.
  target: Pc = no_target,
  callee: FunctionId = 0,
}

// Nearly every op fits in a word. From the lowest bit, the fields and their widths are action 4,
// output 2, to 6, handles 2, first 6, second 6, numbers 3, target + 1 in 14, and callee 21.
pub inline fn Op.fits(self) -> Bool {
  (@handles <= 2) & (@more == 0) & (@numbers < 8) & (@target +% 1 < 1 << 14) & (@callee < 1 << 21)
}

pub inline fn Op.packed(self) -> u64 {
  u64(Int(@action))
    | (u64(Int(@output)) << 4)
    | (u64(@to) << 6)
    | (u64(@handles) << 12)
    | (u64(@first) << 14)
    | (u64(@second) << 20)
    | (u64(@numbers) << 26)
    | (u64(@target +% 1) << 29)
    | (u64(@callee) << 43)
}

pub inline fn unpack(word: u64) -> Op {
  Op {
    action: Action.all[Int(word & 15)],
    output: Output.all[Int((word >> 4) & 3)],
    to: Slot((word >> 6) & 63),
    handles: ParameterCount((word >> 12) & 3),
    first: Slot((word >> 14) & 63),
    second: Slot((word >> 20) & 63),
    numbers: ParameterCount((word >> 26) & 7),
    target: u32((word >> 29) & 0x3fff) -% 1,
    callee: callee_in(word),
  }
}

pub inline fn is_call(word: u64) -> Bool { word & 15 == Int(Action.call) }

pub inline fn callee_in(word: u64) -> FunctionId { u32(word >> 43) }

// These two change one field of a word, or return none if the op then needs more than a word.
pub inline fn with_callee(word: u64, callee: FunctionId) -> u64? {
  if wide_position(word) is not none or callee >= 1 << 21 { return none }
  (word & ((1 << 43) - 1)) | (u64(callee) << 43)
}

pub inline fn with_target(word: u64, target: Pc) -> u64? {
  if wide_position(word) is not none or target >= 0x3fff { return none }
  (word & ~(u64(0x3fff) << 29)) | (u64(target + 1) << 29)
}

// An op that doesn't fit is kept in a list, and its word has no action, but its position there.
pub fn wide_word(position: u32) -> u64 { (u64(position) << 4) | 15 }

pub inline fn wide_position(word: u64) -> Int? {
  if word & 15 == 15 { Int(word >> 4) } else { none }
}

test "an op that fits in a word reads back the same" (op: Op) {
  small = Op {
    ..op,
    handles: op.handles % 3,
    more: 0,
    numbers: op.numbers % 8,
    target: each(0, 16_382, no_target),
    callee: op.callee % (1 << 21),
  }

  expect small.fits() and unpack(small.packed()) == small and wide_position(small.packed()) is none
}
