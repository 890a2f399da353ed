// The registers that hold one handle, and how each kind of write changes them.
//
// A set is exact for the path that it was worked out on. So a call through any copy of a handle
// changes the state that every other copy sees, and never another handle's.
import ./bytecode { Register, Slot }

// A set of handle registers, with a bit for each.
pub data Holders { bits: u64 = 0 }

pub fn only(slot: Slot) -> Holders {
  claim every other: Slot { result.has(other) == (other == slot) }

  Holders { bits: u64(1) << slot }
}

pub fn Holders.has(self, slot: Slot) -> Bool { (@bits >> slot) & 1 == 1 }

pub fn Holders.holds(self, register: Register) -> Bool {
  register.kind == :handle and @has(register.slot)
}

pub fn Holders.is_empty(self) -> Bool { @bits == 0 }

pub fn Holders.union(self, other: Holders) -> Holders {
  claim every slot: Slot { result.has(slot) == (@has(slot) or other.has(slot)) }

  Holders { bits: @bits | other.bits }
}

pub fn Holders.within(self, other: Holders) -> Holders {
  claim every slot: Slot { result.has(slot) == (@has(slot) and other.has(slot)) }

  Holders { bits: @bits & other.bits }
}

pub spec fn Holders.has_all(self, other: Holders) -> Bool { @bits & other.bits == other.bits }

// The holders after a write to `to`, of this handle or of something else.
pub fn Holders.after_write(self, to: Register, is_this_handle: Bool) -> Holders {
  // The register that's written holds the handle exactly if it was given it. No other changes.
  claim every slot: Slot {
    result.has(slot)
      == if to == Register { kind: :handle, slot } { is_this_handle } else { @has(slot) }
  }

  if to.kind == :number { return self }
  bit = u64(1) << to.slot
  Holders { bits: if is_this_handle { @bits | bit } else { @bits & ~bit } }
}

// The callee's registers that hold the handle as it starts.
pub fn Holders.passed_as(self, arguments: [Register]) -> Holders {
  // A helper gets the handle in just the parameters that it was passed for.
  claim every slot: Slot {
    result.has(slot) == (slot < arguments.size and @holds(arguments[slot]))
  }

  var passed = Holders {}
  for position in 0..min(arguments.size, bytecode.bank_size) {
    parameter = Register { kind: :handle, slot: Slot(position) }
    passed = passed.after_write(parameter, @holds(arguments[position]))
  }

  passed
}

// The same for a call that passes at most two handles, without a loop or a branch.
pub inline fn Holders.passed_as_pair(self, first: Slot, second: Slot, count: u8) -> Holders {
  require count <= 2
  claim every slot: Slot {
    result.has(slot) == (slot < count and @has(if slot == 0 { first } else { second }))
  }

  pair = ((@bits >> first) & 1) | (((@bits >> second) & 1) << 1)
  Holders { bits: pair & ((u64(1) << count) - 1) }
}

test "a handle is followed into a copy, out of its first register, and into a call" {
  h2 = Register { kind: :handle, slot: 2 }
  h63 = Register { kind: :handle, slot: 63 }
  n63 = Register { kind: :number, slot: 63 }
  moved = only(2).after_write(h63, true).after_write(h2, false).after_write(n63, false)
  expect moved == only(63)
  expect moved.passed_as([h63, h2, h63, n63]) == only(0).union(only(2))
}
