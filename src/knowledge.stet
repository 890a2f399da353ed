// What's known of a function's registers on one path, and how each instruction changes that.
import ./bytecode { Instruction, Operator, Register, Slot }

part knowledge_rules

// A register is set if it's neither null nor 0. A null counts as exactly 0.
pub type Known = unknown | set | exactly(Int)

// How much of a value can still decide a branch. A branch only asks whether it's set, but a
// comparison needs all of it.
pub type Need = nothing | truth | value

pub fn Known.as_needed(self, need: Need) -> Known {
  claim every value: Int {
    if @allows(value) { result.allows(value) }
  }

  match (need, self) {
    (:nothing, _) => :unknown
    (:truth, :exactly(value)) if value != 0 => :set
    else => self
  }
}

pub fn result_of(left: Known, operator: Operator, right: Known) -> Known {
  // It's known just if two exact numbers are compared.
  claim (result != :unknown)
    == (left is :exactly(_) and right is :exactly(_) and operator is :less | :equal)

  match (left, operator, right) {
    (:exactly(a), :less, :exactly(b)) => :exactly(Int(a < b))
    (:exactly(a), :equal, :exactly(b)) => :exactly(Int(a == b))
    else => :unknown
  }
}

pub fn number(slot: Slot) -> Register { Register { kind: :number, slot } }

// A set of registers, with a bit for each.
pub data Registers { handles: u64 = 0, numbers: u64 = 0 }

const every_register = Registers { handles: u64.max_value(), numbers: u64.max_value() }

pub fn Registers.has(self, register: Register) -> Bool {
  bits = if register.kind == :handle { @handles } else { @numbers }
  (bits >> register.slot) & 1 == 1
}

pub fn Registers.put(edit self, register: Register, is_member: Bool) {
  claim every other: Register {
    @has(other) == if other == register { is_member } else { (old self).has(other) }
  }

  edit bits = if register.kind == :handle { @handles } else { @numbers }
  bit = u64(1) << register.slot
  bits = if is_member { bits | bit } else { bits & ~bit }
}

pub fn Registers.union(self, other: Registers) -> Registers {
  Registers { handles: @handles | other.handles, numbers: @numbers | other.numbers }
}

pub fn Registers.within(self, other: Registers) -> Registers {
  claim every register: Register {
    result.has(register) == (@has(register) and other.has(register))
  }

  Registers { handles: @handles & other.handles, numbers: @numbers & other.numbers }
}

// The need for each register. Those that are `compared` are among those that are `tested`.
pub data Needs { tested: Registers = Registers {}, compared: Registers = Registers {} }

pub fn Needs.of(self, register: Register) -> Need {
  if @compared.has(register) { :value } else if @tested.has(register) { :truth } else { :nothing }
}

pub fn Needs.add(edit self, register: Register, need: Need) {
  if need != :nothing { @tested.put(register, true) }
  if need == :value { @compared.put(register, true) }
}

pub fn Needs.remove(edit self, register: Register) {
  @tested.put(register, false)
  @compared.put(register, false)
}

pub fn Needs.union(self, other: Needs) -> Needs {
  Needs { tested: @tested.union(other.tested), compared: @compared.union(other.compared) }
}

data Constant { register: Register, value: Int }

// `constants` has those of the set registers that are known exactly. They're in order, so that
// paths on which the same is known compare equal.
pub type Knowledge {
  zero: Registers = every_register,
  set: Registers = Registers {},
  constants: List<Constant> = [],
}
  claim every constant in @constants { @set.has(constant.register) }

// What's known as a function starts, until its arguments are written.
pub fn Knowledge.new() -> Knowledge {
  claim every register: Register { result.of(register) == :exactly(0) }

  Knowledge {}
}

pub fn Knowledge.constant_count(self) -> Size { @constants.size }

pub fn Knowledge.of(self, register: Register) -> Known {
  claim every real: Values {
    if @describes(real) { result.allows(real.of(register)) }
  }

  if @zero.has(register) { return :exactly(0) }
  if not @set.has(register) { return :unknown }
  constant = @constants.first_where(constant => constant.register == register) else return :set
  :exactly(constant.value)
}

pub fn Knowledge.write(edit self, register: Register, known: Known) {
  claim every before: Values {
    every after: Values {
      if (old self).describes(before)
          and after.differs_only_in(register, before)
          and known.allows(after.of(register)) {
        @describes(after)
      }
    }
  }

  if @set.has(register) { @constants.retain(constant => constant.register != register) }
  @zero.put(register, known == :exactly(0))
  @set.put(register, known != :exactly(0) and known != :unknown)
  if known is :exactly(value) and value != 0 {
    at = @constants.partition_point(constant => constant.register.slot < register.slot)
    @constants.insert(at, Constant { register, value })
  }
}

// Goes on from an instruction to the next. If it's a call, `returned` is what's known of its
// result.
pub fn Knowledge.run(edit self, instruction: Instruction, returned: Known) {
  // What's known stays true, whatever the registers really hold.
  claim every before: Values {
    every after: Values {
      if (old self).describes(before) and can_run(instruction, returned, before, after) {
        @describes(after)
      }
    }
  }

  to = instruction.written() else return
  known: Known = match instruction {
    :constant(_, value) => :exactly(value)
    :compute(_, left, operator, right) => result_of(@of(number(left)), operator, @of(number(right)))
    :null(_) => :exactly(0)
    :assign(_, source) => @of(source)
    :call(_) => returned
    else => :unknown
  }

  @write(to, known)
}

// Takes the side of a branch on which a register is set, or the other. Returns false if it can't.
pub fn Knowledge.assume(edit self, tested: Register, is_set: Bool) -> Bool {
  // A side is only left out if no data can take it, and what's learned there is true.
  claim every real: Values {
    if (old self).describes(real) and (real.of(tested) != 0) == is_set {
      result and @describes(real)
    }
  }

  // A branch on a known register goes only the way that it really would.
  claim every real: Values {
    if result and (old self).describes(real) and (old self).of(tested) != :unknown {
      (real.of(tested) != 0) == is_set
    }
  }

  known = @of(tested)
  if known != :unknown { return (known != :exactly(0)) == is_set }
  @write(tested, if is_set { :set } else { :exactly(0) })
  true
}

// Forgets whatever isn't needed.
pub fn Knowledge.keep(edit self, needs: Needs) {
  claim every real: Values {
    if (old self).describes(real) { @describes(real) }
  }

  kept = needs.tested.within(needs.compared)
  @constants.retain(constant => kept.has(constant.register))
  @zero = @zero.within(needs.tested)
  @set = @set.within(needs.tested)
}
