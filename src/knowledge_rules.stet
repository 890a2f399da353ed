// What it means for what's known to be true of a real run. Nothing here is compiled.
part of knowledge

// What a function's registers really hold. A null is 0, and a handle is any other number.
spec data Values { handles: [Int; 64], numbers: [Int; 64] }

spec fn Values.of(self, register: Register) -> Int {
  opaque

  if register.kind == :handle { @handles[register.slot] } else { @numbers[register.slot] }
}

spec fn Values.differs_only_in(self, written: Register, earlier: Values) -> Bool {
  every other: Register { other == written or @of(other) == earlier.of(other) }
}

spec fn Known.allows(self, value: Int) -> Bool {
  match self {
    :unknown => true
    :set => value != 0
    :exactly(known) => value == known
  }
}

spec fn Knowledge.describes(self, real: Values) -> Bool {
  (every register: Register {
    if real.of(register) == 0 { not @set.has(register) } else { not @zero.has(register) }
  }) and every constant in @constants { real.of(constant.register) == constant.value }
}

// Whether an instruction that goes on to the next can change the registers in this way. It lets a
// load, a sum, a difference or a product be anything.
spec fn can_run(instruction: Instruction, returned: Known, before: Values, after: Values) -> Bool {
  match instruction {
    :constant(to, value) => after.follows(before, number(to), :exactly(value))
    :compute(to, left, operator, right) => {
      (a, b) = (before.of(number(left)), before.of(number(right)))
      match operator {
        :less => after.follows(before, number(to), :exactly(if a < b { 1 } else { 0 }))
        :equal => after.follows(before, number(to), :exactly(if a == b { 1 } else { 0 }))
        :add | :subtract | :multiply => after.differs_only_in(number(to), before)
      }
    }
    :null(slot) => after.follows(before, Register { kind: :handle, slot }, :exactly(0))
    :assign(to, source) => after.differs_only_in(to, before) and after.of(to) == before.of(source)
    :load(to, _) => after.differs_only_in(to, before)
    :call(call) if call.result is some(to) => after.follows(before, to, returned)
    else => after == before
  }
}

spec fn Values.follows(self, earlier: Values, written: Register, known: Known) -> Bool {
  @differs_only_in(written, earlier) and known.allows(@of(written))
}
