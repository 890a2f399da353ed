// Matches the lines that have the usual spacing. A line is `text[start..end]`, and what follows it
// is never part of a name, so a match may look past its end.
part of fast_listing

// Whether the text at `at` begins with a literal of at most eight bytes.
inline fn has(text: [u8], at: Int, literal: [u8]) -> Bool {
  var expected: u64 = 0, mask: u64 = 0
  for index, byte in literal {
    expected |= u64(byte) << (8 * index)
    mask |= u64(255) << (8 * index)
  }

  text.load_le64(at) & mask == expected
}

// What may be a register. If it isn't one, it's neither a handle nor a number.
data Operand { is_handle: Bool, is_number: Bool, slot: Slot, end: Int }

inline fn operand_at(text: [u8], at: Int) -> Operand {
  word = text.load_le32(at)
  letter = word & 255
  first = ((word >> 8) & 255) ^ '0'
  second = ((word >> 16) & 255) ^ '0'
  has_two = u32(Int(second < 10))
  number = first + has_two * (first * 9 + second)
  is_valid = (first < 10) & (number < bank_size)
  Operand {
    is_handle: is_valid & (letter == 'h'),
    is_number: is_valid & (letter == 'n'),
    slot: Slot(number % bank_size),
    end: at + 2 + has_two,
  }
}

inline fn Operand.is_register(self) -> Bool { @is_handle | @is_number }

inline fn Operand.output(self) -> Output {
  if @is_handle { :handle } else { :number }
}

// Adds an instruction or a label. It returns false, and adds nothing, if it can't match the line.
inline fn Reader.add_common(edit self, text: [u8], start: Int, end: Int) -> Bool fails Refused {
  to = operand_at(text, start)
  is_assignment = to.is_register() & has(text, to.end, " = ")
  name_start = if is_assignment { to.end + 3 } else { start }
  name_end = end_of_name(text, name_start)
  var op = Op { action: :raise }, label_start = end
  if text[name_end] == '(' {
    arguments = arguments_at(text, name_end + 1) else return false
    if arguments.end != end {
      label_start = arguments.end + 7
      if not has(text, arguments.end, " catch ") or label_start >= end { return false }
    }

    op = arguments.call(@names.add(text, name_start, name_end))
    if is_assignment { op = Op { ..op, output: to.output(), to: to.slot } }
  } else if is_assignment {
    op = handle_assignment(text, to, end) else return false
  } else if text[name_end] == ':' {
    if name_end + 1 != end or name_end == start or text[start].is_digit() { return false }
    @define_label(@label_names.add(text, start, name_end))
    return true
  } else if has(text, start, "if ") | has(text, start, "unless ") {
    tested = operand_at(text, name_end + 1)
    label_start = tested.end + 6
    if not (tested.is_register() & has(text, tested.end, " goto ") & (label_start < end)) {
      return false
    }

    register = Register {
      kind: if tested.is_handle { :handle } else { :number },
      slot: tested.slot,
    }

    op = pieces.branch_op(register, text[start] == 'i', 0)
  } else if has(text, start, "goto ") and start + 5 < end {
    label_start = start + 5
    op = Op { action: :jump, target: 0 }
  } else {
    op = departure(text, start, end) else return false
  }

  if label_start < end {
    if end_of_name(text, label_start) != end { return false }
    @expect_jump(@label_names.add(text, label_start, end))
  }

  @piece.add(@position, op)
  @position += 1
  true
}

inline fn end_of_name(text: [u8], start: Int) -> Int {
  block = text[start..start + 32]
  inside = masks.bitmask_x32(k => {
    byte = block[k]
    ((byte | 32) -% 'a' < 26) | (byte -% '0' < 10) | (byte == '_') | (byte == '.')
  })

  if ~inside == 0 { text.skip(start, name_chars) } else { start + (~inside).trailing_zeros() }
}

inline fn handle_assignment(text: [u8], to: Operand, end: Int) -> Op? {
  if not to.is_handle { return none }
  start = to.end + 3
  source = operand_at(text, start)
  if source.is_handle and source.end == end { return pieces.assign_op(to.slot, source.slot) }
  if has(text, start, "null") and start + 4 == end {
    Op { action: :clear, output: :handle, to: to.slot }
  } else {
    none
  }
}

inline fn departure(text: [u8], start: Int, end: Int) -> Op? {
  if has(text, start, "fail") and start + 4 == end { return Op { action: :raise } }
  if has(text, start, "return") and start + 6 == end { return Op { action: :leave } }
  source = operand_at(text, start + 7)
  if not has(text, start, "return ") or not source.is_register() or source.end != end {
    return none
  }

  if source.is_number { return Op { action: :leave, output: :number } }
  Op { action: :leave, output: :handle, handles: 1, first: source.slot }
}

// A list of registers, with at most two handles, which come first. `end` is just after the `)`.
data Arguments {
  handles: ParameterCount = 0,
  numbers: ParameterCount = 0,
  first: Slot = 0,
  second: Slot = 0,
  are_parameters: Bool = true,  // Whether they go h0, h1, n0, n1 and so on.
  end: Int,
}

inline fn arguments_at(text: [u8], start: Int) -> Arguments? {
  var list = Arguments { end: start + 1 }, at = start
  if text[start] == ')' { return list }
  loop {
    operand = operand_at(text, at)
    if operand.is_number and list.numbers < bank_size {
      list.are_parameters &= operand.slot == list.numbers
      list.numbers += 1
    } else if operand.is_handle and list.numbers == 0 and list.handles < 2 {
      list.are_parameters &= operand.slot == list.handles
      if list.handles == 0 { list.first = operand.slot } else { list.second = operand.slot }
      list.handles += 1
    } else {
      return none
    }

    if text[operand.end] == ')' { return Arguments { ..list, end: operand.end + 1 } }
    if not has(text, operand.end, ", ") { return none }
    at = operand.end + 2
  }
}

inline fn Arguments.call(self, callee: NameId) -> Op {
  Op { action: :call, handles: @handles, first: @first, second: @second, numbers: @numbers, callee }
}

data Heading { name_start: Int, name_end: Int, shape: Shape }

inline fn common_heading(text: [u8], start: Int, end: Int) -> Heading? {
  (linkage, name_start) = if has(text, start, "export ") {
    (Linkage.exported, start + 7)
  } else if has(text, start, "function") and text[start + 8] == ' ' {
    (Linkage.private, start + 9)
  } else {
    return none
  }

  name_end = end_of_name(text, name_start)
  if name_end == name_start or text[name_start].is_digit() or text[name_end] != '(' { return none }
  list = try arguments_at(text, name_end + 1)
  if not list.are_parameters { return none }
  output: Output = match text[list.end..end] {
    "" => :nothing
    " -> handle" => :handle
    " -> number" => :number
    else => return none
  }

  Heading {
    name_start,
    name_end,
    shape: Shape { linkage, handles: list.handles, numbers: list.numbers, output },
  }
}
