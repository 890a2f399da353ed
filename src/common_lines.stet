// Matches the lines that have the usual spacing. A line is `text[start..end]`, and what follows it
// is never part of a name, so a match may look past its end.
part of fast_listing

// Whether the text at `at` begins with a literal of at most eight bytes.
inline fn has(text: [u8], at: Int, literal: [u8]) -> Bool {
  var expected: u64 = 0, mask: u64 = 0
  for index, byte in literal {
    expected |= u64(byte) << (8 * index)
    mask |= u64(255) << (8 * index)
  }

  text.load_le64(at) & mask == expected
}

// What may be a register. If it isn't one, it's neither a handle nor a number.
data Operand { is_handle: Bool, is_number: Bool, slot: Slot, end: Int }

inline fn operand_at(text: [u8], at: Int) -> Operand {
  word = text.load_le32(at)
  letter = word & 255
  first = ((word >> 8) & 255) ^ '0'
  second = ((word >> 16) & 255) ^ '0'
  has_two = u32(Int(second < 10))
  number = first + has_two * (first * 9 + second)
  is_valid = (first < 10) & (number < bank_size)
  Operand {
    is_handle: is_valid & (letter == 'h'),
    is_number: is_valid & (letter == 'n'),
    slot: Slot(number % bank_size),
    end: at + 2 + has_two,
  }
}

inline fn Operand.is_register(self) -> Bool { @is_handle | @is_number }

// Adds a label, or an instruction other than a call. It returns false, and adds nothing, if it
// can't match the line.
inline fn Reader.add_common(edit self, text: [u8], start: Int, end: Int) -> Bool fails Refused {
  var op = Op { action: :raise }, label_start = end
  if text[end - 1] == ':' {
    if end_of_name(text, start) != end - 1 or end - 1 == start or text[start].is_digit() {
      return false
    }

    @define_label(@label_names.add(text, start, end - 1))
    return true
  } else if has(text, start, "if ") | has(text, start, "unless ") {
    tested = operand_at(text, start + if text[start] == 'i' { 3 } else { 7 })
    label_start = tested.end + 6
    if not (tested.is_register() & has(text, tested.end, " goto ") & (label_start < end)) {
      return false
    }

    register = Register {
      kind: if tested.is_handle { :handle } else { :number },
      slot: tested.slot,
    }

    op = pieces.branch_op(register, text[start] == 'i', 0)
  } else if has(text, start, "goto ") and start + 5 < end {
    label_start = start + 5
    op = Op { action: :jump, target: 0 }
  } else {
    op = (departure(text, start, end) else handle_assignment(text, start, end)) else return false
  }

  if label_start < end {
    if end_of_name(text, label_start) != end { return false }
    @expect_jump(@label_names.add(text, label_start, end))
  }

  @piece.add(@position, op)
  @position += 1
  true
}

// Where a line's `(` is, and how many arguments seem to follow it.
data Brackets { span: Int = 0, open: Int = 0, count: Int = 0 }

// `label` is only meaningful if the call has a handler.
data CallLine { word: Word, has_handler: Bool, label: NameId }

// Matches the calls among some lines. They're done together so that few branches are mispredicted.
simd fn Reader.match_calls(edit self, text: [u8], spans: [Span], edit calls: [CallLine?]) {
  var candidates = [Brackets {}; batch_size], found = 0
  for index, span in spans {
    block = text[span.offset..span.offset + 64]
    open = masks.bitmask_x64(k => block[k] == '(').trailing_zeros()
    closes = masks.bitmask_x64(k => block[k] == ')')
    commas = masks.bitmask_x64(k => block[k] == ',') & (closes ^ (closes -% 1))
    count = commas.count_ones() + Int(closes.trailing_zeros() != open + 1)
    candidates[found] = Brackets { span: index, open: span.offset + open, count }
    found += Int(span.offset + open < span.end)
    calls[index] = none
  }

  for brackets in candidates[..found] {
    span = spans[brackets.span]
    calls[brackets.span] = @match_call(text, span.start, span.end, brackets)
  }
}

inline fn Reader.match_call(
  edit self,
  text: [u8],
  start: Int,
  end: Int,
  brackets: Brackets,
) -> CallLine? {
  arguments = try arguments_at(text, brackets.open + 1, end, brackets.count)
  to = operand_at(text, start)
  has_result = to.is_register() & has(text, to.end, " = ")
  name_start = start + Int(has_result) * (to.end + 3 - start)
  if end_of_name(text, name_start) != brackets.open or text[brackets.open] != '(' { return none }

  // With no handler, the label is empty.
  has_handler = arguments.end != end
  label_start = min(arguments.end + 7, end)
  is_caught = has(text, arguments.end, " catch ") & (label_start < end)
  if is_caught != has_handler or end_of_name(text, label_start) != end { return none }

  op = Op {
    ..arguments.call(@names.add(text, name_start, brackets.open)),
    output: Output.all[Int(has_result) + Int(has_result & to.is_number)],
    to: to.slot * u8(Int(has_result)),
  }

  CallLine { word: try op.word(), has_handler, label: @label_names.add(text, label_start, end) }
}

inline fn end_of_name(text: [u8], start: Int) -> Int {
  block = text[start..start + 32]
  inside = masks.bitmask_x32(k => {
    byte = block[k]
    ((byte | 32) -% 'a' < 26) | (byte -% '0' < 10) | (byte == '_') | (byte == '.')
  })

  if ~inside == 0 { text.skip(start, name_chars) } else { start + (~inside).trailing_zeros() }
}

inline fn handle_assignment(text: [u8], line_start: Int, end: Int) -> Op? {
  to = operand_at(text, line_start)
  if not to.is_handle or not has(text, to.end, " = ") { return none }
  start = to.end + 3
  source = operand_at(text, start)
  if source.is_handle and source.end == end { return pieces.assign_op(to.slot, source.slot) }
  if has(text, start, "null") and start + 4 == end {
    Op { action: :clear, output: :handle, to: to.slot }
  } else {
    none
  }
}

inline fn departure(text: [u8], start: Int, end: Int) -> Op? {
  if has(text, start, "fail") and start + 4 == end { return Op { action: :raise } }
  if has(text, start, "return") and start + 6 == end { return Op { action: :leave } }
  source = operand_at(text, start + 7)
  if not has(text, start, "return ") or not source.is_register() or source.end != end {
    return none
  }

  if source.is_number { return Op { action: :leave, output: :number } }
  Op { action: :leave, output: :handle, handles: 1, first: source.slot }
}

// A list of registers, with at most two handles, which come first. `end` is just after the `)`.
data Arguments {
  handles: ParameterCount = 0,
  numbers: ParameterCount = 0,
  first: Slot = 0,
  second: Slot = 0,
  are_parameters: Bool = true,  // Whether they go h0, h1, n0, n1 and so on.
  end: Int,
}

inline fn arguments_at(text: [u8], start: Int, line_end: Int, count: Int) -> Arguments? {
  var at = start, end = start, handles = 0, slots: u32 = 0, is_valid = true, are_parameters = true
  for position in 0..count {
    if at >= line_end { return none }
    operand = operand_at(text, at)
    is_handle = operand.is_handle & (handles == position) & (position < 2)
    is_valid &= (is_handle | operand.is_number)
      & (has(text, operand.end, ", ") | (position == count - 1))
    are_parameters &= operand.slot == if is_handle { position } else { position - handles }
    slots |= (u32(operand.slot) * u32(Int(is_handle))) << (8 * (position % 2))
    handles += Int(is_handle)
    (at, end) = (operand.end + 2, operand.end)
  }

  if not is_valid or text[end] != ')' { return none }
  Arguments {
    handles: ParameterCount(handles),
    numbers: try ParameterCount.of(count - handles),
    first: Slot(slots % 256),
    second: Slot(slots / 256),
    are_parameters,
    end: end + 1,
  }
}

inline fn Arguments.call(self, callee: NameId) -> Op {
  Op { action: :call, handles: @handles, first: @first, second: @second, numbers: @numbers, callee }
}

data Heading { name_start: Int, name_end: Int, shape: Shape }

inline fn common_heading(text: [u8], start: Int, end: Int) -> Heading? {
  (linkage, name_start) = if has(text, start, "export ") {
    (Linkage.exported, start + 7)
  } else if has(text, start, "function") and text[start + 8] == ' ' {
    (Linkage.private, start + 9)
  } else {
    return none
  }

  name_end = end_of_name(text, name_start)
  if name_end == name_start or text[name_start].is_digit() or text[name_end] != '(' { return none }
  count = text[name_end..end].count(byte => byte == ',') + Int(text[name_end + 1] != ')')
  list = try arguments_at(text, name_end + 1, end, count)
  if not list.are_parameters { return none }
  output: Output = match text[list.end..end] {
    "" => :nothing
    " -> handle" => :handle
    " -> number" => :number
    else => return none
  }

  Heading {
    name_start,
    name_end,
    shape: Shape { linkage, handles: list.handles, numbers: list.numbers, output },
  }
}
