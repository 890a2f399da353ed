// Reads bytecode straight into a piece. Common instructions are decoded from a word at a time, with
// few branches, and the rest are left to the plain reader in binary.stet.
import cursor
import hint
import ./binary { Opcode, no_register }
import ./bytecode { ParameterCount, Register, Slot, bank_size }
import ./names { Names, first_bytes }
import ./ops { Op, Output }
import ./pieces { Draft, Header, Piece, Refused, padding }
import ./syntax { is_name }

// `padded` has to hold whole functions.
pub simd fn read_piece(padded: [u8], seed: u64) -> Draft fails Refused {
  end = padded.size - padding
  var piece = Piece.with_room(end / 8), names = Names(seed), at = 0, position: u32 = 0
  while at < end {
    var input = cursor.new(padded[at..end])
    heading = binary.read_heading(edit input) catch _ { fail Refused {} }
    if not is_name(heading.name) { fail Refused {} }
    name_start = at + 1 + (padded[at..].find_where(byte => byte < 128) else panic("it was read"))
    piece.begin_function(Header {
      offset: at,
      line: 0,
      instruction: position,
      name: names.add(padded, name_start, name_start + heading.name.size),
      shape: pieces.shape_of(heading.linkage, heading.signature),
    })

    at += input.position()
    for _ in 0..heading.size {
      word = padded.load_le64(at)
      at += if is_numeric(word) {
        numeric_size(word)
      } else {
        add_common(edit piece, position, padded, at)
          else add_any(edit piece, position, padded[at..end])
      }

      if at > end { fail Refused {} }
      position += 1
    }
  }

  piece.finish(position)
  Draft { piece, names, byte_count: end, line_count: 0 }
}

fn add_any(edit piece: Piece, position: u32, bytes: [u8]) -> Int fails Refused {
  hint.no_inline()
  var input = cursor.new(bytes)
  piece.add_instruction(position, binary.read_instruction(edit input) catch _ { fail Refused {} })
  input.position()
}

// How to tell a valid instruction that only works on numbers. Its first word matches `pattern`
// under `mask`, with or without `bias` added. It ends at the first byte whose top bit is clear and
// in `ends`.
data Numeric { mask: u64 = 0, pattern: u64 = 1, bias: u64 = 0, ends: u64 = 0 }

table numeric_form(opcode: Opcode) -> Numeric {
  :constant => Numeric { mask: 0xc0_ff, pattern: 0x00_00, ends: 0x8080_8080_8080_0000 }
  :compute  => Numeric { mask: 0xc0_f8_c0_c0_ff, pattern: 0x01, bias: 0x03_00_00_00, ends: 0x80_0000_0000 }
  :assign   => Numeric { mask: 0xc0_c0_ff, pattern: 0x40_40_03, ends: 0x80_0000 }
  :load     => Numeric { mask: 0xc0_c0_ff, pattern: 0x00_40_04, ends: 0x80_0000 }
  :store    => Numeric { mask: 0xc0_c0_ff, pattern: 0x40_00_05, ends: 0x80_0000 }
  else      => Numeric {}
}

const numeric_forms: List<Numeric> =
  List.filled_by(16, code => numeric_form(Opcode.all.get(code) else :raise))

inline fn is_numeric(word: u64) -> Bool {
  form = numeric_forms[Int(word & 15)]
  (word | (word +% form.bias)) & form.mask == form.pattern and ~word & form.ends != 0
}

inline fn numeric_size(word: u64) -> Int {
  (~word & numeric_forms[Int(word & 15)].ends).trailing_zeros() / 8 + 1
}

// Adds the op of an instruction that has a common form, and returns its size.
inline fn add_common(edit piece: Piece, position: u32, padded: [u8], at: Int) -> Int? {
  word = padded.load_le64(at)
  opcode = Int(word & 255)
  operand = u8.wrap(word >> 8)
  if opcode == Int(Opcode.call) {
    (op, size) = try read_call(padded, at)
    piece.add(position, op)
    size
  } else if (opcode == Int(Opcode.branch_if)) | (opcode == Int(Opcode.branch_unless)) {
    (target, size) = try short_varint(word >> 16)
    if operand >= 2 * bank_size { return none }
    tested = Register {
      kind: if operand < bank_size { :handle } else { :number },
      slot: operand % bank_size,
    }

    piece.add(position, pieces.branch_op(tested, opcode == Int(Opcode.branch_if), target))
    2 + size
  } else if opcode == Int(Opcode.leave) and operand == no_register {
    piece.add(position, Op { action: :leave })
    2
  } else if opcode == Int(Opcode.raise) {
    piece.add(position, Op { action: :raise })
    1
  } else if opcode == Int(Opcode.assign) {
    piece.add(position, pieces.assign_op(try Slot.of(operand), try Slot.of(u8.wrap(word >> 16))))
    3
  } else if opcode == Int(Opcode.jump) {
    (target, size) = try short_varint(word >> 8)
    piece.add(position, Op { action: :jump, target })
    1 + size
  } else {
    none
  }
}

// Reads a varint of up to three bytes, and returns it and its size.
inline fn short_varint(word: u64) -> (u32, Int)? {
  ends = ~word & 0x80_8080
  if ends == 0 { return none }
  bytes = word & (ends ^ (ends - 1))
  value = (bytes & 0x7f) | ((bytes >> 1) & 0x3f80) | ((bytes >> 2) & 0x1f_c000)
  (u32(value), ends.trailing_zeros() / 8 + 1)
}

const number_bits: u64 = 0x4040_4040_4040_4040
const top_bits: u64 = 0x8080_8080_8080_8080

// Reads a call with at most seven arguments, of which at most two are handles.
inline fn read_call(padded: [u8], at: Int) -> (Op, Int)? {
  (callee, callee_size) = try short_varint(padded.load_le64(at) >> 8)
  count = Int(padded[at + 1 + callee_size])
  if count > 7 { return none }

  start = at + 2 + callee_size
  arguments = first_bytes(padded.load_le64(start), count)
  after = padded.load_le64(start + count)
  (handler, handler_size) = try short_varint(after >> 8)
  result = u8.wrap(after)

  handle_bits = (arguments & (number_bits | top_bits)) ^ first_bytes(number_bits, count)
  handles = Int((handle_bits >> 6) & 1) + Int((handle_bits >> 14) & 1)
  if handle_bits != first_bytes(number_bits, handles) or result +% 1 > 2 * bank_size { return none }

  op = Op {
    action: :call,
    output: [Output.handle, :number, :nothing, :nothing][result / bank_size],
    to: if result == no_register { 0 } else { result % bank_size },
    handles: ParameterCount(handles),
    first: Slot(first_bytes(arguments, handles) & 63),
    second: Slot((first_bytes(arguments, handles) >> 8) & 63),
    numbers: ParameterCount(count - handles),
    target: handler -% 1,
    callee,
  }

  (op, 3 + callee_size + count + handler_size)
}

const max_guesses = 8

// Bytecode doesn't mark where a function starts, so this looks for two in a row that can be read,
// and returns where they end. That's nearly always right, but the caller has to check it.
pub fn guess_boundary(window: [u8]) -> Int? {
  var guesses = 0
  for at, name_size in window {
    if name_size >= 128 or not is_name(window.slice(at + 1, at + 1 + name_size) else []) {
      continue
    }

    var input = cursor.new(window[at..])
    _ = binary.read_heading(edit input) catch _ { continue }
    if size_of_two_functions(window[at..]) is some(size) { return at + size }
    guesses += 1
    if guesses == max_guesses { break }
  }

  none
}

fn size_of_two_functions(bytes: [u8]) -> Int? {
  var input = cursor.new(bytes)
  for _ in 0..2 {
    function = binary.read_function(edit input) catch _ { return none }
    if function.defect() is not none { return none }
  }

  input.position()
}
