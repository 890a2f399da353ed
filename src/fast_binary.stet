// Reads bytecode straight into a piece, in three passes that each have few branches. The first
// works out, with vectors, the size that an instruction would have at every byte. The second hops
// from each instruction to the next, and the third decodes those that have ops. Any that are
// unusual are left to the plain reader in binary.stet.
import cursor
import ./binary { Opcode, no_register }
import ./bytecode { ParameterCount, Register, Slot, bank_size }
import ./names { Mentions, first_bytes }
import ./ops { Op, Output, Word }
import ./pieces { Draft, Header, Piece, Refused, max_piece_size, padding }
import ./syntax { is_name }

// `padded` is refused unless it holds whole functions.
pub simd fn read_piece(padded: [u8]) -> Draft fails Refused {
  require padded.size >= padding

  claim never panics

  end = padded.size - padding
  if end > max_piece_size { fail Refused {} }
  marks = mark_instructions(padded)
  var piece = Piece.with_room(end / 8), names = Mentions(), at = 0, position: u32 = 0
  var found = [Found {}; 256], found_count = 0
  while at < end {
    invariant piece.starts_by(position)
      and every header in piece.headers { header.name < names.count }
    invariant position <= end and names.count <= at + 1
    invariant 0 <= found_count < 256 and piece.is_within(Int(position) - found_count)
    invariant every i in 0..found_count { 0 <= found[i].offset < end }

    var input = cursor.new(padded[at..end])
    heading = binary.read_heading(edit input) catch _ { fail Refused {} }
    if not is_name(heading.name) { fail Refused {} }
    name_start = at + 1 + (padded[at..].find_where(byte => byte < 128) else panic("it was read"))
    piece.begin_function(Header {
      offset: at,
      line: 0,
      instruction: position,
      name: names.add(padded, name_start, name_start + heading.name.size),
      shape: pieces.shape_of(heading.linkage, heading.signature),
    })

    at += input.position()
    if heading.size > end - position { fail Refused {} }  // Each instruction takes a byte or more.
    for done in 0..heading.size {
      invariant piece.starts_by(position)
        and every header in piece.headers { header.name < names.count }
      invariant position + heading.size - done <= end and names.count <= at + 1
      invariant 0 <= found_count < 256 and piece.is_within(Int(position) - found_count)
      invariant every i in 0..found_count { 0 <= found[i].offset < end }

      if at >= end { fail Refused {} }
      mark = Int(marks[at])
      found[found_count] = Found { offset: at, position }
      position += 1
      found_count += Int(mark < numeric)
      at += mark % numeric
      if mark == unusual { at += size_of_any(padded[at..end]) }
      if found_count == found.size {
        add_ops(edit piece, padded, found[..replace(edit found_count, 0)])
      }
    }
  }

  if at > end { fail Refused {} }
  add_ops(edit piece, padded, found[..found_count])
  piece.finish(position)
  prove every header in piece.headers { header.name < names.count }
  Draft(piece, names, byte_count: end, line_count: 0)
}

// A mark is an instruction's size, plus `numeric` if it's valid and only works on numbers.
const numeric = 32
const unusual = 0

// Returns a mark for each byte.
simd fn mark_instructions(padded: [u8]) -> List<u8> {
  claim result.size >= padded.size - padding

  size = padded.size - padding
  var marks = List.filled(size + block_size, u8(0))
  var varints = [u8(0); block_size + 64], tails = [u8(0); block_size + 32]
  for start in 0..size by block_size {
    count = min(block_size, size - start)
    bytes = padded[start..start + count + padding]
    measure_varints(bytes, edit varints[..count + 64])
    measure_call_tails(bytes, varints, edit tails[..count + 32])
    mark_block(bytes, varints, tails, edit marks[start..start + count])
  }

  marks
}

const block_size = 4096

// Anything that's too long to measure gets a size of at least this.
const too_long: u8 = 32

inline fn measure_varints(bytes: [u8], edit sizes: [u8]) {
  require bytes.size >= sizes.size + 8

  for at in 0..sizes.size {
    var size = too_long
    for k in reverse 0..5 {
      size = if bytes[at + k] < 128 { u8(k + 1) } else { size }
    }

    sizes[at] = size
  }
}

// A call's tail is its count of arguments, those arguments, its result and its handler.
inline fn measure_call_tails(bytes: [u8], varints: [u8], edit sizes: [u8]) {
  require bytes.size >= sizes.size, varints.size >= sizes.size + 16

  for at in 0..sizes.size {
    var handler = too_long
    for count in 0..8 {
      if_so = varints[at + count + 2]
      handler = if bytes[at] == u8(count) { if_so } else { handler }
    }

    sizes[at] = bytes[at] % 8 + 2 + handler % 64
  }
}

inline fn mark_block(bytes: [u8], varints: [u8], tails: [u8], edit marks: [u8]) {
  require bytes.size >= marks.size + 8, varints.size >= marks.size + 8, tails.size >= marks.size + 8

  for at in 0..marks.size {
    (opcode, a, b, c, d) = (bytes[at], bytes[at + 1], bytes[at + 2], bytes[at + 3], bytes[at + 4])
    (after_one, after_two, after_three) =
      (tails[at + 2] % 64, tails[at + 3] % 64, tails[at + 4] % 64)
    var call_size = if c < 128 { 4 + after_three } else { too_long }
    call_size = if b < 128 { 3 + after_two } else { call_size }
    call_size = if a < 128 { 2 + after_one } else { call_size }

    (jump_size, branch_size) = (1 + varints[at + 1] % 64, 2 + varints[at + 2] % 64)
    var size = fixed_sizes[min(opcode, 15)]
    size = if size == 0 { branch_size } else { size }
    size = if opcode == code_of(:jump) { jump_size } else { size }
    size = if opcode == code_of(:call) { call_size } else { size }

    is_numeric = ((opcode == code_of(:constant)) & (a < 64))
      | ((opcode == code_of(:compute)) & ((a | b | d) < 64) & (c < 5))
      | ((opcode == code_of(:assign)) & (((a ^ 64) | (b ^ 64)) < 64))
      | ((opcode == code_of(:load)) & (((a ^ 64) | b) < 64))
      | ((opcode == code_of(:store)) & ((a | (b ^ 64)) < 64))
    flag: u8 = if is_numeric { numeric } else { 0 }
    marks[at] = if size < too_long { size | flag } else { unusual }
  }
}

// By opcode. It's 0 for those that end with a varint.
const fixed_sizes: [u8; 16] = [
  0,
  5,
  2,
  3,
  3,
  3,
  0,
  0,
  0,
  0,
  2,
  1,
  too_long,
  too_long,
  too_long,
  too_long,
]

inline fn code_of(opcode: Opcode) -> u8 { u8(Int(opcode)) }

fn size_of_any(bytes: [u8]) -> Int fails Refused {
  var input = cursor.new(bytes)
  _ = binary.read_instruction(edit input) catch _ { fail Refused {} }
  input.position()
}

// An instruction that may have an op.
data Found { offset: Int = 0, position: u32 = 0 }

simd fn add_ops(edit piece: Piece, padded: [u8], found: [Found]) fails Refused {
  proved require every each in found { 0 <= each.offset < padded.size - padding }
  proved require piece.is_within(max_piece_size - found.size)
  claim never panics
  claim piece.headers == old piece.headers
  claim if succeeds { piece.is_within(old piece.words.size + found.size) }

  for index, Found { offset, position } in found {
    invariant piece.is_within(old piece.words.size + index)

    if common_word(padded, offset) is some(word) {
      piece.add_word(position, word)
    } else {
      var input = cursor.new(padded[offset..padded.size - padding])
      piece.add_instruction(position, binary.read_instruction(edit input) catch _ {
        fail Refused {}
      })
    }
  }
}

// Returns the op of a valid instruction that has a common form.
inline fn common_word(padded: [u8], at: Int) -> Word? {
  bytes = padded[at..at + 32]
  word = bytes.load_le64(0)
  (opcode, operand) = (bytes[0], bytes[1])
  if opcode == code_of(:call) { return read_call(bytes) }
  if (opcode == code_of(:branch_if)) | (opcode == code_of(:branch_unless)) {
    (target, _) = try short_varint(word >> 16)
    if operand >= 2 * bank_size { return none }
    if operand >= bank_size { return Op { action: :fork, target }.word() }
    tested = Register { kind: :handle, slot: operand }
    return pieces.branch_op(tested, opcode == code_of(:branch_if), target).word()
  }

  if opcode == code_of(:leave) and operand == no_register { return Op { action: :leave }.word() }
  if opcode == code_of(:raise) { return Op { action: :raise }.word() }
  if opcode == code_of(:jump) {
    return Op { action: :jump, target: (try short_varint(word >> 8)).0 }.word()
  }

  if opcode != code_of(:assign) { return none }
  pieces.assign_op(try Slot.of(operand), try Slot.of(bytes[2])).word()
}

// Reads a varint of up to three bytes, and returns it and its size.
inline fn short_varint(word: u64) -> (u32, Int)? {
  ends = ~word & 0x80_8080
  if ends == 0 { return none }
  bytes = word & (ends ^ (ends - 1))
  value = (bytes & 0x7f) | ((bytes >> 1) & 0x3f80) | ((bytes >> 2) & 0x1f_c000)
  (u32(value), ends.trailing_zeros() / 8 + 1)
}

const number_bits: u64 = 0x4040_4040_4040_4040
const top_bits: u64 = 0x8080_8080_8080_8080

// Reads a call with at most seven arguments, of which at most two are handles.
inline fn read_call(bytes: [u8]) -> Word? {
  (callee, callee_size) = try short_varint(bytes.load_le64(1))
  count = Int(bytes[1 + callee_size])
  if count > 7 { return none }

  start = 2 + callee_size
  arguments = first_bytes(bytes.load_le64(start), count)
  after = bytes.load_le64(start + count)
  (handler, _) = try short_varint(after >> 8)
  result = u8.wrap(after)

  handle_bits = (arguments & (number_bits | top_bits)) ^ first_bytes(number_bits, count)
  handles = Int((handle_bits >> 6) & 1) + Int((handle_bits >> 14) & 1)
  if handle_bits != first_bytes(number_bits, handles) or result +% 1 > 2 * bank_size { return none }

  op = Op {
    action: :call,
    output: [Output.handle, :number, :nothing, :nothing][result / bank_size],
    to: if result == no_register { 0 } else { result % bank_size },
    handles: ParameterCount(handles),
    first: Slot(first_bytes(arguments, handles) & 63),
    second: Slot((first_bytes(arguments, handles) >> 8) & 63),
    numbers: ParameterCount(count - handles),
    target: handler -% 1,
    callee,
  }

  op.word()
}

const max_guesses = 8

// Bytecode doesn't mark where a function starts, so this looks for two in a row that can be read,
// and returns where they end. That's nearly always right, but the caller has to check it.
pub fn guess_boundary(window: [u8]) -> Int? {
  claim never panics
  claim if result is some(at) { 0 <= at <= window.size }

  var guesses = 0
  for at, name_size in window {
    if name_size >= 128 or not is_name(window.slice(at + 1, at + 1 + name_size) else []) {
      continue
    }

    var input = cursor.new(window[at..])
    _ = binary.read_heading(edit input) catch _ { continue }
    if size_of_two_functions(window[at..]) is some(size) { return at + size }
    guesses += 1
    if guesses == max_guesses { break }
  }

  none
}

fn size_of_two_functions(bytes: [u8]) -> Int? {
  var input = cursor.new(bytes)
  for _ in 0..2 {
    function = binary.read_function(edit input) catch _ { return none }
    if function.defect() is not none { return none }
  }

  input.position()
}
