// The binary form of a module. A varint is unsigned LEB128.
//
//   module     the bytes 0, "cor" and 1, a varint count of functions, and the functions
//   function   a varint length and the name; a byte each for the linkage, the number of handle
//              parameters, the number of number parameters and the result's kind; a varint count
//              of instructions, and the instructions
//   linkage    0 imported, 1 private, 2 exported
//   kind       0 none, 1 handle, 2 number
//   register   0 to 63 for h0 to h63, and 64 to 127 for n0 to n63. Where it's optional, 255 is none
//   slot       0 to 63, where the opcode implies the register's kind
//
// An instruction is an opcode byte, and then its operands, in the order that `Opcode` lists them.
import cursor { Cursor }
import leb128
import ./bytecode { Branch, Call, Function, Instruction, Kind, Linkage, Malformed, Module }
import ./bytecode { Operator, ParameterCount, Register, Signature, Slot, bank_size }

// Modules come from plugin authors, so no bytes may crash the decoder.
must not panic

const magic: [u8; 5] = [0, 'c', 'o', 'r', 1]
pub const no_register: u8 = 255
const result_kinds: [Kind?; 3] = [none, :handle, :number]

// Each opcode's byte is its position here, from 0.
pub type Opcode =
  | constant  // slot, zigzag varint
  | compute  // slot, slot, a byte from 0 to 4 for + - * < ==, slot
  | null  // slot
  | assign  // register, source register
  | load  // register, address slot
  | store  // address slot, register
  | jump  // varint target
  | branch_if  // register, varint target
  | branch_unless  // register, varint target
  | call  // varint callee, varint count, registers, optional result, varint handler + 1 or 0
  | leave  // optional register
  | raise

// Each case has the offset at which the problem was found.
pub type Damaged = truncated(Size) | bad_value(Size) | trailing_bytes(Size)

Damaged is Shown {
  fn text(self) -> Text {
    match self {
      :truncated(offset) => "the module is cut short at byte {offset}"
      :bad_value(offset) => "the value at byte {offset} isn't allowed there"
      :trailing_bytes(offset) => "there's more after the last function, at byte {offset}"
    }
  }
}

// A listing can't begin with a zero byte.
pub fn is_binary(bytes: [u8]) -> Bool { bytes.first() == magic[0] }

pub fn encode(module: Module) -> List<u8> {
  var out = copy magic[..]
  leb128.put(edit out, u64(module.functions.size))
  for function in module.functions {
    cursor.put_length_prefixed(edit out, function.name)
    signature = function.signature
    result = if signature.result is some(kind) { u8(Int(kind) + 1) } else { 0 }
    out.extend([u8(Int(function.linkage)), signature.handles, signature.numbers, result])
    leb128.put(edit out, u64(function.code.size))
    for instruction in function.code { put_instruction(edit out, instruction) }
  }

  out
}

fn put_instruction(edit out: List<u8>, instruction: Instruction) {
  match instruction {
    :constant(to, value) => {
      put(edit out, :constant, [to])
      leb128.put_zigzag(edit out, value)
    }
    :compute(to, left, operator, right) =>
      put(edit out, :compute, [to, left, u8(Int(operator)), right])
    :null(to) => put(edit out, :null, [to])
    :assign(to, source) => put(edit out, :assign, [byte_of(to), byte_of(source)])
    :load(to, address) => put(edit out, :load, [byte_of(to), address])
    :store(address, source) => put(edit out, :store, [address, byte_of(source)])
    :jump(target) => {
      put(edit out, :jump, [])
      leb128.put(edit out, target)
    }
    :branch(branch) => {
      put(edit out, if branch.jumps_if_set { :branch_if } else { :branch_unless }, [
        byte_of(branch.tested),
      ])
      leb128.put(edit out, branch.target)
    }
    :call(call) => {
      put(edit out, :call, [])
      leb128.put(edit out, call.callee)
      leb128.put(edit out, u64(call.arguments.size))
      for argument in call.arguments { out.push(byte_of(argument)) }
      out.push(byte_of(call.result))
      leb128.put(edit out, if call.handler is some(handler) { u64(handler) + 1 } else { 0 })
    }
    :leave(result) => put(edit out, :leave, [byte_of(result)])
    :raise => put(edit out, :raise, [])
  }
}

fn put(edit out: List<u8>, opcode: Opcode, operands: [u8]) {
  out.push(u8(Int(opcode)))
  out.extend(operands)
}

fn byte_of(register: Register?) -> u8 {
  // Every register reads back as itself, so a call can't land on another handle.
  claim register_of(result) == register
  claim (result == no_register) == (register is none)

  known = register else return no_register
  if known.kind == :handle { known.slot } else { known.slot + bank_size }
}

fn register_of(byte: u8) -> Register? {
  if byte >= 2 * bank_size { return none }
  Register { kind: if byte < bank_size { :handle } else { :number }, slot: byte % bank_size }
}

pub fn decode(bytes: [u8]) -> Module fails Damaged | Malformed {
  var input = cursor.new(bytes)
  functions = read_functions(edit input) catch cursor.Error(e) {
    fail if e.kind == :truncated {
      Damaged.truncated(e.offset)
    } else {
      Damaged.bad_value(e.offset)
    }
  }

  if not input.is_at_end() { fail Damaged.trailing_bytes(input.position()) }
  Module(functions)
}

// Lists grow as their items are read, so a false count can't take more memory than the input has.
fn read_functions(edit input: Cursor) -> List<Function> {
  var functions = List<Function>()
  for _ in 0..read_preamble(edit input) { functions.push(read_function(edit input)) }
  functions
}

// Returns the number of functions.
pub fn read_preamble(edit input: Cursor) -> u32 {
  for expected in magic {
    _ = read_byte(edit input, byte => if byte == expected { byte } else { none })
  }

  read_u32(edit input)
}

pub fn read_function(edit input: Cursor) -> Function {
  Heading { name, linkage, signature, size } = read_heading(edit input)
  var function = Function { name: name.utf8_lossy(), linkage, signature, code: [] }
  for _ in 0..size { function.code.push(read_instruction(edit input)) }
  function
}

// What comes before a function's code, which has `size` instructions.
pub data Heading { name: [u8], linkage: Linkage, signature: Signature, size: u32 }

pub inline fn read_heading(edit input: Cursor) -> Heading {
  name = input.length_prefixed()
  linkage = read_byte(edit input, byte => Linkage.all.get(byte))
  handles = read_byte(edit input, byte => ParameterCount.of(byte))
  numbers = read_byte(edit input, byte => ParameterCount.of(byte))
  result = read_byte(edit input, byte => result_kinds.get(byte))
  signature = Signature { handles, numbers, result }
  Heading { name, linkage, signature, size: read_u32(edit input) }
}

pub fn read_instruction(edit input: Cursor) -> Instruction {
  opcode = read_byte(edit input, byte => Opcode.all.get(byte))
  match opcode {
    :constant => :constant(read_slot(edit input), input.zigzag_varint())
    :compute => {
      to = read_slot(edit input)
      left = read_slot(edit input)
      operator = read_byte(edit input, byte => Operator.all.get(byte))
      :compute(to, left, operator, read_slot(edit input))
    }
    :null => :null(read_slot(edit input))
    :assign => :assign(read_register(edit input), read_register(edit input))
    :load => :load(read_register(edit input), read_slot(edit input))
    :store => :store(read_slot(edit input), read_register(edit input))
    :jump => :jump(read_u32(edit input))
    :branch_if | :branch_unless => {
      tested = read_register(edit input)
      :branch(Branch { tested, jumps_if_set: opcode == :branch_if, target: read_u32(edit input) })
    }
    :call => {
      callee = read_u32(edit input)
      var arguments = List<Register>()
      for _ in 0..read_u32(edit input) { arguments.push(read_register(edit input)) }
      result = read_optional_register(edit input)
      handler = read_u32(edit input).checked_sub(1)
      :call(Call { callee, arguments, result, handler })
    }
    :leave => :leave(read_optional_register(edit input))
    :raise => :raise
  }
}

// Reads a byte, and fails unless `meaning` gives it one.
inline fn read_byte<T: Plain>(edit input: Cursor, meaning: fn(u8) -> T?) -> T {
  offset = input.position()
  meaning(input.u8()) else fail Damaged.bad_value(offset)
}

fn read_slot(edit input: Cursor) -> Slot { read_byte(edit input, byte => Slot.of(byte)) }

fn read_register(edit input: Cursor) -> Register { read_byte(edit input, register_of) }

fn read_optional_register(edit input: Cursor) -> Register? {
  if input.rest.first() != no_register { return read_register(edit input) }
  _ = input.u8()
  none
}

fn read_u32(edit input: Cursor) -> u32 {
  offset = input.position()
  u32.of(input.varint()) else fail Damaged.bad_value(offset)
}
