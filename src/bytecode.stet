// The plugins' instruction set, and the rules that make a module well formed.
//
// Each call of a function has 64 handle registers, h0 to h63, and 64 number registers, n0 to n63.
// Arguments arrive in the lowest ones, and the rest start as null or 0. No instruction turns a
// number into a handle, so the checker only has to watch the handle registers.
import ./syntax { is_name }

pub const bank_size = 64

pub type Slot = u8 where it < bank_size
pub type ParameterCount = u8 where it <= bank_size
pub type FunctionId = u32
pub type Pc = u32  // The position of an instruction in its function.

pub table Kind | letter: Str {
  handle       | "h"
  number       | "n"
}

pub data Register { kind: Kind, slot: Slot }

pub table Operator | symbol: Str {
  add              | "+"
  subtract         | "-"
  multiply         | "*"
  less             | "<"
  equal            | "=="
}

pub type Instruction =
  | constant(to: Slot, value: Int)
  | compute(to: Slot, left: Slot, operator: Operator, right: Slot)
  | null(to: Slot)
  | assign(to: Register, source: Register)
  | load(to: Register, address: Slot)
  | store(address: Slot, source: Register)
  | jump(target: Pc)
  | branch(Branch)
  | call(Call)
  | leave(result: Register?)
  | raise

// A register is set unless it's null or 0. `if` jumps when it's set, and `unless` when it isn't.
pub data Branch { tested: Register, jumps_if_set: Bool, target: Pc }

// If the callee fails, the result isn't written, and control goes to the handler. With no handler,
// the calling function fails too.
pub data Call { callee: FunctionId, arguments: List<Register>, result: Register?, handler: Pc? }

// The handles come before the numbers.
pub data Signature { handles: ParameterCount, numbers: ParameterCount, result: Kind? }

// The host provides the imported functions, which have no code, and calls the exported ones.
pub type Linkage = imported | private | exported

pub data Function { name: Text, linkage: Linkage, signature: Signature, code: List<Instruction> }

pub data Location { function: FunctionId, pc: Pc }

// Only `Module.new` makes one, so every Module is well formed.
pub type Module { pub readonly functions: List<Function> }

pub table Defect | message: Str {
  no_exports     | "nothing is exported, so there's nothing to check"
  bad_name       | "a function's name has characters that aren't allowed"
  repeated_name  | "two functions have the same name"
  import_code    | "an import can't have code"
  open_end       | "a function has to end with `return`, `fail` or `goto`"
  bad_target     | "the target is outside the function"
  bad_callee     | "there's no such function"
  bad_arguments  | "the arguments don't match the callee's parameters"
  bad_result     | "the result doesn't match the callee's"
  bad_return     | "what's returned doesn't match the function's result"
  mixed_kinds    | "a handle and a number can't be copied to each other"
}

// A defect of a whole function has no pc, and one of the whole module has no function either.
pub data Malformed { defect: Defect, function: Int? = none, pc: Int? = none }

pub Malformed is Shown {
  fn text(self) -> Text {
    function = @function else return @defect.message
    instruction = if @pc is some(pc) { ", instruction {pc}" } else { "" }
    "function {function}{instruction}: {@defect.message}"
  }
}

pub fn Module.new(take functions: List<Function>) -> Module fails Malformed {
  var names = Set<Text>()
  for id, function in functions {
    if not names.add(function.name) { fail Malformed { defect: :repeated_name, function: id } }
    if function.defect() is some(defect) { fail Malformed { defect, function: id } }
    for pc, instruction in function.code {
      if instruction.defect(function, functions) is some(defect) {
        fail Malformed { defect, function: id, pc }
      }
    }
  }

  if not functions.any(function => function.linkage == :exported) {
    fail Malformed { defect: :no_exports }
  }

  Module { functions }
}

pub fn Module.instruction(self, at: Location) -> read Instruction {
  require at.function < @functions.size, at.pc < @functions[at.function].code.size

  @functions[at.function].code[at.pc]
}

pub fn Function.defect(self) -> Defect? {
  if not is_name(@name) { return :bad_name }
  if @linkage == :imported {
    return if @code.is_empty() { none } else { :import_code }
  }

  last = @code.last() else return :open_end
  if last.falls_through() { :open_end } else { none }
}

fn Instruction.defect(self, function: Function, functions: [Function]) -> Defect? {
  if @target() is some(target) and target >= function.code.size { return :bad_target }
  match self {
    :assign(to, source) if to.kind != source.kind => :mixed_kinds
    :leave(result) if result?.kind != function.signature.result => :bad_return
    :call(call) => call.defect(functions)
    else => none
  }
}

fn Call.defect(self, functions: [Function]) -> Defect? {
  callee = functions.get(@callee) else return :bad_callee
  signature = callee.signature
  if @arguments.size != Int(signature.handles) + signature.numbers { return :bad_arguments }
  for position, argument in @arguments {
    if (argument.kind == :handle) != (position < signature.handles) { return :bad_arguments }
  }

  if @result?.kind == signature.result { none } else { :bad_result }
}

// Whether control can go on to the next instruction.
pub fn Instruction.falls_through(self) -> Bool { self is not :jump(_) | :leave(_) | :raise }

// Where else in the function control can go.
pub fn Instruction.target(self) -> Pc? {
  match self {
    :jump(target) => target
    :branch(branch) => branch.target
    :call(call) => call.handler
    else => none
  }
}

// The register that it writes, if control goes on to the next instruction.
pub fn Instruction.written(self) -> Register? {
  match self {
    :constant(slot, _) | :compute(slot, _, _, _) => Register { kind: :number, slot }
    :null(slot) => Register { kind: :handle, slot }
    :assign(to, _) | :load(to, _) => to
    :call(call) => call.result
    :store(_, _) | :jump(_) | :branch(_) | :leave(_) | :raise => none
  }
}
