// Writes a module out as a listing that reads back the same. Instruction 7 has the label L7.
import io
import ./bytecode { Function, FunctionId, Instruction, Kind, Module, Register, Slot }

const comment_column = 40

// Each line may repeat a long name, so the text can be far larger than the module.
pub fn write_function(module: Module, function: Function, write: fn([u8]) fails io.Error) {
  var is_target = List.filled(function.code.size, false)
  for instruction in function.code {
    if instruction.target() is some(target) { is_target[target] = true }
  }

  write("{heading(function)}\n")
  for pc, instruction in function.code {
    if is_target[pc] { write("L{pc}:\n") }
    written = instruction_text(instruction, callee => module.functions[callee].name)
    write("  {written.pad_end(comment_column)} # {function.name}+{pc}\n")
  }
}

fn heading(function: Function) -> Text {
  keyword = match function.linkage {
    :imported => "import"
    :private => "function"
    :exported => "export"
  }

  signature = function.signature
  parameters = List.filled_by(signature.handles, slot => "h{slot}")
    + List.filled_by(signature.numbers, slot => "n{slot}")
  result = if signature.result is some(kind) { " -> {kind.name}" } else { "" }
  "{keyword} {function.name}({parameters.join(", ")}){result}"
}

pub fn instruction_text(instruction: Instruction, name_of: fn(FunctionId) -> Text) -> Text {
  match instruction {
    :constant(to, value) => "n{to} = {value}"
    :compute(to, left, operator, right) => "n{to} = n{left} {operator.symbol} n{right}"
    :null(to) => "h{to} = null"
    :assign(to, source) => "{name(to)} = {name(source)}"
    :load(to, address) => "{name(to)} = load n{address}"
    :store(address, source) => "store n{address}, {name(source)}"
    :jump(target) => "goto L{target}"
    :branch(branch) => {
      keyword = if branch.jumps_if_set { "if" } else { "unless" }
      "{keyword} {name(branch.tested)} goto L{branch.target}"
    }
    :call(call) => {
      result = if call.result is some(to) { "{name(to)} = " } else { "" }
      handler = if call.handler is some(target) { " catch L{target}" } else { "" }
      "{result}{name_of(call.callee)}({call.arguments.map(name).join(", ")}){handler}"
    }
    :leave(result) => if result is some(source) { "return {name(source)}" } else { "return" }
    :raise => "fail"
  }
}

fn name(register: Register) -> Text { "{register.kind.letter}{register.slot}" }
