// Reads a module's instructions back in full, since an outline says nothing of its numbers.
import cores
import cursor
import ./binary
import ./bytecode { FunctionId, Instruction, Pc }
import ./listing { Line }
import ./outline { Outline }
import ./pieces { Code }
import ./source { Source }
import ./syntax { without_comment }

// How many functions a core takes at a time.
const default_batch_size = 512

// Returns each function's.
pub fn read_all(
  outline: Outline,
  source: Source,
  batch_size: Int = default_batch_size,
) -> List<List<Instruction>> {
  count = outline.shapes.size
  cores.fold(
    List.filled_by(count.ceil_div(batch_size), number => number * batch_size),
    :in_order,
    List<List<Instruction>>(),
    first => read_batch(
      outline,
      source,
      FunctionId(first),
      FunctionId(min(first + batch_size, count)),
    ),
    (edit all, take batch) => all.append(batch),
  )
}

fn read_batch(
  outline: Outline,
  source: Source,
  first: FunctionId,
  end: FunctionId,
) -> List<List<Instruction>> {
  start = outline.offset(first)
  bytes = source.read(start, outline.offset(end))
  var batch = List<List<Instruction>>()
  for function in first..end {
    own = bytes[outline.offset(function) - start..outline.offset(function + 1) - start]
    body = {
      match outline.format {
        :bytecode => from_bytecode(own)
        :listing => from_listing(own, outline.code(function))
      }
    } catch _ {
      panic("it has been read before")
    }

    batch.push(body)
  }

  batch
}

fn from_bytecode(bytes: [u8]) -> List<Instruction> {
  var input = cursor.new(bytes)
  List.filled_by(binary.read_heading(edit input).size, _ => binary.read_instruction(edit input))
}

// The ops already say what each label and callee stands for.
fn from_listing(bytes: [u8], code: Code) -> List<Instruction> {
  text = bytes.utf8() else panic("it has been read before")
  var body = List<Instruction>(), tokens = List<Str>()
  body.reserve_exact(code.size)
  after_heading = text.cut('\n').1 else return body
  for raw in after_heading.split('\n') {
    line = Line { number: 0, text: without_comment(raw) }
    if line.text.is_empty() or line.text.ends_with(":") { continue }
    op = code.op_at(Pc(body.size))
    body.push(line.instruction(edit tokens, _ => op?.target, _ => op?.callee))
  }

  body
}
