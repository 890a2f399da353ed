// Reads functions back from a module that has been loaded, since an outline keeps neither their
// numbers nor their text. Following flags needs each instruction, and quoting needs where it is.
import cores
import cursor
import ./binary
import ./bytecode { FunctionId, Instruction, Pc }
import ./listing { Line }
import ./outline { Format, Outline }
import ./pieces { Code }
import ./source { Source }
import ./syntax { without_comment }

// How many functions a core takes at a time.
const default_batch_size = 512

// Returns each function's.
pub fn read_all(
  outline: Outline,
  source: Source,
  batch_size: Int = default_batch_size,
) -> List<List<Instruction>> {
  count = outline.shapes.size
  cores.fold(
    List.filled_by(count.ceil_div(batch_size), number => number * batch_size),
    :in_order,
    List<List<Instruction>>(),
    first => read_batch(
      outline,
      source,
      FunctionId(first),
      FunctionId(min(first + batch_size, count)),
    ),
    (edit all, take batch) => all.append(batch),
  )
}

fn read_batch(
  outline: Outline,
  source: Source,
  first: FunctionId,
  end: FunctionId,
) -> List<List<Instruction>> {
  start = outline.offset(first)
  bytes = source.read(start, outline.offset(end))
  var batch = List<List<Instruction>>()
  for function in first..end {
    own = bytes[outline.offset(function) - start..outline.offset(function + 1) - start]
    batch.push(body_in(own, outline.format, outline.code(function)))
  }

  batch
}

fn body_in(bytes: [u8], format: Format, code: Code) -> List<Instruction> {
  var body = List<Instruction>(), tokens = List<Str>()
  body.reserve_exact(code.size)
  match format {
    :bytecode => for (_, instruction) in BytecodeWalk(bytes) { body.push(instruction) }
    :listing => for (_, line) in ListingWalk(bytes) {
      // The ops already say what each label and callee stands for.
      op = code.op_at(Pc(body.size))
      instruction = line.instruction(edit tokens, _ => op?.target, _ => op?.callee) catch _ {
        panic("it has been read before")
      }

      body.push(instruction)
    }
  }

  body
}

// Where an instruction is in its function's bytes. In a listing, `line` is how far it is below the
// function's heading.
pub data Span { start: Int, end: Int, line: Int = 0 }

// Takes one function's bytes, and returns a span for each of its instructions.
pub fn spans_in(bytes: [u8], format: Format) -> List<Span> {
  match format {
    :bytecode => BytecodeWalk(bytes).map(((span, _)) => span)
    :listing => ListingWalk(bytes).map(((offset, line)) => {
      start = bytes.size - bytes[offset..].trim_start().size
      Span { start, end: start + line.text.size, line: line.number }
    })
  }
}

// Goes through one function of bytecode.
type BytecodeWalk { input: cursor.Cursor, remaining: Int }

fn BytecodeWalk.new(bytes: [u8]) -> BytecodeWalk {
  var input = cursor.new(bytes)
  remaining = binary.read_heading(edit input).size catch _ { panic("it has been read before") }
  BytecodeWalk { input, remaining }
}

BytecodeWalk is Iterator {
  inline fn next(edit self) -> (Span, Instruction)? {
    if @remaining == 0 { return none }
    @remaining -= 1
    start = @input.position()
    instruction = binary.read_instruction(edit @input) catch _ { panic("it has been read before") }
    (Span { start, end: @input.position() }, instruction)
  }
}

// Goes through one function of a listing. Each line below the heading is an instruction, unless
// it's blank, a comment or a label.
type ListingWalk { size: Size, rest: Str?, line: Int = 0 }

fn ListingWalk.new(bytes: [u8]) -> ListingWalk {
  ListingWalk { size: bytes.size, rest: as_text(bytes).cut('\n').1 }
}

ListingWalk is Iterator {
  // Returns where the line starts, before any indentation, and what's on it.
  inline fn next(edit self) -> (Int, Line)? {
    while @rest is some(rest) {
      (raw, later) = rest.cut('\n')
      (@rest, @line) = (later, @line + 1)
      text = without_comment(raw)
      if text.is_empty() or text.ends_with(":") { continue }
      return (@size - rest.size, Line { number: @line, text })
    }

    none
  }
}

pub fn as_text(bytes: [u8]) -> Str { bytes.utf8() else panic("it has been read before") }
