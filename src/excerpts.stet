// Reads back the few functions that a report quotes, since an outline doesn't keep their text.
import cursor
import ./binary
import ./bytecode { FunctionId, Location }
import ./disassembly
import ./outline { Outline }
import ./source { Source }
import ./syntax { without_comment }

// Where an instruction starts in an excerpt, and its line if the module is a listing.
data Start { offset: Size, line: Int }

type Excerpt { name: Text, bytes: List<u8>, starts: List<Start> }

pub type Excerpts {
  source: read Source,
  outline: read Outline,
  known: Map<FunctionId, Excerpt> = Map(),
}

pub fn Excerpts.new(source: Source, outline: Outline) -> Excerpts { Excerpts { source, outline } }

// Adds `pay:12` for line 12 of a listing, or `pay+3` for instruction 3 of a binary function.
pub fn Excerpts.add_place(edit self, edit out: Text, at: Location) {
  position = @fetch(at.function)
  excerpt = @known.value_at(position)
  match @outline.format {
    :bytecode => out.add("{excerpt.name}+{at.pc}")
    :listing => out.add("{excerpt.name}:{excerpt.starts[at.pc].line}")
  }
}

pub fn Excerpts.add_instruction(edit self, edit out: Text, at: Location) {
  position = @fetch(at.function)
  excerpt = @known.value_at(position)
  rest = excerpt.bytes[excerpt.starts[at.pc].offset..]
  match @outline.format {
    :bytecode => {
      var input = cursor.new(rest)
      instruction = binary.read_instruction(edit input) catch _ { panic("it has been read before") }
      out.add(disassembly.instruction_text(instruction, callee => @outline.name(callee)))
    }
    :listing => out.add(without_comment(as_text(rest[..rest.find_or_end('\n')])).replace("\t", " "))
  }
}

// Returns the position of a function's excerpt, which it reads if need be.
fn Excerpts.fetch(edit self, function: FunctionId) -> Int {
  if @known.position(function) is some(position) { return position }

  bytes = @source.read(@outline.offset(function), @outline.offset(function + 1))
  starts = match @outline.format {
    :bytecode => bytecode_starts(bytes) catch _ { panic("it has been read before") }
    :listing => listing_starts(as_text(bytes), @outline.line(function))
  }

  @known[function] = Excerpt { name: @outline.name(function), bytes, starts }
  @known.size - 1
}

fn as_text(bytes: [u8]) -> Str { bytes.utf8() else panic("it has been read before") }

fn bytecode_starts(bytes: [u8]) -> List<Start> {
  var input = cursor.new(bytes)
  List.filled_by(binary.read_heading(edit input).size, _ => {
    offset = input.position()
    _ = binary.read_instruction(edit input)
    Start { offset, line: 0 }
  })
}

fn listing_starts(text: Str, heading_line: Int) -> List<Start> {
  var starts = List<Start>(), next = Start { offset: 0, line: heading_line }
  for raw in text.split('\n') {
    line = without_comment(raw)
    if next.line > heading_line and not line.is_empty() and not line.ends_with(":") {
      starts.push(next)
    }

    next = Start { offset: next.offset + raw.size + 1, line: next.line + 1 }
  }

  starts
}
