// Reads back the few functions that a report quotes, since an outline doesn't keep their text.
import cursor
import ./binary
import ./budget
import ./bytecode { FunctionId, Location }
import ./disassembly
import ./outline { Outline }
import ./source { Source }
import ./syntax { without_comment }

// Where an instruction is in an excerpt, and its line if the module is a listing.
data Span { start: Size, end: Size, line: Int }

type Excerpt { bytes: List<u8>, spans: List<Span> }

pub type Excerpts {
  source: read Source,
  outline: read Outline,
  known: Map<FunctionId, Excerpt> = Map(),
  names: Map<FunctionId, Text> = Map(),  // These have been shortened.
  pub readonly effort: Int = 0,          // What reading them has taken.
}

pub fn Excerpts.new(source: Source, outline: Outline) -> Excerpts { Excerpts { source, outline } }

// Adds `pay:12` for line 12 of a listing, or `pay+3` for instruction 3 of a binary function.
pub fn Excerpts.add_place(edit self, edit out: Text, at: Location) {
  out.add(@name(at.function))
  match @outline.format {
    :bytecode => out.add("+{at.pc}")
    :listing => {
      position = @fetch(at.function)
      out.add(":{@known.value_at(position).spans[at.pc].line}")
    }
  }
}

pub fn Excerpts.add_instruction(edit self, edit out: Text, at: Location) {
  position = @fetch(at.function)
  excerpt = @known.value_at(position)
  span = excerpt.spans[at.pc]
  bytes = excerpt.bytes[span.start..span.end]
  match @outline.format {
    :bytecode => {
      var input = cursor.new(bytes)
      instruction = binary.read_instruction(edit input) catch _ { panic("it has been read before") }
      out.add(shortened(disassembly.instruction_text(instruction, callee => @name(callee))))
    }
    :listing => out.add(shortened(bytes).replace("\t", " "))
  }
}

// A module sets no limit on a name or a line, and a report may repeat one in every row.
const max_quoted_size = 200

// Leaves out the middle of a text that's too long to quote.
fn shortened(ascii: [u8]) -> Text {
  if ascii.size <= max_quoted_size { return as_text(ascii) }
  kept = (max_quoted_size - 3) / 2
  "{as_text(ascii.first_items(kept))}...{as_text(ascii.last_items(kept))}"
}

fn Excerpts.name(edit self, function: FunctionId) -> Text {
  if @names.get(function) is some(name) { return name }

  whole = @outline.name(function)
  @effort += budget.effort_to_scan(whole.size)
  @names.get_or_insert(function, shortened(whole))
}

// Returns the position of a function's excerpt, which it reads if need be.
fn Excerpts.fetch(edit self, function: FunctionId) -> Int {
  if @known.position(function) is some(position) { return position }

  bytes = @source.read(@outline.offset(function), @outline.offset(function + 1))
  spans = match @outline.format {
    :bytecode => bytecode_spans(bytes) catch _ { panic("it has been read before") }
    :listing => listing_spans(as_text(bytes), @outline.line(function))
  }

  @effort += spans.size + budget.effort_to_scan(bytes.size)
  @known[function] = Excerpt { bytes, spans }
  @known.size - 1
}

fn as_text(bytes: [u8]) -> Str { bytes.utf8() else panic("it has been read before") }

fn bytecode_spans(bytes: [u8]) -> List<Span> {
  var input = cursor.new(bytes)
  List.filled_by(binary.read_heading(edit input).size, _ => {
    start = input.position()
    _ = binary.read_instruction(edit input)
    Span { start, end: input.position(), line: 0 }
  })
}

fn listing_spans(text: Str, heading_line: Int) -> List<Span> {
  var spans = List<Span>(), offset = 0, line = heading_line
  for raw in text.split('\n') {
    code = without_comment(raw)
    if line > heading_line and not code.is_empty() and not code.ends_with(":") {
      start = offset + raw.size - raw.trim_start().size
      spans.push(Span { start, end: start + code.size, line })
    }

    offset += raw.size + 1
    line += 1
  }

  spans
}
