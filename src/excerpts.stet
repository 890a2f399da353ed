// Reads back the few functions that a report quotes, since an outline doesn't keep their text.
import cursor
import ./binary
import ./budget
import ./bytecode { FunctionId, Location }
import ./disassembly
import ./instructions { Span, as_text }
import ./outline { Outline }
import ./source { Source }

type Excerpt { bytes: List<u8>, spans: List<Span>, heading_line: Int }

pub type Excerpts {
  source: read Source,
  outline: read Outline,
  known: Map<FunctionId, Excerpt> = Map(),
  names: Map<FunctionId, Text> = Map(),  // These have been shortened.
  pub readonly effort: Int = 0,          // What reading them has taken.
}

pub fn Excerpts.new(source: Source, outline: Outline) -> Excerpts { Excerpts { source, outline } }

// Adds `pay:12` for line 12 of a listing, or `pay+3` for instruction 3 of a binary function.
pub fn Excerpts.add_place(edit self, edit out: Text, at: Location) {
  out.add(@name(at.function))
  match @outline.format {
    :bytecode => out.add("+{at.pc}")
    :listing => {
      position = @fetch(at.function)
      excerpt = @known.value_at(position)
      out.add(":{excerpt.heading_line + excerpt.spans[at.pc].line}")
    }
  }
}

pub fn Excerpts.add_instruction(edit self, edit out: Text, at: Location) {
  position = @fetch(at.function)
  excerpt = @known.value_at(position)
  span = excerpt.spans[at.pc]
  bytes = excerpt.bytes[span.start..span.end]
  match @outline.format {
    :bytecode => {
      var input = cursor.new(bytes)
      instruction = binary.read_instruction(edit input) catch _ { panic("it has been read before") }
      out.add(shortened(disassembly.instruction_text(instruction, callee => @name(callee))))
    }
    :listing => out.add(shortened(bytes).replace("\t", " "))
  }
}

// A module sets no limit on a name or a line, and a report may repeat one in every row.
const max_quoted_size = 200

// Leaves out the middle of a text that's too long to quote.
fn shortened(ascii: [u8]) -> Text {
  if ascii.size <= max_quoted_size { return as_text(ascii) }
  kept = (max_quoted_size - 3) / 2
  "{as_text(ascii.first_items(kept))}...{as_text(ascii.last_items(kept))}"
}

fn Excerpts.name(edit self, function: FunctionId) -> Text {
  if @names.get(function) is some(name) { return name }

  whole = @outline.name(function)
  @effort += budget.effort_to_scan(whole.size)
  @names.get_or_insert(function, shortened(whole))
}

// Returns the position of a function's excerpt, which it reads if need be.
fn Excerpts.fetch(edit self, function: FunctionId) -> Int {
  if @known.position(function) is some(position) { return position }

  bytes = @source.read(@outline.offset(function), @outline.offset(function + 1))
  spans = instructions.spans_in(bytes, @outline.format)
  @effort += spans.size + budget.effort_to_scan(bytes.size)
  @known[function] = Excerpt { bytes, spans, heading_line: @outline.line(function) }
  @known.size - 1
}
