// Reads a listing straight into a piece. A line that's spaced as README.md shows is matched where
// it lies, a word at a time, and any other is left to the plain reader in listing.stet.
import masks
import ./arithmetic_lines { is_arithmetic }
import ./bytecode { Linkage, ParameterCount, Pc, Register, Slot, bank_size }
import ./listing { Line }
import ./names { Mentions, NameId, Names, first_bytes }
import ./ops { Op, Output, Word }
import ./pieces { Draft, Header, Piece, Refused, Shape, padding }
import ./syntax { Mistake, is_name, name_chars, without_comment }

part common_lines

// A label's position, in the last function that defined it. Functions are counted from 1 here.
data Label { function: u32 = 0, pc: Pc = 0 }

// An op whose target is a label.
data Jump { op: u32, label: NameId }

type Reader {
  piece: Piece,
  names: Mentions,
  label_names: Names,
  labels: List<Label> = [],
  jumps: List<Jump> = [],  // Those of the present function.
  position: u32 = 0,       // The number of instructions so far.
}

// How many lines go through each pass together.
const batch_size = 256

// `padded` has to hold whole functions.
pub fn read_piece(padded: [u8], seed: u64) -> Draft fails Refused {
  size = padded.size - padding
  if size > pieces.max_piece_size { fail Refused {} }
  var reader = Reader {
    piece: Piece.with_room(size / 24),
    names: Mentions(),
    label_names: Names(seed),
  }

  var scanner = Scanner {}, spans = [Span {}; batch_size]
  while scanner.at < size {
    count = scanner.next_spans(padded, edit spans)
    reader.add_spans(padded, spans[..count])
  }

  reader.position += u32(scanner.skipped)
  reader.end_function()
  reader.piece.finish(reader.position)
  Draft(take reader.piece, take reader.names, byte_count: size, line_count: scanner.line)
}

// A line that starts at `offset`, whose text is `start..end`. Since the last span, there have been
// `skipped` lines of arithmetic.
data Span { offset: Int = 0, start: Int = 0, end: Int = 0, line: Int = 0, skipped: Int = 0 }

data Scanner { at: Int = 0, line: Int = 0, skipped: Int = 0 }

// Finds the next lines that aren't blank or arithmetic, and returns how many. Which kind comes next
// can't be predicted, so every line is written, and only those that matter are counted.
simd fn Scanner.next_spans(edit self, padded: [u8], edit spans: [Span]) -> Int fails Refused {
  var at = @at, line = @line, skipped = @skipped, count = 0
  while at < padded.size - padding and count < spans.size {
    (start, end, line_end) = bounds_of_line(padded, at)
    is_skipped = is_arithmetic(padded[start..start + 18], end - start)
    is_span = (start < end) & (not is_skipped)
    spans[count] = Span { offset: at, start, end, line, skipped }
    count += Int(is_span)
    skipped = (skipped + Int(is_skipped)) & (Int(is_span) - 1)
    at = line_end + 1
    line += 1
  }

  self = Scanner { at, line, skipped }
  count
}

simd fn Reader.add_spans(edit self, padded: [u8], spans: [Span]) fails Refused {
  var calls: [CallLine?; batch_size] = [none; batch_size]
  @match_calls(padded, spans, edit calls)
  for index, span in spans {
    @position += u32(span.skipped)
    if calls[index] is some(call) {
      if call.has_handler { @expect_jump(call.label) }
      @piece.add_word(@position, call.word)
      @position += 1
      continue
    }

    if @add_common(padded, span.start, span.end) { continue }
    if common_heading(padded, span.start, span.end) is some(heading) {
      name = @names.add(padded, heading.name_start, heading.name_end)
      @begin_function(name, heading.shape, span.offset, span.line)
    } else {
      @add_any(padded[span.start..span.end], span.offset, span.line) catch Mistake(_) {
        fail Refused {}
      }
    }
  }
}

// Returns where a line's text starts and ends, without blanks or a comment, and where the line
// ends.
inline fn bounds_of_line(padded: [u8], at: Int) -> (Int, Int, Int) fails Refused {
  block = padded[at..at + 64]
  stops = masks.bitmask_x64(k => (block[k] == '\n') | (block[k] == '#'))
  length = stops.trailing_zeros()
  if stops == 0 or padded[at + length] == '#' { return bounds_of_any_line(padded, at) }

  blanks = masks.bitmask_x64(k => block[k].is_space())
  marks = ~blanks & (stops ^ (stops - 1))
  (at + (marks | stops).trailing_zeros(), at + marks.bit_width(), at + length)
}

fn bounds_of_any_line(padded: [u8], at: Int) -> (Int, Int, Int) fails Refused {
  rest = padded[at..padded.size - padding]
  line = rest[..rest.find_or_end('\n')].utf8() else fail Refused {}
  start = at + line.size - line.trim_start().size
  (start, start + without_comment(line).size, at + line.size)
}

fn Reader.add_any(edit self, text: [u8], offset: Int, number: Int) {
  line = Line { number, text: text.utf8() else fail Refused {} }
  var tokens = List<Str>()
  if line.is_heading() {
    function = line.function(edit tokens)
    if not is_name(function.name) { fail Refused {} }
    shape = pieces.shape_of(function.linkage, function.signature)
    @begin_function(@names.add_text(function.name), shape, offset, number)
  } else if line.text.strip_suffix(":") is some(label) {
    if not is_name(label) { fail Refused {} }
    @define_label(@label_names.add_text(label))
  } else {
    instruction = line.instruction(
      edit tokens,
      label => @label_names.add_text(label),
      name => @names.add_text(name),
    )

    if instruction.target() is some(label) { @expect_jump(label) }
    @piece.add_instruction(@position, instruction)
    @position += 1
  }
}

inline fn Reader.begin_function(edit self, name: NameId, shape: Shape, offset: Int, line: Int) {
  @end_function()
  @piece.begin_function(Header { offset, line: u32(line), instruction: @position, name, shape })
}

fn Reader.end_function(edit self) fails Refused {
  function = @piece.headers.size
  if function == 0 and @position > 0 { fail Refused {} }
  for jump in @jumps {
    label = @labels.get(jump.label) else fail Refused {}
    if label.function != function { fail Refused {} }
    @piece.set_target(jump.op, label.pc)
  }

  @jumps.clear()
}

inline fn Reader.define_label(edit self, label: NameId) fails Refused {
  header = @piece.headers.last() else fail Refused {}
  function = u32(@piece.headers.size)
  if label >= @labels.size { @labels.grow_to(Int(label) + 1, Label {}) }
  if @labels[label].function == function { fail Refused {} }
  @labels[label] = Label { function, pc: @position - header.instruction }
}

// Says that the next op's target is a label, which may not have been defined yet.
inline fn Reader.expect_jump(edit self, label: NameId) {
  @jumps.push(Jump { op: u32(@piece.words.size), label })
}

// Returns the start of the first heading that's wholly inside a part of a listing.
pub fn find_heading(window: [u8]) -> Int? {
  var at = (try window.find('\n')) + 1
  loop {
    line = window[at..at + (try window[at..].find('\n'))]
    if line.utf8() is some(text) and Line { number: 0, text: without_comment(text) }.is_heading() {
      return at
    }

    at += line.size + 1
  }
}
