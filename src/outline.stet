// An outline is all that the checker keeps of a module: its functions' names, shapes and ops.
import parallel
import ./bytecode { FunctionId }
import ./names { NameId, Names, Spellings }
import ./ops { Op, no_target }
import ./pieces { Code, Draft, Header, Piece, Refused, Shape }

pub type Format = bytecode | listing

// The numbers of functions, bytes and lines that come before a piece.
data Start { function: FunctionId = 0, offset: Size = 0, line: Size = 0 }

// Only `Joiner.finish` makes one, so every Outline is of a well-formed module.
pub type Outline {
  pub readonly format: Format,
  pub readonly shapes: List<Shape>,
  pub readonly called_exports: List<FunctionId> = [],  // Those that the module's own code calls.
  pieces: List<Piece>,
  starts: List<Start>,  // There's one more than there are pieces.
  piece_of: List<u32> = [],
  names: Spellings,
}

pub inline fn Outline.code(self, function: FunctionId) -> Code {
  piece = @piece_of[function]
  @pieces[piece].code(function - @starts[piece].function)
}

// Brings some scattered functions into the cache. Each loop's misses overlap.
pub simd fn Outline.prefetch(self, functions: [FunctionId]) {
  for function in functions { @piece_of.prefetch(function) }
  for function in functions {
    piece = @piece_of[function]
    @pieces[piece].headers.prefetch(function - @starts[piece].function)
    @shapes.prefetch(function)
  }

  for function in functions {
    words = @code(function).words()
    words.prefetch(0)
    words.prefetch(words.size / 2)
    words.prefetch(words.size - 1)
  }
}

fn Outline.header(self, function: FunctionId) -> Header {
  piece = @piece_of[function]
  @pieces[piece].headers[function - @starts[piece].function]
}

pub fn Outline.name(self, function: FunctionId) -> Text { @names.text(@header(function).name) }

// The byte at which a function starts, or the module's size if it's one past the last function.
pub fn Outline.offset(self, function: FunctionId) -> Size {
  piece = @piece_of.get(function) else return @starts[@pieces.size].offset
  @starts[piece].offset + @header(function).offset
}

// The number of a function's first line, in a listing.
pub fn Outline.line(self, function: FunctionId) -> Int {
  @starts[@piece_of[function]].line + @header(function).line + 1
}

// Collects a module's pieces, in order.
pub type Joiner {
  format: Format,
  pieces: List<Piece> = [],
  starts: List<Start>,
  names: Names,
  name_ids: List<List<NameId>> = [],  // For each piece, the outline's id for each of its names.
}

// `offset` is the byte at which the first piece starts.
pub fn Joiner.new(format: Format, offset: Size, seed: u64) -> Joiner {
  Joiner { format, starts: [Start { offset }], names: Names(seed) }
}

pub fn Joiner.add(edit self, take draft: Draft) {
  ids = @names.merge(draft.names)
  draft.piece.renumber_names(ids)
  @name_ids.push(if @format == :listing { ids } else { [] })

  start = @starts[@pieces.size]
  @starts.push(Start {
    function: FunctionId(start.function + draft.piece.headers.size),
    offset: start.offset + draft.byte_count,
    line: start.line + draft.line_count,
  })

  @pieces.push(take draft.piece)
}

const undefined: FunctionId = u32.max_value()

// Applies the rules of `Module.new` that the readers haven't.
pub fn Joiner.finish(take self) -> Outline fails Refused {
  names = (take @names).into_spellings()
  var outline = Outline {
    format: @format,
    shapes: [],
    pieces: take @pieces,
    starts: take @starts,
    names,
  }

  count = outline.starts[outline.pieces.size].function
  outline.shapes.reserve_exact(count)
  outline.piece_of.reserve_exact(count)
  var functions = List.filled(outline.names.count(), undefined)
  for number, piece in outline.pieces {
    outline.piece_of.grow_by(piece.headers.size, u32(number))
    for header in piece.headers {
      if functions[header.name] != undefined { fail Refused {} }
      functions[header.name] = FunctionId(outline.shapes.size)
      outline.shapes.push(header.shape)
    }
  }

  shapes = outline.shapes
  if not shapes.any(shape => shape.linkage == :exported) { fail Refused {} }
  if outline.format == :listing {
    name_ids = take @name_ids
    outline.pieces.parallel_each((number, edit piece) => {
      piece.resolve_callees(name_ids[number].map(id => functions[id]))
    })
  }

  outline.called_exports =
    parallel.map(outline.pieces, piece => check_piece(piece, shapes)).flatten()
  outline
}

// Returns the exports that the piece calls.
simd fn check_piece(piece: Piece, shapes: [Shape]) -> List<FunctionId> {
  var called_exports = List<FunctionId>()
  for number, header in piece.headers {
    code = piece.code(number)
    is_complete = if header.shape.linkage == :imported { code.size == 0 } else { has_end(code) }
    if not is_complete { fail Refused {} }

    for word in code.words() {
      if not code.with_op(word, op => is_valid(op, code, header.shape, shapes)) { fail Refused {} }
      callee = code.with_op(word, op => op.callee)
      if word.does(:call) & (shapes[callee].linkage == :exported) { called_exports.push(callee) }
    }
  }

  called_exports
}

// Ops come in no pattern, so every test is made on every one, with no branches.
inline fn is_valid(op: Op, code: Code, own: Shape, shapes: [Shape]) -> Bool {
  callee = shapes.get(op.callee) else return false
  suits_callee =
    (op.handles == callee.handles) & (op.numbers == callee.numbers) & (op.output == callee.output)
  suits_result = (op.action != :leave) | (op.output == own.output)
  (op.target +% 1 <= code.size) & suits_result & ((op.action != :call) | suits_callee)
}

inline fn has_end(code: Code) -> Bool {
  code.words().last() is some(last) and code.has_op(code.size - 1) and not last.falls_through()
}
