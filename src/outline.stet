// An outline is all that the checker keeps of a module: its functions' names, shapes and ops.
import parallel
import ./bytecode { FunctionId, Module }
import ./names { NameId, Names, Spellings }
import ./ops { Op, no_target }
import ./pieces { Code, Draft, Header, Piece, Refused, Shape }

pub type Format = bytecode | listing

// The numbers of functions, bytes and lines that come before a piece.
data Start { function: FunctionId = 0, offset: Size = 0, line: Size = 0 }

// Only a Joiner makes one, so every Outline is of a well-formed module.
pub type Outline {
  pub readonly format: Format,
  pub readonly shapes: List<Shape>,
  pub readonly called_exports: List<FunctionId> = [],  // Those that the module's own code calls.
  pieces: List<Piece>,
  starts: List<Start>,  // There's one more than there are pieces.
  piece_of: List<u32> = [],
  names: Spellings,
}

pub inline fn Outline.code(self, function: FunctionId) -> Code {
  piece = @piece_of[function]
  @pieces[piece].code(function - @starts[piece].function)
}

pub fn Outline.instruction_count(self) -> Int { @pieces.sum(piece => Int(piece.instruction_count)) }

// Brings some scattered functions into the cache. Each loop's misses overlap.
pub simd fn Outline.prefetch(self, functions: [FunctionId]) {
  for function in functions { @piece_of.prefetch(function) }
  for function in functions {
    piece = @piece_of[function]
    @pieces[piece].headers.prefetch(function - @starts[piece].function)
    @shapes.prefetch(function)
  }

  for function in functions {
    words = @code(function).words()
    words.prefetch(0)
    words.prefetch(words.size / 2)
    words.prefetch(words.size - 1)
  }
}

fn Outline.header(self, function: FunctionId) -> Header {
  piece = @piece_of[function]
  @pieces[piece].headers[function - @starts[piece].function]
}

pub fn Outline.name(self, function: FunctionId) -> Text { @names.text(@header(function).name) }

// The byte at which a function starts, or the module's size if it's one past the last function.
pub fn Outline.offset(self, function: FunctionId) -> Size {
  piece = @piece_of.get(function) else return @starts[@pieces.size].offset
  @starts[piece].offset + @header(function).offset
}

// The number of a function's first line, in a listing.
pub fn Outline.line(self, function: FunctionId) -> Int {
  @starts[@piece_of[function]].line + @header(function).line + 1
}

// Collects a module's pieces, in order.
pub type Joiner {
  format: Format,
  pieces: List<Piece> = [],
  starts: List<Start>,
  names: Names,
  name_ids: List<List<NameId>> = [],  // For each piece, the outline's id for each of its names.
}
  claim @starts.size == @pieces.size + 1
  claim every piece in @pieces {
    piece.is_finished() and every header in piece.headers { header.name < @names.count() }
  }

// `offset` is the byte at which the first piece starts.
pub fn Joiner.new(format: Format, offset: Size, seed: u64) -> Joiner {
  Joiner { format, starts: [Start { offset }], names: Names(seed) }
}

pub fn Joiner.add(edit self, take draft: Draft) fails Refused {
  claim never panics

  start = @starts[@pieces.size]
  offset = Size.of(start.offset + draft.byte_count) else fail Refused {}
  line = Size.of(start.line + draft.line_count) else fail Refused {}
  (piece, ids) = draft.merge_into(edit @names)
  function = FunctionId.of(start.function + piece.headers.size) else fail Refused {}
  @name_ids.push(if @format == :listing { ids } else { [] })
  @starts.push(Start { function, offset, line })
  @pieces.push(piece)
}

const undefined: FunctionId = u32.max_value()

// These two apply the rules of `Module.new` that the readers haven't.
pub fn Joiner.finish_bytecode(take self) -> Outline fails Refused {
  claim never panics

  _ = @functions_by_name()
  @into_checked_outline()
}

pub fn Joiner.finish_listing(take self) -> Outline fails Refused {
  functions = @functions_by_name()
  name_ids = replace(edit @name_ids, [])
  @pieces.parallel_each((number, edit piece) => {
    piece.resolve_callees(name_ids[number].map(id => functions[id]))
  })

  @into_checked_outline()
}

// It fails if two functions have the same name.
fn Joiner.functions_by_name(self) -> List<FunctionId> fails Refused {
  claim never panics

  var functions = List.filled(@names.count(), undefined), next: FunctionId = 0
  for piece in @pieces {
    for header in piece.headers {
      if functions[header.name] != undefined or next == undefined { fail Refused {} }
      functions[header.name] = next
      next += 1
    }
  }

  functions
}

// This leaves out the rules about names.
pub fn Joiner.into_checked_outline(take self) -> Outline fails Refused {
  claim never panics

  shapes = @shapes()
  if not shapes.any(shape => shape.linkage == :exported) { fail Refused {} }
  called_exports = parallel.map(@pieces, piece => check_piece(piece, shapes)).flatten()
  @into_outline(shapes, called_exports)
}

// For the pieces of a module that a plain reader has accepted, which need no more checks.
pub fn Joiner.finish_plainly(take self, module: Module) -> Outline fails Refused {
  shapes = @shapes()
  var called_exports = List<FunctionId>()
  for function in module.functions {
    for instruction in function.code {
      if instruction is :call(call) and shapes[call.callee].linkage == :exported {
        called_exports.push(call.callee)
      }
    }
  }

  @into_outline(shapes, called_exports)
}

fn Joiner.shapes(self) -> List<Shape> {
  var shapes = List<Shape>()
  shapes.reserve_exact(@starts[@pieces.size].function)
  for piece in @pieces {
    for header in piece.headers { shapes.push(header.shape) }
  }

  shapes
}

fn Joiner.into_outline(
  take self,
  take shapes: List<Shape>,
  take called_exports: List<FunctionId>,
) -> Outline fails Refused {
  var piece_of = List<u32>()
  piece_of.reserve_exact(shapes.size)
  for number, piece in @pieces {
    piece_of.grow_by(piece.headers.size, u32.of(number) else fail Refused {})
  }

  Joiner { format, pieces: all, starts, names, .. } = take self
  spellings = names.into_spellings()
  Outline { format, shapes, called_exports, pieces: all, starts, piece_of, names: spellings }
}

// Returns the exports that the piece calls.
simd fn check_piece(piece: Piece, shapes: [Shape]) -> List<FunctionId> {
  proved require piece.is_finished()
  claim never panics

  var called_exports = List<FunctionId>()
  for number, header in piece.headers {
    proof pieces.has_code(piece, number)
    code = piece.code(number)
    is_complete = if header.shape.linkage == :imported { code.size == 0 } else { has_end(code) }
    if not is_complete { fail Refused {} }

    for word in code.words() {
      if not code.with_op(word, op => is_valid(op, code, header.shape, shapes)) { fail Refused {} }
      callee = code.with_op(word, op => op.callee)
      if word.does(:call) & (shapes[callee].linkage == :exported) { called_exports.push(callee) }
    }
  }

  called_exports
}

// Ops come in no pattern, so every test is made on every one, with no branches.
inline fn is_valid(op: Op, code: Code, own: Shape, shapes: [Shape]) -> Bool {
  callee = shapes.get(op.callee) else return false
  suits_callee =
    (op.handles == callee.handles) & (op.numbers == callee.numbers) & (op.output == callee.output)
  suits_result = (op.action != :leave) | (op.output == own.output)
  (op.target +% 1 <= code.size) & suits_result & ((op.action != :call) | suits_callee)
}

inline fn has_end(code: Code) -> Bool {
  code.words().last() is some(last) and code.has_op(code.size - 1) and not last.falls_through()
}
