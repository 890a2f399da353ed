// Writes a module's variants out as a module with no flags, which the screen can take as it is.
//
// A summary doesn't say what a function returns, so a variant gets a copy for each of its results,
// and a call forks to each copy. In a copy, a `return` of any other result is a dead end.
import parallel
import ./bytecode { FunctionId, Pc }
import ./modes { TooHard }
import ./names { Mentions }
import ./ops { Op, no_target }
import ./outline { Joiner, Outline }
import ./pieces { Code, Draft, Header, Piece, Shape }
import ./subject { Subject }
import ./unfolding { PointId, Variant, VariantId }

// The functions of a flat module. Each variant's first copy has its id, and then come the others.
// Last are the two dead ends, which are imports that take no handle and one.
pub type Copies {
  origins: List<FunctionId>,  // The function that each is a copy of.
  // Where each variant's other copies start, and where the last's end.
  seconds: List<FunctionId>,
}

// A dead end isn't a copy, and has no origin.
pub fn Copies.origin(self, function: FunctionId) -> FunctionId { @origins[function] }

pub fn Copies.count(self, variant: VariantId) -> u32 {
  @seconds[variant + 1] - @seconds[variant] + 1
}

pub fn Copies.of(self, variant: VariantId, result: u32) -> FunctionId {
  if result == 0 { variant } else { @seconds[variant] + result - 1 }
}

pub fn Copies.dead_end(self, handles: u8) -> FunctionId { FunctionId(@origins.size + handles) }

pub fn Copies.is_dead_end(self, function: FunctionId) -> Bool { function >= @origins.size }

// How many functions a core takes at a time.
const batch_size = 1024

// The screen's work is only bounded by the size of its module, so a flat one may have this many
// steps for each instruction of the original, and one for this many spare facts.
const max_growth = 16

// It fails if some flags weren't followed to the end, which only a whole search can report.
pub fn flatten(subject: Subject, spare_facts: Size) -> Subject fails TooHard {
  claim if succeeds {
    subject.form is :unfolded(all) and every variant in all { not variant.is_cut }
  }

  :unfolded(variants) = subject.form else panic("only a subject that follows flags is flattened")
  if variants.any(variant => variant.is_cut) { fail TooHard {} }
  size = variants.sum(variant => variant.step_count() * max(variant.results.size, 1))
  if size > max_growth * subject.outline.instruction_count() + spare_facts / max_growth {
    fail TooHard {}
  }

  var plan = List.filled_by(variants.size, id => (VariantId(id), u32(0)))
  var seconds: List<FunctionId> = [FunctionId(plan.size)]
  for id, variant in variants {
    for result in 1..variant.results.size { plan.push((VariantId(id), u32(result))) }
    seconds.push(FunctionId(plan.size))
  }

  copies = Copies { origins: plan.map(((id, _)) => variants[id].function), seconds }
  var joiner = Joiner(:bytecode, 0, 0)
  outline = {
    drafts = parallel.map(
      plan.chunks(batch_size).list(),
      batch => write_copies(subject.outline, variants, copies, batch),
    )
    for draft in take drafts { joiner.add(draft) }
    joiner.add(dead_ends())
    joiner.into_checked_outline()
  } catch _ {
    fail TooHard {}
  }

  subject.with_copies(outline, copies)
}

fn write_copies(
  original: Outline,
  variants: [Variant],
  copies: Copies,
  plan: [(VariantId, u32)],
) -> Draft {
  var writer = Writer {}
  for (id, result) in plan {
    variant = variants[id]
    var shape = original.shapes[variant.function]
    if id != variant.function { shape.linkage = :private }
    writer.begin(shape)
    if shape.linkage == :imported { continue }
    writer.add_body(variant, result, original.code(variant.function), copies)
  }

  writer.finish()
}

fn dead_ends() -> Draft {
  var writer = Writer {}
  for handles in 0..u8(2) {
    writer.begin(Shape { linkage: :imported, handles, numbers: 0, output: :nothing })
  }

  writer.finish()
}

type Writer {
  piece: Piece = Piece.with_room(0),
  position: u32 = 0,
  // The present function's ops, and those of them whose target is still a point.
  ops: List<Op> = [],
  jumps: List<Size> = [],
}

// Nothing quotes a flat module, so its functions share one name.
fn Writer.begin(edit self, shape: Shape) {
  @piece.begin_function(Header { offset: 0, line: 0, instruction: @position, name: 0, shape })
}

fn Writer.finish(take self) -> Draft {
  @piece.finish(@position)
  Draft(take @piece, Mentions(), byte_count: 0, line_count: 0)
}

// The points keep their instructions' order, since the screen is quickest if jumps go forward.
fn Writer.add_body(edit self, variant: Variant, result: u32, code: Code, copies: Copies) {
  var order = List.filled_by(variant.points.size, point => PointId(point))
  order.sort_by_int(point => variant.points[point].pc)
  var starts = List.filled(order.size, Pc(0))
  for at, point in order {
    starts[point] = Pc(@ops.size)
    next =
      @add_point(variant, result, point, code.op_at(variant.points[point].pc), copies) else continue
    if next != order.get(at + 1) { @add(Op { action: :jump }, next) }
  }

  if order.is_empty() { @add_stop() }
  for at in @jumps { @ops[at].target = starts[@ops[at].target] }
  for op in @ops {
    @piece.add_copy(@position, op, code)
    @position += 1
  }

  @ops.clear()
  @jumps.clear()
}

// Returns the point that control goes on to, if it gets past the ops that were added.
fn Writer.add_point(
  edit self,
  variant: Variant,
  result: u32,
  point: PointId,
  original: Op?,
  copies: Copies,
) -> PointId? {
  op = original else return variant.next(point, 0)
  target = variant.target(point)
  match op.action {
    :jump => return target
    :fork | :if_set | :if_null => {
      // A register that holds a handle or a null that's followed is always known.
      next = variant.next(point, 0) else return target
      if target is not none { @add(Op { action: :fork }, target) }
      return next
    }
    :call if variant.points[point].callee is some(callee) =>
      return @add_calls(variant, point, op, callee, copies)
    :leave if variant.points[point].result != result => {
      @add(Op { ..op, action: :call, output: :nothing, callee: copies.dead_end(op.handles) }, none)
      @add_stop()
    }
    else => @add(op, target)
  }

  variant.next(point, 0)
}

fn Writer.add_calls(
  edit self,
  variant: Variant,
  point: PointId,
  call: Op,
  callee: VariantId,
  copies: Copies,
) -> PointId? {
  for result in 1..copies.count(callee) {
    @ops.push(Op { action: :fork, target: Pc(@ops.size + 3) })
    @add(Op { ..call, callee: copies.of(callee, result) }, variant.target(point))
    @add(Op { action: :jump }, variant.next(point, result))
  }

  @add(Op { ..call, callee }, variant.target(point))
  next = variant.next(point, 0)
  if next is none { @add_stop() }
  next
}

fn Writer.add(edit self, op: Op, target: PointId?) {
  if target is not none { @jumps.push(@ops.size) }
  @ops.push(Op { ..op, target: target else no_target })
}

// For a place that control never gets to.
fn Writer.add_stop(edit self) { @ops.push(Op { action: :raise }) }
