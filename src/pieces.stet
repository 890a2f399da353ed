// A piece holds the ops of some consecutive functions. Each piece of a module is read by itself, on
// any core, and outline.stet joins them.
import ./bytecode { Call, FunctionId, Instruction, Linkage, ParameterCount, Pc, Register }
import ./bytecode { Signature, Slot }
import ./holders { Holders }
import ./names { Mentions, NameId, Names }
import ./ops { Action, Op, Output, Word, no_target, output_of }

part ranks

// The module is damaged, malformed or too large. The fast readers don't say why, as the plain ones
// do.
pub data Refused {}

// A reader's input is followed by this many zeros, so that it can load whole words and vectors.
pub const padding = 80

// A piece counts its instructions and names in 32 bits, and each takes at least a byte.
pub const max_piece_size = (1 << 32) - 2

// What a function looks like from outside.
pub data Shape {
  linkage: Linkage,
  handles: ParameterCount,
  numbers: ParameterCount,
  output: Output,
}

pub fn shape_of(linkage: Linkage, signature: Signature) -> Shape {
  Signature { handles, numbers, result } = signature
  Shape { linkage, handles, numbers, output: output_of(result) }
}

// Where a function starts. All three numbers count from the start of its piece.
pub data Header { offset: Size, line: u32, instruction: u32, name: NameId, shape: Shape }

pub type Piece {
  pub readonly headers: List<Header> = [],
  pub readonly words: List<Word> = [],  // One for each op.
  wide_ops: List<Op> = [],
  more_handles: List<Slot> = [],
  // A bit for each instruction, set if it has an op, and the number of ops before each 64 of them.
  has_op: List<u64> = [],
  ops_before: List<u32> = [],
  pub readonly instruction_count: u32 = 0,
}
  claim every word in @words {
    if word.is_wide() { word.wide_position() < @wide_ops.size }
  }
  claim ones_in(@has_op) <= @words.size

spec fn ones_in(words: [u64]) -> Int { words.sum(bits => bits.count_ones()) }

// Whether its functions start in order, and none after `end`.
pub fn Piece.starts_by(self, end: u32) -> Bool {
  every i in 0..@headers.size {
    @headers[i].instruction <= end
      and (i == 0 or @headers[i - 1].instruction <= @headers[i].instruction)
  }
}

// Whether its functions' code can be looked up.
pub spec fn Piece.is_finished(self) -> Bool {
  @starts_by(@instruction_count)
    and @has_op.size == @instruction_count / 64 + 1
    and @ops_before.size == @has_op.size
    and every i in 0..@has_op.size { @ops_before[i] == ones_in(@has_op[..i]) }
}

// A piece as it comes from a reader. Its names' ids are its own, and in a listing each callee is
// still the id of a name.
pub type Draft {
  piece: Piece,
  names: Mentions,
  pub readonly byte_count: Size,
  pub readonly line_count: Size,
} where every header in piece.headers { header.name < names.count }
  claim @piece.is_finished()

pub fn Draft.new(
  take piece: Piece,
  take names: Mentions,
  byte_count: Size,
  line_count: Size,
) -> Draft {
  proved require piece.is_finished()

  Draft { piece, names, byte_count, line_count }
}

// Adds its names to a module's. Returns the piece, with the module's ids, and the id of each name.
pub fn Draft.merge_into(take self, edit all: Names) -> (Piece, List<NameId>) fails Refused {
  claim never panics
  claim all.count() >= (old all).count()
  claim if succeeds {
    result.0.is_finished() and every header in result.0.headers { header.name < all.count() }
  }

  ids = all.merge(@names) else fail Refused {}
  var piece = take @piece
  piece.renumber_names(ids)
  (piece, ids)
}

// Whether it has at most this many ops.
pub spec fn Piece.is_within(self, op_count: Int) -> Bool {
  @wide_ops.size <= @words.size <= op_count
}

pub fn Piece.with_room(op_count: Int) -> Piece {
  var piece = Piece {}
  piece.words.reserve(op_count)
  piece
}

pub fn Piece.begin_function(edit self, header: Header) { @headers.push(header) }

// `position` counts the piece's instructions, and has to rise from call to call.
pub inline fn Piece.add_word(edit self, position: u32, word: Word) {
  require not word.is_wide() or word.wide_position() < @wide_ops.size

  set_bit(edit @has_op, position)
  @words.push(word)
}

inline fn set_bit(edit words: List<u64>, position: u32) {
  claim ones_in(words) <= ones_in(old words) + 1

  if position / 64 >= words.size { resize(edit words, Int(position) / 32 + 1) }
  words[position / 64] |= u64(1) << (position % 64)
}

fn resize(edit words: List<u64>, size: Size) {
  claim words.size == size and ones_in(words) <= ones_in(old words)

  words.grow_to(size, 0)
  words.truncate(size)
}

pub inline fn Piece.add(edit self, position: u32, op: Op) {
  @add_word(position, op.word() else @widened(op))
}

// Adds an op that's from some other piece's code.
pub fn Piece.add_copy(edit self, position: u32, op: Op, code: Code) {
  if op.handles <= 2 { return @add(position, op) }
  @add(position, Op { ..op, more: u32(@more_handles.size) })
  @more_handles.extend(code.more_handles(op))
}

fn Piece.widened(edit self, op: Op) -> Word {
  @wide_ops.push(op)
  op.wide_word(u32(@wide_ops.size - 1))
}

// Adds an instruction's op, if it has one.
pub fn Piece.add_instruction(edit self, position: u32, instruction: Instruction) fails Refused {
  if instruction.target() == no_target { fail Refused {} }
  op = match instruction {
    :constant(_, _) | :compute(_, _, _, _) => return
    :null(to) => Op { action: :clear, output: :handle, to }
    :assign(to, source) if to.kind != source.kind => fail Refused {}
    :assign(register, _) | :load(register, _) | :store(_, register) if register.kind == :number =>
      return
    :assign(to, source) => assign_op(to.slot, source.slot)
    :load(to, _) => Op { action: :load, output: :handle, to: to.slot }
    :store(_, source) => Op { action: :store, handles: 1, first: source.slot }
    :jump(target) => Op { action: :jump, target }
    :branch(branch) => branch_op(branch.tested, branch.jumps_if_set, branch.target)
    :call(call) => @call_op(call)
    :leave(some(source)) if source.kind == :handle => Op {
      action: :leave,
      output: :handle,
      handles: 1,
      first: source.slot,
    }
    :leave(result) => Op { action: :leave, output: output_of(result?.kind) }
    :raise => Op { action: :raise }
  }

  @add(position, op)
}

pub inline fn assign_op(to: Slot, source: Slot) -> Op {
  Op { action: :assign, output: :handle, to, handles: 1, first: source }
}

pub inline fn branch_op(tested: Register, jumps_if_set: Bool, target: Pc) -> Op {
  if tested.kind == :number { return Op { action: :fork, target } }
  action: Action = if jumps_if_set { :if_set } else { :if_null }
  Op { action, handles: 1, first: tested.slot, target }
}

fn Piece.call_op(edit self, call: Call) -> Op {
  arguments = call.arguments
  handles = arguments.count(argument => argument.kind == :handle)
  if arguments[..handles].any(argument => argument.kind == :number) { fail Refused {} }

  var op = Op {
    action: :call,
    output: output_of(call.result?.kind),
    to: call.result?.slot else 0,
    handles: ParameterCount.of(handles) else fail Refused {},
    numbers: ParameterCount.of(arguments.size - handles) else fail Refused {},
    target: call.handler else no_target,
    callee: call.callee,
  }

  if handles > 0 { op.first = arguments[0].slot }
  if handles > 1 { op.second = arguments[1].slot }
  if handles > 2 {
    op.more = u32.of(@more_handles.size) else fail Refused {}
    for argument in arguments[2..handles] { @more_handles.push(argument.slot) }
  }

  op
}

pub fn Piece.finish(edit self, instruction_count: u32) {
  require @starts_by(instruction_count)
  claim never panics
  claim @is_finished() and @headers == old @headers

  @instruction_count = instruction_count
  resize(edit @has_op, Int(instruction_count) / 64 + 1)
  @ops_before = ones_before(@has_op)
  @has_op.shrink_to_fit()
  @headers.shrink_to_fit()
  @words.shrink_to_fit()
}

fn ones_before(words: [u64]) -> List<u32> {
  require words.size <= 1 << 26
  claim never panics
  claim result.size == words.size and every i in 0..words.size { result[i] == ones_in(words[..i]) }

  var counts = List<u32>(), total = 0
  counts.reserve_exact(words.size)
  for at, bits in words {
    invariant counts.size == at and total == ones_in(words[..at]) and 0 <= total <= 64 * at

    counts.push(u32(total))
    total += bits.count_ones()
  }

  counts
}

fn Piece.renumber_names(edit self, ids: [NameId]) {
  proved require @is_finished() and every header in @headers { header.name < ids.size }
  claim never panics
  claim @is_finished() and every header in @headers { ids.has(header.name) }

  for edit header in @headers { header.name = ids[header.name] }
}

pub inline fn Piece.op(self, index: Int) -> Op { @with_op(@words[index], op => op) }

// Passes a word's op to a function. That's inlined apart for an op that isn't wide, so it only
// unpacks the fields that it reads.
inline fn Piece.with_op<T: Plain>(self, word: Word, use: fn(Op) -> T) -> T {
  if not word.is_wide() { return use(word.op()) }
  use(@wide_ops[word.wide_position()])
}

pub inline fn Piece.set_target(edit self, index: Int, target: Pc) {
  @words[index] = @words[index].with_target(target) else @widened(Op { ..@op(index), target })
}

// Replaces each callee, which is the id of a name, by the function at that position.
pub fn Piece.resolve_callees(edit self, functions: [FunctionId]) {
  for edit op in @wide_ops {
    if op.action == :call { op.callee = functions[op.callee] }
  }

  for index in 0..@words.size {
    word = @words[index]
    if word.is_wide() { continue }
    callee = functions[word.callee()] * u32(Int(word.does(:call)))
    @words[index] = word.with_callee(callee) else @widened(Op { ..@op(index), callee })
  }
}

// The number of ops that come before an instruction.
inline fn Piece.rank(self, position: u32) -> u32 {
  earlier = low_bits(@has_op[position / 64], position % 64)
  @ops_before[position / 64] + u32(earlier.count_ones())
}

inline fn low_bits(bits: u64, count: u32) -> u64 {
  require count < 64

  bits & ((u64(1) << count) - 1)
}

// One function's code. It has `size` instructions, of which `op_count` have ops.
pub type Code {
  piece: read Piece,
  start: u32,
  first_op: u32,
  pub readonly size: u32,
  pub readonly op_count: u32,
}

pub inline fn Piece.code(self, function: Int) -> Code {
  start = @headers[function].instruction
  end = @headers.get(function + 1)?.instruction else @instruction_count
  first_op = @rank(start)
  Code { piece: self, start, first_op, size: end - start, op_count: @rank(end) - first_op }
}

pub inline fn Code.op(self, index: Int) -> Op { @piece.op(@first_op + index) }

pub inline fn Code.words(self) -> [Word] { @piece.words[@first_op..Int(@first_op) + @op_count] }

pub inline fn Code.with_op<T: Plain>(self, word: Word, use: fn(Op) -> T) -> T {
  @piece.with_op(word, use)
}

pub inline fn Code.has_op(self, pc: Pc) -> Bool {
  position = @start + pc
  (@piece.has_op[position / 64] >> (position % 64)) & 1 == 1
}

// The index of the first op at or after an instruction. A function's last instruction has an op.
pub inline fn Code.op_index(self, pc: Pc) -> u32 {
  claim result == @ops_before(pc)

  @piece.rank(@start + pc) - @first_op
}

// The index of the op that a jump leads to, or the number of ops if there's no target.
pub inline fn Code.landing(self, target: Pc) -> u32 { @op_index(min(target, @size)) }

pub inline fn Code.op_at(self, pc: Pc) -> Op? {
  if @has_op(pc) { @op(@op_index(pc)) } else { none }
}

pub inline fn Code.falls_through(self, pc: Pc) -> Bool {
  not @has_op(pc) or @piece.words[@piece.rank(@start + pc)].falls_through()
}

// Gives the positions of the instructions that have ops, one at a time.
pub type OpPositions { has_op: [u64], rest: u64, base: Int }

pub inline fn Code.op_positions(self) -> OpPositions {
  has_op = @piece.has_op[@start / 64..]
  skipped = @start % 64
  OpPositions { has_op, rest: has_op[0] & (u64.max_value() <<% skipped), base: -Int(skipped) }
}

pub inline fn OpPositions.next(edit self) -> Pc {
  while @rest == 0 {
    @has_op = @has_op[1..]
    @rest = @has_op[0]
    @base += 64
  }

  Pc(@base + replace(edit @rest, @rest & (@rest - 1)).trailing_zeros())
}

// The handle registers that an op reads, in order.
pub spec fn Code.arguments(self, op: Op) -> [Slot] {
  if op.handles <= 2 { return [op.first, op.second][..op.handles] }
  more = @piece.more_handles
  [op.first, op.second] + more[min(op.more, more.size)..min(op.more + op.handles - 2, more.size)]
}

pub inline fn Code.reads(self, op: Op) -> Holders {
  claim every slot: Slot { result.has(slot) == @arguments(op).has(slot) }

  var bits = (u64(Int(op.handles > 0)) << op.first) | (u64(Int(op.handles > 1)) << op.second)
  if op.handles > 2 {
    more = @more_handles(op)
    for at, slot in more {
      invariant every other: Slot {
        Holders { bits }.has(other)
          == (other == op.first or other == op.second or more[..at].has(other))
      }

      bits |= u64(1) << slot
    }
  }

  Holders { bits }
}

// The handle registers that an op reads after its first two.
pub inline fn Code.more_handles(self, op: Op) -> [Slot] {
  @piece.more_handles[op.more..op.more + max(Int(op.handles) - 2, 0)]
}

// The callee's registers that hold a handle as it starts.
pub inline fn Code.passed(self, op: Op, holders: Holders) -> Holders {
  // However many handles a call takes, the callee gets this one just where it was passed.
  claim every slot: Slot {
    result.has(slot) == (@arguments(op).get(slot) is some(source) and holders.has(source))
  }

  if op.handles <= 2 {
    return holders.passed_as_pair(op.first, op.second, op.handles)
  }

  @passed_among_many(op, holders)
}

fn Code.passed_among_many(self, op: Op, holders: Holders) -> Holders {
  var arguments = [Register { kind: :handle, slot: op.first }; bytecode.bank_size]
  arguments[1].slot = op.second
  for index, slot in @more_handles(op) { arguments[index + 2].slot = slot }
  holders.passed_as(arguments[..op.handles])
}
