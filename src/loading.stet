// Reads a module into an outline, a piece at a time and on all cores, so that the whole file is
// never in memory.
import cores
import cursor
import ./binary
import ./fast_binary
import ./fast_listing
import ./listing { Listing }
import ./names { Mentions }
import ./outline { Format, Joiner, Outline }
import ./pieces { Draft, Header, Piece, Refused, max_piece_size, padding }
import ./source { Source }

// A piece of this many bytes stays in a core's cache while it's read.
pub const default_piece_size = 256 * 1024

pub type PieceSize = Int where 1 <= it <= max_piece_size

pub fn load(source: Source, seed: u64, piece_size: PieceSize = default_piece_size) -> Outline {
  beginning = source.read(0, min(source.size(), listing.byte_order_mark.size))
  if binary.is_binary(beginning) { return load_bytecode(source, seed, piece_size) }

  ranges = split(source, :listing, listing.first_line_start(beginning), piece_size)
  read_pieces(source, :listing, ranges, seed).finish_listing()
}

fn load_bytecode(source: Source, seed: u64, piece_size: PieceSize) -> Outline {
  // Modules come from plugin authors, so no bytes may crash any stage of reading one.
  claim never panics

  beginning = source.read(0, min(source.size(), 16))
  var input = cursor.new(beginning)
  count = binary.read_preamble(edit input) catch _ { fail Refused {} }
  start = input.position()

  // Each piece has to end exactly where the next starts, so a boundary that was guessed wrongly
  // gets the module refused. It's then read as one piece, which needs no guess.
  ranges = split(source, :bytecode, start, piece_size)
  joiner = read_pieces(source, :bytecode, ranges, seed) catch Refused(_) {
    read_pieces(source, :bytecode, [(start, source.size())], seed)
  }

  outline = joiner.finish_bytecode()
  if outline.shapes.size != count { fail Refused {} }
  outline
}

inline fn read_pieces(source: Source, format: Format, ranges: [(Int, Int)], seed: u64) -> Joiner {
  cores.fold(
    ranges,
    :in_order,
    Joiner(format, ranges[0].0, seed),
    ((start, end)) => {
      padded = source.read(start, end, padding)
      match format {
        :bytecode => fast_binary.read_piece(padded)
        :listing => fast_listing.read_piece(padded, seed)
      }
    },
    (edit joiner, take draft) => joiner.add(draft),
  )
}

// Divides a module into ranges of whole functions.
fn split(source: Source, format: Format, start: Size, piece_size: PieceSize) -> List<(Int, Int)> {
  require start <= source.size()
  claim never panics
  claim if succeeds {
    result.size > 0 and every range in result { 0 <= range.0 <= range.1 <= source.size() }
  }

  var cuts = List<Int>()
  for cut in start + piece_size..source.size() by piece_size { cuts.push(cut) }
  boundaries =
    cores.map(cuts, cut => find_boundary(source, format, cut, min(cut + piece_size, source.size())))

  var ranges = List<(Int, Int)>(), previous = start
  prove every found in boundaries { (found else 0) <= source.size() }
  for found in boundaries {
    invariant 0 <= previous <= source.size()
    invariant every range in ranges { 0 <= range.0 <= range.1 <= source.size() }

    if found is some(boundary) and boundary > previous {
      ranges.push((replace(edit previous, boundary), boundary))
    }
  }

  ranges.push((previous, source.size()))
  ranges
}

// Looks for the start of a function between two offsets. There's usually one close to the first.
fn find_boundary(source: Source, format: Format, start: Int, limit: Int) -> Int? {
  require 0 <= start <= limit <= source.size()
  claim never panics
  claim if succeeds and result is some(at) { start <= at <= limit }

  var end = start
  while end < limit {
    end = min(start + max(8 * (end - start), 2048), limit)
    window = source.read(start, end)
    found = match format {
      :bytecode => fast_binary.guess_boundary(window)
      :listing => fast_listing.find_heading(window)
    }

    if found is some(at) { return start + at }
  }

  none
}

// Makes the outline of a module from what a plain reader made of its bytes. This is for one that
// `load` has wrongly refused, and it only fails if the module is too large for one piece.
pub fn load_plainly(bytes: [u8], parsed: Listing, seed: u64) -> Outline fails Refused {
  if bytes.size > max_piece_size { fail Refused {} }
  format: Format = if binary.is_binary(bytes) { :bytecode } else { :listing }
  starts = match format {
    :bytecode => bytecode_starts(bytes) catch _ { fail Refused {} }
    :listing => listing_starts(bytes, parsed)
  }

  var piece = Piece.with_room(0), names = Mentions(), position: u32 = 0
  for id, function in parsed.module.functions {
    (offset, line) = starts[id]
    name = names.add_text(function.name)
    shape = pieces.shape_of(function.linkage, function.signature)
    piece.begin_function(Header { offset, line, instruction: position, name, shape })
    for instruction in function.code {
      piece.add_instruction(position, instruction)
      position += 1
    }
  }

  piece.finish(position)
  var joiner = Joiner(format, 0, seed)
  joiner.add(Draft(piece, names, byte_count: bytes.size, line_count: 0))
  joiner.finish_plainly(parsed.module)
}

// These two return the numbers of bytes and lines that come before each function.
fn bytecode_starts(bytes: [u8]) -> List<(Size, u32)> {
  var input = cursor.new(bytes), starts = List<(Size, u32)>()
  for _ in 0..binary.read_preamble(edit input) {
    starts.push((input.position(), 0))
    _ = binary.read_function(edit input)
  }

  starts
}

fn listing_starts(bytes: [u8], parsed: Listing) -> List<(Size, u32)> {
  var starts = List<(Size, u32)>(), offset = listing.first_line_start(bytes), line: u32 = 0
  for source in parsed.sources {
    while line + 1 < source.heading.number {
      offset += bytes[offset..].find_or_end('\n') + 1
      line += 1
    }

    starts.push((offset, line))
  }

  starts
}
