// Reads a module into an outline, a piece at a time and on all cores, so that the whole file is
// never in memory.
import cores
import cursor
import ./binary
import ./fast_binary
import ./fast_listing
import ./outline { Format, Joiner, Outline }
import ./pieces { Refused, padding }
import ./source { Source }

// A piece of this many bytes stays in a core's cache while it's read.
pub const default_piece_size = 256 * 1024

pub fn load(source: Source, seed: u64, piece_size: Int = default_piece_size) -> Outline {
  beginning = source.read(0, min(source.size(), 16))
  if not binary.is_binary(beginning) {
    return read_pieces(source, :listing, split(source, :listing, 0, piece_size), seed)
  }

  var input = cursor.new(beginning)
  count = binary.read_preamble(edit input) catch _ { fail Refused {} }
  start = input.position()

  // Each piece has to end exactly where the next starts, so a boundary that was guessed wrongly
  // gets the module refused. It's then read as one piece, which needs no guess.
  outline = read_pieces(
    source,
    :bytecode,
    split(source, :bytecode, start, piece_size),
    seed,
  ) catch Refused(_) {
    read_pieces(source, :bytecode, [(start, source.size())], seed)
  }

  if outline.shapes.size != count { fail Refused {} }
  outline
}

fn read_pieces(source: Source, format: Format, ranges: [(Int, Int)], seed: u64) -> Outline {
  joiner = cores.fold(
    ranges,
    :in_order,
    Joiner(format, ranges[0].0, seed),
    ((start, end)) => {
      padded = source.read(start, end, padding)
      match format {
        :bytecode => fast_binary.read_piece(padded)
        :listing => fast_listing.read_piece(padded, seed)
      }
    },
    (edit joiner, take draft) => joiner.add(draft),
  )

  joiner.finish()
}

// Divides a module into ranges of whole functions.
fn split(source: Source, format: Format, start: Int, piece_size: Int) -> List<(Int, Int)> {
  var cuts = List<Int>()
  for cut in start + piece_size..source.size() by piece_size { cuts.push(cut) }
  boundaries =
    cores.map(cuts, cut => find_boundary(source, format, cut, min(cut + piece_size, source.size())))

  var ranges = List<(Int, Int)>(), previous = start
  for found in boundaries {
    if found is some(boundary) { ranges.push((replace(edit previous, boundary), boundary)) }
  }

  ranges.push((previous, source.size()))
  ranges
}

// Looks for the start of a function between two offsets. There's usually one close to the first.
fn find_boundary(source: Source, format: Format, start: Int, limit: Int) -> Int? {
  var end = start
  while end < limit {
    end = min(start + max(8 * (end - start), 2048), limit)
    window = source.read(start, end)
    found = match format {
      :bytecode => fast_binary.guess_boundary(window)
      :listing => fast_listing.find_heading(window)
    }

    if found is some(at) { return start + at }
  }

  none
}
