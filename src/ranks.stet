// The lemmas that show that counting bits finds each function's ops inside its piece.
part of pieces

spec fn ones_below(words: [u64], position: u32) -> Int {
  require position / 64 < words.size

  ones_in(words[..position / 64]) + low_bits(words[position / 64], position % 64).count_ones()
}

proof fn low_bits_rise(bits: u64, fewer: u32, more: u32) {
  require fewer <= more < 64
  claim low_bits(bits, fewer).count_ones() <= low_bits(bits, more).count_ones()
  claim low_bits(bits, more).count_ones() <= more
  claim low_bits(bits, more).count_ones() <= bits.count_ones()
}

proof fn rank_rises(words: [u64], start: u32, end: u32) {
  require start <= end, end / 64 < words.size
  claim ones_below(words, start) <= ones_below(words, end) <= min(ones_in(words), end)

  low_bits_rise(words[end / 64], if start / 64 == end / 64 { start % 64 } else { 0 }, end % 64)
  prove ones_in(words[..end / 64 + 1]) == ones_in(words[..end / 64]) + words[end / 64].count_ones()
}

pub proof fn has_code(piece: Piece, function: Size) {
  require piece.is_finished(), function < piece.headers.size

  spec start = piece.headers[function].instruction
  spec end = piece.headers.get(function + 1)?.instruction else piece.instruction_count
  claim start <= end <= piece.instruction_count
  claim ones_below(piece.has_op, start)
    <= ones_below(piece.has_op, end)
    <= min(piece.words.size, end)

  rank_rises(piece.has_op, start, end)
}

// This is `op_index`, for claims that need a value at any position.
pub spec fn Code.ops_before(self, pc: Pc) -> Int {
  opaque

  position = @start + pc
  earlier = low_bits(@piece.has_op.get(position / 64) else 0, u32(position % 64))
  (@piece.ops_before.get(position / 64) else 0) + earlier.count_ones() - @first_op
}
