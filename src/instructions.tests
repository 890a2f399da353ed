import random
import ./generator { Scale, random_listing }
import ./samples { outline_of }

test "the instructions are those that the plain readers find" (seed: u64) {
  var rng = random.new(seed)
  text = random_listing(edit rng, each(Scale.all))
  module = listing.parse(text).module
  untidy = "\u{feff}# a note\n{text.replace("\n", " # note:\r\n\n\t")}"
  for bytes in [copy text.trim().bytes, copy untidy.bytes, binary.encode(module)] {
    expect read_all(outline_of(bytes), :memory(copy bytes), batch_size: rng.between(1, 20))
      == module.functions.map(function => function.code)
  }
}
