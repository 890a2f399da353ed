// Compares the fast readers with the plain ones, on good modules and damaged ones.
import random { Rng }
import ./bytecode { Module }
import ./generator { Scale, random_listing }
import ./ops
import ./syntax

// Instructions at and past the limits of the fast paths.
const unusual = """
  import many(h0, h1, h2, n0, n1, n2, n3, n4, n5, n6, n7) -> number
  import a_name_that_is_longer_than_thirty_two_bytes(h0, h1, n0, n1, n2, n3, n4) -> handle
  export f() -> number
  top:
    n63 = many(h63, h0, h7, n0, n1, n2, n3, n4, n5, n6, n63) catch top
    h63 = a_name_that_is_longer_than_thirty_two_bytes(h1, h63, n9, n19, n2, n3, n63)
    n59 = -9223372036854775808
    n60 = 2199023255551
    n0 = n63 == n10
    n1 = n0 * n6
    n1 = n63
    n12 = load n63
    store n63, n1
    h63 = h10
    unless h63 goto top
    if n63 goto top
    return n5
  function g(h0, n0)  # é
    h0 = null
    h1 = load n0
    g(h1, n2) catch a
    store n1, h1
    goto a
  a:
    n0 = -12
    return
    fail
  """

fn expect_same(outline: Outline, module: Module) {
  expect outline.shapes
    == module.functions.map(function => pieces.shape_of(function.linkage, function.signature))
  for id, function in module.functions {
    var piece = Piece.with_room(0)
    piece.begin_function(Header {
      offset: 0,
      line: 0,
      instruction: 0,
      name: 0,
      shape: outline.shapes[id],
    })

    for pc, instruction in function.code { piece.add_instruction(u32(pc), instruction) }
    piece.finish(u32(function.code.size))

    plain = piece.code(0)
    code = outline.code(u32(id))
    expect outline.name(u32(id)) == function.name and code.size == plain.size
    for pc in 0..code.size {
      expect code.has_op(pc) == plain.has_op(pc)
      op = code.op_at(pc) else continue
      expected = plain.op(plain.op_index(pc))
      expect op == ops.Op { ..expected, more: op.more }
      expect code.more_handles(op) == plain.more_handles(expected)
    }
  }
}

fn read_plainly(bytes: [u8]) -> Listing {
  if binary.is_binary(bytes) { return Listing { module: binary.decode(bytes), sources: [] } }
  listing.parse(bytes.utf8() else fail Refused {})
}

fn expect_agreement(bytes: [u8], piece_size: Int) {
  plain = read_plainly(bytes) catch _ {
    expect load(:memory(copy bytes), 1, piece_size) fails Refused {}
    return
  }

  fast = load(:memory(copy bytes), 1, piece_size)
  expect_same(fast, plain.module)

  // This is what `check` would use if the fast reader had refused the module.
  spare = load_plainly(bytes, plain, 1)
  expect_same(spare, plain.module)
  expect spare.format == fast.format and spare.called_exports == fast.called_exports
  for id in 0..u32(fast.shapes.size) {
    expect spare.offset(id) == fast.offset(id) and spare.offset(id + 1) == fast.offset(id + 1)
    expect spare.line(id) == fast.line(id)
  }
}

fn assembled(text: Str) -> List<u8> { binary.encode(listing.parse(text).module) }

test "bytecode is read as the plain reader reads it, however it's cut" (seed: u64) {
  var rng = random.new(seed)
  expect_agreement(assembled(random_listing(edit rng, each(Scale.all))), rng.between(20, 200))
}

test "both readers agree on bytecode that's cut short, or has a byte changed" {
  whole = assembled(unusual)
  for at in 0..whole.size {
    expect_agreement(whole[..at], 1000)
    for byte in [u8(0), 1, 2, 3, 4, 5, 6, 7, 8, 9, 10, 11, 12, 16, 63, 64, 127, 128, 254, 255] {
      var bytes = copy whole
      bytes[at] = byte
      expect_agreement(bytes, 1000)
    }
  }
}

test "code that looks like the start of a function doesn't mislead the reader" {
  // Each pair of these instructions also reads as an import named `.`.
  bytes = assembled("export f()\n{"n46 = n0 + n0\nh0 = null\n".repeat(40)}return")
  expect fast_binary.guess_boundary(bytes[100..]) is not none
  expect_agreement(bytes, 100)
}

test "a listing is read as the plain reader reads it, however it's cut and spaced" (seed: u64) {
  var rng = random.new(seed)
  text = random_listing(edit rng, each(Scale.all))
  (from, to) = [
    ("\n", "\n"),
    ("\n", " \r\n\t"),
    (" ", "\t "),
    (", ", ","),
    ("(", " ("),
    ("\n", " #{"é".repeat(40)}\n"),
  ][rng.below(6)]
  expect_agreement(text.replace(from, to), rng.between(20, 400))
}

test "both readers agree on a listing that's cut short, or has a byte changed, added or removed" {
  set_time_limit(120s)
  whole = unusual.bytes
  for at in 0..whole.size {
    expect_agreement(whole[..at], 1000)
    expect_agreement(concat([whole[..at], whole[at + 1..]]), 1000)
    for byte in concat(["hn047 \r\n#:=-(),", [0, 255]]) {
      for rest in [at, at + 1] {
        expect_agreement(concat([whole[..at], [byte], whole[rest..]]), 1000)
      }
    }
  }
}

test "both readers skip a byte-order mark, and only at the very start" (seed: u64) {
  var rng = random.new(seed)
  text = random_listing(edit rng)
  marked = "\u{feff}{text}"
  piece_size = rng.between(1, 400)
  expect_same(load(:memory(copy marked.bytes), 1, piece_size), listing.parse(text).module)
  expect_agreement(marked, piece_size)
  for misplaced in ["\u{feff}{marked}", marked.replace("\nexport", "\n\u{feff}export")] {
    expect listing.parse(misplaced) fails syntax.Mistake { .. }
    expect_agreement(misplaced, piece_size)
  }
}

test "a label belongs to one function, and is defined once" {
  text = each(
    "export f();a:;goto a;export g();goto a",
    "export f();fail;a:;export g();goto a",
    "export f();goto a;a:;export g();fail",
    "export f();a:;a:;fail",
    "a:;export f();fail",
    "n0 = 1;export f();fail",
    "import g();a:;export f();a:;fail;b:",
  )

  expect_agreement(text.replace(";", "\n"), 1000)
}

test "a target that's too far for a word is kept" {
  text = "export f()\nf() catch end\n{"n0 = 1\n".repeat(each(16_380, 16_381))}goto end\nend:\nfail"
  expect_agreement(text, 50_000)
  expect_agreement(assembled(text), 50_000)
}

test "a varint may be longer than it needs to be" {
  long_one: List<u8> = concat([[129], List.filled(each(0..9), u8(128)), [0]])
  one: List<u8> = [1]
  field = each(0..6)
  [count, name, size, callee, arguments, handler] =
    List.filled_by(6, at => if at == field { long_one } else { one }) else panic("there are six")
  function = concat([name, ['f', 2, 0, 1, 0, 2, 9], callee, arguments, [64, 255], handler, [11]])
  helper = concat([[1, 'g', 1, 0, 0, 0], size, [11]])
  bytes = concat([[0, 'c', 'o', 'r', 1, count[0] + 1], count[1..], helper, function])
  expect binary.decode(bytes) succeeds
  expect_agreement(bytes, 1000)
}

test "the largest target isn't taken for none" {
  expect_agreement([0, 'c', 'o', 'r', 1, 1, 1, 'f', 2, 0, 0, 0, 1, 6, 255, 255, 255, 255, 15], 1000)
}

test "a line of commas at the end of a piece isn't followed past it" {
  expect_agreement("export f()\n{each("f(", "export g(")}{",".repeat(each(30, 60, 500))}", 1000)
}

test "a last line that repeats any tokens is read as the plain reader reads it" (seed: u64) {
  var rng = random.new(seed)
  tokens =
    "f|(|)|,|, |h0|n63|n1, | = | |-|9|:|#|if |goto | catch |return|export |store |load ".split('|')
      .list()
  for _ in 0..100 {
    var line = ""
    for _ in 0..rng.between(1, 6) {
      token = tokens[rng.below(tokens.size)]
      line.add(token.repeat(if rng.chance(0.3) { rng.below(70) } else { 1 }))
    }

    expect_agreement("export f()\nf:\n{line}{if rng.chance(0.5) { "\nfail" } else { "" }}", 1000)
  }
}
