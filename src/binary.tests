import random
import ./generator { random_listing }
import ./listing

const small = """
  import open() -> handle
  export f(n0)
  again:
    h1 = open() catch again
    n1 = -2
    n2 = n0 < n1
    unless h1 goto again
    return
  """

fn small_bytes() -> List<u8> { encode(listing.parse(small).module) }

test "the binary format matches an example that's worked by hand" {
  expect small_bytes() == concat([
    [0, 'c', 'o', 'r', 1, 2],
    [4, 'o', 'p', 'e', 'n', 0, 0, 0, 1, 0],
    [1, 'f', 2, 0, 1, 0, 5],
    [9, 0, 0, 1, 1],
    [0, 1, 3],
    [1, 2, 0, 3, 1],
    [8, 1, 0],
    [10, 255],
  ])
}

test "decoding undoes encoding" (seed: u64) {
  var rng = random.new(seed)
  module = listing.parse(random_listing(edit rng)).module
  expect decode(encode(module)).functions == module.functions
}

test "a module that's cut short anywhere is refused" {
  bytes = small_bytes()
  for size in 0..bytes.size { expect decode(bytes[..size]) fails Damaged.truncated(_) }
}

fn with_byte(offset: Int, byte: u8) -> Module {
  var bytes = small_bytes()
  bytes[offset] = byte
  decode(bytes)
}

test "a failure says where the problem is" {
  expect with_byte(4, 2) fails Damaged.bad_value(4)
  expect with_byte(18, 3) fails Damaged.bad_value(18)
  expect with_byte(19, 65) fails Damaged.bad_value(19)
  expect with_byte(23, 12) fails Damaged.bad_value(23)
  expect with_byte(26, 128) fails Damaged.bad_value(26)
  expect with_byte(29, 64) fails Damaged.bad_value(29)
  expect with_byte(27, 6) fails Malformed { defect: :bad_target, function: 1, pc: 0 }
  expect with_byte(17, 27) fails Malformed { defect: :bad_name, .. }
  expect decode(concat([small_bytes(), [0]])) fails Damaged.trailing_bytes(41)
}

test "a count that's too large, or larger than the input, is refused" {
  start = [u8(0), 'c', 'o', 'r', 1]
  expect decode(concat([start, [255, 255, 255, 255, 15]])) fails Damaged.truncated(10)
  expect decode(concat([start, [255, 255, 255, 255, 16]])) fails Damaged.bad_value(5)
  expect decode(concat([start, [u8(255); 11]])) fails Damaged.bad_value(5)
}
