// Recognizes the lines of a listing that only work on numbers. They're half of it, and have no ops,
// so all that matters is that they're valid. With its digits turned to zeros, such a line has one
// of about a hundred forms, which are looked up with no branches.
import masks
import ./bytecode { Operator }

const max_size = 16

// A line of up to 16 bytes, padded with `#`, which no line's text has.
data Form { head: u64 = 0, tail: u64 = 0 }

fn all_forms() -> List<Form> {
  registers = ["n0", "n00"]
  var lines = List<Text>()
  for first in registers {
    for digits in 1..=11 {
      lines += ["{first} = {"0".repeat(digits)}", "{first} = -{"0".repeat(digits)}"]
    }

    for second in registers {
      lines += ["{first} = {second}", "{first} = load {second}", "store {first}, {second}"]
      for third in registers {
        lines += Operator.all.map(operator => "{first} = {second} {operator.symbol} {third}")
      }
    }
  }

  lines.filter(line => line.size <= max_size).map(line => form_in(line.pad_end(max_size, '#')))
}

inline fn form_in(bytes: [u8]) -> Form {
  Form { head: bytes.load_le64(0), tail: bytes.load_le64(8) }
}

// A hash table with no collisions.
data Table { multiplier: u64, slots: List<Form> }

inline fn slot_for(form: Form, multiplier: u64) -> Int {
  Int(((form.head +% form.tail.rotate_left(29)) *% multiplier) >> 54)
}

// A spare slot repeats a form, so that no line can match it by chance.
fn find_table() -> Table {
  forms = all_forms()
  var multiplier: u64 = 1
  while Set.of(forms.map(form => slot_for(form, multiplier))).size < forms.size {
    multiplier = multiplier *% 0x9e37_79b9_7f4a_7c15
  }

  var slots = List.filled(1024, forms[0])
  for form in forms { slots[slot_for(form, multiplier)] = form }
  Table { multiplier, slots }
}

const known_forms = find_table()

// Looks at the first `size` of 18 bytes. It says no to a few lines that are valid, such as long
// ones.
pub inline fn is_arithmetic(bytes: [u8], size: Int) -> Bool {
  require bytes.size >= max_size + 2

  kept = u8(size.clamp(0, max_size))
  var plain = [u8(0); max_size]
  for k in 0..max_size {
    byte = if is_digit(bytes[k]) { '0' } else { bytes[k] }
    plain[k] = if u8(k) < kept { byte } else { '#' }
  }

  too_high = masks.bitmask_x16(k => {
    (tens, units) = (bytes[k + 1], bytes[k + 2])
    (bytes[k] == 'n') & is_digit(units) & ((tens > '6') | ((tens == '6') & (units > '3')))
  })

  form = form_in(plain)
  known = known_forms.slots[slot_for(form, known_forms.multiplier)]
  (((known.head ^ form.head) | (known.tail ^ form.tail) | too_high) == 0) & (size <= max_size)
}

inline fn is_digit(byte: u8) -> Bool { byte -% '0' < 10 }

fn accepts(line: Str) -> Bool { is_arithmetic(line.pad_end(max_size + 2, '\n'), line.size) }

test accepts {
  "n63 = n10 == n59"  => true
  "n0 = -1234567890"  => true
  "store n1, n22"     => true
  "n1 = load n2"      => true
  "n63 = n10 == n590" => false
  "n64 = 1"           => false
  "n0 = n1 + n70"     => false
  "n0 = n1 / n2"      => false
  "n0 = h1"           => false
  "n0 = "             => false
  ""                  => false
}
