test result_of {
  :exactly(-1), :less, :exactly(0)    => :exactly(1)
  :exactly(2), :less, :exactly(2)     => :exactly(0)
  :exactly(2), :equal, :exactly(2)    => :exactly(1)
  :set, :equal, :exactly(0)           => :unknown
  :exactly(1), :add, :exactly(1)      => :unknown
  :exactly(0), :multiply, :exactly(0) => :unknown
}

test "only the register that's tested learns from a branch" {
  var known = Knowledge()
  known.run(:load(number(0), 0), :unknown)
  known.run(:assign(number(1), number(0)), :unknown)
  is_set = each(true, false)
  expect known.assume(number(0), is_set) and not known.assume(number(0), not is_set)
  expect known.of(number(0)) == if is_set { :set } else { :exactly(0) }
  expect known.of(number(1)) == :unknown
}

test "the same knowledge compares equal, however it came about" (writes: List<(u8, Known)>) {
  var known = Knowledge(), lasts = List.filled(4, Known.exactly(0))
  for (slot, value) in writes {
    known.write(number(slot % 4), value)
    lasts[slot % 4] = value
  }

  var direct = Knowledge()
  for slot, value in lasts {
    direct.write(number(Slot(slot)), value)
    expect known.of(number(Slot(slot))) == value
  }

  expect known == direct
}

test "just what's needed is kept" (value: Known, need: Need) {
  var known = Knowledge(), needs = Needs {}
  known.write(number(63), value)
  needs.add(number(63), need)
  known.keep(needs)
  expect known.of(number(63)) == value.as_needed(need) and known.of(number(0)) == :unknown
}
