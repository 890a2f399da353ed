import ./samples { request_table }

test "a mode's parameters lead back to it" {
  shape = Shape { linkage: :private, handles: each(0, 1, 4, 5, 64), numbers: 0, output: :nothing }
  var numbering = Numbering()
  if shape.handles > 4 {
    for bits in [u64(3), 30, 3] {
      numbering.add(Overlap { function: 7, passed: Holders { bits } })
    }

    expect numbering.mode_count(7, shape.handles) == Numbering().mode_count(7, shape.handles) + 2
    expect numbering.mode_index(8, shape.handles, Holders { bits: 3 }) is none
  }

  for index in 0..numbering.mode_count(7, shape.handles) {
    expect numbering.mode_index(7, shape.handles, numbering.holders_in(7, shape.handles, index))
      == index
  }
}

test "an import's summary is its column of the table" {
  rules = protocol.parse(request_table)
  shape = Shape { linkage: :imported, handles: 1, numbers: 0, output: :nothing }
  validate = import_summary(rules, :governed(1), shape, true)
  expect validate.troubled == ~just(0) and validate.kept == [0, 0, 0]
  expect validate.changes
    == [Change { lanes: 1, ending: :returns, to: 1 }, Change { lanes: 1, ending: :failure, to: 2 }]

  amount = import_summary(rules, :governed(2), shape, true)
  expect amount == Summary { troubled: ~u32(7), kept: [7, 0, 0] }
}
