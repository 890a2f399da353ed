import ./samples { request_table }

test "a mode's parameters lead back to it" {
  shape = Shape { linkage: :private, handles: each(0, 1, 4, 5, 64), numbers: 0, output: :nothing }
  for index in 0..mode_count(shape) {
    expect mode_index(shape.handles, holders_in(shape, index)) == index
  }
}

test "an import's summary is its column of the table" {
  rules = protocol.parse(request_table)
  shape = Shape { linkage: :imported, handles: 1, numbers: 0, output: :nothing }
  validate = import_summary(rules, :governed(1), shape, true)
  expect validate.troubled == ~just(0) and validate.kept == [0, 0, 0]
  expect validate.changes
    == [Change { lanes: 1, ending: :returns, to: 1 }, Change { lanes: 1, ending: :failure, to: 2 }]

  amount = import_summary(rules, :governed(2), shape, true)
  expect amount == Summary { troubled: ~u32(7), kept: [7, 0, 0] }
}
