import ./modes { Change }
import ./samples { subject_of }

const opened: Lanes = 1
const still_open: Lanes = 7
const abandoned: Lane = 4

// Sums up a function that only calls imports: for its own values, and for one that's lent in h0.
fn summaries_of(code: Str) -> (Summary, Summary) {
  subject = subject_of("{code};export main();return")
  outline = subject.outline
  numbering = Numbering()
  var imports = Summaries(0), first_modes = List.filled(outline.shapes.size, ModeId(0))
  for id, role in subject.imports {
    first_modes[id] = imports.end()
    for index in 0..numbering.mode_count(id, outline.shapes[id].handles) {
      imports.push(modes.import_summary(subject.protocol, role, outline.shapes[id], index > 0))
    }
  }

  recent = Summaries(imports.end())
  job = Job {
    shape: outline.shapes[0],
    code: outline.code(0),
    may_end: ~still_open,
    first_modes,
    first_helper_mode: imports.end(),
    numbering,
    earlier: imports,
    recent,
  }

  var walker = Walker()
  walker.walk_own(job)
  own = copy walker.summary
  walker.walk_lent(job, only(0))
  (own, walker.summary)
}

test "a helper that closes a handle is only troubled by one that's closed already" {
  (own, lent) = summaries_of("function f(h0);unless h0 goto done;h1 = h0;abandon(h1);done:;return")
  expect own == Summary { kept: [every_lane, 0, 0] }
  expect lent == Summary {
    troubled: ~(still_open | null_only),
    relieved: still_open,
    kept: [null_only, 0, 0],
    changes: [Change { lanes: still_open, ending: :returns, to: abandoned }],
  }
}

test "a helper can return a handle of its own, or a null" {
  (own, _) = summaries_of("function f(h0) -> handle;if n0 goto done;h1 = open();done:;return h1")
  expect own == Summary { kept: [every_lane, opened | null_only, 0] }
}

test "a helper that leaks its own handle is troubled whatever it's lent" {
  (own, lent) = summaries_of("function f(h0);h1 = open();log(n0);abandon(h1);return")
  expect own.troubled == every_lane and lent.troubled == every_lane
}

test "the walker gives up on a handle that may be in millions of sets of registers" {
  var code = "function f(h0)"
  for slot in 1..=24 { code.add(";if n0 goto skip{slot};h{slot} = h0;skip{slot}:") }
  for slot in 1..=24 { code.add(";unless h{slot} goto on{slot};on{slot}:") }
  expect summaries_of("{code};return") fails TooHard {}
}
