import random
import ./budget
import ./generator { cyclic_table, random_export }
import ./protocol
import ./samples { outline_of, subject_of }
import ./screening
import ./search
import ./subject { Subject }

test "the skimmer only clears an export in which the search finds nothing" (seed: u64) {
  var rng = random.new(seed)
  rules = protocol.parse(cyclic_table)
  for _ in 0..30 {
    subject = Subject(rules, outline_of(random_export(edit rng)))
    suspects = screening.screen(subject, budget.default_spare_facts).suspects
    expect suspects.is_empty() == search.analyze(subject).findings.is_empty()
  }
}

test "a stale copy isn't taken for a new handle that was made in the same register" {
  subject = subject_of("export a();h0 = open();h1 = h0;abandon(h0);h0 = open();abandon(h1);return")
  expect screening.screen(subject, budget.default_spare_facts).suspects == [[0]]
}
