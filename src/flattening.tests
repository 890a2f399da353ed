import random
import ./generator
import ./samples { flagged_subject, listing_of, loading_flags, request_table, testing_flags }
import ./screening
import ./search

fn suspects_in(code: Str, spare_facts: Size = 1000) -> List<List<FunctionId>> {
  subject = flagged_subject(request_table, listing_of(code), spare_facts)
  screening.screen(flatten(subject, spare_facts), spare_facts).suspects
}

// Returns how many of its modules the screen gave up on.
fn compare_with_search(seed: u64) -> Int {
  var rng = random.new(seed), too_hard = 0
  for _ in 0..30 {
    (rules, text) = generator.random_flagged(edit rng)
    subject = flagged_subject(rules, text, 1_000_000)
    flat = flatten(subject, 1 << 30)
    screened = screening.screen(flat, 1 << 30) catch _ {
      expect samples.is_very_tangled(subject, flat)
      too_hard += 1
      continue
    }

    expect screened.suspects.is_empty() == search.analyze(subject).findings.is_empty()
  }

  too_hard
}

test "the screen has a suspect just if a search with flags finds a problem" (seed: u64) {
  _ = compare_with_search(seed)
}

test "the screen gives up on a recursion of six handles that unfolds to 770 times its size" {
  expect compare_with_search(2147483649) == 1
}

test "a dead end is a way out of its helper, and doesn't relieve a handle" {
  helper = "function f(h0) -> number;a:;n0 = amount(h0);if n0 goto b;n0 = amount(h0);if n0 goto a;b:;return n0"
  start = "export a();h0 = open();a:;n0 = f(h0);if n0 goto a"
  expect suspects_in("{start};abandon(h0);return;{helper}") == []
  expect suspects_in("{start};goto a;{helper}") == [[0]]
}

test "a dead end is a way out of a helper that's looked at for traps" {
  helper = "function f(h0) -> number;n0 = amount(h0);if n0 goto b;abandon(h0);a:;goto a;b:"
  ending = "n0 = amount(h0);if n0 goto c;abandon(h0);c:;return n0"
  expect suspects_in(
    "export a();h0 = open();n0 = f(h0);unless n0 goto b;abandon(h0);b:;return;{helper};{ending}"
  ) == []
}

test "a handle that's returned at a dead end hasn't leaked" {
  maybe = "function maybe(n0) -> handle;if n0 goto on;h0 = open();on:;return h0"
  expect suspects_in("export a(n0);h0 = maybe(n0);unless h0 goto on;abandon(h0);on:;return;{maybe}")
    == []
}

test "suspects are listed together if they meet trouble in any variants of one helper" {
  helper = "function f(n0);if n0 goto on;on:;h0 = open();return"
  expect suspects_in("export a();f(n0);return;export b();n0 = 1;f(n0);return;{helper}") == [[0, 1]]
}

test "a module isn't flattened if it was cut, or has grown too much" {
  code = "export a();{loading_flags(10)};{testing_flags(10, "a")};{testing_flags(10, "b")};return"
  expect suspects_in(code, each(0, 5000)) fails TooHard {}
  expect suspects_in(code, 100_000) == []
}
