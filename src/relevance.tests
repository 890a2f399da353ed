import random
import ./generator
import ./samples { bodies_of, subject_of }

// Lists the registers that are needed as an export starts. One whose value is needed has a `=`.
fn needed(body: Str) -> Text {
  code = "export main(n0);{body}"
  subject = subject_of(code)
  bodies = bodies_of(code)
  var relevance = Relevance(subject, bodies), names = List<Text>()
  needs = relevance.settle(Use { function: 0, result: :nothing })
  for kind in bytecode.Kind.all {
    for slot in 0..bytecode.bank_size {
      need = needs.of(Register { kind, slot: Slot(slot) })
      if need != :nothing {
        names.push("{kind.letter}{slot}{if need == :value { "=" } else { "" }}")
      }
    }
  }

  names.join(" ")
}

const test_n1 = "if n1 goto end;end:;return"

test "a value is needed if it can get to a branch" {
  expect needed("h0 = h5;n1 = n2;unless h0 goto end;{test_n1}") == "h5 n2"
  expect needed("n1 = n2 < n3;{test_n1}") == "n2= n3="
  expect needed("again:;n1 = n2;n2 = n3;if n1 goto again;return") == "n2 n3"
}

test "a value isn't needed if it's only added, stored, logged or compared to no end" {
  expect needed("n1 = n2 + n3;store n4, n5;log(n6);n7 = n8 == n9;abandon(h0);{test_n1}") == ""
}

test "a value isn't needed if it's only compared with a number that's never exact" {
  expect needed("n1 = n2 == n0;{test_n1}") == ""
  expect needed("{each("n3 = load n3", "n3 = n3 + n3", "n3 = amount(h0)")};n1 = n3 < n2;{test_n1}")
    == ""
  expect needed("if n0 goto end;n1 = n2 == n0;{test_n1}") == "n0= n2="
}

test "a call that fails leaves the old value to be tested" {
  expect needed("n1 = f() catch on;on:;{test_n1};function f() -> number;fail") == "n1"
  expect needed("n1 = amount(h0) catch on;on:;{test_n1}") == ""
}

test "an argument is needed as far as this call's helper needs it" {
  helper = "function f(h0, n0, n1, n2) -> number;if n1 goto on;on:;return n2"
  expect needed("n9 = f(h0, n2, n3, n4);n1 = f(h0, n5, n6, n7);{test_n1};{helper}") == "n3 n6 n7"

  rotating = "function f(n0, n1, n2, n3);if n0 goto on;f(n1, n2, n0, n3);on:;return"
  expect needed("f(n4, n5, n6, n7);return;{rotating}") == "n4 n5 n6"
}

// Some code that leaves a number in n0, and may use the one that was there.
fn random_step(edit rng: random.Rng, label: Str) -> Text {
  generator.pick(edit rng, [
    "n5 = 1",
    "n5 = n0;n0 = n5",
    "n0 = 7",
    "n0 = load n0",
    "n0 = n0 + n0",
    "n0 = amount(h0)",
    "n5 = 3;n0 = n0 < n5",
    "if n0 goto {label};{label}:",
    "n5 = load n5;if n5 goto {label};n0 = 7;{label}:",
    "n5 = load n5;if n5 goto {label};n0 = load n0;{label}:",
  ])
}

test "a limit is needed just as it would be with the helpers' code written in place" (seed: u64) {
  var rng = random.new(seed)
  for _ in 0..20 {
    var in_place = "n5 = 1", called = "n5 = 1", helpers = ""
    for depth in 0..rng.between(1, 4) {
      (before, after) = (random_step(edit rng, "a{depth}"), random_step(edit rng, "b{depth}"))
      in_place = "{before};{in_place};{after}"
      helpers.add(";function f{depth}(n0) -> number;{before};{called};{after};return n0")
      called = "n0 = f{depth}(n0)"
    }

    start = random_step(edit rng, "start")
    comparing = "n1 = n0 < n2;{test_n1}"
    expect needed("{start};{called};{comparing}{helpers}").contains("n2=")
      == needed("{start};{in_place};{comparing}").contains("n2=")
  }
}

test "a recursion's result is only exact if one of its ways out makes it so" {
  (last, limit) = each(("n0 = load n0", ""), ("n0 = 7", "n2="))
  even = "function even() -> number;n0 = odd();return n0"
  odd =
    "function odd() -> number;n1 = load n1;if n1 goto on;n0 = even();return n0;on:;{last};return n0"
  expect needed("n3 = even();n1 = n3 < n2;{test_n1};{even};{odd}") == limit
}
