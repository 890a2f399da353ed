import ./samples { subject_of }

// Lists what's found in the body of an export, with the position of each instruction.
fn found_in(body: Str) -> Text { found("export main(n0);{body}") }

fn found(code: Str) -> Text {
  subject = subject_of(code)
  analysis = analyze(subject)
  states = subject.protocol.states
  calls = subject.protocol.calls
  analysis.findings
    .map(finding => {
      what = match finding.problem {
        :misuse(call, state) => "{calls[call].name} when {states[state].name}"
        :null_use(call) => "{calls[call].name} on null"
        :leak(state) => "leak when {states[state].name}"
        :stuck => "stuck"
        :unchecked(blind) => "{blind.name}"
      }

      "{finding.at.pc}: {what}"
    })
    .join(", ")
}

test "a request that's finished or abandoned on every path passes" {
  expect found_in("h0 = open();validate(h0) catch bad;finish(h0);return;bad:;abandon(h0);fail")
    == ""
}

test "a call that the table doesn't allow in a handle's state is found" {
  expect found_in("h0 = open();finish(h0);return") == "1: finish when opened"
  expect found_in("h0 = open();abandon(h0);abandon(h0);return") == "2: abandon when abandoned"
  expect found_in("h0 = open();abandon(h0);n0 = amount(h0);return") == "2: amount when abandoned"
}

test "a leak is found where the handle's last chance goes" {
  expect found_in("h0 = open();return") == "0: leak when opened"
  expect found_in("h0 = open();if n0 goto out;abandon(h0);out:;return") == "1: leak when opened"
  expect found_in("h0 = open();h0 = open();abandon(h0);return") == "0: leak when opened"
  expect found_in("again:;h0 = open();goto again") == "0: leak when opened"
}

test "error exits are paths too" {
  expect found_in("h0 = open();validate(h0);finish(h0);return") == "1: leak when rejected"
  expect found_in("h0 = open();log(n0);abandon(h0);return") == "1: leak when opened"
  expect found_in("h0 = open();validate(h0) catch on;on:;finish(h0);return")
    == "2: finish when rejected"
}

test "copies share a state, and other handles don't" {
  expect found_in("h0 = open();h1 = h0;h0 = null;abandon(h1);return") == ""
  expect found_in("h0 = open();h1 = h0;abandon(h1);abandon(h0);return")
    == "3: abandon when abandoned"

  // The two are swapped on one path, and each is still abandoned once.
  swap = "if n0 goto on;h2 = h0;h0 = h1;h1 = h2;on:"
  expect found_in("h0 = open();h1 = open();{swap};abandon(h0);abandon(h1);return") == ""
}

test "each time round a loop has its own handle" {
  expect found_in("h0 = open();again:;h1 = open();abandon(h0);h0 = h1;goto again") == ""
  expect found_in("h0 = open();again:;abandon(h0);if n0 goto again;return")
    == "1: abandon when abandoned"
}

test "a test of the value that's being followed goes one way" {
  maybe_open = "if n0 goto on;h0 = open();on:"
  expect found_in("{maybe_open};unless h0 goto out;abandon(h0);out:;return") == ""
  expect found_in("{maybe_open};abandon(h0);return") == "2: abandon on null"
  expect found_in("h0 = open();abandon(h0);h0 = null;abandon(h0);return") == "3: abandon on null"
}

test "a test of any other handle goes both ways, even where no real run could" {
  together = "if n0 goto on;h0 = open();h1 = open();on:;unless h0 goto out;abandon(h0)"
  expect found_in("{together};abandon(h1);out:;return") == "3: leak when opened, 5: abandon on null"
  expect found_in("h0 = open();if h1 goto out;abandon(h0);out:;return") == "1: leak when opened"
  expect found_in("h0 = open();h1 = h0;unless h1 goto out;abandon(h0);out:;return") == ""
}

test "a handle that can't be followed is unchecked" {
  expect found_in("h0 = open();store n0, h0;return") == "1: stored"
  expect found_in("h0 = open();abandon(h0);keep(h0);return") == "2: sent_to_host"
  expect found_in("h0 = load n0;return") == "0: loaded"
  expect found_in("h0 = fetch();abandon(h0);return") == "0: got_from_host"
  expect found("export f(h0);abandon(h0);return") == "0: given_by_host"
  expect found("export f() -> handle;h0 = open();return h0") == "1: returned_to_host"
}

test "numbers and nulls can go anywhere, and code that can't be reached doesn't count" {
  expect found_in("n1 = load n0;store n0, n1;store n0, h0;keep(h0);return;h0 = open();fail") == ""
}

test "what a helper does to a handle, its caller sees" {
  drop = "function drop(h0);abandon(h0);return"
  expect found_in("h0 = open();drop(h0);return;{drop}") == ""
  expect found_in("h0 = open();drop(h0);abandon(h0);return;{drop}") == "2: abandon when abandoned"
  expect found_in("h0 = open();drop(h0);return;function drop(h0);return") == "1: leak when opened"
}

test "a handle that's lent to a helper that never returns hasn't leaked, but is stuck" {
  expect found_in("h0 = open();spin(h0);return;function spin(h0);again:;goto again") == "1: stuck"
}

test "a handle is stuck at its loop's last step back, once for all of its states" {
  expect found_in("h0 = open();a:;n0 = amount(h0);if n0 goto a;goto a") == "3: stuck"
  expect found_in("h0 = open();validate(h0) catch a;a:;n0 = amount(h0);goto a") == "3: stuck"
  expect found_in("h0 = open();a:;log(n0) catch a;if h0 goto a;goto a") == "2: stuck"

  // The first of these loops can be left, though only for the second.
  expect found_in("h0 = open();a:;if n0 goto a;b:;n0 = amount(h0);goto b") == "3: stuck"
}

test "a handle isn't stuck if a path leads it to another warning" {
  expect found_in("h0 = open();a:;n0 = amount(h0);log(n0);goto a") == "2: leak when opened"
  helper = "function f(h0);if n0 goto on;store n0, h0;on:;return"
  expect found_in("h0 = open();a:;f(h0);goto a;{helper}") == "1: stored"
}

test "another handle's warning doesn't free one that's stuck" {
  halt = "function halt();a:;h0 = load n0;h0 = open();goto a"
  expect found_in("h0 = open();halt();abandon(h0);return;{halt}")
    == "0: loaded, 1: leak when opened, 1: stuck"
}

test "a handle is stuck at a call that may never come back, and not at the loop around it" {
  wait = "function wait();a:;if n0 goto b;return;b:;goto b"
  expect found_in("h0 = open();a:;wait();n0 = amount(h0);goto a;{wait}") == "1: stuck"
  expect found_in("h0 = open();abandon(h0);wait();unless h0 goto a;a:;return;{wait}") == ""
}

test "a handle is stuck in the function that holds it by then" {
  make = "function make() -> handle;h0 = open();if n0 goto a;return h0;a:;if h0 goto a;fail"
  expect found_in("h0 = make();a:;n0 = amount(h0);goto a;{make}") == "2: stuck, 3: stuck"
}

test "a helper can open a handle, or hand one back" {
  make = "function make() -> handle;h5 = open();return h5"
  pass = "function pass(h0, h1) -> handle;return h1"
  expect found_in("h0 = make();h1 = pass(h2, h0);abandon(h1);return;{make};{pass}") == ""
  expect found_in("h0 = make();h1 = make();abandon(h0);return;{make}") == "1: leak when opened"
}

test "a helper that's passed one handle twice is searched apart from one that's passed two" {
  both = "function both(h0, h1);abandon(h0);abandon(h1);return"
  expect found_in("h0 = open();h1 = open();both(h0, h1);return;{both}") == ""
  expect found_in("h0 = open();both(h0, h0);return;{both}") == "1: abandon when abandoned"
}

test "a helper's error exits are kept apart from its returns" {
  check = "function check(h0);validate(h0) catch bad;return;bad:;abandon(h0);fail"
  expect found_in("h0 = open();check(h0);finish(h0);return;{check}") == ""

  around = "h0 = open();work(n0);abandon(h0);return;function work(n0)"
  expect found_in("{around};return") == ""
  expect found_in("{around};log(n0);return") == "1: leak when opened"
}

test "recursion is followed to any depth" {
  even = "function even(h0, n0);if n0 goto more;abandon(h0);return;more:;odd(h0, n0);return"
  start = "h0 = open();even(h0, n0);return;{even};function odd(h0, n0);even(h0, n0)"
  expect found_in("{start};return") == ""
  expect found_in("{start};abandon(h0);return") == "1: abandon when abandoned"
}

test "a helper is searched once for each context, however often it's called" {
  // Without summaries, this would take 2^60 calls.
  var code = "export main();h0 = open();f0(h0);abandon(h0);return"
  for level in 0..60 {
    code.add(";function f{level}(h0);f{level + 1}(h0);f{level + 1}(h0);return")
  }

  code.add(";function f60(h0);n0 = amount(h0);return")

  subject = subject_of(code)
  analysis = analyze(subject)
  expect analysis.findings.is_empty()
  expect analysis.searches.size == 1 + 2 * 61
}

// Each branch may copy h0 to another register. If those are read later, that's 2^10 cases.
fn scattering(reads_copies: Bool) -> Text {
  var code = "export tangle(n0);h0 = open()"
  for slot in 1..=10 { code.add(";if n0 goto skip{slot};h{slot} = h0;skip{slot}:") }
  if reads_copies {
    for slot in 1..=10 { code.add(";unless h{slot} goto on{slot};on{slot}:") }
  }

  "{code};abandon(h0);return"
}

fn problems(code: Str, spare_facts: Size) -> List<Problem> {
  analyze(subject_of(code), spare_facts).findings.map(finding => finding.problem)
}

test "copies that are never read cost nothing" { expect problems(scattering(false), 0) == [] }

test "a handle with too many cases is unchecked, and other functions are still checked" {
  expect problems(scattering(true), 10_000) == []
  expect problems("{scattering(true)};export leaky();h0 = open();n0 = amount(h0);return", 0)
    == [:unchecked(:over_budget), :leak(0)]
}
