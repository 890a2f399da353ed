// What uses up --spare-facts, what doesn't, and what's reported when it runs out.
import random
import server/scenarios { run_command, write_file }
import ../generator
import ../main { check_code, failure, headings, passed, with_tool }
import ../samples { loading_flags, request_table, testing_flags }

test "a module that's too much work doesn't pass, until it's given more" with scenarios {
  // Each call lends four handles to a new helper.
  var code = "export a();h0 = open();h1 = open();h2 = open();h3 = open()", helpers = ""
  for id in 0..10 {
    code.add(";idle{id}(h0, h1, h2, h3)")
    helpers.add(";function idle{id}(h0, h1, h2, h3);return")
  }

  code.add(";abandon(h0);abandon(h1);abandon(h2);abandon(h3);return{helpers}")
  with_tool(() => {
    starved = check_code(code, "--spare-facts 0")
    expect starved.exit_code == 3
    expect starved.stdout.contains("there are too many cases to follow for the handle from a:2")
    expect starved.stdout.ends_with("not passed: 0 violations, 4 unchecked\n")
    expect check_code(code, "--spare-facts 1000").exit_code == 0
  })
}

test "flags that are too much work don't pass, even if no handle is open" with scenarios {
  tangle = "export a();{loading_flags(10)};{testing_flags(10, "a")};{testing_flags(10, "b")};return"
  with_tool(() => {
    starved = check_code(tangle, "--flags --spare-facts 100")
    expect starved.exit_code == 3
    expect headings(starved) == [
      "unchecked at a:26: there are too many cases to follow for the flags (--spare-facts allows more)",
      "not passed: 0 violations, 1 unchecked",
    ]
    expect check_code(tangle, "--flags --spare-facts 5000") == passed

    // Other functions are still checked.
    expect check_code("{tangle};export b();h0 = open();return", "--flags --spare-facts 0").stdout
      .ends_with("failed: 1 violation, 1 unchecked\n")
  })
}

test "a handle isn't called stuck because a helper's flags were too much work" with scenarios {
  tangle = "{loading_flags(10)};{testing_flags(10, "a")};{testing_flags(10, "b")};n20 = 1"
  helper = "function f() -> number;n0 = load n0;{each("n0 = 0", "if n0 goto end")};{tangle};end:;return n20"
  with_tool(() => {
    result = check_code(
      "export a();n0 = 0;h0 = open();a:;n0 = f();unless n0 goto a;abandon(h0);return;{helper}",
      "--flags --spare-facts 0",
    )

    expect result.exit_code == 3
    expect result.stdout.contains("a:5: there are too many cases to follow for the handle from a:3")
  })
}

test "sixty flags that are tested in turn need no spare facts" with scenarios {
  var code = "export a();h0 = open();n63 = load n63", afterward = ""
  later_use = each(
    "n60 = n60 + N",
    "store n60, N",
    "n60 = N == N",
    "n60 = same(N)",
    "n60 = N < n63;if n60 goto end",
  )
  for slot in 0..60 {
    tests = "if n{slot} goto a{slot};a{slot}:;unless n{slot} goto b{slot};b{slot}:"
    code.add(";n{slot} = amount(h0);{tests}")
    afterward.add(";{later_use.replace("N", "n{slot}")}")
  }

  code.add("{afterward};end:;abandon(h0);n0 = same(n61);if n0 goto out;out:;return")
  with_tool(() => {
    expect check_code("{code};function same(n0) -> number;return n0", "--flags --spare-facts 0")
      == passed
  })
}

// An export that picks twenty limits, and compares each with what `get` returns.
fn comparing_limits(ending: Str) -> Text {
  picks = List.filled_by(20, at => "n40 = load n40;if n40 goto a{at};n{at} = 100;a{at}:")
  tests = List.filled_by(20, at => "n40 = get();n41 = n40 < n{at};if n41 goto b{at};b{at}:")
  "export pay();{(picks + tests).join(";")};{ending}"
}

test "limits that are compared with a helper's unknown result need no spare facts" with scenarios {
  options = "--flags --spare-facts 0"
  with_tool(() => {
    loading = "function get() -> number;n0 = load n0;return n0"
    expect check_code("{loading};{comparing_limits("return")}", options) == passed

    clock = "function clock() -> number;n0 = now();return n0"
    helpers = "{clock};function get() -> number;n0 = clock();return n0"
    ending = "h0 = open();if n41 goto late;abandon(h0);late:;return"
    expect check_code("{helpers};{comparing_limits(ending)}", options) == failure([
      "leak at pay:169: the handle from pay:168 is left opened",
      "  pay:168  h0 = open()       now opened",
      "  pay:169  if n41 goto late  jumps <- never used again",
      "",
      "failed: 1 violation, 0 unchecked",
    ])
  })
}

// Each export is correct, and has 64 cases of its flags while it holds eight handles.
fn busy_exports(count: Int) -> Text {
  opening = List.filled_by(8, at => "h{at} = open()")
  picks = List.filled_by(6, at => "n9 = load n9;if n9 goto a{at};n{at} = 1;a{at}:")
  closing = List.filled_by(8, at => "abandon(h{at})")
  body = "{(opening + picks).join(";")};{testing_flags(6, "b")};{closing.join(";")};return"
  List.filled_by(count, id => "export pay{id}();{body}").join(";")
}

// That's enough to follow the flags of twenty such exports, but not to search them all.
const scant = "--flags --spare-facts 10000"

test "with --flags, unused states don't change the verdict" with scenarios {
  with_tool(() => {
    expect check_code(busy_exports(20), scant) == passed
    unused = List.filled_by(30, state => "p{state} no - - - - -\n").join("")
    write_file("table", request_table + unused)
    expect check_code(busy_exports(20), scant) == passed
  })
}

test "with --flags, passing a handle twice among five doesn't change the verdict" with scenarios {
  five = "function five(h0, h1, h2, h3, h4);return"
  extra = "export extra();h0 = open();five(h0, h1, h1, h1, h1);abandon(h0);return"
  with_tool(() => {
    expect check_code("{busy_exports(20)};{five};{extra}", scant) == passed
  })
}

// The request table with more states, which only a new call `park` leads to.
fn padded_table(edit rng: random.Rng) -> Text {
  count = rng.between(1, 70)
  var rows = request_table.lines()
    .filter(line => not line.is_blank() and not line.starts_with("#"))
    .map(line => "{line}")
  for state in 0..count {
    cells = List.filled_by(4, _ => generator.pick(edit rng, ["-", "opened", "p{rng.below(count)}"]))
    rows.insert(rng.between(2, rows.size), "p{state} no - {cells.join(" ")}")
  }

  for at, edit row in rows {
    is_closed = row.contains("yes")
    row.add(
      if at == 0 { " park" } else if at == 1 or is_closed { " -" } else { " p{rng.below(count)}" }
    )
  }

  rows.join("\n")
}

// A correct export that passes two handles and a null on in any parameters, through some helpers.
fn wide_calls(edit rng: random.Rng) -> Text {
  (width, depth) = (generator.pick(edit rng, [5, 6, 9, 64]), rng.between(1, 6))
  parameters = List.filled_by(width, slot => "h{slot}").join(", ")
  arguments = List.filled_by(width, _ => "h{rng.below(3)}").join(", ")
  var code =
    "export extra();h0 = open();h1 = open();wide0({arguments});abandon(h0);abandon(h1);return"
  for level in 0..depth {
    onward = List.filled_by(width, _ => "h{rng.below(width)}").join(", ")
    code.add(";function wide{level}({parameters});wide{level + 1}({onward});return")
  }

  "{code};function wide{depth}({parameters});return"
}

test "with --flags, no unused states or wide calls change a report" (seed: u64) with scenarios {
  set_time_limit(120s)
  var rng = random.new(seed)
  faulty = generator.random_relay(edit rng).replace("if n0", "n0 = load n0\nif n0")
  module = "{faulty}{busy_exports(10)};".replace(";", "\n")
  command = "check table module --flags --spare-facts 10000"
  with_tool(() => {
    write_file("module", module)
    before = run_command(command)
    expect not before.stdout.contains("too many cases")

    write_file("module", module + wide_calls(edit rng).replace(";", "\n"))
    expect run_command(command) == before

    write_file("module", module + generator.pick(edit rng, ["", "import park(h0)"]))
    write_file("table", padded_table(edit rng))
    expect run_command(command) == before
  })
}
