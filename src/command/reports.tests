// What a report says, and which warnings it has.
import random
import server/scenarios { run_command, write_file }
import ../binary
import ../budget
import ../generator { random_listing, random_table }
import ../listing
import ../main { check_code, failure, headings, unchecked, with_tool }
import ../plain/checker { plain_report }

test "each kind of misuse has its own heading" with scenarios {
  code = """
    export hasty()
      h0 = open()
      finish(h0)
      return
    export late()
      h0 = open()
      abandon(h0)
      n0 = amount(h0)
      return
    export empty()
      abandon(h0)
      return
    """

  with_tool(() => {
    expect check_code(code) == failure([
      "out of order at hasty:3: `finish` is called on the handle from hasty:2, which became opened at hasty:2",
      "  hasty:2  h0 = open()  now opened",
      "  hasty:3  finish(h0)   <- here",
      "",
      "use after closing at late:8: `amount` is called on the handle from late:6, which became abandoned at late:7",
      "  late:6  h0 = open()      now opened",
      "  late:7  abandon(h0)      now abandoned",
      "  late:8  n0 = amount(h0)  <- here",
      "",
      "null handle at empty:11: `abandon` is called on null",
      "  empty:11  abandon(h0)  <- here",
      "",
      "failed: 3 violations, 0 unchecked",
    ])
  })
}

test "a call of the protocol on null is reported as a null handle" with scenarios {
  with_tool(() => {
    expect check_code("export a();finish(h0);return").stdout.lines()[0]
      == "null handle at a:2: `finish` is called on null"
  })
}

test "a module whose handles can't be followed doesn't pass" with scenarios {
  code = "export a(h0) -> handle;h1 = load n0;h1 = fetch();h2 = open();if n0 goto b;keep(h2);b:;return h2"
  with_tool(() => {
    result = check_code(code)
    expect result.exit_code == 3
    expect headings(result) == [
      "unchecked at a:2: the host passes a handle to this export",
      "unchecked at a:2: a handle is loaded from memory",
      "unchecked at a:3: a handle comes from an import that isn't in the table",
      "unchecked at a:6: the handle from a:4 is passed to an import that isn't in the table",
      "unchecked at a:8: the handle from a:4 is returned to the host",
      "not passed: 0 violations, 5 unchecked",
    ]
  })
}

test "an unchecked handle has a path to where it comes in or escapes" with scenarios {
  code = """
    export given(h0)
      return
    export loaded()
      h0 = load n0
      return
    export returned() -> handle
      h0 = open()
      return h0
    """

  with_tool(() => {
    expect check_code(code) == unchecked([
      "unchecked at given:2: the host passes a handle to this export",
      "  given:2  return  <- here",
      "",
      "unchecked at loaded:4: a handle is loaded from memory",
      "  loaded:4  h0 = load n0  <- here",
      "",
      "unchecked at returned:8: the handle from returned:7 is returned to the host",
      "  returned:7  h0 = open()  now opened",
      "  returned:8  return h0    returns <- here",
      "",
      "not passed: 0 violations, 3 unchecked",
    ])
  })
}

test "a leak's path starts in the helper that opened the handle" with scenarios {
  code = """
    function begin() -> handle
      h3 = open()
      return h3
    export pay()
      h0 = begin()
      n0 = amount(h0)
      return
    """

  with_tool(() => {
    expect check_code(code) == failure([
      "leak at pay:6: the handle from pay:5 is left opened",
      "  begin:2  h3 = open()      now opened",
      "  begin:3  return h3        returns",
      "  pay:5    h0 = begin()     now opened",
      "  pay:6    n0 = amount(h0)  still opened <- never used again",
      "",
      "failed: 1 violation, 0 unchecked",
    ])
  })
}

test "a leak's last step is shown even if it doesn't involve the handle" with scenarios {
  with_tool(() => {
    code = "export a();h0 = open();log(n0) catch undo;return;undo:;abandon(h0);fail"
    expect check_code(code).stdout.lines()[2] == "  a:3  log(n0) catch undo  <- never used again"
  })
}

test "--full shows every instruction, and --steps cuts a path" with scenarios {
  code = "export a();n0 = 1;h0 = open();n0 = 2;finish(h0);return"
  heading =
    "out of order at a:5: `finish` is called on the handle from a:3, which became opened at a:3"
  ending = "\nfailed: 1 violation, 0 unchecked\n"
  with_tool(() => {
    expect check_code(code).stdout
      == "{heading}\n  a:3  h0 = open()  now opened\n  a:5  finish(h0)   <- here\n{ending}"
    expect check_code(code, "--full").stdout.lines()[1..5] == [
      "  a:2  n0 = 1",
      "  a:3  h0 = open()  now opened",
      "  a:4  n0 = 2",
      "  a:5  finish(h0)   <- here",
    ]
    expect check_code(code, "--steps 2").stdout
      == "{heading}\n  ... (--steps shows more of the path)\n  a:5  finish(h0)  <- here\n{ending}"
  })
}

test "each of two bad calls in a helper has a warning, if a path takes it" with scenarios {
  drop = "function drop(h0);abandon(h0);return"
  settle =
    "function settle(h0, n0);abandon(h0);if n0 goto other;drop(h0);return;other:;drop(h0);return"
  pay = "h0 = open();settle(h0, n0);return"
  heading = "double finish at drop:2: `abandon` is called on the handle from pay:13, which became abandoned at settle:5"
  first: List<Str> = [
    heading,
    "  pay:13    h0 = open()       now opened",
    "  pay:14    settle(h0, n0)    calls",
    "  settle:5  abandon(h0)       now abandoned",
    "  settle:6  if n0 goto other  doesn't jump",
    "  settle:7  drop(h0)          calls",
    "  drop:2    abandon(h0)       <- here",
    "",
  ]
  with_tool(() => {
    expect check_code("{drop};{settle};export pay(n0);{pay}", each("", "--flags")) == failure(
      first + [
        heading,
        "  pay:13     h0 = open()       now opened",
        "  pay:14     settle(h0, n0)    calls",
        "  settle:5   abandon(h0)       now abandoned",
        "  settle:6   if n0 goto other  jumps",
        "  settle:10  drop(h0)          calls",
        "  drop:2     abandon(h0)       <- here",
        "",
        "failed: 2 violations, 0 unchecked",
      ]
    )
    expect check_code("{drop};{settle};export pay();{pay}", "--flags")
      == failure(first + ["failed: 1 violation, 0 unchecked"])
  })
}

test "each of two calls in a helper that let a handle escape has a warning" with scenarios {
  save = "function save(h0);store n0, h0;return"
  park = "function park(h0, n0);if n0 goto other;save(h0);return;other:;save(h0);return"
  with_tool(() => {
    expect check_code("{save};{park};export pay(n0);h0 = open();park(h0, n0);return", "--flags")
      == unchecked([
        "unchecked at save:2: the handle from pay:12 is stored in memory",
        "  pay:12  h0 = open()       now opened",
        "  pay:13  park(h0, n0)      calls",
        "  park:5  if n0 goto other  doesn't jump",
        "  park:6  save(h0)          calls",
        "  save:2  store n0, h0      <- here",
        "",
        "unchecked at save:2: the handle from pay:12 is stored in memory",
        "  pay:12  h0 = open()       now opened",
        "  pay:13  park(h0, n0)      calls",
        "  park:5  if n0 goto other  jumps",
        "  park:9  save(h0)          calls",
        "  save:2  store n0, h0      <- here",
        "",
        "not passed: 0 violations, 2 unchecked",
      ])
  })
}

test "with --flags, a handle that's passed twice among five is followed in both" with scenarios {
  code = """
    function five(h0, h1, h2, h3, h4)
      abandon(h1)
      abandon(h4)
      return
    export good()
      h0 = open()
      h1 = open()
      five(h0, h0, h0, h1, h1)
      return
    export bad()
      h0 = open()
      five(h1, h0, h1, h1, h0)
      return
    """

  with_tool(() => {
    expect check_code(code, "--flags") == failure([
      "double finish at five:3: `abandon` is called on the handle from bad:11, which became abandoned at five:2",
      "  bad:11  h0 = open()               now opened",
      "  bad:12  five(h1, h0, h1, h1, h0)  calls",
      "  five:2  abandon(h1)               now abandoned",
      "  five:3  abandon(h4)               <- here",
      "",
      "failed: 1 violation, 0 unchecked",
    ])
  })
}

test "the command prints the plain checker's report" (seed: u64) with scenarios {
  var rng = random.new(seed)
  rules = random_table(edit rng)
  text = random_listing(edit rng)
  with_tool(() => {
    write_file("rules", rules)
    for module in [copy text.bytes, binary.encode(listing.parse(text).module)] {
      write_file("module", module)
      expect run_command("check rules module").stdout
        == plain_report(rules, module, false, 100, budget.default_spare_facts)
    }
  })
}

test "a state isn't called closed if only an unused call leads out of it" with scenarios {
  ring = List.filled_by(30, state => "p{state} no - - p{(state + 1) % 30} abandoned").join(";")
  used = "opened no - parked - abandoned;parked yes - - p0 -;abandoned yes - - - -"
  rules = "state ends open park resume abandon;new - opened - - -;{ring};{used}"
  code = """
    export pay()
      h0 = open()
      park(h0)
      abandon(h0)
      return
    import park(h0)
    """

  with_tool(() => {
    write_file("table", rules.replace(";", "\n"))
    expect check_code(code) == failure([
      "out of order at pay:4: `abandon` is called on the handle from pay:2, which became parked at pay:3",
      "  pay:2  h0 = open()  now opened",
      "  pay:3  park(h0)     now parked",
      "  pay:4  abandon(h0)  <- here",
      "",
      "failed: 1 violation, 0 unchecked",
    ])
  })
}

test "a module that makes just some of a wide table's calls gets the plain report" (seed: u64)
    with scenarios {
  var rng = random.new(seed)
  rules = random_table(edit rng, :wide)
  var text = random_listing(edit rng)
  for name in ["open", "validate", "amount", "finish", "abandon"] {
    if rng.chance(0.3) { text = text.replace("{name}(", "other_{name}(") }
  }

  with_tool(() => {
    write_file("rules", rules)
    write_file("module", text)
    expect run_command("check rules module").stdout
      == plain_report(rules, text, false, 100, budget.default_spare_facts)
  })
}
