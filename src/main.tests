// These tests run the real main on a simulated machine.
import random
import server/scenarios { CommandResult, run_command, write_file }
import ./generator { random_listing, random_table }
import ./plain/untuned { plain_report }
import ./samples { listing_of, loading_flags, request_table, testing_flags }

const good_listing: Str = embed "../examples/good.listing"
const bad_listing: Str = embed "../examples/bad.listing"
const bad_report: Str = embed "../examples/bad.report"

fn with_tool(scene: fn()) {
  files = [("table", request_table), ("good", good_listing), ("bad", bad_listing)]
  scenarios.run(main, autostart: false, files: files.map(x => (x.0, x.1.bytes)), scene)
}

// The code starts at line 1. It can call the imports in `samples.imports`, and `charge` and `now`.
fn check_code(code: Str, options: Str = "") -> CommandResult {
  write_file("module", listing_of("{code};import charge(n0);import now() -> number"))
  run_command("check table module {options}")
}

test "the examples" with scenarios {
  with_tool(() => {
    expect run_command("check table good") == passed
    expect run_command("check table bad") == CommandResult { exit_code: 1, stdout: bad_report }
  })
}

test "a module whose handles can't be followed doesn't pass" with scenarios {
  code = "export a(h0) -> handle;h1 = load n0;h1 = fetch();h2 = open();if n0 goto b;keep(h2);b:;return h2"
  with_tool(() => {
    result = check_code(code)
    expect result.exit_code == 3
    expect headings(result) == [
      "unchecked at a:2: the host passes a handle to this export",
      "unchecked at a:2: a handle is loaded from memory",
      "unchecked at a:3: a handle comes from an import that isn't in the table",
      "unchecked at a:6: the handle from a:4 is passed to an import that isn't in the table",
      "unchecked at a:8: the handle from a:4 is returned to the host",
      "not passed: 0 violations, 5 unchecked",
    ]
  })
}

test "--full shows every instruction, and --steps cuts a path" with scenarios {
  code = "export a();n0 = 1;h0 = open();n0 = 2;finish(h0);return"
  heading =
    "out of order at a:5: `finish` is called on the handle from a:3, which became opened at a:3"
  ending = "\nfailed: 1 violation, 0 unchecked\n"
  with_tool(() => {
    expect check_code(code).stdout
      == "{heading}\n  a:3  h0 = open()  now opened\n  a:5  finish(h0)   <- here\n{ending}"
    expect check_code(code, "--full").stdout.lines()[1..5] == [
      "  a:2  n0 = 1",
      "  a:3  h0 = open()  now opened",
      "  a:4  n0 = 2",
      "  a:5  finish(h0)   <- here",
    ]
    expect check_code(code, "--steps 2").stdout
      == "{heading}\n  ... (--steps shows more of the path)\n  a:5  finish(h0)  <- here\n{ending}"
  })
}

test "a leak's last step is shown even if it doesn't involve the handle" with scenarios {
  with_tool(() => {
    code = "export a();h0 = open();log(n0) catch undo;return;undo:;abandon(h0);fail"
    expect check_code(code).stdout.lines()[2] == "  a:3  log(n0) catch undo  <- never used again"
  })
}

test "a call on null" with scenarios {
  with_tool(() => {
    expect check_code("export a();finish(h0);return").stdout.lines()[0]
      == "null handle at a:2: `finish` is called on null"
  })
}

fn refusal(message: Str) -> CommandResult {
  CommandResult { exit_code: 2, stderr: "callorder: {message}\n" }
}

test "input that's missing or wrong is refused" with scenarios {
  with_tool(() => {
    expect run_command("check table x") == refusal("\"x\": no such file or folder")
    expect run_command("check good good")
      == refusal("good:3: expected the headings `state` and `ends`, and then the calls")
    expect check_code("export a();halt") == refusal("module:2: this isn't an instruction")

    write_file("module", "import open()\nexport a()\nreturn")
    expect run_command("check table module") == refusal(
      "module: the table says that `open` opens a handle, so it has to return one and take none"
    )
  })
}

test "a binary module is checked, and its places are counted in instructions" with scenarios {
  bytes = binary.encode(listing.parse(bad_listing).module)
  with_tool(() => {
    write_file("module", bytes)
    result = run_command("check table module")
    expect result.exit_code == 1
    expect result.stdout.lines()[..3] == [
      "leak at pay+3: the handle from pay+0 is left validated",
      "  pay+0  h0 = open()            now opened",
      "  pay+1  validate(h0) catch L6  now validated",
    ]
    expect run_command("list module").stdout.contains("L6:\n  abandon(h0)")
  })
}

test "a damaged binary module is refused" with scenarios {
  with_tool(() => {
    write_file("module", [0, 'c', 'o'])
    expect run_command("check table module") == refusal("module: the module is cut short at byte 3")
    write_file("module", [0, 'c', 'o', 'r', 1, 1, 1, 'f', 2, 0, 0, 0, 1, 6, 1])
    expect run_command("check table module")
      == refusal("module: function 0, instruction 0: the target is outside the function")
    write_file("module", [255])
    expect run_command("list module") == refusal("module: it isn't UTF-8 text")
  })
}

test "a module that's too much work doesn't pass, until it's given more" with scenarios {
  // Each call lends four handles to a new helper.
  var code = "export a();h0 = open();h1 = open();h2 = open();h3 = open()", helpers = ""
  for id in 0..10 {
    code.add(";idle{id}(h0, h1, h2, h3)")
    helpers.add(";function idle{id}(h0, h1, h2, h3);return")
  }

  code.add(";abandon(h0);abandon(h1);abandon(h2);abandon(h3);return{helpers}")
  with_tool(() => {
    starved = check_code(code, "--spare-facts 0")
    expect starved.exit_code == 3
    expect starved.stdout.contains("there are too many cases to follow for the handle from a:2")
    expect starved.stdout.ends_with("not passed: 0 violations, 4 unchecked\n")
    expect check_code(code, "--spare-facts 1000").exit_code == 0
  })
}

test "the command prints the plain checker's report" (seed: u64) with scenarios {
  var rng = random.new(seed)
  rules = random_table(edit rng)
  text = random_listing(edit rng)
  with_tool(() => {
    write_file("rules", rules)
    for module in [copy text.bytes, binary.encode(listing.parse(text).module)] {
      write_file("module", module)
      expect run_command("check rules module").stdout
        == plain_report(rules, module, false, 100, budget.default_spare_facts)
    }
  })
}

test "so it does if the module makes just some of a wide table's calls" (seed: u64) with scenarios {
  var rng = random.new(seed)
  rules = random_table(edit rng, :wide)
  var text = random_listing(edit rng)
  for name in ["open", "validate", "amount", "finish", "abandon"] {
    if rng.chance(0.3) { text = text.replace("{name}(", "other_{name}(") }
  }

  with_tool(() => {
    write_file("rules", rules)
    write_file("module", text)
    expect run_command("check rules module").stdout
      == plain_report(rules, text, false, 100, budget.default_spare_facts)
  })
}

// This is too large to be read whole, and fills two pieces.
fn large_listing() -> Text {
  padding = "# {"-".repeat(2000)}\n"
  idle = List.filled_by(150, id => "function idle{id}()\n{padding}return\n").join("")
  bad_listing.replace("export defer", "{idle}export defer")
}

test "a large file is read in pieces, and quoted from the disk" with scenarios {
  module = large_listing()
  with_tool(() => {
    write_file("module", module)
    expect run_command("check table module").stdout
      == plain_report(request_table, module, false, 100, budget.default_spare_facts)
    write_file("module", "{module}halt\n")
    expect run_command("check table module") == refusal("module:494: this isn't an instruction")
  })
}

const mark = "\u{feff}"

fn failure(lines: [Str]) -> CommandResult {
  CommandResult { exit_code: 1, stdout: "{lines.join("\n")}\n" }
}

test "a listing may begin with a byte-order mark" with scenarios {
  with_tool(() => {
    write_file("module", "{mark}{listing_of("export pay();  h0 = open();  return")}")
    expect run_command("check table module") == failure([
      "leak at pay:2: the handle from pay:2 is left opened",
      "  pay:2  h0 = open()  now opened <- never used again",
      "",
      "failed: 1 violation, 0 unchecked",
    ])
  })
}

// Half of them are cut short, and so are usually wrong.
fn random_text(edit rng: random.Rng) -> Text {
  whole = "{generator.pick(edit rng, ["", "\n", "  ", "# note\n"])}{random_listing(edit rng)}"
  if rng.chance(0.5) { whole } else { whole[..rng.below(whole.size)] }
}

test "no command can tell that a listing or a table has the mark" (seed: u64) with scenarios {
  var rng = random.new(seed)
  text = random_text(edit rng)
  with_tool(() => {
    for command in ["check table module", "list module", "assemble module"] {
      write_file("table", request_table)
      write_file("module", text)
      unmarked = run_command(command)
      write_file("table", "{mark}{request_table}")
      write_file("module", "{mark}{text}")
      expect run_command(command) == unmarked
    }
  })
}

test "a mark anywhere else is refused" with scenarios {
  with_tool(() => {
    write_file("module", "{each(mark, " ")}{mark}export a()\nreturn")
    expect run_command("check table module")
      == refusal("module:1: expected `import`, `function` or `export`")
    write_file("module", "export a()\nreturn\n{mark}export b()\nreturn")
    expect run_command("check table module")
      == refusal("module:3: there's a character that isn't allowed outside a comment")
  })
}

const passed = CommandResult { stdout: "passed: every handle follows the protocol\n" }

test "a request that's lent to a helper that never returns is stuck" with scenarios {
  code = """
    function spin(h0)
    again:
      goto again
    export pay()
      h0 = open()
      spin(h0)
      return
    """

  with_tool(() => {
    expect check_code(code) == failure([
      "stuck at pay:6: the handle from pay:5 can be left open forever",
      "  pay:5  h0 = open()  now opened",
      "  pay:6  spin(h0)     <- here",
      "",
      "failed: 1 violation, 0 unchecked",
    ])
  })
}

test "so is one that's held across a call of such a helper" with scenarios {
  code = """
    function halt()
    again:
      goto again
    export pay()
      h0 = open()
      validate(h0) catch bad
      finish(h0)
      return
    bad:
      halt()
      abandon(h0)
      fail
    """

  with_tool(() => {
    expect check_code(code) == failure([
      "stuck at pay:10: the handle from pay:5 can be left open forever",
      "  pay:5   h0 = open()             now opened",
      "  pay:6   validate(h0) catch bad  fails, and is caught; now rejected",
      "  pay:10  halt()                  <- here",
      "",
      "failed: 1 violation, 0 unchecked",
    ])
  })
}

test "so is one in a loop with no way out" with scenarios {
  code = """
    export poll()
      h0 = open()
    again:
      n0 = amount(h0)
      goto again
    export wait()
      h0 = open()
    again:
      if h0 goto again
      abandon(h0)
      return
    """

  with_tool(() => {
    expect check_code(code) == failure([
      "stuck at poll:5: the handle from poll:2 can be left open forever",
      "  poll:2  h0 = open()      now opened",
      "  poll:4  n0 = amount(h0)  still opened",
      "  poll:5  goto again       <- here",
      "",
      "stuck at wait:9: the handle from wait:7 can be left open forever",
      "  wait:7  h0 = open()       now opened",
      "  wait:9  if h0 goto again  <- here",
      "",
      "failed: 2 violations, 0 unchecked",
    ])
  })
}

test "so is one that's held across a helper that returns on its other paths" with scenarios {
  code = """
    function require(n0)
      unless n0 goto die
      return
    die:
      goto die
    function price(n0)
      require(n0)
      return
    export pay(n0)
      h0 = open()
      price(n0)
      abandon(h0)
      return
    """

  with_tool(() => {
    expect check_code(code) == failure([
      "stuck at pay:11: the handle from pay:10 can be left open forever",
      "  pay:10  h0 = open()  now opened",
      "  pay:11  price(n0)    <- here",
      "",
      "failed: 1 violation, 0 unchecked",
    ])
  })
}

test "so is one in a recursion without end" with scenarios {
  code = """
    function retry(h0)
      n0 = amount(h0)
      retry(h0)
      return
    export pay(n0)
      n1 = 7
      h0 = open()
      retry(h0)
      abandon(h0)
      return
    """

  with_tool(() => {
    expect check_code(code, "--full") == failure([
      "stuck at pay:8: the handle from pay:7 can be left open forever",
      "  pay:6  n1 = 7",
      "  pay:7  h0 = open()  now opened",
      "  pay:8  retry(h0)    <- here",
      "",
      "failed: 1 violation, 0 unchecked",
    ])
  })
}

test "a loop passes if it has a way out, or if each of its requests gets closed" with scenarios {
  code = """
    function die(h0)
      abandon(h0)
    again:
      goto again
    export serve()
    again:
      h0 = open()
      abandon(h0)
      goto again
    export pay()
      h0 = open()
    again:
      n0 = amount(h0)
      unless n0 goto again
      validate(h0) catch bad
      finish(h0)
      return
    bad:
      die(h0)
      fail
    """

  with_tool(() => { expect check_code(code) == passed })
}

test "a loop passes if its handle keeps coming back to a state in which it may end" with scenarios {
  code = """
    import connect() -> handle
    import lock(h0)
    import unlock(h0)
    function yield(h0)
      unlock(h0)
      lock(h0)
      return
    export serve()
      h0 = connect()
      lock(h0)
    again:
      yield(h0)
      goto again
    """

  with_tool(() => {
    write_file(
      "table",
      "state ends connect lock unlock\nnew - idle - -\nidle yes - locked -\nlocked no - - idle\n",
    )
    write_file("module", code)
    expect run_command("check table module") == passed
  })
}

fn unchecked(lines: [Str]) -> CommandResult { CommandResult { ..failure(lines), exit_code: 3 } }

test "with --flags, a flag says whether a request is still open" with scenarios {
  code = """
    export pay()
      h0 = open()
      validate(h0) catch out
      finish(h0)
      n1 = 1
    out:
      if n1 goto end
      abandon(h0)
    end:
      return
    export maybe(n0)
      unless n0 goto later
      h0 = open()
    later:
      unless n0 goto end
      abandon(h0)
    end:
      return
    export quiet()
      n0 = 0
      h0 = open()
      unless n0 goto end
      store n0, h0
    end:
      abandon(h0)
      return
    """

  with_tool(() => { expect check_code(code, "--flags") == passed })
}

test "with --flags, a helper's status code says what it did" with scenarios {
  code = """
    function attempt(h0) -> number
      n0 = amount(h0)
      unless n0 goto empty
      validate(h0) catch no
      n0 = 200
      return n0
    no:
      n0 = 402
      return n0
    empty:
      abandon(h0)
      n0 = -1
      return n0
    function close(h0, n0)
      if n0 goto good
      abandon(h0)
      return
    good:
      finish(h0)
      return
    export pay()
      h0 = open()
      n0 = attempt(h0)
      n2 = n0 < n1
      if n2 goto end
      n1 = 200
      n2 = n0 == n1
      close(h0, n2)
    end:
      return
    """

  with_tool(() => { expect check_code(code, "--flags") == passed })
}

test "with --flags, a test of one handle register can say something of another" with scenarios {
  code = """
    export pair(n0)
      unless n0 goto out
      h0 = open()
      h1 = open()
    out:
      unless h0 goto end
      abandon(h0)
      abandon(h1)
    end:
      return
    export marker()
      h0 = open()
      h1 = h0
      validate(h0) catch out
      finish(h0)
      h1 = null
    out:
      unless h1 goto end
      abandon(h0)
    end:
      return
    """

  with_tool(() => { expect check_code(code, "--flags") == passed })
}

test "with --flags, the path that's printed is possible, even if an impossible one is shorter"
    with scenarios {
  code = """
    export pay(n0)
      h0 = open()
      validate(h0) catch out
      finish(h0)
      n1 = 1
      charge(n0) catch reset
    out:
      if n1 goto end
      abandon(h0)
    end:
      return
    reset:
      n1 = 0
      goto out
    """

  with_tool(() => {
    expect check_code(code, "--flags --full") == failure([
      "double finish at pay:9: `abandon` is called on the handle from pay:2, which became finished at pay:4",
      "  pay:2   h0 = open()             now opened",
      "  pay:3   validate(h0) catch out  now validated",
      "  pay:4   finish(h0)              now finished",
      "  pay:5   n1 = 1",
      "  pay:6   charge(n0) catch reset  fails, and is caught",
      "  pay:13  n1 = 0",
      "  pay:14  goto out                jumps",
      "  pay:8   if n1 goto end          doesn't jump",
      "  pay:9   abandon(h0)             <- here",
      "",
      "failed: 1 violation, 0 unchecked",
    ])
    expect check_code(code) == failure([
      "leak at pay:8: the handle from pay:2 is left rejected",
      "  pay:2  h0 = open()             now opened",
      "  pay:3  validate(h0) catch out  fails, and is caught; now rejected",
      "  pay:8  if n1 goto end          jumps <- never used again",
      "",
      "double finish at pay:9: `abandon` is called on the handle from pay:2, which became finished at pay:4",
      "  pay:2  h0 = open()             now opened",
      "  pay:3  validate(h0) catch out  now validated",
      "  pay:4  finish(h0)              now finished",
      "  pay:8  if n1 goto end          doesn't jump",
      "  pay:9  abandon(h0)             <- here",
      "",
      "failed: 2 violations, 0 unchecked",
    ])
  })
}

test "with --flags, a loop has no way out if that's known never to be taken" with scenarios {
  code = """
    export poll()
      h0 = open()
    again:
      n0 = amount(h0)
      unless n1 goto again
      abandon(h0)
      return
    export count()
      h0 = open()
      n1 = 1
      n2 = 1000000000
    again:
      n0 = n0 + n1
      n3 = n0 < n2
      if n3 goto again
      abandon(h0)
      return
    """

  with_tool(() => {
    expect check_code(code, "--flags") == failure([
      "stuck at poll:5: the handle from poll:2 can be left open forever",
      "  poll:2  h0 = open()           now opened",
      "  poll:4  n0 = amount(h0)       still opened",
      "  poll:5  unless n1 goto again  <- here",
      "",
      "failed: 1 violation, 0 unchecked",
    ])
  })
}

test "with --flags, a call that fails doesn't write its result" with scenarios {
  code = """
    function settle(h0) -> number
      validate(h0)
      finish(h0)
      n0 = 1
      return n0
    export good()
      h0 = open()
      n0 = settle(h0) catch out
    out:
      if n0 goto end
      abandon(h0)
    end:
      return
    export stale()
      n0 = 1
      h0 = open()
      n0 = settle(h0) catch out
    out:
      if n0 goto end
      abandon(h0)
    end:
      return
    """

  with_tool(() => {
    expect check_code(code, "--flags") == failure([
      "leak at stale:19: the handle from stale:16 is left rejected",
      "  stale:16  h0 = open()                now opened",
      "  stale:17  n0 = settle(h0) catch out  calls",
      "  settle:2  validate(h0)               error exit; now rejected",
      "  stale:17  n0 = settle(h0) catch out  fails, and is caught; now rejected",
      "  stale:19  if n0 goto end             jumps <- never used again",
      "",
      "failed: 1 violation, 0 unchecked",
    ])
  })
}

test "with --flags, a sum is unknown" with scenarios {
  code = """
    export pay()
      h0 = open()
      n0 = n1 + n2
      unless n0 goto end
      store n0, h0
    end:
      abandon(h0)
      return
    """

  with_tool(() => {
    expect check_code(code, "--flags") == unchecked([
      "unchecked at pay:5: the handle from pay:2 is stored in memory",
      "  pay:2  h0 = open()         now opened",
      "  pay:4  unless n0 goto end  doesn't jump",
      "  pay:5  store n0, h0        <- here",
      "",
      "not passed: 0 violations, 1 unchecked",
    ])
  })
}

fn headings(result: CommandResult) -> List<Text> {
  result.stdout.lines()
    .filter(line => not line.is_empty() and not line.starts_with(" "))
    .map(line => "{line}")
}

test "paths that differ only in what's known share one warning" with scenarios {
  ending = "on:;if n0 goto end;end:;abandon(h0);return"
  twice = "export a(n0);h0 = open();if n0 goto on;on:;f(h0, n0);return"
  code = each(
    "export a(n0);h0 = open();if n0 goto b;b:;charge(n0);{ending}",
    "export a(n0);if n0 goto b;h0 = open();goto c;b:;h0 = open();c:;charge(n0);{ending}",
    "export a();f(n0) catch b;b:;n0 = 1;f(n0);return;function f(n0);h0 = open();charge(n0);{ending}",
    "{twice};{twice.replace(" a(", " b(")};function f(h0, n0);if n0 goto b;finish(h0);b:;finish(h0);return",
  )

  with_tool(() => {
    expect headings(check_code(code, "--flags")) == headings(check_code(code))
  })
}

test "with --flags, a path starts at the nearest export that it can" with scenarios {
  caller = "export a();b(n0);return;export b(n0);h0 = open()"
  with_tool(() => {
    leak = check_code("{caller};if n0 goto on;on:;finish(h0);return", "--flags --full")
    expect leak.stdout.lines()[1].starts_with("  b:5 ") and headings(leak).size == 2

    // The host can't make this loop endless, as far as is known.
    stuck =
      check_code("{caller};a:;n1 = n0 == n2;if n1 goto a;abandon(h0);return", "--flags --full")
    expect stuck.stdout.lines()[1].starts_with("  a:2 ") and headings(stuck).size == 2
  })
}

test "with --flags, a leak is still placed by the code alone" with scenarios {
  with_tool(() => {
    expect headings(
      check_code("export a();h0 = open();n1 = 1;if n1 goto end;abandon(h0);end:;return", "--flags")
    )[0] == "leak at a:4: the handle from a:2 is left opened"
  })
}

test "with --flags, a handle from the host may be null or set" with scenarios {
  start = each(
    "export a(h0);n0 = 0",
    "export a();h0 = load n0",
    "import get() -> handle;export a();h0 = get()",
  )
  with_tool(() => {
    expect check_code(
      "{start};if h0 goto on;h1 = open();return;on:;h1 = open();return",
      "--flags",
    ).stdout.ends_with("failed: 2 violations, 1 unchecked\n")
  })
}

test "sixty flags that are tested in turn need no spare facts" with scenarios {
  var code = "export a();h0 = open();n63 = load n63", afterward = ""
  later_use = each(
    "n60 = n60 + N",
    "store n60, N",
    "n60 = N == N",
    "n60 = same(N)",
    "n60 = N < n63;if n60 goto end",
  )
  for slot in 0..60 {
    tests = "if n{slot} goto a{slot};a{slot}:;unless n{slot} goto b{slot};b{slot}:"
    code.add(";n{slot} = amount(h0);{tests}")
    afterward.add(";{later_use.replace("N", "n{slot}")}")
  }

  code.add("{afterward};end:;abandon(h0);n0 = same(n61);if n0 goto out;out:;return")
  with_tool(() => {
    expect check_code("{code};function same(n0) -> number;return n0", "--flags --spare-facts 0")
      == passed
  })
}

test "flags that are too much work don't pass, even if no handle is open" with scenarios {
  tangle = "export a();{loading_flags(10)};{testing_flags(10, "a")};{testing_flags(10, "b")};return"
  with_tool(() => {
    starved = check_code(tangle, "--flags --spare-facts 100")
    expect starved.exit_code == 3
    expect headings(starved) == [
      "unchecked at a:26: there are too many cases to follow for the flags (--spare-facts allows more)",
      "not passed: 0 violations, 1 unchecked",
    ]
    expect check_code(tangle, "--flags --spare-facts 5000") == passed

    // Other functions are still checked.
    expect check_code("{tangle};export b();h0 = open();return", "--flags --spare-facts 0").stdout
      .ends_with("failed: 1 violation, 1 unchecked\n")
  })
}

test "a handle isn't called stuck because a helper's flags were too much work" with scenarios {
  tangle = "{loading_flags(10)};{testing_flags(10, "a")};{testing_flags(10, "b")};n20 = 1"
  helper = "function f() -> number;n0 = load n0;{each("n0 = 0", "if n0 goto end")};{tangle};end:;return n20"
  with_tool(() => {
    result = check_code(
      "export a();n0 = 0;h0 = open();a:;n0 = f();unless n0 goto a;abandon(h0);return;{helper}",
      "--flags --spare-facts 0",
    )

    expect result.exit_code == 3
    expect result.stdout.contains("a:5: there are too many cases to follow for the handle from a:3")
  })
}

const logging_code = """
  export pay()
    h0 = open()
    n0 = now()
    log(n0)
    validate(h0) catch invalid
    note(n0)
    finish(h0)
    return
  invalid:
    log(n0)
    abandon(h0)
    fail
  function note(n0)
    log(n0)
    return
  """

test "an import that --never-fails names doesn't fail, and the others still may" with scenarios {
  with_tool(() => {
    expect check_code(logging_code, "--never-fails log,now,random") == passed
    expect check_code(logging_code, "--never-fails log") == failure([
      "leak at pay:3: the handle from pay:2 is left opened",
      "  pay:2  h0 = open()  now opened",
      "  pay:3  n0 = now()   error exit <- never used again",
      "",
      "failed: 1 violation, 0 unchecked",
    ])
  })
}

test "a warning stays if a failure that isn't ruled out leads to it" with scenarios {
  code = """
    export pay(n0)
      h0 = open()
      settle(h0, n0)
      abandon(h0)
      return
    function settle(h0, n0)
      log(n0)
      n1 = amount(h0)
      unless n1 goto free
      charge(n1)
    free:
      return
    """

  with_tool(() => {
    expect check_code(code, "--never-fails log") == failure([
      "leak at pay:3: the handle from pay:2 is left opened",
      "  pay:2      h0 = open()          now opened",
      "  pay:3      settle(h0, n0)       calls",
      "  settle:8   n1 = amount(h0)      still opened",
      "  settle:9   unless n1 goto free  doesn't jump",
      "  settle:10  charge(n1)           error exit",
      "  pay:3      settle(h0, n0)       error exit; still opened <- never used again",
      "",
      "failed: 1 violation, 0 unchecked",
    ])
  })
}

test "an import that never fails doesn't go to its `catch` label" with scenarios {
  code = """
    export pay()
      h0 = open()
      validate(h0) catch undo
      finish(h0)
      log(n0) catch undo
      return
    undo:
      abandon(h0)
      fail
    """

  with_tool(() => { expect check_code(code, "--never-fails log") == passed })
}

test "a handle that's passed to an import that never fails is still unchecked" with scenarios {
  code = """
    export pay()
      h0 = open()
      h1 = open()
      keep(h0)
      abandon(h0)
      abandon(h1)
      return
    """

  with_tool(() => {
    expect check_code(code, "--never-fails keep") == unchecked([
      "unchecked at pay:4: the handle from pay:2 is passed to an import that isn't in the table",
      "  pay:2  h0 = open()  now opened",
      "  pay:4  keep(h0)     <- here",
      "",
      "not passed: 0 violations, 1 unchecked",
    ])
  })
}

test "with --flags, the result of an import that never fails is still unknown" with scenarios {
  code = """
    export pay()
      h0 = open()
      n0 = stamp()
      unless n0 goto end
      abandon(h0)
    end:
      return
    function stamp() -> number
      log(n0) catch end
      n0 = 1
    end:
      return n0
    export expire()
      h0 = open()
      n0 = now()
      if n0 goto late
      abandon(h0)
    late:
      return
    """

  with_tool(() => {
    expect check_code(code, "--never-fails now,log --flags") == failure([
      "leak at expire:16: the handle from expire:14 is left opened",
      "  expire:14  h0 = open()      now opened",
      "  expire:16  if n0 goto late  jumps <- never used again",
      "",
      "failed: 1 violation, 0 unchecked",
    ])
  })
}

test "so is a handle from one, which may be null or set" with scenarios {
  code = "export a();h0 = fetch();if h0 goto on;h1 = open();return;on:;h1 = open();return"
  with_tool(() => {
    expect check_code(code, "--never-fails fetch {each("", "--flags")}").stdout
      .ends_with("failed: 2 violations, 1 unchecked\n")
  })
}

test "--never-fails refuses an empty name" with scenarios {
  option = "--never-fails{each(" log,,now", " log,", " ,log", " ,", "=")}"
  with_tool(() => {
    expect check_code(logging_code, option)
      == refusal("--never-fails: a name is empty (see --help)")
  })
}

test "--never-fails matches names exactly, and its last use counts" with scenarios {
  with_tool(() => {
    for names in [
      "now,log,log,no-such",
      "charge --never-fails log,now",
      ", --never-fails log,now",
    ] {
      expect check_code(logging_code, "--never-fails {names}") == passed
    }

    for names in ["LOG,Now", "lo,no", "logs,now.", "log,now --never-fails charge"] {
      expect check_code(logging_code, "--never-fails {names}") == check_code(logging_code)
    }
  })
}

test "--never-fails can't vouch for a helper, or for a call that the table says can fail"
    with scenarios {
  call = each("note()", "validate(h0)")
  code = "export a();h0 = open();{call};abandon(h0);return;function note();fail"
  with_tool(() => {
    result = check_code(code, "--never-fails note,validate {each("", "--flags")}")
    expect result.exit_code == 1 and result == check_code(code)
  })
}

test "with --never-fails, a leak is still placed by the code alone" with scenarios {
  code = "export a();h0 = open();log(n0) catch undo;return;undo:;abandon(h0);fail"
  with_tool(() => {
    expect headings(check_code(code, "--never-fails log {each("", "--flags")}"))
      == ["leak at a:3: the handle from a:2 is left opened", "failed: 1 violation, 0 unchecked"]
  })
}

test "a handle is stuck if its only way out is a failure that's ruled out" with scenarios {
  (waiting, line) = each(("a:;log(n0) catch out;goto a", 5), ("spin() catch out", 3))
  code =
    "export a();h0 = open();{waiting};out:;abandon(h0);return;function spin();a:;log(n0);goto a"
  flags = each("", "--flags")
  with_tool(() => {
    expect check_code(code, flags) == passed
    expect headings(check_code(code, "--never-fails log {flags}")) == [
      "stuck at a:{line}: the handle from a:2 can be left open forever",
      "failed: 1 violation, 0 unchecked",
    ]
  })
}

test "a negative constant needs no space before its sign" with scenarios {
  with_tool(() => {
    code =
      "export pay();h0 = open();n0=-5;n1 =-7;n2=n1<n0;unless n2 goto end;abandon(h0);end:;return"
    expect check_code(code, "--flags") == passed

    write_file("spaced", "export pay()\n  n0 = -5\n  return\n")
    write_file("module", "export pay()\n  {each("n0=-5", "n0 =-5")}\n  return\n")
    expect run_command("list module").stdout.lines() == [
      "export pay()",
      "  n0 = -5                                  # pay+0",
      "  return                                   # pay+1",
    ]
    expect run_command("assemble module") == run_command("assemble spaced")
  })
}

// An export that picks twenty limits, and compares each with what `get` returns.
fn comparing_limits(ending: Str) -> Text {
  picks = List.filled_by(20, at => "n40 = load n40;if n40 goto a{at};n{at} = 100;a{at}:")
  tests = List.filled_by(20, at => "n40 = get();n41 = n40 < n{at};if n41 goto b{at};b{at}:")
  "export pay();{(picks + tests).join(";")};{ending}"
}

test "limits that are compared with a helper's unknown result need no spare facts" with scenarios {
  options = "--flags --spare-facts 0"
  with_tool(() => {
    loading = "function get() -> number;n0 = load n0;return n0"
    expect check_code("{loading};{comparing_limits("return")}", options) == passed

    clock = "function clock() -> number;n0 = now();return n0"
    helpers = "{clock};function get() -> number;n0 = clock();return n0"
    ending = "h0 = open();if n41 goto late;abandon(h0);late:;return"
    expect check_code("{helpers};{comparing_limits(ending)}", options) == failure([
      "leak at pay:169: the handle from pay:168 is left opened",
      "  pay:168  h0 = open()       now opened",
      "  pay:169  if n41 goto late  jumps <- never used again",
      "",
      "failed: 1 violation, 0 unchecked",
    ])
  })
}

test "a helper's known result still decides a comparison" with scenarios {
  start = "function same(n0) -> number;return n0;export pay(n0);n0 = same(n0);h0 = open()"
  comparing = "n1 = 100;n2 = 5;n2 = same(n2);n3 = n2 < n1"
  with_tool(() => {
    expect check_code("{start};{comparing};unless n3 goto end;abandon(h0);end:;return", "--flags")
      == passed
  })
}

test "each of two bad calls in a helper has a warning, if a path takes it" with scenarios {
  drop = "function drop(h0);abandon(h0);return"
  settle =
    "function settle(h0, n0);abandon(h0);if n0 goto other;drop(h0);return;other:;drop(h0);return"
  pay = "h0 = open();settle(h0, n0);return"
  heading = "double finish at drop:2: `abandon` is called on the handle from pay:13, which became abandoned at settle:5"
  first: List<Str> = [
    heading,
    "  pay:13    h0 = open()       now opened",
    "  pay:14    settle(h0, n0)    calls",
    "  settle:5  abandon(h0)       now abandoned",
    "  settle:6  if n0 goto other  doesn't jump",
    "  settle:7  drop(h0)          calls",
    "  drop:2    abandon(h0)       <- here",
    "",
  ]
  with_tool(() => {
    expect check_code("{drop};{settle};export pay(n0);{pay}", each("", "--flags")) == failure(
      first + [
        heading,
        "  pay:13     h0 = open()       now opened",
        "  pay:14     settle(h0, n0)    calls",
        "  settle:5   abandon(h0)       now abandoned",
        "  settle:6   if n0 goto other  jumps",
        "  settle:10  drop(h0)          calls",
        "  drop:2     abandon(h0)       <- here",
        "",
        "failed: 2 violations, 0 unchecked",
      ]
    )
    expect check_code("{drop};{settle};export pay();{pay}", "--flags")
      == failure(first + ["failed: 1 violation, 0 unchecked"])
  })
}

test "so has each of two calls that let a handle escape" with scenarios {
  save = "function save(h0);store n0, h0;return"
  park = "function park(h0, n0);if n0 goto other;save(h0);return;other:;save(h0);return"
  with_tool(() => {
    expect check_code("{save};{park};export pay(n0);h0 = open();park(h0, n0);return", "--flags")
      == unchecked([
        "unchecked at save:2: the handle from pay:12 is stored in memory",
        "  pay:12  h0 = open()       now opened",
        "  pay:13  park(h0, n0)      calls",
        "  park:5  if n0 goto other  doesn't jump",
        "  park:6  save(h0)          calls",
        "  save:2  store n0, h0      <- here",
        "",
        "unchecked at save:2: the handle from pay:12 is stored in memory",
        "  pay:12  h0 = open()       now opened",
        "  pay:13  park(h0, n0)      calls",
        "  park:5  if n0 goto other  jumps",
        "  park:9  save(h0)          calls",
        "  save:2  store n0, h0      <- here",
        "",
        "not passed: 0 violations, 2 unchecked",
      ])
  })
}

// Each export is correct, and has 64 cases of its flags while it holds eight handles.
fn busy_exports(count: Int) -> Text {
  opening = List.filled_by(8, at => "h{at} = open()")
  picks = List.filled_by(6, at => "n9 = load n9;if n9 goto a{at};n{at} = 1;a{at}:")
  closing = List.filled_by(8, at => "abandon(h{at})")
  body = "{(opening + picks).join(";")};{testing_flags(6, "b")};{closing.join(";")};return"
  List.filled_by(count, id => "export pay{id}();{body}").join(";")
}

// That's enough to follow the flags of twenty such exports, but not to search them all.
const scant = "--flags --spare-facts 10000"

test "with --flags, unused states don't change the verdict" with scenarios {
  with_tool(() => {
    expect check_code(busy_exports(20), scant) == passed
    unused = List.filled_by(30, state => "p{state} no - - - - -\n").join("")
    write_file("table", request_table + unused)
    expect check_code(busy_exports(20), scant) == passed
  })
}

test "nor does a harmless call that passes a handle twice among five" with scenarios {
  five = "function five(h0, h1, h2, h3, h4);return"
  extra = "export extra();h0 = open();five(h0, h1, h1, h1, h1);abandon(h0);return"
  with_tool(() => {
    expect check_code("{busy_exports(20)};{five};{extra}", scant) == passed
  })
}

// The request table with more states, which only a new call `park` leads to.
fn padded_table(edit rng: random.Rng) -> Text {
  count = rng.between(1, 70)
  var rows = request_table.lines()
    .filter(line => not line.is_blank() and not line.starts_with("#"))
    .map(line => "{line}")
  for state in 0..count {
    cells = List.filled_by(4, _ => generator.pick(edit rng, ["-", "opened", "p{rng.below(count)}"]))
    rows.insert(rng.between(2, rows.size), "p{state} no - {cells.join(" ")}")
  }

  for at, edit row in rows {
    is_closed = row.contains("yes")
    row.add(
      if at == 0 { " park" } else if at == 1 or is_closed { " -" } else { " p{rng.below(count)}" }
    )
  }

  rows.join("\n")
}

// A correct export that passes two handles and a null on in any parameters, through some helpers.
fn wide_calls(edit rng: random.Rng) -> Text {
  (width, depth) = (generator.pick(edit rng, [5, 6, 9, 64]), rng.between(1, 6))
  parameters = List.filled_by(width, slot => "h{slot}").join(", ")
  arguments = List.filled_by(width, _ => "h{rng.below(3)}").join(", ")
  var code =
    "export extra();h0 = open();h1 = open();wide0({arguments});abandon(h0);abandon(h1);return"
  for level in 0..depth {
    onward = List.filled_by(width, _ => "h{rng.below(width)}").join(", ")
    code.add(";function wide{level}({parameters});wide{level + 1}({onward});return")
  }

  "{code};function wide{depth}({parameters});return"
}

test "nor do any such states or calls change a report" (seed: u64) with scenarios {
  set_time_limit(120s)
  var rng = random.new(seed)
  faulty = generator.random_relay(edit rng).replace("if n0", "n0 = load n0\nif n0")
  module = "{faulty}{busy_exports(10)};".replace(";", "\n")
  command = "check table module --flags --spare-facts 10000"
  with_tool(() => {
    write_file("module", module)
    before = run_command(command)
    expect not before.stdout.contains("too many cases")

    write_file("module", module + wide_calls(edit rng).replace(";", "\n"))
    expect run_command(command) == before

    write_file("module", module + generator.pick(edit rng, ["", "import park(h0)"]))
    write_file("table", padded_table(edit rng))
    expect run_command(command) == before
  })
}
