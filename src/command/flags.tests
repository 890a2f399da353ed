// What --flags knows, and what that does to the warnings.
import server/scenarios
import ../main { check_code, failure, headings, passed, unchecked, with_tool }

test "with --flags, a flag says whether a request is still open" with scenarios {
  code = """
    export pay()
      h0 = open()
      validate(h0) catch out
      finish(h0)
      n1 = 1
    out:
      if n1 goto end
      abandon(h0)
    end:
      return
    export maybe(n0)
      unless n0 goto later
      h0 = open()
    later:
      unless n0 goto end
      abandon(h0)
    end:
      return
    export quiet()
      n0 = 0
      h0 = open()
      unless n0 goto end
      store n0, h0
    end:
      abandon(h0)
      return
    """

  with_tool(() => { expect check_code(code, "--flags") == passed })
}

test "with --flags, a helper's status code says what it did" with scenarios {
  code = """
    function attempt(h0) -> number
      n0 = amount(h0)
      unless n0 goto empty
      validate(h0) catch no
      n0 = 200
      return n0
    no:
      n0 = 402
      return n0
    empty:
      abandon(h0)
      n0 = -1
      return n0
    function close(h0, n0)
      if n0 goto good
      abandon(h0)
      return
    good:
      finish(h0)
      return
    export pay()
      h0 = open()
      n0 = attempt(h0)
      n2 = n0 < n1
      if n2 goto end
      n1 = 200
      n2 = n0 == n1
      close(h0, n2)
    end:
      return
    """

  with_tool(() => { expect check_code(code, "--flags") == passed })
}

test "with --flags, a test of one handle register can say something of another" with scenarios {
  code = """
    export pair(n0)
      unless n0 goto out
      h0 = open()
      h1 = open()
    out:
      unless h0 goto end
      abandon(h0)
      abandon(h1)
    end:
      return
    export marker()
      h0 = open()
      h1 = h0
      validate(h0) catch out
      finish(h0)
      h1 = null
    out:
      unless h1 goto end
      abandon(h0)
    end:
      return
    """

  with_tool(() => { expect check_code(code, "--flags") == passed })
}

test "with --flags, a call that fails doesn't write its result" with scenarios {
  code = """
    function settle(h0) -> number
      validate(h0)
      finish(h0)
      n0 = 1
      return n0
    export good()
      h0 = open()
      n0 = settle(h0) catch out
    out:
      if n0 goto end
      abandon(h0)
    end:
      return
    export stale()
      n0 = 1
      h0 = open()
      n0 = settle(h0) catch out
    out:
      if n0 goto end
      abandon(h0)
    end:
      return
    """

  with_tool(() => {
    expect check_code(code, "--flags") == failure([
      "leak at stale:19: the handle from stale:16 is left rejected",
      "  stale:16  h0 = open()                now opened",
      "  stale:17  n0 = settle(h0) catch out  calls",
      "  settle:2  validate(h0)               error exit; now rejected",
      "  stale:17  n0 = settle(h0) catch out  fails, and is caught; now rejected",
      "  stale:19  if n0 goto end             jumps <- never used again",
      "",
      "failed: 1 violation, 0 unchecked",
    ])
  })
}

test "with --flags, a sum is unknown" with scenarios {
  code = """
    export pay()
      h0 = open()
      n0 = n1 + n2
      unless n0 goto end
      store n0, h0
    end:
      abandon(h0)
      return
    """

  with_tool(() => {
    expect check_code(code, "--flags") == unchecked([
      "unchecked at pay:5: the handle from pay:2 is stored in memory",
      "  pay:2  h0 = open()         now opened",
      "  pay:4  unless n0 goto end  doesn't jump",
      "  pay:5  store n0, h0        <- here",
      "",
      "not passed: 0 violations, 1 unchecked",
    ])
  })
}

test "a helper's known result still decides a comparison" with scenarios {
  start = "function same(n0) -> number;return n0;export pay(n0);n0 = same(n0);h0 = open()"
  comparing = "n1 = 100;n2 = 5;n2 = same(n2);n3 = n2 < n1"
  with_tool(() => {
    expect check_code("{start};{comparing};unless n3 goto end;abandon(h0);end:;return", "--flags")
      == passed
  })
}

test "with --flags, a handle from the host may be null or set" with scenarios {
  start = each(
    "export a(h0);n0 = 0",
    "export a();h0 = load n0",
    "import get() -> handle;export a();h0 = get()",
  )
  with_tool(() => {
    expect check_code(
      "{start};if h0 goto on;h1 = open();return;on:;h1 = open();return",
      "--flags",
    ).stdout.ends_with("failed: 2 violations, 1 unchecked\n")
  })
}

test "with --flags, a loop has no way out if that's known never to be taken" with scenarios {
  code = """
    export poll()
      h0 = open()
    again:
      n0 = amount(h0)
      unless n1 goto again
      abandon(h0)
      return
    export count()
      h0 = open()
      n1 = 1
      n2 = 1000000000
    again:
      n0 = n0 + n1
      n3 = n0 < n2
      if n3 goto again
      abandon(h0)
      return
    """

  with_tool(() => {
    expect check_code(code, "--flags") == failure([
      "stuck at poll:5: the handle from poll:2 can be left open forever",
      "  poll:2  h0 = open()           now opened",
      "  poll:4  n0 = amount(h0)       still opened",
      "  poll:5  unless n1 goto again  <- here",
      "",
      "failed: 1 violation, 0 unchecked",
    ])
  })
}

test "with --flags, the path that's printed is possible, even if an impossible one is shorter"
    with scenarios {
  code = """
    export pay(n0)
      h0 = open()
      validate(h0) catch out
      finish(h0)
      n1 = 1
      charge(n0) catch reset
    out:
      if n1 goto end
      abandon(h0)
    end:
      return
    reset:
      n1 = 0
      goto out
    """

  with_tool(() => {
    expect check_code(code, "--flags --full") == failure([
      "double finish at pay:9: `abandon` is called on the handle from pay:2, which became finished at pay:4",
      "  pay:2   h0 = open()             now opened",
      "  pay:3   validate(h0) catch out  now validated",
      "  pay:4   finish(h0)              now finished",
      "  pay:5   n1 = 1",
      "  pay:6   charge(n0) catch reset  fails, and is caught",
      "  pay:13  n1 = 0",
      "  pay:14  goto out                jumps",
      "  pay:8   if n1 goto end          doesn't jump",
      "  pay:9   abandon(h0)             <- here",
      "",
      "failed: 1 violation, 0 unchecked",
    ])
    expect check_code(code) == failure([
      "leak at pay:8: the handle from pay:2 is left rejected",
      "  pay:2  h0 = open()             now opened",
      "  pay:3  validate(h0) catch out  fails, and is caught; now rejected",
      "  pay:8  if n1 goto end          jumps <- never used again",
      "",
      "double finish at pay:9: `abandon` is called on the handle from pay:2, which became finished at pay:4",
      "  pay:2  h0 = open()             now opened",
      "  pay:3  validate(h0) catch out  now validated",
      "  pay:4  finish(h0)              now finished",
      "  pay:8  if n1 goto end          doesn't jump",
      "  pay:9  abandon(h0)             <- here",
      "",
      "failed: 2 violations, 0 unchecked",
    ])
  })
}

test "paths that differ only in what's known share one warning" with scenarios {
  ending = "on:;if n0 goto end;end:;abandon(h0);return"
  twice = "export a(n0);h0 = open();if n0 goto on;on:;f(h0, n0);return"
  code = each(
    "export a(n0);h0 = open();if n0 goto b;b:;charge(n0);{ending}",
    "export a(n0);if n0 goto b;h0 = open();goto c;b:;h0 = open();c:;charge(n0);{ending}",
    "export a();f(n0) catch b;b:;n0 = 1;f(n0);return;function f(n0);h0 = open();charge(n0);{ending}",
    "{twice};{twice.replace(" a(", " b(")};function f(h0, n0);if n0 goto b;finish(h0);b:;finish(h0);return",
  )

  with_tool(() => {
    expect headings(check_code(code, "--flags")) == headings(check_code(code))
  })
}

test "with --flags, a path starts at the nearest export that it can" with scenarios {
  caller = "export a();b(n0);return;export b(n0);h0 = open()"
  with_tool(() => {
    leak = check_code("{caller};if n0 goto on;on:;finish(h0);return", "--flags --full")
    expect leak.stdout.lines()[1].starts_with("  b:5 ") and headings(leak).size == 2

    // The host can't make this loop endless, as far as is known.
    stuck =
      check_code("{caller};a:;n1 = n0 == n2;if n1 goto a;abandon(h0);return", "--flags --full")
    expect stuck.stdout.lines()[1].starts_with("  a:2 ") and headings(stuck).size == 2
  })
}

test "with --flags, a leak is still placed by the code alone" with scenarios {
  with_tool(() => {
    expect headings(
      check_code("export a();h0 = open();n1 = 1;if n1 goto end;abandon(h0);end:;return", "--flags")
    )[0] == "leak at a:4: the handle from a:2 is left opened"
  })
}
