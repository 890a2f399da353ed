// The option --never-fails.
import server/scenarios
import ../main { check_code, failure, headings, passed, refusal, unchecked, with_tool }

const logging_code = """
  export pay()
    h0 = open()
    n0 = now()
    log(n0)
    validate(h0) catch invalid
    note(n0)
    finish(h0)
    return
  invalid:
    log(n0)
    abandon(h0)
    fail
  function note(n0)
    log(n0)
    return
  """

test "an import that --never-fails names doesn't fail, and the others still may" with scenarios {
  with_tool(() => {
    expect check_code(logging_code, "--never-fails log,now,random") == passed
    expect check_code(logging_code, "--never-fails log") == failure([
      "leak at pay:3: the handle from pay:2 is left opened",
      "  pay:2  h0 = open()  now opened",
      "  pay:3  n0 = now()   error exit <- never used again",
      "",
      "failed: 1 violation, 0 unchecked",
    ])
  })
}

test "--never-fails refuses an empty name" with scenarios {
  option = "--never-fails{each(" log,,now", " log,", " ,log", " ,", "=")}"
  with_tool(() => {
    expect check_code(logging_code, option)
      == refusal("--never-fails: a name is empty (see --help)")
  })
}

test "--never-fails matches names exactly, and its last use counts" with scenarios {
  with_tool(() => {
    for names in [
      "now,log,log,no-such",
      "charge --never-fails log,now",
      ", --never-fails log,now",
    ] {
      expect check_code(logging_code, "--never-fails {names}") == passed
    }

    for names in ["LOG,Now", "lo,no", "logs,now.", "log,now --never-fails charge"] {
      expect check_code(logging_code, "--never-fails {names}") == check_code(logging_code)
    }
  })
}

test "--never-fails can't vouch for a helper, or for a call that the table says can fail"
    with scenarios {
  call = each("note()", "validate(h0)")
  code = "export a();h0 = open();{call};abandon(h0);return;function note();fail"
  with_tool(() => {
    result = check_code(code, "--never-fails note,validate {each("", "--flags")}")
    expect result.exit_code == 1 and result == check_code(code)
  })
}

test "a warning stays if a failure that isn't ruled out leads to it" with scenarios {
  code = """
    export pay(n0)
      h0 = open()
      settle(h0, n0)
      abandon(h0)
      return
    function settle(h0, n0)
      log(n0)
      n1 = amount(h0)
      unless n1 goto free
      charge(n1)
    free:
      return
    """

  with_tool(() => {
    expect check_code(code, "--never-fails log") == failure([
      "leak at pay:3: the handle from pay:2 is left opened",
      "  pay:2      h0 = open()          now opened",
      "  pay:3      settle(h0, n0)       calls",
      "  settle:8   n1 = amount(h0)      still opened",
      "  settle:9   unless n1 goto free  doesn't jump",
      "  settle:10  charge(n1)           error exit",
      "  pay:3      settle(h0, n0)       error exit; still opened <- never used again",
      "",
      "failed: 1 violation, 0 unchecked",
    ])
  })
}

test "an import that never fails doesn't go to its `catch` label" with scenarios {
  code = """
    export pay()
      h0 = open()
      validate(h0) catch undo
      finish(h0)
      log(n0) catch undo
      return
    undo:
      abandon(h0)
      fail
    """

  with_tool(() => { expect check_code(code, "--never-fails log") == passed })
}

test "a handle that's passed to an import that never fails is still unchecked" with scenarios {
  code = """
    export pay()
      h0 = open()
      h1 = open()
      keep(h0)
      abandon(h0)
      abandon(h1)
      return
    """

  with_tool(() => {
    expect check_code(code, "--never-fails keep") == unchecked([
      "unchecked at pay:4: the handle from pay:2 is passed to an import that isn't in the table",
      "  pay:2  h0 = open()  now opened",
      "  pay:4  keep(h0)     <- here",
      "",
      "not passed: 0 violations, 1 unchecked",
    ])
  })
}

test "with --flags, the result of an import that never fails is still unknown" with scenarios {
  code = """
    export pay()
      h0 = open()
      n0 = stamp()
      unless n0 goto end
      abandon(h0)
    end:
      return
    function stamp() -> number
      log(n0) catch end
      n0 = 1
    end:
      return n0
    export expire()
      h0 = open()
      n0 = now()
      if n0 goto late
      abandon(h0)
    late:
      return
    """

  with_tool(() => {
    expect check_code(code, "--never-fails now,log --flags") == failure([
      "leak at expire:16: the handle from expire:14 is left opened",
      "  expire:14  h0 = open()      now opened",
      "  expire:16  if n0 goto late  jumps <- never used again",
      "",
      "failed: 1 violation, 0 unchecked",
    ])
  })
}

test "a handle from an import that never fails may still be null or set" with scenarios {
  code = "export a();h0 = fetch();if h0 goto on;h1 = open();return;on:;h1 = open();return"
  with_tool(() => {
    expect check_code(code, "--never-fails fetch {each("", "--flags")}").stdout
      .ends_with("failed: 2 violations, 1 unchecked\n")
  })
}

test "with --never-fails, a leak is still placed by the code alone" with scenarios {
  code = "export a();h0 = open();log(n0) catch undo;return;undo:;abandon(h0);fail"
  with_tool(() => {
    expect headings(check_code(code, "--never-fails log {each("", "--flags")}"))
      == ["leak at a:3: the handle from a:2 is left opened", "failed: 1 violation, 0 unchecked"]
  })
}

test "a handle is stuck if its only way out is a failure that's ruled out" with scenarios {
  (waiting, line) = each(("a:;log(n0) catch out;goto a", 5), ("spin() catch out", 3))
  code =
    "export a();h0 = open();{waiting};out:;abandon(h0);return;function spin();a:;log(n0);goto a"
  flags = each("", "--flags")
  with_tool(() => {
    expect check_code(code, flags) == passed
    expect headings(check_code(code, "--never-fails log {flags}")) == [
      "stuck at a:{line}: the handle from a:2 can be left open forever",
      "failed: 1 violation, 0 unchecked",
    ]
  })
}
