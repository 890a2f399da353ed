// Handles that can be left open forever.
import server/scenarios { run_command, write_file }
import ../main { check_code, failure, passed, with_tool }

test "a request that's lent to a helper that never returns is stuck" with scenarios {
  code = """
    function spin(h0)
    again:
      goto again
    export pay()
      h0 = open()
      spin(h0)
      return
    """

  with_tool(() => {
    expect check_code(code) == failure([
      "stuck at pay:6: the handle from pay:5 can be left open forever",
      "  pay:5  h0 = open()  now opened",
      "  pay:6  spin(h0)     <- here",
      "",
      "failed: 1 violation, 0 unchecked",
    ])
  })
}

test "a request that's held across a helper that never returns is stuck" with scenarios {
  code = """
    function halt()
    again:
      goto again
    export pay()
      h0 = open()
      validate(h0) catch bad
      finish(h0)
      return
    bad:
      halt()
      abandon(h0)
      fail
    """

  with_tool(() => {
    expect check_code(code) == failure([
      "stuck at pay:10: the handle from pay:5 can be left open forever",
      "  pay:5   h0 = open()             now opened",
      "  pay:6   validate(h0) catch bad  fails, and is caught; now rejected",
      "  pay:10  halt()                  <- here",
      "",
      "failed: 1 violation, 0 unchecked",
    ])
  })
}

test "a request that's held across a helper that only sometimes returns is stuck" with scenarios {
  code = """
    function require(n0)
      unless n0 goto die
      return
    die:
      goto die
    function price(n0)
      require(n0)
      return
    export pay(n0)
      h0 = open()
      price(n0)
      abandon(h0)
      return
    """

  with_tool(() => {
    expect check_code(code) == failure([
      "stuck at pay:11: the handle from pay:10 can be left open forever",
      "  pay:10  h0 = open()  now opened",
      "  pay:11  price(n0)    <- here",
      "",
      "failed: 1 violation, 0 unchecked",
    ])
  })
}

test "a request in a loop with no way out is stuck" with scenarios {
  code = """
    export poll()
      h0 = open()
    again:
      n0 = amount(h0)
      goto again
    export wait()
      h0 = open()
    again:
      if h0 goto again
      abandon(h0)
      return
    """

  with_tool(() => {
    expect check_code(code) == failure([
      "stuck at poll:5: the handle from poll:2 can be left open forever",
      "  poll:2  h0 = open()      now opened",
      "  poll:4  n0 = amount(h0)  still opened",
      "  poll:5  goto again       <- here",
      "",
      "stuck at wait:9: the handle from wait:7 can be left open forever",
      "  wait:7  h0 = open()       now opened",
      "  wait:9  if h0 goto again  <- here",
      "",
      "failed: 2 violations, 0 unchecked",
    ])
  })
}

test "a request in a recursion without end is stuck" with scenarios {
  code = """
    function retry(h0)
      n0 = amount(h0)
      retry(h0)
      return
    export pay(n0)
      n1 = 7
      h0 = open()
      retry(h0)
      abandon(h0)
      return
    """

  with_tool(() => {
    expect check_code(code, "--full") == failure([
      "stuck at pay:8: the handle from pay:7 can be left open forever",
      "  pay:6  n1 = 7",
      "  pay:7  h0 = open()  now opened",
      "  pay:8  retry(h0)    <- here",
      "",
      "failed: 1 violation, 0 unchecked",
    ])
  })
}

test "a stuck request is its owner's problem, and calls in helpers get no warnings" with scenarios {
  code = """
    function spin(h0)
    again:
      goto again
    function wait(h0, n0)
      if n0 goto other
      spin(h0)
      return
    other:
      spin(h0)
      return
    export pay(n0)
      h0 = open()
      wait(h0, n0)
      abandon(h0)
      return
    """

  with_tool(() => {
    expect check_code(code) == failure([
      "stuck at pay:13: the handle from pay:12 can be left open forever",
      "  pay:12  h0 = open()   now opened",
      "  pay:13  wait(h0, n0)  <- here",
      "",
      "failed: 1 violation, 0 unchecked",
    ])
  })
}

test "a loop passes if it has a way out, or if each of its requests gets closed" with scenarios {
  code = """
    function die(h0)
      abandon(h0)
    again:
      goto again
    export serve()
    again:
      h0 = open()
      abandon(h0)
      goto again
    export pay()
      h0 = open()
    again:
      n0 = amount(h0)
      unless n0 goto again
      validate(h0) catch bad
      finish(h0)
      return
    bad:
      die(h0)
      fail
    """

  with_tool(() => { expect check_code(code) == passed })
}

test "a loop passes if its handle keeps coming back to a state in which it may end" with scenarios {
  code = """
    import connect() -> handle
    import lock(h0)
    import unlock(h0)
    function yield(h0)
      unlock(h0)
      lock(h0)
      return
    export serve()
      h0 = connect()
      lock(h0)
    again:
      yield(h0)
      goto again
    """

  with_tool(() => {
    write_file(
      "table",
      "state ends connect lock unlock\nnew - idle - -\nidle yes - locked -\nlocked no - - idle\n",
    )
    write_file("module", code)
    expect run_command("check table module") == passed
  })
}
