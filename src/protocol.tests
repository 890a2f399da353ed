import ./samples { request_table }

test "reads the states, calls and cells of the request table" {
  protocol = parse(request_table)
  expect protocol.states.map(state => "{state.name} {state.may_end}").join(", ")
    == "opened false, validated false, rejected false, finished true, abandoned true"
  expect protocol.calls.map(call => "{call.name} {call.can_fail}").join(", ")
    == "open false, validate true, amount false, finish false, abandon false"

  expect protocol.calls[0].effect == :opens(0)
  expect protocol.calls[1].move_from(0) == Move { on_success: 1, on_failure: 2 }
  expect protocol.calls[3].move_from(0) is none
  expect protocol.calls[3].move_from(1)?.on_success == 3
}

test "a call that fails leaves the state alone, unless its cell names another" {
  protocol = parse("state ends open close!\nnew - a -\na no - b\nb yes - -")
  expect protocol.calls[1].move_from(0) == Move { on_success: 1, on_failure: 0 }
}

test "a state that may end is closed only if nothing leads out of it" {
  protocol = parse("""
    state  ends  open  lock  unlock  close  look
    new    -     idle  -     -       -      -
    idle   yes   -     held  -       gone   idle
    held   no    -     -     idle    -      held
    gone   yes   -     -     -       -      gone
    """)
  expect protocol.states.map(state => state.is_closed) == [false, false, true]
  expect protocol.calls.map(call => call.closes) == [false, false, false, true, false]
}

test "a narrowed table has just the states that its calls reach, and still knows what closes" {
  narrowed = parse(request_table).narrowed_to([0, 3, 4])
  expect narrowed.states.map(state => "{state.name} {state.is_closed}")
    == ["opened false", "abandoned true"]
  expect narrowed.calls[4].move_from(0) == Move { on_success: 1, on_failure: 0 }
  expect narrowed.calls[3].effect == :moves([none, none]) and narrowed.calls[3].closes
}

// In these tables, a semicolon stands for a line break.
fn refusal(table_text: Str) -> Text {
  _ = parse(table_text.replace(";", "\n")) catch e { return "{e.line}: {e.message}" }
  "accepted"
}

test refusal {
  "# nothing"                           => "1: the table is empty"
  "state open"                          => "1: expected the headings `state` and `ends`, and then the calls"
  "state ends o"                        => "1: the row `new` has to follow the headings"
  "state ends o;a yes -"                => "2: the first row has to begin with `new -`"
  "state ends o;new - a;;a yes"         => "4: expected 3 columns, but found 2"
  "state ends o;new - -;a yes -"        => "2: no call opens a handle"
  "state ends o;new - b;a yes -"        => "2: there's no state named `b`"
  "state ends o;new - a;a maybe -"      => "3: expected `yes` or `no` under `ends`"
  "state ends o;new - a;a no -;a no -"  => "4: there are two rows for `a`"
  "state ends o;new - a;new no -"       => "3: `new` can't name a state"
  "state ends o o!;new - a a;a no - -"  => "1: there are two columns for `o`"
  "state ends o!!;new - a;a no -"       => "1: `o!!` can't name a call"
  "state ends o;new - a;a no a"         => "3: `o` opens a handle, so it can't also be called on one"
  "state ends o c;new - a -;a no - a/a" =>
    "3: `a/a` has a state for a failure, but its call isn't marked with `!`"
}
