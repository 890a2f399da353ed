import random

const h0 = Register { kind: :handle, slot: 0 }
const h63 = Register { kind: :handle, slot: 63 }
const n1 = Register { kind: :number, slot: 1 }

const sample = """
  # Every kind of instruction.
  export main(n0) -> number
  top:
    n1 = -7
    n2 = n0 == n1
    h0 = null
    h63 = h0
    h0 = load n1
    store n1, h63
    unless h0 goto top
    h0 = swap(h63, n1) catch failed  # A later function, and a later label.
    goto top
    return n1
  failed:
    fail

  import swap(h0, n0) -> handle
  """

test "reads every kind of instruction" {
  listing = parse(sample)
  main = listing.module.functions[0]
  expect main.name == "main" and main.linkage == :exported
  expect main.signature == Signature { handles: 0, numbers: 1, result: :number }
  expect main.code == [
    :constant(1, -7),
    :compute(2, 0, :equal, 1),
    :null(0),
    :assign(h63, h0),
    :load(h0, 1),
    :store(1, h63),
    :branch(Branch { tested: h0, jumps_if_set: false, target: 0 }),
    :call(Call { callee: 1, arguments: [h63, n1], result: h0, handler: 10 }),
    :jump(0),
    :leave(n1),
    :raise,
  ]
  expect listing.sources[0].body[7] == Line { number: 11, text: "h0 = swap(h63, n1) catch failed" }
}

test "tabs and CR LF line endings are allowed" {
  listing = parse("export\tf()\r\n\tn0\t=\t1\r\n\treturn\r\n")
  expect listing.module.functions[0].code == [:constant(0, 1), :leave(none)]
}

test "a space only matters between two words" (seed: u64) {
  var rng = random.new(seed), respaced = ""
  for at, byte in sample.bytes {
    if byte != ' ' {
      respaced.push_char(Char(byte))
      continue
    }

    is_needed = name_chars.has(sample[at - 1]) and name_chars.has(sample[at + 1])
    respaced.add(" ".repeat(rng.between(Int(is_needed), 2)))
  }

  expect parse(respaced).module == parse(sample).module
}

// In these listings, a semicolon stands for a line break.
fn refusal(text: Str) -> Text {
  _ = parse(text.replace(";", "\n")) catch e { return "{e.line}: {e.message}" }
  "accepted"
}

test refusal {
  ""                                    => "1: nothing is exported, so there's nothing to check"
  "return"                              => "1: expected `import`, `function` or `export`"
  "export f"                            => "1: expected a name and then `(`"
  "export f(h0"                         => "1: expected a register, and then `,` or `)`"
  "export f() -> h0"                    => "1: expected `-> handle`, `-> number` or nothing after the parameters"
  "export f(n0, h0)"                    => "1: parameters have to go h0, h1 and so on, and then n0, n1 and so on"
  "export f();n0 = 1"                   => "1: a function has to end with `return`, `fail` or `goto`"
  "export f();fail;export f();fail"     => "3: two functions have the same name"
  "export f();a:;a:"                    => "3: there are two labels named `a`"
  "export f();a b:"                     => "2: `a b` can't name a label"
  "export f();goto a"                   => "2: there's no label named `a` in this function"
  "export f();goto a;a:"                => "2: the target is outside the function"
  "export f();g()"                      => "2: there's no function named `g`"
  "export f();f(h0);fail"               => "2: the arguments don't match the callee's parameters"
  "export f();f() catch"                => "2: expected `catch` and a label, or nothing, after the arguments"
  "export f();h64 = null"               => "2: `h64` isn't one of h0 to h63 or n0 to n63"
  "export f();h0 = 1"                   => "2: `h0` isn't a number register"
  "export f();n0 = n0 > n0"             => "2: `>` isn't an operator"
  "export f();n0 = 9223372036854775808" => "2: `9223372036854775808` isn't a 64-bit number"
  "export f();é"                        => "2: there's a character that isn't allowed outside a comment"
  "export f();halt"                     => "2: this isn't an instruction"
}
