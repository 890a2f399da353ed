// Makes small random tables and modules. With few registers and functions, copies overlap and
// helpers recurse often.
import random { Rng }
import ./machine { register_count }
import ./samples { imports, request_table }

const function_count = 3

// Half the time it's the request table. Otherwise it has the same calls, with random cells.
pub fn random_table(edit rng: Rng) -> Text {
  if rng.chance(0.5) { return request_table }
  var text = "state ends open! validate! amount finish abandon\nnew - s0 - - - -\n"
  for state in 0..3 {
    text.add(
      "s{state} {if rng.chance(0.4) { "yes" } else { "no" }} - s{rng.below(3)}/s{rng.below(3)}"
    )
    for _ in 0..3 {
      text.add(if rng.chance(0.25) { " -" } else { " s{rng.below(3)}" })
    }

    text.add("\n")
  }

  text
}

data Shape { handles: Int, returns_handle: Bool }

pub fn random_listing(edit rng: Rng) -> Text {
  var shapes = [Shape { handles: 0, returns_handle: false }; function_count]
  for id in 1..function_count {
    shapes[id] = Shape { handles: rng.below(3), returns_handle: rng.chance(0.4) }
  }

  var text = "{imports}\n"
  for id, shape in shapes {
    keyword = if id == 0 or rng.chance(0.1) { "export" } else { "function" }
    parameters = List.filled_by(shape.handles, slot => "h{slot}").join(", ")
    text.add(
      "{keyword} f{id}({parameters}){if shape.returns_handle { " -> handle" } else { "" }}\n"
    )
    if id == 0 { text.add("h0 = open()\n") }
    size = rng.between(2, 9)
    for pc in 0..size {
      text.add("L{pc}:\n{instruction(edit rng, shapes, shape, size)}\n")
    }

    text.add("L{size}:\n{leave(edit rng, shape)}\n")
  }

  text
}

fn register(edit rng: Rng) -> Text {
  "h{min(rng.below(register_count), rng.below(register_count))}"
}

fn leave(edit rng: Rng, shape: Shape) -> Text {
  if shape.returns_handle { "return {register(edit rng)}" } else { "return" }
}

fn instruction(edit rng: Rng, shapes: [Shape], own: Shape, size: Int) -> Text {
  a = register(edit rng)
  b = register(edit rng)
  label = "L{rng.below(size + 1)}"
  handler = if rng.chance(0.6) { " catch {label}" } else { "" }
  match rng.below(40) {
    0..=3 => "{a} = open(){handler}"
    4..=7 => "validate({a}){handler}"
    8..=9 => "n0 = amount({a})"
    10..=11 => "finish({a})"
    12..=13 => "abandon({a})"
    14..=17 => "{a} = {b}"
    18 => "{a} = null"
    19..=21 => "if n0 goto {label}"
    22 => "if {a} goto {label}"
    23 => "unless {a} goto {label}"
    24 => "goto {label}"
    25 => "fail"
    26 => leave(edit rng, own)
    27 => "log(n0){handler}"
    28 => ["store n0, {a}", "{a} = load n0", "keep({a})", "{a} = fetch(){handler}"][rng.below(4)]
    29 => ["n0 = -3", "n1 = n0 + n1", "n0 = n1", "n0 = load n1", "store n0, n0"][rng.below(5)]
    else => {
      id = if rng.chance(0.1) { 0 } else { rng.between(1, function_count - 1) }
      var arguments = List<Text>()
      for _ in 0..shapes[id].handles { arguments.push(register(edit rng)) }
      "{if shapes[id].returns_handle { "{a} = " } else { "" }}f{id}({arguments.join(", ")}){handler}"
    }
  }
}

// `validate` takes a handle round three states, and only `abandon` closes it.
pub const cyclic_table = """
  state  ends open validate! amount finish abandon
  new    -    a    -         -      -      -
  a      no   -    b/a       a      -      closed
  b      no   -    c/a       b      -      closed
  c      no   -    a/c       c      -      closed
  closed yes  -    -         -      -      -
  """

// A module for that table, whose helpers call each other freely and are nearly always correct. So
// the paths in its few bad exports depend on where the good ones first went into those cycles.
pub fn random_tangle(edit rng: Rng) -> Text {
  helpers = rng.between(2, 6)
  var text = "{imports}\n"
  for id in 0..rng.between(2, 5) {
    text.add("export e{id}()\nh0 = open()\nh1 = {if rng.chance(0.5) { "h0" } else { "open()" }}\n")
    text.add(harmless_code(edit rng, helpers, true))
    text.add("abandon(h0)\n{if rng.chance(0.4) { "abandon(h1)\n" } else { "" }}return\n")
  }

  for id in 0..helpers {
    text.add("function f{id}(h0, h1)\n")
    if rng.chance(0.1) {
      text.add(
        "if n0 goto L0\nh2 = open()\nf{rng.below(helpers)}(h2, h0) catch on\non:\nabandon(h2)\n"
      )
    }

    text.add("{harmless_code(edit rng, helpers, false)}return\n")
  }

  text
}

fn harmless_code(edit rng: Rng, helpers: Int, always_catches: Bool) -> Text {
  size = rng.between(2, 8)
  var text = ""
  for pc in 0..size {
    label = "L{rng.between(if rng.chance(0.2) { 0 } else { pc + 1 }, size)}"
    handler = if always_catches or rng.chance(0.4) { " catch {label}" } else { "" }
    line = match rng.below(100) {
      0 => "finish(h1)"
      1..=10 => "validate(h{rng.below(2)}){handler}"
      11..=20 => "log(n0){handler}"
      21..=30 => "n0 = 1"
      31..=65 => "if n0 goto {label}"
      else => "f{rng.below(helpers)}(h{rng.below(2)}, h{rng.below(2)}){handler}"
    }

    text.add("L{pc}:\n{line}\n")
  }

  "{text}L{size}:\n"
}

// One export for that table, and some correct helpers. It's often correct, or one slip away.
pub fn random_export(edit rng: Rng) -> Text {
  size = rng.between(1, 6)
  var code = "export e();h0 = open()"
  for pc in 0..size {
    (a, b) = (register(edit rng), register(edit rng))
    label = "L{rng.between(if rng.chance(0.3) { 0 } else { pc + 1 }, size)}"
    choices = [
      "{a} = open()",
      "{a} = maybe() catch {label}",
      "{a} = {b}",
      "{a} = pass({b})",
      "{a} = null",
      "drop({a})",
      "drop({a});{a} = open()",
      "{a} = renew({b})",
      "drop_second({a}, {b}) catch {label}",
      "validate({a}) catch {label}",
      "if n0 goto {label}",
      "if {a} goto {label}",
      "unless {a} goto {label}",
      "goto {label}",
      "spin()",
    ]
    code.add(";L{pc}:;{choices[rng.below(choices.size)]}")
  }

  code.add(";L{size}:;drop(h0);{if rng.chance(0.5) { "drop(h1);" } else { "" }}return")
  samples.listing_of("{code};{export_helpers}")
}

const export_helpers = """
  function drop(h0);unless h0 goto done;abandon(h0);done:;return
  function drop_second(h0, h1);log(n0);drop(h1);return
  function maybe() -> handle;log(n0);if n0 goto done;h0 = open();done:;return h0
  function pass(h0) -> handle;return h0
  function renew(h0) -> handle;drop(h0);h0 = open();return h0
  function spin();again:;goto again
  """
