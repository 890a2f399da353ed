// Makes random tables and modules. With few registers and functions, copies overlap and helpers
// recurse often.
import random { Rng }
import ./instructions
import ./protocol
import ./samples { imports, request_table }
import ./subject { Subject }

// A wide table or module falls on either side of the limits at which the tuned code changes course:
// register h8, three and five handle parameters, and 32 states.
pub type Scale = small | wide

pub fn pick<T: Copy>(edit rng: Rng, choices: [T]) -> T { choices[rng.below(choices.size)] }

pub fn random_state_count(edit rng: Rng) -> Int { pick(edit rng, [4, 12, 30, 31, 31, 32, 33, 70]) }

// The states that a handle can reach, in any order. One of them is the table's last.
pub fn states_in_use(edit rng: Rng, state_count: Int, used_count: Size) -> List<Int> {
  var used = rng.sample(List.filled_by(state_count - 1, state => state), used_count - 1)
  used.push(state_count - 1)
  rng.shuffle(edit used)
  used
}

// A small one is the request table half the time. The rest have its calls, with random cells.
pub fn random_table(edit rng: Rng, scale: Scale = :small) -> Text {
  if scale == :small and rng.chance(0.5) { return request_table }
  state_count = if scale == :small { 3 } else { random_state_count(edit rng) }
  used = states_in_use(edit rng, state_count, 3)
  var text = "state ends open! validate! amount finish abandon\nnew - s{used[0]} - - - -\n"
  for state in 0..state_count {
    ends = if rng.chance(0.4) { "yes" } else { "no" }
    text.add("s{state} {ends} - s{pick(edit rng, used)}/s{pick(edit rng, used)}")
    for _ in 0..3 {
      text.add(if rng.chance(0.25) { " -" } else { " s{pick(edit rng, used)}" })
    }

    text.add("\n")
  }

  text
}

// `slots` are the handle registers that the function's code may use.
pub data Shape { handles: Int, returns_handle: Bool, slots: List<Int> }

const small_slots: List<Int> = [0, 1, 2]

// Its parameters, h0, and two more registers.
pub fn wide_shape(edit rng: Rng, handles: Int, returns_handle: Bool) -> Shape {
  var slots = List.filled_by(max(handles, 1), slot => slot)
  for _ in 0..2 {
    slots.push(pick(edit rng, [1, 2, 3, 4, 5, 6, 7, 7, 7, 8, 8, 9, 31, 32, 63]))
  }

  rng.shuffle(edit slots)
  Shape { handles, returns_handle, slots }
}

fn random_shape(edit rng: Rng, scale: Scale, is_first: Bool) -> Shape {
  handles = if is_first {
    0
  } else {
    rng.below(if scale == :small { 3 } else { 7 })
  }

  returns_handle = not is_first and rng.chance(0.4)
  if scale == :wide { return wide_shape(edit rng, handles, returns_handle) }
  Shape { handles, returns_handle, slots: small_slots }
}

pub fn Shape.heading(self, is_export: Bool, id: Int) -> Text {
  keyword = if is_export { "export" } else { "function" }
  parameters = List.filled_by(@handles, slot => "h{slot}").join(", ")
  "{keyword} f{id}({parameters}){if @returns_handle { " -> handle" } else { "" }}"
}

pub fn random_listing(edit rng: Rng, scale: Scale = :small) -> Text {
  var shapes = List<Shape>()
  for id in 0..if scale == :small { 3 } else { rng.between(2, 8) } {
    shapes.push(random_shape(edit rng, scale, id == 0))
  }

  var text = "{imports}\nimport keep_all(h0, h1, h2)\n"
  for id, shape in shapes {
    text.add("{shape.heading(id == 0 or rng.chance(0.1), id)}\n")
    if id == 0 { text.add("h{shape.slots[0]} = open()\n") }
    size = rng.between(2, 9)
    for pc in 0..size {
      text.add("L{pc}:\n{instruction(edit rng, shapes, shape, size)}\n")
    }

    text.add("L{size}:\n{leave(edit rng, shape)}\n")
  }

  text
}

// The first slots are the likeliest.
pub fn register(edit rng: Rng, slots: [Int]) -> Text {
  "h{slots[min(rng.below(slots.size), rng.below(slots.size))]}"
}

pub fn leave(edit rng: Rng, shape: Shape) -> Text {
  if shape.returns_handle { "return {register(edit rng, shape.slots)}" } else { "return" }
}

pub fn random_call(edit rng: Rng, caller: Shape, callee: Shape, id: Int) -> Text {
  var arguments = List<Text>()
  for _ in 0..callee.handles { arguments.push(register(edit rng, caller.slots)) }
  result = if callee.returns_handle { "{register(edit rng, caller.slots)} = " } else { "" }
  "{result}f{id}({arguments.join(", ")})"
}

fn instruction(edit rng: Rng, shapes: [Shape], own: Shape, size: Int) -> Text {
  a = register(edit rng, own.slots)
  b = register(edit rng, own.slots)
  label = "L{rng.below(size + 1)}"
  handler = if rng.chance(0.6) { " catch {label}" } else { "" }
  match rng.below(40) {
    0..=3 => "{a} = open(){handler}"
    4..=7 => "validate({a}){handler}"
    8..=9 => "n0 = amount({a})"
    10..=11 => "finish({a})"
    12..=13 => "abandon({a})"
    14..=17 => "{a} = {b}"
    18 => "{a} = null"
    19..=21 => "if n0 goto {label}"
    22 => "if {a} goto {label}"
    23 => "unless {a} goto {label}"
    24 => "goto {label}"
    25 => "fail"
    26 => leave(edit rng, own)
    27 => "log(n0){handler}"
    28 => [
      "store n0, {a}",
      "{a} = load n0",
      "keep({a})",
      "keep_all({b}, {b}, {a})",
      "{a} = fetch(){handler}",
    ][rng.below(5)]
    29 => ["n0 = -3", "n1 = n0 + n1", "n0 = n1", "n0 = load n1", "store n0, n0"][rng.below(5)]
    else => {
      id = if rng.chance(0.1) { 0 } else { rng.between(1, shapes.size - 1) }
      "{random_call(edit rng, own, shapes[id], id)}{handler}"
    }
  }
}

// `validate` takes a handle round three states, and only `abandon` closes it.
pub const cyclic_table = """
  state  ends open validate! amount finish abandon
  new    -    a    -         -      -      -
  a      no   -    b/a       a      -      closed
  b      no   -    c/a       b      -      closed
  c      no   -    a/c       c      -      closed
  closed yes  -    -         -      -      -
  """

// A module for that table, whose helpers call each other freely and are nearly always correct. So
// the paths in its few bad exports depend on where the good ones first went into those cycles.
pub fn random_tangle(edit rng: Rng) -> Text {
  helpers = rng.between(2, 6)
  var text = "{imports}\n"
  for id in 0..rng.between(2, 5) {
    text.add("export e{id}()\nh0 = open()\nh1 = {if rng.chance(0.5) { "h0" } else { "open()" }}\n")
    text.add(harmless_code(edit rng, helpers, true))
    text.add("abandon(h0)\n{if rng.chance(0.4) { "abandon(h1)\n" } else { "" }}return\n")
  }

  for id in 0..helpers {
    text.add("function f{id}(h0, h1)\n")
    if rng.chance(0.1) {
      text.add(
        "if n0 goto L0\nh2 = open()\nf{rng.below(helpers)}(h2, h0) catch on\non:\nabandon(h2)\n"
      )
    }

    text.add("{harmless_code(edit rng, helpers, false)}return\n")
  }

  text
}

fn harmless_code(edit rng: Rng, helpers: Int, always_catches: Bool) -> Text {
  size = rng.between(2, 8)
  var text = ""
  for pc in 0..size {
    label = "L{rng.between(if rng.chance(0.2) { 0 } else { pc + 1 }, size)}"
    handler = if always_catches or rng.chance(0.4) { " catch {label}" } else { "" }
    line = match rng.below(100) {
      0 => "finish(h1)"
      1..=10 => "validate(h{rng.below(2)}){handler}"
      11..=20 => "log(n0){handler}"
      21..=30 => "n0 = 1"
      31..=65 => "if n0 goto {label}"
      else => "f{rng.below(helpers)}(h{rng.below(2)}, h{rng.below(2)}){handler}"
    }

    text.add("L{pc}:\n{line}\n")
  }

  "{text}L{size}:\n"
}

// A module for the request table, whose helpers pass a handle on by many different calls, and often
// misuse it.
pub fn random_relay(edit rng: Rng) -> Text {
  (exports, helpers) = (rng.between(1, 2), rng.between(2, 5))
  var text = "{imports}\n"
  for id in 0..exports + helpers {
    text.add(if id < exports { "export f{id}()\nh0 = open()\n" } else { "function f{id}(h0)\n" })
    for pc in 0..rng.between(1, 4) {
      callee =
        rng.between(if rng.chance(0.1) { exports } else { max(id + 1, exports) }, exports + helpers)
      line = if callee < exports + helpers {
        "f{callee}(h{Int(rng.chance(0.1))})"
      } else {
        pick(edit rng, ["abandon(h0)", "abandon(h0)", "finish(h0)", "validate(h0)", "keep(h0)"])
      }

      text.add("if n0 goto L{pc}\n{line}\n{pick(edit rng, ["", "return\n"])}L{pc}:\n")
    }

    text.add("return\n")
  }

  text
}

// One export for the cyclic table, and some correct helpers. It's often correct, or one slip away.
pub fn random_export(edit rng: Rng) -> Text {
  size = rng.between(1, 6)
  var code = "export e();h0 = open()"
  for pc in 0..size {
    (a, b) = (register(edit rng, small_slots), register(edit rng, small_slots))
    label = "L{rng.between(if rng.chance(0.3) { 0 } else { pc + 1 }, size)}"
    choices = [
      "{a} = open()",
      "{a} = maybe() catch {label}",
      "{a} = {b}",
      "{a} = pass({b})",
      "{a} = null",
      "drop({a})",
      "drop({a});{a} = open()",
      "{a} = renew({b})",
      "drop_second({a}, {b}) catch {label}",
      "validate({a}) catch {label}",
      "if n0 goto {label}",
      "if {a} goto {label}",
      "unless {a} goto {label}",
      "goto {label}",
      "spin()",
      "require()",
      "poll({a})",
      "die_second({a}, {b})",
    ]
    code.add(";L{pc}:;{choices[rng.below(choices.size)]}")
  }

  code.add(";L{size}:;drop(h0);{if rng.chance(0.5) { "drop(h1);" } else { "" }}return")
  samples.listing_of("{code};{export_helpers}")
}

const export_helpers = """
  function drop(h0);unless h0 goto done;abandon(h0);done:;return
  function drop_second(h0, h1);log(n0);drop(h1);return
  function maybe() -> handle;log(n0);if n0 goto done;h0 = open();done:;return h0
  function pass(h0) -> handle;return h0
  function renew(h0) -> handle;drop(h0);h0 = open();return h0
  function spin();again:;goto again
  function require();if n0 goto on;spin();on:;return
  function poll(h0);if n0 goto on;again:;if h0 goto again;on:;return
  function die_second(h0, h1);if n0 goto on;drop(h1);spin();on:;return
  """

// `validate` moves a handle among two open states and `idle`, in which it may end.
pub fn random_idling_table(edit rng: Rng) -> Text {
  var text = "state ends open validate! amount finish abandon\n"
  text.add("new - {pick(edit rng, ["a", "a", "a", "idle"])} - - - -\n")
  for state in ["a no", "b no", "idle yes"] {
    targets = ["a", "a", "b", "b", "idle"]
    validate = "{pick(edit rng, targets)}/{pick(edit rng, targets)}"
    text.add("{state} - {validate} {state.cut(' ').0} {pick(edit rng, ["-", "a", "b"])} closed\n")
  }

  "{text}closed yes - - - - -\n"
}

// A module for such a table, in which a loop or a recursion that has no way out is common, and is
// often all that's wrong.
pub fn random_loops(edit rng: Rng) -> Text {
  var shapes = List<Shape>()
  exports = rng.between(1, 2)
  for id in 0..exports + rng.between(1, 4) {
    handles = if id < exports { 0 } else { pick(edit rng, [0, 1, 1, 1, 2, 3]) }
    owned = if id < exports { rng.between(1, 2) } else { Int(rng.chance(0.25)) }
    slots = List.filled_by(handles + owned, slot => slot)
    returns_handle = id >= exports and not slots.is_empty() and rng.chance(0.3)
    shapes.push(Shape { handles, returns_handle, slots })
  }

  var text = "{imports}\n"
  for id, shape in shapes {
    text.add("{shape.heading(id < exports, id)}\n")
    owned = shape.slots[shape.handles..]
    for slot in owned { text.add("h{slot} = open()\n") }
    size = rng.between(1, 6)
    for pc in 0..size {
      label = "L{rng.between(if rng.chance(0.55) { 0 } else { pc + 1 }, size)}"
      text.add("L{pc}:\n{looping_line(edit rng, shapes, id, label)}\n")
    }

    text.add("L{size}:\n")
    if shape.returns_handle {
      text.add("return h{shape.slots.size - 1}\n")
    } else {
      text.add("{owned.map(slot => "abandon(h{slot})\n").join("")}return\n")
    }
  }

  text
}

fn looping_line(edit rng: Rng, shapes: [Shape], id: Int, label: Str) -> Text {
  own = shapes[id]
  handler = if own.slots.size > own.handles or rng.chance(0.6) { " catch {label}" } else { "" }
  if rng.chance(0.35) {
    callee = rng.between(if rng.chance(0.15) { 0 } else { id + 1 }, shapes.size)
    if shapes.get(callee) is some(shape) and (shape.slots.is_empty() or not own.slots.is_empty()) {
      return "{random_call(edit rng, own, shape, callee)}{handler}"
    }
  }

  if own.slots.is_empty() or rng.chance(0.45) {
    return pick(edit rng, [
      "goto {label}",
      "goto {label}",
      "if n0 goto {label}",
      "log(n0){handler}",
    ])
  }

  a = register(edit rng, own.slots)
  match rng.below(16) {
    0..=3 => "validate({a}){handler}"
    4..=6 => "n0 = amount({a})"
    7 => "finish({a})"
    8 => "abandon({a})"
    9 => "abandon({a})\n{a} = open()"
    10 => "h7 = {a}\n{a} = null\nif n0 goto {label}\n{a} = h7"
    11 => "store n0, {a}"
    12..=13 => "if {a} goto {label}"
    else => "unless {a} goto {label}"
  }
}

// Gives one of these modules flags in n0 to n2. Each function whose name is `f` and a number comes
// to take two numbers, and to return one unless it returns a handle.
pub fn with_flags(edit rng: Rng, plain: Str) -> Text {
  var text = "", returns_number = false
  for line in plain.lines() {
    (head, tail) = line.cut('(')
    name = head.words().last() else ""
    is_changed = tail is not none and name.strip_prefix("f")?.to_int() is not none
    comma = if line.contains("()") { "" } else { ", " }
    if line.starts_with("export ") or line.starts_with("function ") {
      returns_number = is_changed and not line.contains("->")
      text.add(if is_changed { line.replace(")", "{comma}n0, n1)") } else { "{line}" })
      text.add(if returns_number { " -> number\n" } else { "\n" })
      if rng.chance(0.5) { text.add("n2 = load n2\n") }
      continue
    }

    is_code = not line.is_empty() and not line.starts_with("import ") and not line.ends_with(":")
    while is_code and rng.chance(0.35) { text.add("{flag_line(edit rng)}\n") }
    (a, b, c) = (flag(edit rng), flag(edit rng), flag(edit rng))
    if is_changed {
      text.add(
        "{if line.contains("=") { "" } else { "{a} = " }}{line.replace(")", "{comma}{b}, {c})")}\n"
      )
    } else if line == "return" and returns_number {
      text.add("return {a}\n")
    } else {
      text.add("{line.replace("if n0", "{pick(edit rng, ["if", "unless"])} {a}")}\n")
    }
  }

  text
}

fn flag(edit rng: Rng) -> Text { "n{rng.below(3)}" }

fn flag_line(edit rng: Rng) -> Text {
  (a, b, c) = (flag(edit rng), flag(edit rng), flag(edit rng))
  match rng.below(10) {
    0..=2 => "{a} = {rng.between(-1, 2)}"
    3..=4 => "{a} = {b}"
    5..=7 => "{a} = {b} {pick(edit rng, ["<", "=="])} {c}"
    8 => "{a} = {b} {pick(edit rng, ["+", "-", "*"])} {c}"
    else => "{a} = load {b}"
  }
}

// A table and a module with flags, of any of the kinds above.
pub fn random_flagged(edit rng: Rng) -> (Text, Text) {
  (rules, plain) = match rng.below(8) {
    0..=2 => (random_table(edit rng), random_listing(edit rng))
    3 => (random_table(edit rng), random_listing(edit rng, :wide))
    4 => ("{cyclic_table}", random_tangle(edit rng))
    else => (random_idling_table(edit rng), random_loops(edit rng))
  }

  (rules, with_flags(edit rng, plain))
}

// A table, a module with flags that often calls the host, and some names for `--never-fails`.
pub data Hosted { rules: Text, text: Text, never_fails: List<Text> }

pub fn random_hosted(edit rng: Rng) -> Hosted {
  (rules, flagged) = random_flagged(edit rng)
  var text = "import now() -> number\n"
  for line in flagged.lines() {
    call = match rng.below(20) {
      0 => "h9 = fetch()"
      1..=2 => "keep(h{rng.below(3)})"
      3..=10 => "{flag(edit rng)} = now()"
      else => "log(n0)"
    }

    if line.cut_text(" goto ").1 is some(label) and rng.chance(0.4) {
      text.add("{call} catch {label}\n")
    } else {
      text.add("{line}\n")
      if line.ends_with(":") and rng.chance(0.1) { text.add("{call}\n") }
    }
  }

  var never_fails = List<Text>()
  for name in ["log", "now", "keep", "keep_all", "fetch", "open", "validate", "f1", "absent"] {
    if rng.chance(0.7) { never_fails.push(name) }
  }

  Hosted { rules, text, never_fails }
}

pub fn Hosted.subject(self, module: [u8], follows_flags: Bool) -> Subject {
  var subject = Subject(protocol.parse(@rules), samples.outline_of(module), Set.of(@never_fails))
  if follows_flags {
    subject.follow_flags(instructions.read_all(subject.outline, :memory(copy module)), 1_000_000)
  }

  subject
}
