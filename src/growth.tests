// Grows modules that are correct, or one edit away from it.
//
// Nearly every export of a random module is wrong in several ways, so a screen that overlooks one
// of them still suspects it. Here a correct module gets random edits, and keeps those that leave it
// correct. Each edit that's rejected is then all that's wrong with its module.
import random { Rng }
import ./bytecode { FunctionId }
import ./generator { Shape, leave, pick, random_call, register }
import ./listing
import ./plain/roles { Subject }
import ./plain/search { Analysis }
import ./protocol
import ./samples { listing_of }

// `bad_exports` are those from which the plain search comes to a problem.
pub data Variant { module: Text, bad_exports: List<FunctionId> }

// The screen may give up on a family that `is_hard`, as DESIGN.md says.
pub data Family { rules: Text, is_hard: Bool, variants: List<Variant> }

// A line may have several instructions, with semicolons between them.
data Body { shape: Shape, lines: List<Text> }

const export_count = 3
const label_count = 3
const drop = "function drop(h0);unless h0 goto done;abandon(h0);done:;return"

pub fn grow(edit rng: Rng, edits: Int) -> Family {
  state_count = if rng.chance(0.5) { 4 } else { generator.random_state_count(edit rng) }
  rules = lenient_table(edit rng, state_count)
  var bodies = List<Body>()
  for id in 0..export_count + rng.between(1, 4) { bodies.push(first_body(edit rng, id)) }
  is_hard = state_count > 31

  parsed = protocol.parse(rules)
  var variants = List<Variant>(), reached = List.filled_by(export_count, id => id), facts = 0
  for serial in 0..edits {
    var edited = copy bodies
    id = pick(edit rng, reached)
    edited[id].insert(edit rng, new_lines(edit rng, bodies, id, serial))
    module = listing_for(edited)
    subject = Subject(parsed, listing.parse(module).module)
    analysis = search.analyze(subject)
    variants.push(Variant { module, bad_exports: bad_exports(analysis) })

    // An edit that cuts code off would hide later ones.
    new_facts = analysis.searches.sum(each => each.facts.size)
    if analysis.findings.is_empty() and new_facts > facts {
      searched = analysis.searches.map(each => Int(each.context.function))
      reached = Set.of(searched.filter(function => function < bodies.size)).keys()
      (bodies, facts) = (edited, new_facts)
    }
  }

  Family { rules, is_hard, variants }
}

fn bad_exports(analysis: Analysis) -> List<FunctionId> {
  var bad = Set.of(analysis.findings.map(finding => finding.link.node.search)), next = 0
  while next < bad.size {
    for caller in analysis.searches[bad.key_at(next)].callers { bad.add(caller.search) }
    next += 1
  }

  bad.map(id => analysis.searches[id].context.function).filter(id => id < export_count).sorted()
}

// A handle moves among three open states, and `abandon` closes it from any of them.
fn lenient_table(edit rng: Rng, state_count: Int) -> Text {
  used = generator.states_in_use(edit rng, state_count, 4)
  (open, closed) = (used[..3], used[3])
  mark = pick(edit rng, ["", "", "!"])
  var text = "state ends open{mark} validate! amount finish abandon\nnew - s{open[0]} - - - -\n"
  for state in 0..state_count {
    if not open.has(state) {
      text.add("s{state} {if state == closed { "yes" } else { "no" }} - - - - -\n")
      continue
    }

    validate = "s{pick(edit rng, open)}/s{pick(edit rng, open)}"
    amount = if rng.chance(0.3) { "-" } else { "s{pick(edit rng, open)}" }
    finish = if rng.chance(0.4) { "-" } else { "s{closed}" }
    text.add("s{state} no - {validate} {amount} {finish} s{closed}\n")
  }

  text
}

fn first_body(edit rng: Rng, id: Int) -> Body {
  is_helper = id >= export_count
  handles = if is_helper { pick(edit rng, [0, 1, 1, 1, 2, 2, 2, 2, 3, 4, 5, 6]) } else { 0 }
  shape = generator.wide_shape(edit rng, handles, is_helper and rng.chance(0.4))
  var body = Body { shape, lines: List.filled_by(label_count, label => "L{label}:") }
  first = "h{shape.slots[0]}"
  if not is_helper {
    body.lines = ["{first} = open()"] + body.lines + ["drop({first})"]
  }

  body.lines.push(leave(edit rng, shape))
  body
}

// Puts the lines at random places before the last, and keeps their order.
fn Body.insert(edit self, edit rng: Rng, lines: [Text]) {
  var at = -1
  for line in lines {
    at = rng.between(at + 1, @lines.size - 1)
    @lines.insert(at, line)
  }
}

// `serial` is different for each edit, so that it can have a label of its own.
fn new_lines(edit rng: Rng, bodies: [Body], id: Int, serial: Int) -> List<Text> {
  own = bodies[id].shape
  (a, b) = (register(edit rng, own.slots), register(edit rng, own.slots))
  (label, fresh) = ("L{rng.below(label_count)}", "M{serial}")
  callee = rng.between(if rng.chance(0.1) { 0 } else { export_count }, bodies.size - 1)
  call = if rng.chance(0.6) {
    random_call(edit rng, own, bodies[callee].shape, callee)
  } else {
    pick(edit rng, ["validate({a})", "validate({a})", "log(n0)"])
  }

  branch = "{pick(edit rng, ["if n0", "if {a}", "unless {a}"])} goto"
  match rng.below(28) {
    0..=2 => ["{call} catch {fresh};{fresh}:"]
    3..=4 => ["{call} catch {fresh}", "{fresh}:"]
    5 => ["{call} catch {label}"]
    6 => [call]
    7 => ["{call} catch {fresh};{fresh}:", "drop({a})"]
    8..=10 => ["{a} = open()", "drop({a})"]
    11 => ["{a} = open()"]
    12 => ["drop({a})", "{b} = open()"]
    13 => ["finish({a})", "{b} = null"]
    14 => ["n0 = amount({a})"]
    15..=16 => ["{a} = {b}"]
    17 => ["{a} = {b}", "{b} = null", "{b} = {a}"]
    18 => ["{a} = null"]
    19..=21 => ["{branch} {label}"]
    22 => ["{branch} {fresh};n0 = amount({a})", "{fresh}:"]
    23 => ["{branch} {fresh}", "{pick(edit rng, ["fail", leave(edit rng, own)])};{fresh}:"]
    24 => ["{branch} {fresh};drop({b});fail;{fresh}:"]
    25 => ["{branch} {fresh};again{serial}:", "goto again{serial};{fresh}:"]
    26 => ["{fresh}:", "{branch} {fresh}"]
    else => [pick(edit rng, ["store n0, {a}", "{a} = load n0", "keep({a})", "{a} = fetch()"])]
  }
}

fn listing_for(bodies: [Body]) -> Text {
  var code = ""
  for id, body in bodies {
    code.add("{body.shape.heading(id < export_count, id)};{body.lines.join(";")};")
  }

  listing_of(code + drop)
}

test "variants are often correct, and often wrong in just some of their exports" {
  var rng = random.new(1), counts = [0; export_count + 1]
  for _ in 0..10 {
    for variant in grow(edit rng, 100).variants { counts[variant.bad_exports.size] += 1 }
  }

  expect counts[0] > 300 and counts[1] > 200 and counts[2] > 10
}
