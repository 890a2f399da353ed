import ./protocol
import ./samples { subject_of }

// Writes out the path to the module's only warning.
fn route(code: Str, detail: Detail = :short, max_steps: Size = 100) -> Text {
  subject = subject_of(code)
  var analysis = search.analyze(subject)
  found = warnings.collect(analysis, max_steps)
  [warning] = found.all else return "{found.all.size} warnings"
  result = route_to(edit analysis, found, warning, detail, max_steps)
  steps = result.steps.map(step => {
    "{subject.outline.name(step.at.function)}{step.at.pc} {step.way.name}"
  })

  "{if result.is_cut { "..., " } else { "" }}{steps.join(", ")}"
}

test "a path starts at the handle, and takes the shorter branch" {
  code = "export a();n0 = 0;h0 = open();if n0 goto on;n0 = 1;n0 = 2;on:;finish(h0);return"
  expect route(code) == "a1 next, a2 jump, a5 stop"
  expect route(code, :full) == "a0 next, a1 next, a2 jump, a5 stop"
  expect route(code, max_steps: 2) == "..., a2 jump, a5 stop"
  expect route(code, max_steps: 3) == "a1 next, a2 jump, a5 stop"
}

test "a short path goes into the calls that matter, and a full one into all" {
  helpers = "function idle(h0);return;function drop(h0);abandon(h0);return"
  code = "export a();h0 = open();idle(h0);drop(h0);drop(h0);return;{helpers}"
  end = "a2 enter, drop0 next, drop1 leave, a2 next, a3 enter, drop0 stop"
  expect route(code) == "a0 next, a1 next, {end}"
  expect route(code, :full) == "a0 next, a1 enter, idle0 leave, a1 next, {end}"
}

test "a path follows a handle out of the helper that opened it" {
  code = "export a();h0 = make();return;function make() -> handle;h0 = open();return h0"
  expect route(code) == "make0 next, make1 leave, a0 next"
  expect route(code, :full) == "a0 enter, make0 next, make1 leave, a0 next"
}

test "a leak's path shows the helper that could have closed the handle" {
  drop = "function drop(h0);if n0 goto out;abandon(h0);return;out:;fail"
  expect route("export a();h0 = open();drop(h0);return;{drop}")
    == "a0 next, a1 enter, drop0 jump, drop3 failure, a1 failure"
}

test "a path to a null starts with its function" {
  code = "export a();b();return;function b();n0 = 0;finish(h0);return"
  expect route(code) == "b0 next, b1 stop"
  expect route(code, :full) == "a0 enter, b0 next, b1 stop"
}

test "a path that's cut keeps the innermost calls" {
  var code = "export a();h0 = open();f0(h0);return"
  for level in 0..9 { code.add(";function f{level}(h0);f{level + 1}(h0);return") }
  code.add(";function f9(h0);finish(h0);return")
  expect route(code, max_steps: 3) == "..., f70 enter, f80 enter, f90 stop"
}

test "a path starts at the nearest export" {
  expect route("export a();b();return;export b();h0 = open();return", :full) == "b0 next"
}

test "just the code's own edges count as edges" {
  body = "h0 = open();n0 = 1;if n0 goto on;b() catch on;goto on;on:;b();return"
  subject = subject_of("export a();{body};function b();log(n0);return;fail")
  var steps = List<Step>(), edges = Set<Text>()
  for function in 0..u32(2) {
    for pc in 0..subject.outline.code(function).size {
      at = Location { function, pc }
      steps += Way.all.map(way => Step {
        at,
        way,
        holders: Holders {},
        before: :null,
        after: :null,
      })
    }
  }

  for step in steps {
    for next in steps.filter(next => follows_edges(subject, [step, next])) {
      then = if next.at.function < step.at.function { " {next.way.name}" } else { "" }
      edges.add("{name_of(step.at)} {step.way.name} {name_of(next.at)}{then}")
    }
  }

  expect edges.keys().join(", ")
    == [
      "a0 next a1, a1 next a2, a2 next a3, a2 jump a5, a3 next a4, a3 failure a5, a3 enter b0",
      "a4 jump a5, a5 next a6, a5 enter b0, b0 next b1, b0 failure a3 failure, b0 failure a5 failure",
      "b1 leave a3 next, b1 leave a5 next, b2 failure a3 failure, b2 failure a5 failure",
    ].join(", ")
}

fn name_of(at: Location) -> Text { "{["a", "b"][at.function]}{at.pc}" }

test "a failure is ruled out just if its import is named" {
  module = samples.listing_of("export a();log(n0);keep(h0);fail")
  rules = protocol.parse(samples.request_table)
  subject = Subject(rules, samples.outline_of(module), Set.of(["log"]))
  at = Location { function: 0, pc: each(0, 1, 2) }
  step = Step { at, way: each(Way.all), holders: Holders {}, before: :null, after: :null }
  expect is_ruled_out(subject, step) == (at.pc == 0 and step.way == :failure)
}
