import ./samples { subject_of }

// Lists each warning's place, its handle's origin, and where that got its state.
fn places(code: Str) -> List<Text> {
  subject = subject_of(code)
  warnings = collect(search.analyze(subject), 100).all
  warnings.map(warning => {
    [warning.at, warning.history.origin, warning.history.since]
      .map(at => "{subject.outline.name(at.function)}+{at.pc}")
      .join(" ")
  })
}

const helpers = "function outer(h0);drop(h0);return;function drop(h0);abandon(h0);return"

test "each caller that misuses a shared helper has its own warning" {
  twice = "h0 = open();outer(h0);outer(h0);return"
  once = "h0 = open();outer(h0);return"
  expect places("export a();{twice};export b();{once};export c();{twice};{helpers}")
    == ["drop+0 a+0 a+1", "drop+0 c+0 c+1"]
}

test "each bad instruction in a helper has a warning" {
  either = "function either(h0, n0);if n0 goto b;finish(h0);return;b:;finish(h0);return"
  expect places("export a();h0 = open();either(h0, n0);return;{either}")
    == ["either+1 a+0 a+0", "either+3 a+0 a+0"]
}

// A helper that lends its handle to another by one of two calls.
fn forking(name: Str, callee: Str) -> Text {
  "function {name}(h0);if n0 goto b;{callee}(h0);return;b:;{callee}(h0);return"
}

test "a call that's missing gets one warning, and not one for each way of coming to it" {
  var code = "export a();h0 = open();f0(h0);return;export b();h0 = open();f0(h0);return"
  for level in 0..40 { code.add(";{forking("f{level}", "f{level + 1}")}") }
  expect places("{code};function f40(h0);finish(h0);return")
    == List<Text>.filled(41, "f40+0 a+0 a+0") + ["f40+0 b+0 b+0"]
}

test "a call gets none if it's on the path that's added for another" {
  // Each export meets a different `finish` first, which leaves out the calls in `outer` and
  // `inner`.
  either = "if n0 goto b;finish(h0);return;b:"
  outer = "function outer(h0);{either};inner(h0, h1);return"
  inner = "function inner(h0, h1);{either};early(h0);return"
  exports = [("a", "outer(h0)"), ("b", "inner(h0, h0)"), ("c", "early(h0)")].map(
    ((name, call)) => "export {name}();h0 = open();{call};return"
  )
  expect places("{exports.join(";")};{outer};{inner};function early(h0);finish(h0);return")
    == ["outer+1 a+0 a+0", "inner+1 b+0 b+0", "early+0 a+0 a+0", "early+0 c+0 c+0"]
}

test "a state that a helper set is traced to the helper" {
  twice = "function twice(h0);abandon(h0);abandon(h0);return"
  expect places("export a();h0 = open();twice(h0);return;{twice}") == ["twice+1 a+0 twice+0"]
}

test "two handles that leak at once have a warning each" {
  expect places("export a();h0 = open();h1 = open();log(n0);abandon(h0);abandon(h1);return")
    == ["a+2 a+0 a+0", "a+2 a+1 a+1"]
}

test "a handle has one warning, whichever registers it's in" {
  maybe_copy = "if n0 goto on;h1 = h0;on:"
  expect places("export a();h0 = open();{maybe_copy};finish(h0);store n0, h1;return")
    == ["a+3 a+0 a+0"]
}

fn verdict_on(body: Str) -> Verdict {
  verdict(collect(search.analyze(subject_of("export a();{body}")), 100).all)
}

test verdict_on {
  "h0 = open();abandon(h0);return"          => :passed
  "h0 = open();keep(h0);return"             => :unchecked
  "h0 = open();h1 = open();keep(h0);return" => :violated
}
