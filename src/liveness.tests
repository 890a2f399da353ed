import ./samples { outline_of }

// Lists the live registers at each instruction. A semicolon stands for a line break.
fn live_sets(body: Str) -> Text {
  text = "export f();{body};import g(h0) -> handle".replace(";", "\n")
  outline = outline_of(text)
  code = outline.code(0)
  var sites = List<Site>()
  survey(code, edit sites)
  sets = List.filled_by(code.size, pc => sites[code.op_index(u32(pc))].live)
  sets
    .map(live => [u8(0), 1, 2].filter(slot => live.has(slot)).map(slot => "{slot}").join(""))
    .join("|")
}

test "a register is live from a write to its last read" {
  expect live_sets("h0 = null;h1 = h0;n1 = 0;store n0, h1;return") == "|0|1|1|"
}

test "a call that fails doesn't write its result, so the handler sees the old value" {
  expect live_sets("h1 = g(h0) catch a;return;a:;store n0, h1;fail") == "01||1|"
  expect live_sets("h1 = g(h0);store n0, h1;fail") == "0|1|"
}

test "liveness goes round loops, and along a chain of backward jumps" {
  expect live_sets("a:;store n0, h0;h0 = h1;h1 = h2;goto a") == "012|12|02|012"
  expect live_sets("goto c;a:;store n0, h2;fail;b:;goto a;c:;goto b") == "2|2||2|2"
}

test "liveness follows a chain of backward jumps that takes more than a few sweeps" {
  chain = List.filled_by(8, step => "L{step + 1}:;goto L{step}").join(";")
  expect live_sets("h1 = null;goto L8;L0:;store n0, h2;fail;{chain}") == "2|2|2||2|2|2|2|2|2|2|2"
}
