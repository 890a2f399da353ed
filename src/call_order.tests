import ./samples { subject_of }

// Writes out the levels, with a bar between them, and a space between groups.
fn levels(code: Str) -> Text {
  outline = subject_of(code).outline
  order = CallOrder(outline)
  List
    .filled_by(order.level_starts.size - 1, level => {
      first = order.level_starts[level]
      groups =
        List.filled_by(order.level_starts[level + 1] - first, index => order.group(first + index))
      groups.map(group => group.map(id => outline.name(id)).sorted().join("")).sorted().join(" ")
    })
    .join("|")
}

test levels {
  "export a();log(n0);return" => ""
  "export a();b();return;function b();c();d();return;function c();d();return;function d();fail" => "d|c|b"
  "export a();b();return;export b();c();d();return;function c();c();return;function d();fail" => "c d|b"
  "export a();b();return;function b();a();c();return;function c();fail" => "c|ab"
}
