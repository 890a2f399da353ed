import ./samples { bodies_of, loading_flags, subject_of, testing_flags }

fn unfolded(code: Str, spare_facts: Size = 0) -> List<Variant> {
  unfold(subject_of(code), bodies_of(code), spare_facts).filter(variant => variant.points.size > 0)
}

// Lists the instruction of each point of each variant.
fn points_of(code: Str) -> List<List<Pc>> {
  unfolded(code).map(variant => variant.points.map(point => point.pc))
}

test "a branch on a known register goes one way" {
  [variant] = unfolded("export a();n0 = 5;if n0 goto on;fail;on:;return") else panic("there's one")
  expect variant.points.map(point => point.pc) == [0, 1, 3]
  expect variant.next(1, 0) is none and variant.target(1) == 2
}

test "paths stay apart just until a flag's last test" {
  expect points_of("export a(n0);if n0 goto b;b:;n1 = 1;if n0 goto c;c:;store n0, n0;return")
    == [[0, 1, 1, 2, 2, 3, 4]]
}

test "a loop that counts isn't unrolled" {
  expect points_of("export a();n1 = 9;a:;n0 = n0 + n1;n2 = n0 < n1;if n2 goto a;return")
    == [[0, 1, 2, 3, 4]]
}

test "calls share a variant unless they pass something that it can tell apart" {
  calls = List.filled_by(4, value => "n0 = {value};f(n0, n0)").join(";")
  expect points_of(
    "export a();{calls};return;function f(n0, n1);if n0 goto on;n2 = n1;on:;return"
  )[1..] == [[0, 1, 2], [0, 2]]
}

test "a recursion finds all of its results" {
  helper =
    "function f(n0) -> number;if n0 goto end;n0 = load n0;n1 = f(n0);n2 = n1 == n2;end:;return n2"
  variants = unfolded("export a(n0);n0 = f(n0);n0 = n0 < n1;if n0 goto on;on:;return;{helper}")
  expect variants[1].results.keys() == [:exactly(0), :exactly(1)]
}

test "where the budget runs out, so it does at each call that leads there" {
  tangle =
    "function f();{loading_flags(12)};{testing_flags(12, "a")};{testing_flags(12, "b")};return"
  code =
    "export a();g();return;export b();return;export c();f();return;function g();f();return;{tangle}"
  expect unfolded(code).map(variant => variant.points.any(point => point.is_cut))
    == [true, false, true, true, true]
  expect unfolded(code, 20_000).all(variant => not variant.is_cut)
}
