import ./samples { outline_of, request_table, subject_of }
import ./subject { Subject }

fn roles_in(code: Str) -> List<Role> {
  subject = Subject(protocol.parse(request_table), outline_of("{code}\nexport main()\nreturn"))
  roles_of(subject)
}

fn roles_of(subject: Subject) -> List<Role> {
  List.filled_by(subject.outline.shapes.size, id => subject.role(FunctionId(id)))
}

test "an import is governed if the table has its name" {
  expect roles_of(subject_of("export main();return"))[..3] == [:helper, :governed(0), :governed(1)]
  expect roles_in("import finish(h0, n0) -> number")[0] == :governed(3)
  expect roles_in("import finish_all(h0)")[0] == :foreign(can_fail: true)
}

test "a module can't stand in for the host by defining its own `finish`" {
  expect roles_in("function finish(h0)\nreturn")[0] == :helper
}

test "an import has to take and return the handles that its column implies" {
  expect roles_in(each("import open()", "import open(h0) -> handle")) fails Mismatch {
    opens: true,
    ..,
  }

  expect roles_in(
    each("import finish()", "import finish(h0, h1)", "import finish(h0) -> handle")
  ) fails Mismatch { opens: false, .. }
}
