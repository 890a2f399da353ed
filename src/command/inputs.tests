// How tables, listings and bytecode are read, and when they're refused.
import random
import server/scenarios { run_command, write_file }
import ../binary
import ../budget
import ../generator { random_listing }
import ../listing
import ../main { bad_listing, check_code, failure, passed, refusal, with_tool }
import ../plain/checker { plain_report }
import ../samples { listing_of, request_table }

test "input that's missing or wrong is refused" with scenarios {
  with_tool(() => {
    expect run_command("check table x") == refusal("\"x\": no such file or folder")
    expect run_command("check good good")
      == refusal("good:3: expected the headings `state` and `ends`, and then the calls")
    expect check_code("export a();halt") == refusal("module:2: this isn't an instruction")

    write_file("module", "import open()\nexport a()\nreturn")
    expect run_command("check table module") == refusal(
      "module: the table says that `open` opens a handle, so it has to return one and take none"
    )
  })
}

test "an import in the table is refused if it takes two handles" with scenarios {
  with_tool(() => {
    write_file("module", "import open() -> handle\nimport finish(h0, h1)\nexport pay()\nreturn\n")
    expect run_command("check table module") == refusal(
      "module: the table says that `finish` acts on a handle, so it has to take one and return none"
    )
  })
}

test "a binary module is checked, and its places are counted in instructions" with scenarios {
  bytes = binary.encode(listing.parse(bad_listing).module)
  with_tool(() => {
    write_file("module", bytes)
    result = run_command("check table module")
    expect result.exit_code == 1
    expect result.stdout.lines()[..3] == [
      "leak at pay+3: the handle from pay+0 is left validated",
      "  pay+0  h0 = open()            now opened",
      "  pay+1  validate(h0) catch L6  now validated",
    ]
    expect run_command("list module").stdout.contains("L6:\n  abandon(h0)")
  })
}

test "a damaged binary module is refused" with scenarios {
  with_tool(() => {
    write_file("module", [0, 'c', 'o'])
    expect run_command("check table module") == refusal("module: the module is cut short at byte 3")
    write_file("module", [0, 'c', 'o', 'r', 1, 1, 1, 'f', 2, 0, 0, 0, 1, 6, 1])
    expect run_command("check table module")
      == refusal("module: function 0, instruction 0: the target is outside the function")
    write_file("module", [255])
    expect run_command("list module") == refusal("module: it isn't UTF-8 text")
  })
}

// This is too large to be read whole, and fills two pieces.
fn large_listing() -> Text {
  padding = "# {"-".repeat(2000)}\n"
  idle = List.filled_by(150, id => "function idle{id}()\n{padding}return\n").join("")
  bad_listing.replace("export defer", "{idle}export defer")
}

test "a large file is read in pieces, and quoted from the disk" with scenarios {
  module = large_listing()
  with_tool(() => {
    write_file("module", module)
    expect run_command("check table module").stdout
      == plain_report(request_table, module, false, 100, budget.default_spare_facts)
    write_file("module", "{module}halt\n")
    expect run_command("check table module") == refusal("module:494: this isn't an instruction")
  })
}

test "comments, labels and blank lines don't shift the lines that a path quotes" with scenarios {
  code = """
    export pay()  # line 6

      h0 = open()
      # not a label:
    first:  # a label
    \th1 = h0  # a copy
      n0 = 7
    second:
      abandon(h1)

      abandon(h0)  # again:
      return
    """

  with_tool(() => {
    expect check_code(code, "--flags --full --steps 4") == failure([
      "double finish at pay:11: `abandon` is called on the handle from pay:3, which became abandoned at pay:9",
      "  ... (--steps shows more of the path)",
      "  pay:6   h1 = h0      copied",
      "  pay:7   n0 = 7",
      "  pay:9   abandon(h1)  now abandoned",
      "  pay:11  abandon(h0)  <- here",
      "",
      "failed: 1 violation, 0 unchecked",
    ])
  })
}

test "a negative constant needs no space before its sign" with scenarios {
  with_tool(() => {
    code =
      "export pay();h0 = open();n0=-5;n1 =-7;n2=n1<n0;unless n2 goto end;abandon(h0);end:;return"
    expect check_code(code, "--flags") == passed

    write_file("spaced", "export pay()\n  n0 = -5\n  return\n")
    write_file("module", "export pay()\n  {each("n0=-5", "n0 =-5")}\n  return\n")
    expect run_command("list module").stdout.lines() == [
      "export pay()",
      "  n0 = -5                                  # pay+0",
      "  return                                   # pay+1",
    ]
    expect run_command("assemble module") == run_command("assemble spaced")
  })
}

const mark = "\u{feff}"

test "a listing may begin with a byte-order mark" with scenarios {
  with_tool(() => {
    write_file("module", "{mark}{listing_of("export pay();  h0 = open();  return")}")
    expect run_command("check table module") == failure([
      "leak at pay:2: the handle from pay:2 is left opened",
      "  pay:2  h0 = open()  now opened <- never used again",
      "",
      "failed: 1 violation, 0 unchecked",
    ])
  })
}

// Half of them are cut short, and so are usually wrong.
fn random_text(edit rng: random.Rng) -> Text {
  whole = "{generator.pick(edit rng, ["", "\n", "  ", "# note\n"])}{random_listing(edit rng)}"
  if rng.chance(0.5) { whole } else { whole[..rng.below(whole.size)] }
}

test "no command can tell that its input has a byte-order mark" (seed: u64) with scenarios {
  var rng = random.new(seed)
  text = random_text(edit rng)
  with_tool(() => {
    for command in ["check table module", "list module", "assemble module"] {
      write_file("table", request_table)
      write_file("module", text)
      unmarked = run_command(command)
      write_file("table", "{mark}{request_table}")
      write_file("module", "{mark}{text}")
      expect run_command(command) == unmarked
    }
  })
}

test "a byte-order mark is refused anywhere but at the very start" with scenarios {
  with_tool(() => {
    write_file("module", "{each(mark, " ")}{mark}export a()\nreturn")
    expect run_command("check table module")
      == refusal("module:1: expected `import`, `function` or `export`")
    write_file("module", "export a()\nreturn\n{mark}export b()\nreturn")
    expect run_command("check table module")
      == refusal("module:3: there's a character that isn't allowed outside a comment")
  })
}
