// Runs the real main on a simulated machine. The tests in command/ use these helpers, with a file
// for each subject.
import server/scenarios { CommandResult, run_command, write_file }
import ./samples { listing_of, request_table }

const good_listing: Str = embed "../examples/good.listing"
pub const bad_listing: Str = embed "../examples/bad.listing"
const bad_report: Str = embed "../examples/bad.report"

// The machine starts with the files `table`, `good` and `bad`, from examples/.
pub fn with_tool(scene: fn()) {
  files = [("table", request_table), ("good", good_listing), ("bad", bad_listing)]
  scenarios.run(main, autostart: false, files: files.map(x => (x.0, x.1.bytes)), scene)
}

// The code starts at line 1. It can call the imports in `samples.imports`, and `charge` and `now`.
pub fn check_code(code: Str, options: Str = "") -> CommandResult {
  write_file("module", listing_of("{code};import charge(n0);import now() -> number"))
  run_command("check table module {options}")
}

pub const passed = CommandResult { stdout: "passed: every handle follows the protocol\n" }

pub fn failure(lines: [Str]) -> CommandResult {
  CommandResult { exit_code: 1, stdout: "{lines.join("\n")}\n" }
}

pub fn unchecked(lines: [Str]) -> CommandResult { CommandResult { ..failure(lines), exit_code: 3 } }

pub fn refusal(message: Str) -> CommandResult {
  CommandResult { exit_code: 2, stderr: "callorder: {message}\n" }
}

// A report without its paths.
pub fn headings(result: CommandResult) -> List<Text> {
  result.stdout.lines()
    .filter(line => not line.is_empty() and not line.starts_with(" "))
    .map(line => "{line}")
}

test "the good example passes, and the bad one gets its saved report" with scenarios {
  with_tool(() => {
    expect run_command("check table good") == passed
    expect run_command("check table bad") == CommandResult { exit_code: 1, stdout: bad_report }
  })
}
