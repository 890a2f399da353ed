// The command line: reads the files, runs the checker, and chooses the exit code.
import cli
import io
import system
import ./listing
import ./paths
import ./protocol
import ./report { Report }
import ./roles { Subject }
import ./search
import ./syntax { Mistake }
import ./warnings { Verdict }

// Checks that a plugin's calls come in the order that a protocol allows.
type Command =
  | check(protocol: cli.File, module: cli.File, CheckOptions)  // check every path of a module

data CheckOptions {
  full: Bool,              // start each path at an export, and show every instruction and call
  steps: StepLimit = 100,  // show no more than the last N steps of a path
}

type StepLimit = u32 where it >= 1

Command is cli.Cli
CheckOptions is cli.Cli

// An input that can't be read, or isn't what it should be.
type BadInput { message: Text }

const bad_input_code: u8 = 2
const lost_output_code: u8 = 4

table exit_code(verdict: Verdict) -> u8 {
  :passed    => 0
  :violated  => 1
  :unchecked => 3
}

fn read_text(file: cli.File) -> Text {
  io.read_text(file.path()) catch e { fail BadInput { message: "{e}" } }
}

fn mistake_in(file: cli.File, mistake: Mistake) -> BadInput {
  BadInput { message: "{file.text()}:{mistake.line}: {mistake.message}" }
}

fn check(table_file: cli.File, module_file: cli.File, options: CheckOptions) -> Verdict {
  rules = protocol.parse(read_text(table_file)) catch Mistake(e) { fail mistake_in(table_file, e) }
  text = read_text(module_file)
  parsed = listing.parse(text) catch e { fail mistake_in(module_file, e) }
  subject = Subject(rules, take parsed.module) catch e {
    fail BadInput { message: "{module_file.text()}: {e}" }
  }

  analysis = search.analyze(subject)
  found = warnings.collect(analysis, options.steps)
  detail: paths.Detail = if options.full { :full } else { :short }
  wording = Report { subject, sources: parsed.sources, detail }
  io.with_stdout(add => {
    for warning in found.all {
      add(wording.warning(warning, paths.route_to(analysis, found, warning, detail, options.steps)))
    }

    add(report.conclusion(found.all))
  })

  warnings.verdict(found.all)
}

fn run(command: Command) -> u8 {
  match command {
    :check(table_file, module_file, options) => exit_code(check(table_file, module_file, options))
  }
}

fn main() -> u8 {
  command = cli.read<Command>("callorder") catch e { return cli.report(e) }
  run(command) catch e {
    match e {
      BadInput(bad) => io.report(bad_input_code, "callorder: {system.unquoted_line(bad.message)}")
      io.Error(reason) => io.report(lost_output_code, "callorder: output was lost: {reason}")
    }
  }
}
