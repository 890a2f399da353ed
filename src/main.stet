// The command line: reads the files, runs the checker, and chooses the exit code.
import cli
import cores
import io
import system
import ./binary
import ./budget
import ./checker
import ./disassembly
import ./instructions
import ./listing { Listing }
import ./loading
import ./outline { Outline }
import ./paths
import ./pieces { Refused }
import ./protocol { Protocol }
import ./source { Changed, Source, Unreadable }
import ./subject { Subject }
import ./syntax { Mistake }
import ./warnings { Verdict }

// Checks that a plugin's calls come in the order that a protocol allows.
type Command =
  | check(protocol: cli.File, module: cli.File, CheckOptions)  // check every path of a module
  | assemble(listing: cli.File)  // write a listing's bytecode to standard output
  | list(module: cli.File)  // print a module as a listing

data CheckOptions {
  flags: Bool,  // follow flags and status codes, and leave out the paths that they rule out
  full: Bool,  // start each path at an export, and show every instruction and call
  never_fails: NameList?,  // imports outside the table that never fail, separated by commas
  steps: StepLimit = 100,  // show no more than the last N steps of a path
  spare_facts: Size = budget.default_spare_facts,  // how much extra work tangled code may take
}

type StepLimit = u32 where it >= 1
type NameList = Text where not it.split(',').has(""), "a name is empty"

Command is cli.Cli
CheckOptions is cli.Cli { never_fails as "--never-fails NAMES" }

// An input that can't be read, or isn't what it should be.
type BadInput { message: Text }

const bad_input_code: u8 = 2
const lost_output_code: u8 = 4

// For a smaller module, they'd only cost memory.
const min_size_for_huge_pages = 16 << 20

table exit_code(verdict: Verdict) -> u8 {
  :passed    => 0
  :violated  => 1
  :unchecked => 3
}

fn read_file(file: cli.File) -> List<u8> {
  io.read(file.path()) catch e { fail BadInput { message: "{e}" } }
}

fn problem_in(file: cli.File, message: Str) -> BadInput {
  BadInput { message: "{file.text()}: {message}" }
}

fn mistake_in(file: cli.File, mistake: Mistake) -> BadInput {
  BadInput { message: "{file.text()}:{mistake.line}: {mistake.message}" }
}

fn as_text(file: cli.File, bytes: [u8]) -> Str {
  from bytes

  bytes.utf8() else fail problem_in(file, "it isn't UTF-8 text")
}

// A module may be bytecode or a listing.
fn parse_module(file: cli.File, bytes: [u8]) -> Listing {
  from bytes

  if not binary.is_binary(bytes) {
    return listing.parse(as_text(file, bytes)) catch Mistake(e) { fail mistake_in(file, e) }
  }

  module = binary.decode(bytes) catch e { fail problem_in(file, "{e}") }
  Listing { module, sources: [] }
}

fn check(table_file: cli.File, module_file: cli.File, options: CheckOptions) -> Verdict {
  table_bytes = read_file(table_file)
  rules = protocol.parse(as_text(table_file, table_bytes)) catch Mistake(e) {
    fail mistake_in(table_file, e)
  }

  check_source(rules, module_file, Source.open(module_file.path()), options) catch Changed(_) {
    check_source(rules, module_file, :memory(read_file(module_file)), options) catch Changed(_) {
      panic("memory doesn't change")
    }
  }
}

// If a fast reader refuses a module, a plain one has the last word, and says what's wrong.
fn load_module(file: cli.File, source: Source) -> Outline {
  seed = Random.bytes(8).load_le64(0)
  loading.load(source, seed) catch Refused(_) {
    bytes = source.read(0, source.size())
    parsed = parse_module(file, bytes)
    loading.load_plainly(bytes, parsed, seed) catch _ { fail problem_in(file, "it's too large") }
  }
}

fn check_source(rules: Protocol, file: cli.File, source: Source, options: CheckOptions) -> Verdict {
  if source.size() >= min_size_for_huge_pages { cores.use_huge_pages() }
  outline = load_module(file, source)
  var never_fails = Set<Text>()
  if options.never_fails is some(names) {
    for name in names.split(',') { never_fails.add(name) }
  }

  var subject = Subject(rules, outline, never_fails) catch e { fail problem_in(file, "{e}") }
  subject.drop_unused_states()
  if options.flags {
    subject.follow_flags(instructions.read_all(subject.outline, source), options.spare_facts)
  }

  detail: paths.Detail = if options.full { :full } else { :short }
  settings = checker.Settings { detail, max_steps: options.steps, spare_facts: options.spare_facts }
  var verdict = Verdict.unchecked
  io.with_stdout(add => { verdict = checker.check(subject, source, settings, add) })
  verdict
}

fn assemble(file: cli.File) {
  bytes = read_file(file)
  io.write_stdout(binary.encode(parse_module(file, bytes).module))
}

fn list(file: cli.File) {
  bytes = read_file(file)
  module = parse_module(file, bytes).module
  io.with_stdout(
    add => for function in module.functions { disassembly.write_function(module, function, add) }
  )
}

fn run(command: Command) -> u8 {
  // `check` only exits with 0 if the checker has passed the module.
  claim if succeeds and result == 0 and command is :check(_, _, _) {
    checker.check returned :passed
  }

  match command {
    :check(table_file, module_file, options) =>
      return exit_code(check(table_file, module_file, options))
    :assemble(file) => assemble(file)
    :list(file) => list(file)
  }

  0
}

fn main() -> u8 {
  command = cli.read<Command>("callorder") catch e { return cli.report(e) }
  run(command) catch e {
    match e {
      BadInput { message } | Unreadable { message } =>
        io.report(bad_input_code, "callorder: {system.unquoted_line(message)}")
      io.Error(reason) => io.report(lost_output_code, "callorder: output was lost: {reason}")
    }
  }
}
