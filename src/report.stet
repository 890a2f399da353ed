// Words the warnings and their paths for the reviewer.
import ./bytecode { Location }
import ./excerpts { Excerpts }
import ./ops { Op, no_target }
import ./paths { Route, Step }
import ./pieces { Code }
import ./protocol { CallId, StateId }
import ./search { Blind, Value }
import ./source { Source }
import ./subject { Subject }
import ./warnings { Warning }

pub type Report { subject: read Subject, excerpts: Excerpts, detail: paths.Detail }

pub fn Report.new(subject: Subject, source: Source, detail: paths.Detail) -> Report {
  Report { subject, excerpts: Excerpts(source, subject.outline), detail }
}

pub fn Report.effort(self) -> Int { @excerpts.effort }

// Where the three cells of a path's row start in a text, and where the last one ends.
data Row { place: Size, instruction: Size, note: Size, end: Size }

// A warning's heading, its path, and a blank line.
pub simd fn Report.warning(edit self, warning: Warning, route: Route) -> Text {
  var cells = "", rows = List<Row>()
  subject = @subject
  var function = warning.at.function, code = subject.outline.code(function)
  for position, step in route.steps {
    if replace(edit function, step.at.function) != function {
      code = subject.outline.code(function)
    }

    var note = if is_quiet(step, code) { "" } else { @note(step, code) }
    if position == route.steps.size - 1 {
      marker = if warning.problem is :leak(_) { "<- never used again" } else { "<- here" }
      note = if note.is_empty() { marker } else { "{note} {marker}" }
    }

    if @detail == :full or not note.is_empty() {
      place = cells.size
      @excerpts.add_place(edit cells, step.at)
      instruction = cells.size
      @excerpts.add_instruction(edit cells, step.at)
      rows.push(Row { place, instruction, note: cells.size, end: cells.size + note.size })
      cells.add(note)
    }
  }

  var text = @heading(warning)
  text.add(if route.is_cut { "\n  ... (--steps shows more of the path)\n" } else { "\n" })
  add_table(edit text, cells, rows)
  text.add("\n")
  text
}

// Lines up the columns. A module's names and instructions are ASCII, so a byte is a character.
fn add_table(edit text: Text, cells: Str, rows: [Row]) {
  var place_width = 0, instruction_width = 0
  for row in rows {
    place_width = max(place_width, row.instruction - row.place)
    instruction_width = max(instruction_width, row.note - row.instruction)
  }

  for row in rows {
    line_start = text.size
    text.add("  {cells[row.place..row.instruction]}")
    pad_to(edit text, line_start + place_width + 4)
    text.add(cells[row.instruction..row.note])
    if row.note < row.end {
      pad_to(edit text, line_start + place_width + instruction_width + 6)
    }

    text.add("{cells[row.note..row.end]}\n")
  }
}

fn pad_to(edit text: Text, size: Int) {
  while text.size < size { text.push(' ') }
}

// The last line of the report.
pub fn conclusion(all: [Warning], has_more: Bool = false) -> Text {
  unchecked = all.count(warning => warning.problem is :unchecked(_))
  counts = "{(all.size - unchecked).with_noun("violation", "violations")}, {unchecked.with_commas()} unchecked"
  ending = if has_more { ", and more not shown\n" } else { "\n" }
  match warnings.verdict(all) {
    :passed => "passed: every handle follows the protocol\n"
    :violated => "failed: {counts}{ending}"
    :unchecked => "not passed: {counts}{ending}"
  }
}

fn Report.heading(edit self, warning: Warning) -> Text {
  place = @place(warning.at)
  handle = "the handle from {@place(warning.history.origin)}"
  match warning.problem {
    :leak(state) => "leak at {place}: {handle} is left {@state_name(state)}"
    :stuck => "stuck at {place}: {handle} can be left open forever"
    :null_use(call) => "null handle at {place}: `{@call_name(call)}` is called on null"
    :unchecked(blind) => "unchecked at {place}: {blind_reason(blind, handle)}"
    :misuse(call, state) => {
      since = "which became {@state_name(state)} at {@place(warning.history.since)}"
      "{@misuse_title(call, state)} at {place}: `{@call_name(call)}` is called on {handle}, {since}"
    }
  }
}

fn Report.misuse_title(self, call: CallId, state: StateId) -> Str {
  rules = @subject.protocol
  if not rules.states[state].is_closed { return "out of order" }
  if rules.calls[call].closes { "double finish" } else { "use after closing" }
}

fn blind_reason(blind: Blind, handle: Str) -> Text {
  match blind {
    :stored => "{handle} is stored in memory"
    :loaded => "a handle is loaded from memory"
    :sent_to_host => "{handle} is passed to an import that isn't in the table"
    :got_from_host => "a handle comes from an import that isn't in the table"
    :returned_to_host => "{handle} is returned to the host"
    :given_by_host => "the host passes a handle to this export"
    :over_budget => "there are too many cases to follow for {handle} (--spare-facts allows more)"
    :tangled_flags => "there are too many cases to follow for the flags (--spare-facts allows more)"
  }
}

// Most steps have no note. This spots nearly all of those, quickly.
inline fn is_quiet(step: Step, code: Code) -> Bool {
  op = code.op_at(step.at.pc) else return true
  step.way == :next
    and op.action == :call
    and step.before == step.after
    and code.reads(op).within(step.holders).is_empty()
}

// Says what happens at a step. It's empty if control just goes on, and the handle isn't involved.
fn Report.note(self, step: Step, code: Code) -> Text {
  op = code.op_at(step.at.pc) else return ""
  control = match step.way {
    :next => if op.action is :fork | :if_set | :if_null { "doesn't jump" } else { "" }
    :jump => "jumps"
    :failure => if op.target == no_target { "error exit" } else { "fails, and is caught" }
    :enter => "calls"
    :leave => "returns"
    :stop => ""
  }

  effect = if step.way is :next | :failure { @effect(step, code, op) } else { "" }
  if control.is_empty() or effect.is_empty() { control + effect } else { "{control}; {effect}" }
}

fn Report.effect(self, step: Step, code: Code, op: Op) -> Text {
  state = @value_name(step.after)
  if step.before != step.after { return "now {state}" }
  if code.reads(op).within(step.holders).is_empty() { return "" }
  match op.action {
    :call => "still {state}"
    :assign => "copied"
    else => ""
  }
}

fn Report.value_name(self, value: Value) -> Str {
  if value is :handle(state) { @state_name(state) } else { "null" }
}

fn Report.state_name(self, state: StateId) -> Str { @subject.protocol.states[state].name }

fn Report.call_name(self, call: CallId) -> Str { @subject.protocol.calls[call].name }

fn Report.place(edit self, at: Location) -> Text {
  var place = ""
  @excerpts.add_place(edit place, at)
  place
}
