// The plain way to word a report.
import unicode
import ../bytecode { Instruction, Location }
import ../disassembly
import ../listing { Source }
import ./paths { Route, Step }
import ../protocol { CallId, StateId }
import ./roles { Subject }
import ./search { Blind, Value }
import ./warnings { Warning }

// `sources` is empty if the module was binary.
pub data Report { subject: read Subject, sources: [Source], detail: paths.Detail }

// A warning's heading, its path, and a blank line.
pub fn Report.warning(self, warning: Warning, route: Route) -> Text {
  var rows = List<List<Text>>()
  for position, step in route.steps {
    var note = @note(step)
    if position == route.steps.size - 1 {
      marker = if warning.problem is :leak(_) { "<- never used again" } else { "<- here" }
      note = if note.is_empty() { marker } else { "{note} {marker}" }
    }

    if @detail == :full or not note.is_empty() {
      rows.push(["  {@place(step.at)}", shortened(@instruction_text(step.at)), note])
    }
  }

  gap = if route.is_cut { "  ... (--steps shows more of the path)\n" } else { "" }
  "{@heading(warning)}\n{gap}{unicode.format_table(rows, [])}\n"
}

// The last line of the report.
pub fn conclusion(all: [Warning]) -> Text {
  unchecked = all.count(warning => warning.problem is :unchecked(_))
  counts = "{(all.size - unchecked).with_noun("violation", "violations")}, {unchecked.with_commas()} unchecked"
  match warnings.verdict(all) {
    :passed => "passed: every handle follows the protocol\n"
    :violated => "failed: {counts}\n"
    :unchecked => "not passed: {counts}\n"
  }
}

fn Report.heading(self, warning: Warning) -> Text {
  place = @place(warning.at)
  handle = "the handle from {@place(warning.history.origin)}"
  match warning.problem {
    :leak(state) => "leak at {place}: {handle} is left {@state_name(state)}"
    :stuck => "stuck at {place}: {handle} can be left open forever"
    :null_use(call) => "null handle at {place}: `{@call_name(call)}` is called on null"
    :unchecked(blind) => "unchecked at {place}: {blind_reason(blind, handle)}"
    :misuse(call, state) => {
      since = "which became {@state_name(state)} at {@place(warning.history.since)}"
      "{@misuse_title(call, state)} at {place}: `{@call_name(call)}` is called on {handle}, {since}"
    }
  }
}

fn Report.misuse_title(self, call: CallId, state: StateId) -> Str {
  rules = @subject.protocol
  if not rules.states[state].is_closed { return "out of order" }
  if rules.calls[call].closes { "double finish" } else { "use after closing" }
}

fn blind_reason(blind: Blind, handle: Str) -> Text {
  match blind {
    :stored => "{handle} is stored in memory"
    :loaded => "a handle is loaded from memory"
    :sent_to_host => "{handle} is passed to an import that isn't in the table"
    :got_from_host => "a handle comes from an import that isn't in the table"
    :returned_to_host => "{handle} is returned to the host"
    :given_by_host => "the host passes a handle to this export"
    :over_budget => "there are too many cases to follow for {handle} (--spare-facts allows more)"
  }
}

// Says what happens at a step. It's empty if control just goes on, and the handle isn't involved.
fn Report.note(self, step: Step) -> Text {
  instruction = @subject.module.instruction(step.at)
  control = match step.way {
    :next => if instruction is :branch(_) { "doesn't jump" } else { "" }
    :jump => "jumps"
    :failure => if instruction.target() is none { "error exit" } else { "fails, and is caught" }
    :enter => "calls"
    :leave => "returns"
    :stop => ""
  }

  effect = if step.way is :next | :failure { @effect(step, instruction) } else { "" }
  if control.is_empty() or effect.is_empty() { control + effect } else { "{control}; {effect}" }
}

fn Report.effect(self, step: Step, instruction: Instruction) -> Text {
  state = @value_name(step.after)
  if step.before != step.after { return "now {state}" }
  holders = step.holders
  match instruction {
    :call(call) if call.arguments.any(argument => holders.holds(argument)) => "still {state}"
    :assign(_, source) if holders.holds(source) => "copied"
    else => ""
  }
}

fn Report.value_name(self, value: Value) -> Str {
  if value is :handle(state) { @state_name(state) } else { "null" }
}

fn Report.state_name(self, state: StateId) -> Str { @subject.protocol.states[state].name }

fn Report.call_name(self, call: CallId) -> Str { @subject.protocol.calls[call].name }

fn shortened(text: Str) -> Text {
  if text.size > 200 { "{text[..98]}...{text[text.size - 98..]}" } else { text }
}

// This is `pay:12` for line 12 of a listing, or `pay+3` for instruction 3 of a binary function.
fn Report.place(self, at: Location) -> Text {
  name = shortened(@subject.module.functions[at.function].name)
  if @sources.is_empty() { return "{name}+{at.pc}" }
  "{name}:{@sources[at.function].body[at.pc].number}"
}

fn Report.instruction_text(self, at: Location) -> Text {
  module = @subject.module
  if @sources.is_empty() {
    return disassembly.instruction_text(module.instruction(at), id => module.functions[id].name)
  }

  @sources[at.function].body[at.pc].text.replace("\t", " ")
}
