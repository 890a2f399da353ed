// Rebuilds the path to a warning, by walking back along the steps that first led to each fact.
import ./bytecode { FunctionId, Location }
import ./holders { Holders }
import ./ops { no_target }
import ./pieces { Code }
import ./search { Analysis, ExitId, Link, NodeId, Value, Way }
import ./subject { Subject }
import ./warnings { Trail, Warning, Warnings }

// One instruction on a path, with the handle's registers before it and its state on each side.
//
// A call that the path goes into has two steps: one that enters it, and one after the callee's last
// step, which says how the caller goes on. A call that it doesn't go into has just the second.
pub data Step { at: Location, way: Way, holders: Holders, before: Value, after: Value }

// If `is_cut`, there are earlier steps that were left out.
pub data Route { steps: List<Step>, is_cut: Bool }

// A short path starts where the handle does, and goes into just the calls that matter to it. A full
// one starts at an export and goes into every call.
pub type Detail = short | full

// A path that was rebuilt leaves the code's edges, misses its warning or takes a failure that's
// ruled out. Only a bug in the checker can cause that.
pub data WrongPath {}

// Returns at most the last `max_steps` steps. A whole path can be exponentially long, if each
// helper calls the next twice. A guided search may have to search a helper that the path goes into,
// and find that too hard.
pub fn route_to(
  edit analysis: Analysis,
  found: Warnings,
  warning: Warning,
  detail: Detail,
  max_steps: Size,
) -> Route {
  claim if succeeds { follows_edges(analysis.subject, result.steps) }
  claim if succeeds and max_steps > 0 { result.steps.last()?.at == warning.at }

  // No step relies on a failure that's ruled out. That includes the last, which leads nowhere.
  claim if succeeds {
    every step in result.steps { not is_ruled_out(analysis.subject, step) }
  }

  var callers = List<NodeId>(), trail = found.trails[warning.trail]
  while trail.inner is some(inner) {
    callers.push(trail.link.node)
    trail = found.trails[inner]
  }

  after = final_value(analysis, warning, trail)
  var walk = Walk { detail, callers, after }, next: Link? = trail.link
  while walk.steps.size < max_steps and next is some(link) {
    next = walk.step_back(edit analysis, link)
  }

  walk.steps.reverse()
  ends_at_warning = max_steps == 0 or walk.steps.last()?.at == warning.at
  if not ends_at_warning or not follows_edges(analysis.subject, walk.steps) { fail WrongPath {} }
  if walk.steps.any(step => is_ruled_out(analysis.subject, step)) { fail WrongPath {} }
  Route { steps: take walk.steps, is_cut: next is not none }
}

fn is_ruled_out(subject: Subject, step: Step) -> Bool {
  step.way == :failure
    and subject.outline.code(step.at.function).op_at(step.at.pc) is some(op)
    and op.action == :call
    and not subject.can_fail(op.callee)
}

simd fn follows_edges(subject: Subject, steps: [Step]) -> Bool {
  first = steps.first() else return true
  var code = subject.outline.code(first.at.function)
  for i in 1..steps.size {
    if not is_edge(subject, code, steps[i - 1], steps[i]) { return false }
    function = steps[i].at.function
    if function != steps[i - 1].at.function { code = subject.outline.code(function) }
  }

  true
}

// Whether the code leads from one step to the other. A return may lead to any call of its function.
inline fn is_edge(subject: Subject, code: Code, step: Step, next: Step) -> Bool {
  Location { function, pc } = step.at
  is_next = next.at.function == function and Int(next.at.pc) == Int(pc) + 1
  if step.way == :next { return is_next and code.falls_through(pc) }

  op = code.op_at(pc) else return false
  is_target = next.at == Location { function, pc: op.target }
  match (step.way, op.action) {
    (:jump, :jump | :fork | :if_set | :if_null) => is_target
    (:enter, :call) => next.at == Location { function: op.callee, pc: 0 }
    (:leave, :leave) => next.way == :next and is_call_of(subject, next.at, function)
    (:failure, :call) if not subject.can_fail(op.callee) => false
    (:failure, :call) if op.target != no_target => is_target
    (:failure, :call | :raise) => next.way == :failure and is_call_of(subject, next.at, function)
    else => false
  }
}

fn is_call_of(subject: Subject, at: Location, callee: FunctionId) -> Bool {
  subject.outline.code(at.function).op_at(at.pc) is some(op)
    and op.action == :call
    and op.callee == callee
}

// A call can change a handle's state and lose it in the same step.
fn final_value(analysis: Analysis, warning: Warning, last: Trail) -> Value {
  if warning.problem is :leak(state) { :handle(state) } else { analysis.fact(last.link.node).value }
}

type Walk {
  detail: Detail,
  callers: List<NodeId>,  // The calls that the walk is inside, innermost last.
  after: Value,
  steps: List<Step> = [],
  // Once the walk has passed the handle's start, the facts that it meets are about other handles.
  is_before_start: Bool = false,
}

// Records a step, and returns the one before it.
fn Walk.step_back(edit self, edit analysis: Analysis, link: Link) -> Link? {
  fact = analysis.fact(link.node)
  at = analysis.location(link.node)
  step = if @is_before_start {
    Step { at, way: link.way, holders: Holders {}, before: :nothing, after: :nothing }
  } else {
    Step { at, way: link.way, holders: fact.holders, before: fact.value, after: @after }
  }

  @steps.push(step)
  if link.through is some(exit) and @goes_into(analysis, exit, step) {
    @callers.push(link.node)
    @after = analysis.exit(exit).value
    searched = analysis.with_path(exit)
    return analysis.exit_link(searched)
  }

  arrival = analysis.arrival(link.node)
  search = analysis.searches[link.node.search]
  is_first = arrival.link is none and not search.is_borrowing()
  is_start = if fact.value == :nothing {
    step.after != :nothing or @steps.size == 1
  } else {
    is_first
  }

  if is_start {
    if @detail == :short { return none }
    @is_before_start = true
  }

  @after = fact.value
  if arrival.link is not none { return arrival.link }
  caller = try (@callers.pop() else search.first_caller)
  @after = analysis.fact(caller).value
  Link { node: caller, way: :enter }
}

// A short path goes into a call that changes the handle's state or returns it, and into one that
// was its last chance to be closed.
fn Walk.goes_into(self, analysis: Analysis, exit: ExitId, step: Step) -> Bool {
  if @detail == :full or step.before != step.after { return true }
  if analysis.exit(exit).ending == :returns_value { return true }
  @steps.size == 1 and analysis.searches[exit.search].is_borrowing()
}
