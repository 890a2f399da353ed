// The plain search, which follows every fact of every export in turn.
import graph { Graph }
import ./budget { Budget }
import ../bytecode { Call, FunctionId, Instruction, Location, Pc, Register, Slot }
import ../holders { Holders, only }
import ./liveness { live_registers }
import ../protocol { CallId, StateId }
import ./roles { Subject }

// What a fact is about. With `nothing` it only says that the instruction can be reached, and those
// are the facts from which new handles start. Each null is followed as a handle is.
pub type Value = nothing | null | handle(StateId)

pub data Fact { holders: Holders, pc: Pc, value: Value }

pub type SearchId = u32
pub data NodeId { search: SearchId, index: u32 }

// How a path leaves an instruction.
pub type Way =
  | next
  | jump
  | failure  // It goes to the call's handler, or out of the function if there's none.
  | enter    // It goes into a helper.
  | leave
  | stop  // The path ends at this instruction.

// A step from a fact. If it crosses a call of a helper, `through` is the way out that it used.
pub data Link { node: NodeId, way: Way, through: ExitId? = none }

// Where a handle came into the function that owns it, and where it got its present state.
pub data History { origin: Location, since: Location }

// The first facts of a search have no link.
pub data Arrival { link: Link?, history: History }

// The reasons that a handle can't be followed.
pub type Blind =
  | stored
  | loaded
  | sent_to_host
  | got_from_host
  | returned_to_host
  | given_by_host
  | over_budget

pub type Problem =
  | misuse(CallId, StateId)
  | null_use(CallId)
  | leak(StateId)
  | stuck
  | unchecked(Blind)

pub data Finding { problem: Problem, link: Link, history: History }

// What a function is lent: the parameters that hold the value, or none and `nothing`.
pub data Context { holders: Holders = Holders {}, function: FunctionId, value: Value = :nothing }

// The search of one function in one context. The maps keep their order, so they're the queues too.
pub type Search {
  pub readonly context: Context,
  pub readonly first_caller: NodeId?,  // None if the host can call it in this context.
  pub readonly callers: List<NodeId> = [],
  pub readonly facts: Map<Fact, Arrival> = Map(),
  pub readonly exits: Map<Exit, Link> = Map(),
  facts_visited: Size = 0,
  exits_announced: Size = 0,
  is_scheduled: Bool = false,
}

// Whether the handles that this search follows belong to a caller.
pub fn Search.is_borrowing(self) -> Bool { @context.value != :nothing }

pub type Analysis {
  pub readonly subject: read Subject,
  pub readonly searches: List<Search> = [],
  pub readonly findings: List<Finding> = [],
  live: List<List<Holders>>,
  budget: Budget,
  // The origins of the handles that each search has given up on.
  given_up: Set<(SearchId, Location)> = Set(),
  search_ids: Map<Context, SearchId> = Map(),
  // The searches that have work left. The last goes first, so a callee's summary is complete before
  // its caller goes on, unless the two are recursive.
  scheduled: List<SearchId> = [],
  // The steps between facts about one value, and the facts where it's warned of or lets go.
  steps: List<(NodeId, NodeId)> = [],
  settled: Set<NodeId> = Set(),
  leaving: Set<NodeId> = Set(),
}

pub fn analyze(subject: Subject, spare_facts: Size = budget.default_spare_facts) -> Analysis {
  functions = subject.module.functions
  var analysis = Analysis {
    subject,
    live: functions.map(function => live_registers(function.code)),
    budget: Budget(functions, spare_facts),
  }

  for id, function in functions {
    if function.linkage == :exported { analysis.search_export(FunctionId(id)) }
  }

  for node in analysis.stuck_places() { analysis.report(analysis.cursor(node), :stop, :stuck) }
  analysis
}

pub fn Analysis.fact(self, node: NodeId) -> Fact { @searches[node.search].facts.key_at(node.index) }

pub fn Analysis.arrival(self, node: NodeId) -> Arrival {
  @searches[node.search].facts.value_at(node.index)
}

pub fn Analysis.location(self, node: NodeId) -> Location {
  Location { function: @searches[node.search].context.function, pc: @fact(node).pc }
}

fn Analysis.search_export(edit self, function: FunctionId) {
  search = @search_for(Context { function }, none)
  if @subject.module.functions[function].signature.handles > 0 {
    @report(@cursor(NodeId { search, index: 0 }), :stop, :unchecked(:given_by_host))
  }

  while @scheduled.last() is some(current) { @advance(current) }
}

// Does one piece of the work of the last search that was scheduled, or else retires it.
fn Analysis.advance(edit self, id: SearchId) {
  edit search = @searches[id]
  if search.exits_announced < search.exits.size {
    search.exits_announced += 1
    @announce(ExitId { search: id, index: u32(search.exits_announced - 1) })
  } else if search.facts_visited < search.facts.size {
    search.facts_visited += 1
    @visit(@cursor(NodeId { search: id, index: u32(search.facts_visited - 1) }))
  } else {
    search.is_scheduled = false
    _ = @scheduled.pop()
  }
}

fn Analysis.schedule(edit self, id: SearchId) {
  if not replace(edit @searches[id].is_scheduled, true) { @scheduled.push(id) }
}

// Returns the search for a context, and starts it if there's none yet.
fn Analysis.search_for(edit self, context: Context, caller: NodeId?) -> SearchId {
  id = @search_ids.get_or_insert(context, SearchId(@searches.size))
  if id < @searches.size { return id }

  var search = Search { context, first_caller: caller }
  entry = Location { function: context.function, pc: 0 }
  history = if search.is_borrowing() and caller is some(lender) {
    @arrival(lender).history
  } else {
    History { origin: entry, since: entry }
  }

  arrival = Arrival { link: none, history }
  live = @live[context.function][0]
  search.facts[Fact { holders: context.holders.within(live), pc: 0, value: context.value }] =
    arrival

  // Each register starts with a null of its own. If they shared one, every way of overwriting some
  // of them would be another fact.
  if not search.is_borrowing() {
    parameters = @subject.module.functions[context.function].signature.handles
    for slot in Int(parameters)..bytecode.bank_size {
      if live.has(Slot(slot)) {
        search.facts[Fact { holders: only(Slot(slot)), pc: 0, value: :null }] = arrival
      }
    }
  }

  @searches.push(search)
  @schedule(id)
  id
}

// A fact that's being carried across the instruction at `node`.
data Cursor {
  node: NodeId,
  at: Location,
  holders: Holders,
  value: Value,
  history: History,
  through: ExitId? = none,
}

fn Cursor.link(self, way: Way) -> Link { Link { node: @node, way, through: @through } }

fn Analysis.cursor(self, node: NodeId) -> Cursor {
  fact = @fact(node)
  history = @arrival(node).history
  Cursor { node, at: @location(node), holders: fact.holders, value: fact.value, history }
}

// Whether the cursor's function has to account for its value, with no caller to do so.
fn Analysis.owns(self, cursor: Cursor) -> Bool {
  cursor.value != :nothing and not @searches[cursor.node.search].is_borrowing()
}

// Takes an edge to another instruction of the same function.
fn Analysis.go(edit self, cursor: Cursor, way: Way, pc: Pc) {
  holders = cursor.holders.within(@live[cursor.at.function][pc])
  if holders.is_empty() and @owns(cursor) { return @lose(cursor, way) }

  arrival = Arrival { link: cursor.link(way), history: cursor.history }
  fact = Fact { holders, pc, value: cursor.value }
  edit facts = @searches[cursor.node.search].facts
  known = facts.size
  index = u32(facts.position_or_insert(fact, arrival))
  is_new = index == known

  // Reaching an instruction is free, so other code is still checked once the budget has run out.
  if is_new and fact.value != :nothing and not @budget.spend(cursor.at.function, 1) {
    facts.swap_remove(fact)
    @give_up(cursor)
  } else if not @is_starting(cursor) {
    @steps.push((cursor.node, NodeId { ..cursor.node, index }))
  }
}

fn Analysis.is_starting(self, cursor: Cursor) -> Bool {
  cursor.value != :nothing and @fact(cursor.node).value == :nothing
}

fn Analysis.settle(edit self, cursor: Cursor) {
  if @fact(cursor.node).value != :nothing { @settled.add(cursor.node) }
}

fn Analysis.give_up(edit self, cursor: Cursor) {
  @settle(cursor)
  if @given_up.add((cursor.node.search, cursor.history.origin)) {
    @report(Cursor { ..cursor, through: none }, :stop, :unchecked(:over_budget))
  }
}

// Nothing can use the handle after this step, so it has ended in the state that it's in.
fn Analysis.lose(edit self, cursor: Cursor, way: Way) {
  @settle(cursor)
  if cursor.value is :handle(state) and not @subject.protocol.states[state].may_end {
    @report(cursor, way, :leak(state))
  }
}

fn Analysis.report(edit self, cursor: Cursor, way: Way, problem: Problem) {
  @settle(cursor)
  @findings.push(Finding { problem, link: cursor.link(way), history: cursor.history })
}

fn Analysis.visit(edit self, cursor: Cursor) {
  subject = @subject
  match subject.module.instruction(cursor.at) {
    :constant(_, _) | :compute(_, _, _, _) => @go_on(cursor)
    :null(slot) => @produce(cursor, Register { kind: :handle, slot }, :null)
    :assign(to, source) => @go_on(cursor.after_write(to, cursor.holders.holds(source)))
    :load(to, _) => @receive_unknown(cursor, to, :loaded)
    :store(_, source) => if cursor.has_handle_in(source) {
      @report(cursor, :stop, :unchecked(:stored))
    } else {
      @go_on(cursor)
    }
    :jump(target) => @go(cursor, :jump, target)
    :branch(branch) => {
      // Only a test of the value that's being followed has a known outcome.
      is_known = cursor.holders.holds(branch.tested)
      jumps = (cursor.value != :null) == branch.jumps_if_set
      if not is_known or not jumps { @go_on(cursor) }
      if not is_known or jumps { @go(cursor, :jump, branch.target) }
    }
    :call(call) => match subject.roles[call.callee] {
      :governed(id) => @call_governed(cursor, call, id)
      :foreign => @call_foreign(cursor, call)
      :helper => @call_helper(cursor, call)
    }
    :leave(result) => {
      is_returned = result is some(source) and cursor.holders.holds(source)
      @depart(cursor, if is_returned { :returns_value } else { :returns })
    }
    :raise => @depart(cursor, :failure)
  }
}

fn Analysis.call_governed(edit self, cursor: Cursor, call: Call, id: CallId) {
  subject = @subject
  rule = subject.protocol.calls[id]
  var failed = cursor
  if rule.effect is :opens(state) {
    @produce(cursor, call.result else panic("a call that opens has a result"), :handle(state))
  } else if cursor.holders.holds(call.arguments[0]) {
    :handle(state) = cursor.value else return @report(cursor, :stop, :null_use(id))
    move = rule.move_from(state) else return @report(cursor, :stop, :misuse(id, state))
    @go_on(cursor.with_value(:handle(move.on_success)))
    failed = cursor.with_value(:handle(move.on_failure))
  } else {
    @go_on(cursor)
  }

  if rule.can_fail { @fail_call(failed, call) }
}

fn Analysis.call_foreign(edit self, cursor: Cursor, call: Call) {
  if call.arguments.any(argument => cursor.has_handle_in(argument)) {
    return @report(cursor, :stop, :unchecked(:sent_to_host))
  }

  if call.result is some(to) {
    @receive_unknown(cursor, to, :got_from_host)
  } else {
    @go_on(cursor)
  }

  name = @subject.module.functions[call.callee].name
  if not @subject.never_fails.has(name) { @fail_call(cursor, call) }
}

fn Analysis.fail_call(edit self, cursor: Cursor, call: Call) {
  if call.handler is some(handler) {
    @go(cursor, :failure, handler)
  } else {
    @depart(cursor, :failure)
  }
}

fn Analysis.go_on(edit self, cursor: Cursor) { @go(cursor, :next, cursor.at.pc + 1) }

// The instruction writes a new handle or null to a register.
fn Analysis.produce(edit self, cursor: Cursor, to: Register, value: Value) {
  @go_on(cursor.after_write(to, false))
  if cursor.value == :nothing { @go_on(cursor.starting(value, to)) }
}

// The instruction writes something from outside to a register. If that's a handle, nobody knows its
// state or who else holds it, so it's reported here whatever is done with it.
fn Analysis.receive_unknown(edit self, cursor: Cursor, to: Register, blind: Blind) {
  if cursor.value == :nothing and to.kind == :handle { @report(cursor, :stop, :unchecked(blind)) }
  @go_on(cursor.after_write(to, false))
}

fn Cursor.has_handle_in(self, register: Register) -> Bool {
  @value is :handle(_) and @holders.holds(register)
}

fn Cursor.after_write(self, to: Register, is_this_handle: Bool) -> Cursor {
  Cursor { ..self, holders: @holders.after_write(to, is_this_handle) }
}

fn Cursor.with_value(self, value: Value) -> Cursor {
  if value == @value { return self }
  Cursor { ..self, value, history: History { ..@history, since: @at } }
}

fn Cursor.starting(self, value: Value, to: Register) -> Cursor {
  Cursor { ..self, holders: only(to.slot), value, history: History { origin: @at, since: @at } }
}

// `returns_value` is a return whose result is the value that's being followed.
pub type Ending = returns | returns_value | failure

// One way out of a function, and what has become of the value by then.
pub data Exit { ending: Ending, value: Value }

pub data ExitId { search: SearchId, index: u32 }

pub fn Analysis.exit(self, id: ExitId) -> Exit { @searches[id.search].exits.key_at(id.index) }

// The last step of the path to an exit.
pub fn Analysis.exit_link(self, id: ExitId) -> Link {
  @searches[id.search].exits.value_at(id.index)
}

// Takes an edge out of the function.
fn Analysis.depart(edit self, cursor: Cursor, ending: Ending) {
  @leaving.add(cursor.node)
  way: Way = if ending == :failure { :failure } else { :leave }
  if @owns(cursor) {
    if ending != :returns_value { return @lose(cursor, way) }
    is_exported = @subject.module.functions[cursor.at.function].linkage == :exported
    if is_exported and cursor.value != :null { @report(cursor, way, :unchecked(:returned_to_host)) }
  }

  exit = Exit { ending, value: cursor.value }
  _ = @searches[cursor.node.search].exits.position_or_insert(exit, cursor.link(way))
}

fn Analysis.call_helper(edit self, cursor: Cursor, call: Call) {
  holders = cursor.holders.passed_as(call.arguments)
  value: Value = if holders.is_empty() { :nothing } else { cursor.value }
  context = Context { holders, function: call.callee, value }
  is_new_loan = value != :nothing and not @search_ids.has(context)
  if is_new_loan and not @budget.spend(cursor.at.function, budget.context_cost) {
    return @give_up(cursor)
  }

  // A path to one of an export's own handles starts at that export, whoever else calls it.
  is_root = value == :nothing and @subject.module.functions[call.callee].linkage == :exported
  first_caller: NodeId? = if is_root { none } else { cursor.node }
  search = @search_for(context, first_caller)

  // The caller is told of the later exits as they're announced.
  @searches[search].callers.push(cursor.node)
  for index in 0..@searches[search].exits_announced {
    @resume(cursor, call, ExitId { search, index: u32(index) })
  }
}

// Lets every call that's waiting on a search go on by an exit that it has just found.
fn Analysis.announce(edit self, exit: ExitId) {
  subject = @subject
  for index in 0..@searches[exit.search].callers.size {
    cursor = @cursor(@searches[exit.search].callers[index])
    :call(call) = subject.module.instruction(cursor.at) else panic("a caller is at a call")
    @resume(cursor, call, exit)
    @schedule(cursor.node.search)
  }
}

// Carries a fact across a call, by one of the callee's exits.
fn Analysis.resume(edit self, caller: Cursor, call: Call, id: ExitId) {
  exit = @exit(id)
  var cursor = Cursor { ..caller, through: id }
  if @searches[id.search].is_borrowing() {
    cursor = cursor.with_value(exit.value)
  } else if exit.value != :nothing {
    // The callee returns a value of its own, which the caller owns from now on.
    to = call.result else panic("a call of a function that returns a handle has a result")
    if caller.value == :nothing { @go_on(cursor.starting(exit.value, to)) }
    return
  }

  if exit.ending == :failure { return @fail_call(cursor, call) }
  if call.result is some(to) {
    cursor = cursor.after_write(to, exit.ending == :returns_value)
  }

  @go_on(cursor)
}

// The facts at which an owner's handle is reported as stuck.
fn Analysis.stuck_places(self) -> List<NodeId> {
  var nodes = List<NodeId>(), firsts = List<Int>()
  for id, search in @searches {
    firsts.push(nodes.size)
    for index in 0..search.facts.size { nodes.push(NodeId { search: u32(id), index: u32(index) }) }
  }

  // A call's edge leads to its callee's first fact, if the callee has a say in the handle's fate.
  may_end = nodes.map(node => @may_end(@fact(node).value))
  steps = @steps.map(((a, b)) => (firsts[a.search] + a.index, firsts[b.search] + b.index))
  var loans = List<(Int, Int)>(), calls = List<(Int, Int)>()
  for id, search in @searches {
    for caller in search.callers {
      call = (firsts[caller.search] + caller.index, firsts[id])
      if search.is_borrowing() { loans.push(call) }
      if search.is_borrowing() or not may_end[call.0] { calls.push(call) }
    }
  }

  within = graph_of(nodes.size, steps)
  can_leave = within.ancestors(nodes.map(node => @leaving.has(node)))
  can_settle = graph_of(nodes.size, steps + loans)
    .ancestors(List.filled_by(nodes.size, at => may_end[at] or @settled.has(nodes[at])))
  is_trapped = List.filled_by(nodes.size, at => not can_leave[at] and not can_settle[at])
  can_be_trapped = graph_of(nodes.size, steps + calls).ancestors(is_trapped)
  bad_calls = Set.of(calls.filter(call => can_be_trapped[call.1]).map(call => call.0))

  var places = List<NodeId>()
  for at, node in nodes {
    if not @owns(@cursor(node)) { continue }
    if bad_calls.has(at) {
      places.push(node)
    } else if is_trapped[at] {
      ahead = within.reached([at])
      behind = within.reversed().reached([at])
      ends_loop = every other in 0..nodes.size {
        not ahead[other]
          or (behind[other]
            and not bad_calls.has(other)
            and @fact(nodes[other]).pc <= @fact(node).pc)
      }

      if ends_loop { places.push(node) }
    }
  }

  places
}

fn Analysis.may_end(self, value: Value) -> Bool {
  if value is :handle(state) { @subject.protocol.states[state].may_end } else { value == :null }
}

fn graph_of(size: Size, edges: [(Int, Int)]) -> Graph {
  Graph.from_edges(size, edges) else panic("a test's module is small")
}
