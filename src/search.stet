// Follows every handle along every path of a module.
//
// The search goes breadth first over facts. A fact says that some path reaches an instruction with
// one handle in a given state and in a given set of registers. Handles don't affect each other, so
// each is followed alone. Every fact keeps the step that first led to it, which gives a short path.
import ./bytecode { Call, FunctionId, Instruction, Location, Pc, Register, Slot }
import ./holders { Holders, only }
import ./liveness { live_registers }
import ./protocol { CallId, StateId }
import ./roles { Subject }

part flow

// What a fact is about. With `nothing` it only says that the instruction can be reached, and those
// are the facts from which new handles start. Each null is followed as a handle is.
pub type Value = nothing | null | handle(StateId)

pub data Fact { holders: Holders, pc: Pc, value: Value }

pub type SearchId = u32
pub data NodeId { search: SearchId, index: u32 }

// How a path leaves an instruction.
pub type Way =
  | next
  | jump
  | failure  // It goes to the call's handler, or out of the function if there's none.
  | leave
  | stop  // The path ends at this instruction.

pub data Link { node: NodeId, way: Way }

// Where a handle came into the function that owns it, and where it got its present state.
pub data History { origin: Location, since: Location }

// The first facts of a search have no link.
pub data Arrival { link: Link?, history: History }

// The reasons that a handle can't be followed.
pub type Blind = stored | loaded | sent_to_host | got_from_host | returned_to_host | given_by_host

pub type Problem = misuse(CallId, StateId) | null_use(CallId) | leak(StateId) | unchecked(Blind)

pub data Finding { problem: Problem, link: Link, history: History }

// The search of one function. `facts` keeps its order, so it's the queue too.
pub type Search {
  pub readonly function: FunctionId,
  pub readonly facts: Map<Fact, Arrival> = Map(),
  facts_visited: Size = 0,
}

pub type Analysis {
  pub readonly subject: read Subject,
  pub readonly searches: List<Search> = [],
  pub readonly findings: List<Finding> = [],
  live: List<List<Holders>>,
}

pub fn analyze(subject: Subject) -> Analysis {
  functions = subject.module.functions
  var analysis = Analysis {
    subject,
    live: functions.map(function => live_registers(function.code)),
  }

  for id, function in functions {
    if function.linkage == :exported { analysis.search_export(FunctionId(id)) }
  }

  analysis
}

pub fn Analysis.fact(self, node: NodeId) -> Fact { @searches[node.search].facts.key_at(node.index) }

pub fn Analysis.arrival(self, node: NodeId) -> Arrival {
  @searches[node.search].facts.value_at(node.index)
}

pub fn Analysis.location(self, node: NodeId) -> Location {
  Location { function: @searches[node.search].function, pc: @fact(node).pc }
}

fn Analysis.search_export(edit self, function: FunctionId) {
  search = @start_search(function)
  if @subject.module.functions[function].signature.handles > 0 {
    @report(@cursor(NodeId { search, index: 0 }), :stop, :unchecked(:given_by_host))
  }

  while @searches[search].facts_visited < @searches[search].facts.size {
    node = NodeId { search, index: u32(@searches[search].facts_visited) }
    @searches[search].facts_visited += 1
    @visit(@cursor(node))
  }
}

fn Analysis.start_search(edit self, function: FunctionId) -> SearchId {
  entry = Location { function, pc: 0 }
  arrival = Arrival { link: none, history: History { origin: entry, since: entry } }
  var search = Search { function }
  search.facts[Fact { holders: Holders {}, pc: 0, value: :nothing }] = arrival

  // Each register starts with a null of its own. If they shared one, every way of overwriting some
  // of them would be another fact.
  live = @live[function][0]
  for slot in Int(@subject.module.functions[function].signature.handles)..bytecode.bank_size {
    if live.has(Slot(slot)) {
      search.facts[Fact { holders: only(Slot(slot)), pc: 0, value: :null }] = arrival
    }
  }

  @searches.push(search)
  SearchId(@searches.size - 1)
}

// A fact that's being carried across the instruction at `node`.
data Cursor { node: NodeId, at: Location, holders: Holders, value: Value, history: History }

fn Analysis.cursor(self, node: NodeId) -> Cursor {
  fact = @fact(node)
  history = @arrival(node).history
  Cursor { node, at: @location(node), holders: fact.holders, value: fact.value, history }
}

// Takes an edge to another instruction of the same function.
fn Analysis.go(edit self, cursor: Cursor, way: Way, pc: Pc) {
  holders = cursor.holders.within(@live[cursor.at.function][pc])
  if holders.is_empty() and cursor.value != :nothing { return @lose(cursor, way) }

  arrival = Arrival { link: Link { node: cursor.node, way }, history: cursor.history }
  fact = Fact { holders, pc, value: cursor.value }
  _ = @searches[cursor.node.search].facts.position_or_insert(fact, arrival)
}

// Nothing can use the handle after this step, so it has ended in the state that it's in.
fn Analysis.lose(edit self, cursor: Cursor, way: Way) {
  if cursor.value is :handle(state) and not @subject.protocol.states[state].may_end {
    @report(cursor, way, :leak(state))
  }
}

fn Analysis.report(edit self, cursor: Cursor, way: Way, problem: Problem) {
  @findings.push(Finding {
    problem,
    link: Link { node: cursor.node, way },
    history: cursor.history,
  })
}
