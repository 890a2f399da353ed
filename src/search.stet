// Follows every handle along every path of a module.
//
// The search goes breadth first over facts. A fact says that some path reaches an instruction with
// one handle in a given state and in a given set of registers. Handles don't affect each other, so
// each is followed alone. Every fact keeps the step that first led to it, which gives a short path.
//
// A function is searched once for the handles that it owns, which are those that it opens or that a
// callee returns to it. It's searched once more for each context in which it's lent a handle. The
// ways out that a search finds are its summary, which every call in that context reuses.
//
// If flags are followed, it goes from point to point of a function's variants (unfolding.stet).
// Otherwise a function is its own only variant, and an instruction's only point is its pc.
import graph
import ./budget { Budget }
import ./bytecode { FunctionId, Location, Pc, Register, Slot }
import ./holders { Holders, only }
import ./liveness { Site }
import ./loops
import ./modes { TooHard }
import ./ops { Op, no_target }
import ./pieces { Code }
import ./protocol { CallId, StateId }
import ./screening { Approaches, Screening }
import ./subject { Subject }
import ./unfolding { PointId, Variant, VariantId }

part flow, points, summaries, stuck, guidance, effects, coverage, coverage_lemmas

// What a fact is about. With `nothing` it only says that the instruction can be reached, and those
// are the facts from which new handles start. Each null is followed as a handle is.
pub type Value = nothing | null | handle(StateId)

pub data Fact { holders: Holders, point: PointId, value: Value }

pub type SearchId = u32
pub data NodeId { search: SearchId, index: u32 }

// How a path leaves an instruction.
pub type Way =
  | next
  | jump
  | failure  // It goes to the call's handler, or out of the function if there's none.
  | enter    // It goes into a helper.
  | leave
  | stop  // The path ends at this instruction.

// A step from a fact. If it crosses a call of a helper, `through` is the way out that it used.
pub data Link { node: NodeId, way: Way, through: ExitId? = none }

// Where a handle came into the function that owns it, and where it got its present state.
pub data History { origin: Location, since: Location }

// The first facts of a search have no link.
pub data Arrival { link: Link?, history: History }

// The reasons that a handle can't be followed.
pub type Blind =
  | stored
  | loaded
  | sent_to_host
  | got_from_host
  | returned_to_host
  | given_by_host
  | over_budget
  | tangled_flags

pub type Problem =
  | misuse(CallId, StateId)
  | null_use(CallId)
  | leak(StateId)
  | stuck
  | unchecked(Blind)

pub data Finding { problem: Problem, at: Location, link: Link, history: History }

// Many facts can meet a problem in the same way. Only the first of them has a finding.
data Meeting { search: SearchId, at: Location, origin: Location, problem: Problem }

// One meeting that stands for all of the handles with this problem at this place, in any search.
// Its search and origin are made up, but a meeting is only a key, and the finding keeps the real
// ones. If it happens to equal a real meeting, the place already has a finding of this problem.
fn Meeting.of_any_handle(at: Location, problem: Problem) -> Meeting {
  Meeting { search: 0, at, origin: at, problem }
}

// What a function is lent: the parameters that hold the value, or none and `nothing`.
pub data Context {
  holders: Holders = Holders {},
  function: FunctionId,
  variant: VariantId,
  value: Value = :nothing,
}

// The search of one function in one context. The maps keep their order, so they're the queues too.
pub type Search {
  pub readonly context: Context,
  pub readonly first_caller: NodeId?,  // None if the host can call it in this context.
  pub readonly callers: List<NodeId> = [],
  pub readonly facts: Map<Fact, Arrival> = Map(),
  pub readonly exits: Map<Exit, Link> = Map(),
  code: Code,
  first_live: Size,      // Where its function's entries start in `Analysis.live`.
  moves: Moves? = none,  // They're only kept if its function may have a loop with no way out.
  facts_visited: Size = 0,
  exits_announced: Size = 0,
  is_scheduled: Bool = false,
}

// Whether the handles that this search follows belong to a caller.
pub fn Search.is_borrowing(self) -> Bool { @context.value != :nothing }

pub type Analysis {
  pub readonly subject: read Subject,
  pub readonly searches: List<Search> = [],
  pub readonly findings: List<Finding> = [],
  met: Set<Meeting> = Set(),
  // The live registers at each op of the functions that have been searched.
  live: List<Holders> = [],
  first_lives: Map<FunctionId, Size> = Map(),
  loopers: Set<FunctionId> = Set(),  // Those of them that may have a loop with no way out.
  sites: List<Site> = [],  // Scratch space.
  budget: Budget?,  // A guided search needs none if the screen has counted its facts.
  spare_leaks: Int,  // How many more may have a finding of their own.
  guide: Guide? = none,
  rehearsal: Rehearsal? = none,
  // The origins of the handles that each search has given up on, and why.
  given_up: Set<(SearchId, Location, Blind)> = Set(),
  search_ids: Map<Context, SearchId> = Map(),
  // The searches that have work left. The last goes first, so a callee's summary is complete before
  // its caller goes on, unless the two are recursive.
  scheduled: List<SearchId> = [],
}
  claim every function, first in @first_lives { has_live_sets(@subject, @live, function, first) }
  claim every meeting in @met { has_finding_at(@findings, meeting.at, meeting.problem) }
  // It never gives up on a handle without reporting one as unchecked.
  claim @given_up.is_empty()
    or any finding in @findings { finding.problem is :unchecked(:over_budget | :tangled_flags) }

pub fn analyze(subject: Subject, spare_facts: Size = budget.default_spare_facts) -> Analysis {
  // It starts at every export, and leaves no effect unnoted unless it reports that it gave up. Each
  // handle that's then found to be stuck is reported.
  claim identical(result.subject, subject) and result.is_complete()
  claim last Analysis.stuck_facts returned nodes
    and every node in nodes { result.has_finding(node, :stuck) }
  claim every id, shape in subject.outline.shapes {
    if shape.linkage == :exported {
      FunctionId.of(id) is some(export) and result.has_entered(export)
    }
  }

  spare_leaks = budget.max_leaks(subject.follows_flags(), spare_facts)
  var analysis = Analysis { subject, budget: Budget(subject.outline, spare_facts), spare_leaks }
  for id, shape in subject.outline.shapes {
    invariant identical(analysis.subject, subject)
      and analysis.is_in_order()
      and analysis.scheduled.is_empty()
    invariant every done in 0..id {
      if subject.outline.shapes[done].linkage == :exported {
        FunctionId.of(done) is some(export) and analysis.has_entered(export)
      }
    }

    if shape.linkage == :exported {
      analysis.start_export(FunctionId(id))
      analysis.run_down_to(0) catch _ { panic("only a guided search gives up") }
    }
  }

  analysis.report_stuck()
  analysis
}

pub fn Analysis.fact(self, node: NodeId) -> Fact { @searches[node.search].facts.key_at(node.index) }

pub fn Analysis.arrival(self, node: NodeId) -> Arrival {
  @searches[node.search].facts.value_at(node.index)
}

pub fn Analysis.location(self, node: NodeId) -> Location {
  Location { function: @searches[node.search].context.function, pc: @pc_of(node) }
}

fn Analysis.start_export(edit self, function: FunctionId) {
  claim if (old self).is_in_order() {
    @is_in_order() and @extends(old self) and @has_entered(function)
  }

  search = @search_for(Context { function, variant: function }, none)
  if @subject.outline.shapes[function].handles > 0 {
    spec started = self
    @report(@cursor(NodeId { search, index: 0 }), :stop, :unchecked(:given_by_host))
    proof stays_on_track(self, started, search)
  }
}

// Works until only the first `waiting` searches are still scheduled.
fn Analysis.run_down_to(edit self, waiting: Size) {
  claim if succeeds { @scheduled.size <= waiting }
  claim if succeeds and (old self).is_in_order() { @is_in_order() and @extends(old self) }

  while @scheduled.size > waiting { @advance() }
}

// Does one piece of the work of the last search that was scheduled, or else retires it.
fn Analysis.advance(edit self) {
  claim if succeeds and (old self).is_in_order() { @is_in_order() and @extends(old self) }

  @check_budget()
  id = @scheduled[@scheduled.size - 1]
  search = @searches[id]
  if search.exits_announced < search.exits.size {
    @announce_next(id)
  } else if search.facts_visited < search.facts.size {
    @visit_next(id)
  } else {
    @searches[id].is_scheduled = false
    _ = @scheduled.pop()
    proof stays_done(self, old self)
  }
}

fn Analysis.visit_next(edit self, id: SearchId) {
  claim if succeeds and (old self).is_in_order() { @is_in_order() and @extends(old self) }

  node = NodeId { search: id, index: u32(@searches[id].facts_visited) }
  @visit(@cursor(node))
  spec visited = self
  @searches[id].facts_visited = Size(node.index) + 1
  proof stays_done(self, visited)
  proof if (old self).is_in_order() { stays_done(visited, old self) }
}

fn Analysis.schedule(edit self, id: SearchId) {
  if not replace(edit @searches[id].is_scheduled, true) { @scheduled.push(id) }
}

// Returns the search for a context, and starts it if there's none yet.
fn Analysis.search_for(edit self, context: Context, caller: NodeId?) -> SearchId {
  claim @extends(old self) and @search_ids.get(context) == result
  claim if (old self).is_in_order() { @is_in_order() }
  claim every id, search in old @searches {
    if search.is_scheduled { @searches[id].is_scheduled }
  }

  id = @search_ids.get_or_insert(context, SearchId(@searches.size))
  if id < @searches.size { return id }

  @searches.push(@new_search(context, caller))
  @schedule(id)
  proof stays_done(self, old self)
  id
}

fn Analysis.new_search(edit self, context: Context, caller: NodeId?) -> Search {
  claim has_started(@subject, @live, result) and result.context == context
  claim result.callers.is_empty()
    and result.facts_visited == 0
    and result.exits_announced == 0
    and not result.is_scheduled
  claim (old @live).is_prefix_of(@live)
  claim identical(self, Analysis {
    ..old self,
    live: @live,
    first_lives: @first_lives,
    loopers: @loopers,
    sites: @sites,
  })

  subject = @subject
  code = subject.outline.code(context.function)
  first_live = @find_live(context.function, code)
  var search = Search { context, first_caller: caller, code, first_live }
  if subject.follows_flags() or @loopers.has(context.function) { search.moves = Moves {} }
  entry = Location { function: context.function, pc: 0 }
  history = if search.is_borrowing() and caller is some(lender) {
    @arrival(lender).history
  } else {
    History { origin: entry, since: entry }
  }

  arrival = Arrival { link: none, history }
  live = @live[first_live]
  search.facts[Fact { holders: context.holders.within(live), point: 0, value: context.value }] =
    arrival

  // Each register starts with a null of its own. If they shared one, every way of overwriting some
  // of them would be another fact.
  if not search.is_borrowing() {
    parameters = @subject.outline.shapes[context.function].handles
    for slot in Int(parameters)..bytecode.bank_size {
      invariant every done in Int(parameters)..slot {
        if live.has(Slot(done)) {
          search.facts.has(Fact { holders: only(Slot(done)), point: 0, value: :null })
        }
      }

      if live.has(Slot(slot)) {
        search.facts[Fact { holders: only(Slot(slot)), point: 0, value: :null }] = arrival
      }
    }
  }

  search
}

// Returns where a function's live registers start in `@live`, and works them out if need be.
fn Analysis.find_live(edit self, function: FunctionId, code: Code) -> Size {
  proved require code_of(@subject, function) is some(same) and identical(same, code)
  claim liveness.has_live_sets(@live, result, code) and (old @live).is_prefix_of(@live)
  claim identical(self, Analysis {
    ..old self,
    live: @live,
    first_lives: @first_lives,
    loopers: @loopers,
    sites: @sites,
  })

  if @first_lives.get(function) is some(first) { return first }
  first = @live.size
  liveness.add_live_sets(code, edit @live, edit @sites)
  if not loops.can_all_be_left(@sites[..Int(code.op_count) + 1]) { @loopers.add(function) }

  @first_lives[function] = first
  first
}

// A fact that's being carried across the instruction at `node`.
data Cursor {
  node: NodeId,
  at: Location,
  holders: Holders,
  value: Value,
  history: History,
  through: ExitId? = none,
  result: u32 = 0,  // That of the exit by which it's crossing a call of a helper.
}

fn Cursor.link(self, way: Way) -> Link { Link { node: @node, way, through: @through } }

fn Analysis.cursor(self, node: NodeId) -> Cursor {
  fact = @fact(node)
  history = @arrival(node).history
  Cursor { node, at: @location(node), holders: fact.holders, value: fact.value, history }
}

inline fn Analysis.code(self, cursor: Cursor) -> Code { @searches[cursor.node.search].code }

// Whether its function has to account for a value, with no caller to do so.
fn Search.owns(self, value: Value) -> Bool { value != :nothing and not @is_borrowing() }

// Takes an edge to another instruction of the same function.
fn Analysis.go(edit self, cursor: Cursor, way: Way, pc: Pc) {
  claim @adds_to(old self, cursor.node.search)
  claim @has_noted(cursor.node, :reaches(way, cursor.result, pc, cursor.holders, cursor.value))

  point = landing(@subject, @address(cursor.node), way, cursor.result, pc) else return
  search = @searches[cursor.node.search]
  holders = cursor.holders.within(@live[search.first_live + search.code.op_index(pc)])
  if holders.is_empty() and search.owns(cursor.value) {
    @searches[cursor.node.search].note_move(cursor, way_out)
    return @lose(cursor, way)
  }

  arrival = Arrival { link: cursor.link(way), history: cursor.history }
  fact = Fact { holders, point, value: cursor.value }
  edit facts = @searches[cursor.node.search].facts
  known = facts.size
  index = facts.position_or_insert(fact, arrival)

  // Reaching an instruction is free, so other code is still checked once the budget has run out.
  is_paid = index < known or fact.value == :nothing or @spend(cursor.at.function, 1)
  @searches[cursor.node.search].note_move(cursor, if is_paid { u32(index) } else { way_out })
  if not is_paid {
    @searches[cursor.node.search].facts.swap_remove(fact)
    @give_up(cursor, :over_budget)
  }
}

inline fn Analysis.spend(edit self, function: FunctionId, facts: Size) -> Bool {
  if edit @budget is some(account) { account.spend(function, facts) } else { true }
}

fn Analysis.give_up(edit self, cursor: Cursor, reason: Blind) {
  proved require reason is :over_budget | :tangled_flags
  claim @adds_to(old self, cursor.node.search) and not @given_up.is_empty()

  handle = (cursor.node.search, cursor.history.origin, reason)
  if @given_up.has(handle) { return }
  @report(Cursor { ..cursor, through: none }, :stop, :unchecked(reason))
  @given_up.add(handle)
}

// Nothing can use the handle after this step, so it has ended in the state that it's in.
fn Analysis.lose(edit self, cursor: Cursor, way: Way) {
  claim @adds_to(old self, cursor.node.search)
  claim @has_judged(cursor.node, cursor.value)

  :handle(state) = cursor.value else return
  if @subject.protocol.states[state].may_end { return }
  if @spare_leaks > 0 {
    known = @findings.size
    @report(cursor, way, :leak(state))
    @spare_leaks -= @findings.size - known
    return
  }

  // From here on, the handles that leak at a place in the same state share a finding.
  @give_up(cursor, :over_budget)
  @add_finding(Meeting.of_any_handle(@location(cursor.node), :leak(state)), cursor, way)
}

fn Analysis.report(edit self, cursor: Cursor, way: Way, problem: Problem) {
  claim @adds_to(old self, cursor.node.search)
  claim @has_finding(cursor.node, problem)

  at = @location(cursor.node)
  @add_finding(
    Meeting { search: cursor.node.search, at, origin: cursor.history.origin, problem },
    cursor,
    way,
  )
}

inline fn Analysis.add_finding(edit self, meeting: Meeting, cursor: Cursor, way: Way) {
  if @met.has(meeting) { return }
  Meeting { at, problem, .. } = meeting
  @findings.push(Finding { problem, at, link: cursor.link(way), history: cursor.history })
  @met.add(meeting)
}
