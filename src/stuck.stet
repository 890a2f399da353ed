// Finds the stuck handles, once the search has found every fact.
//
// A handle is relieved if it comes to a state in which it may end, or to some other warning. A
// stuck one can't be, so each of its paths comes to a trap in the end: a loop that it can't leave,
// or a call that has no way out. Whether those are traps doesn't depend on the calls that led
// there. So each search is looked at once, and a trap is passed up from call to call until it meets
// the owner.
part of search

// The steps between a search's facts, by their positions. Each fact's are chained, from its last.
type Moves { lasts: List<u32> = [], all: List<Move> = [] }

data Move { target: u32, previous: u32 }

const no_move = u32.max_value()

// The target of a step that leaves the function, or after which the value isn't followed.
const way_out = u32.max_value()

fn Moves.add(edit self, source: u32, target: u32) {
  @lasts.grow_to(Int(source) + 1, no_move)
  if @all.get(@lasts[source])?.target == target { return }
  @all.push(Move { target, previous: replace(edit @lasts[source], u32(@all.size)) })
}

// It has a node for each fact, and a last one for the way out.
fn Moves.as_graph(self, fact_count: Size) -> graph.Graph {
  graph.Graph.filled_by(fact_count + 1, (edit edges, source) => {
    var next = @lasts.get(source) else no_move
    while next != no_move {
      edges.add(min(Int(@all[next].target), fact_count))
      next = @all[next].previous
    }
  })
}

inline fn Search.note_move(edit self, cursor: Cursor, target: u32) {
  edit moves = @moves else return

  // A step that starts a value isn't a move of the fact that it starts from.
  source = cursor.node.index
  if cursor.value == :nothing or @facts.key_at(source).value != :nothing {
    moves.add(source, target)
  }
}

// Each is a set of facts that lead to each other, and nowhere else.
fn Search.closed_loops(self) -> List<List<u32>> {
  moves = @moves else return []
  steps = moves.as_graph(@facts.size)
  components = steps.strongly_connected_components()
  var is_closed = List.filled(components.count, true)
  for source, component in components.labels {
    targets = steps.successors(source)
    if targets.is_empty() or targets.any(target => components.labels[target] != component) {
      is_closed[component] = false
    }
  }

  var loops = List<List<u32>>()
  for component in 0..components.count {
    if is_closed[component] { loops.push(copy components.members(component)) }
  }

  loops
}

fn Analysis.report_stuck(edit self) {
  claim @extends(old self) and if (old self).is_complete() { @is_complete() }
  claim last Analysis.stuck_facts returned nodes
    and every node in nodes { @has_finding(node, :stuck) }

  for node in @stuck_facts() {
    spec before = self
    @report(@cursor(node), :stop, :stuck)
    proof stays_on_track(self, before, node.search)
  }
}

// The owners' facts at which a handle is reported, with the nearest to its start first.
fn Analysis.stuck_facts(self) -> List<NodeId> {
  relief = @relief()
  var traps = Set<SearchId>(), owners_loops = List<List<NodeId>>()
  for position, search in @searches {
    id = SearchId(position)
    is_trap = if @screen_for(search) is some(screen) {
      screen.has_trap(search.context)
    } else {
      is_cut = @subject.variant(search.context.variant)?.is_cut == true
      search.exits.is_empty() and not relief.searches[id] and not is_cut
    }

    if is_trap { traps.add(id) }
    for members in search.closed_loops() {
      nodes = members.map(index => NodeId { search: id, index })
      if nodes.any(node => @may_end(@fact(node).value) or relief.calls.has(node)) { continue }
      if @is_owned(nodes[0]) { owners_loops.push(nodes) } else { traps.add(id) }
    }
  }

  calls = @calls_into(traps)
  var places = calls.keys()
  for nodes in owners_loops {
    if nodes.any(node => calls.has(node)) { continue }

    // A loop's last instruction can only go back.
    last = nodes.map(node => @pc_of(node)).max()
    places.extend(nodes.filter(node => @pc_of(node) == last))
  }

  places.sorted_by(node => (node.search, node.index))
}

// A guided search's stand-ins have no facts, so the screen speaks for them.
fn Analysis.screen_for(self, search: Search) -> read Screening? {
  if search.facts.is_empty() { @guidance().screening } else { none }
}

// A null always may. A fact about `nothing` stands for whichever handle a caller is holding.
fn Analysis.may_end(self, value: Value) -> Bool {
  if value is :handle(state) { @subject.protocol.states[state].may_end } else { value == :null }
}

fn Analysis.is_owned(self, node: NodeId) -> Bool { @searches[node.search].owns(@fact(node).value) }

// Whether each search can relieve the value that it's lent, and the calls of those that can, in the
// functions whose loops are in doubt.
data Relief { searches: List<Bool>, calls: Set<NodeId> = Set() }

fn Analysis.relief(self) -> Relief {
  var pending = @findings.map(finding => finding.link.node.search)
  for id, search in @searches {
    if not search.is_borrowing() { continue }
    is_relieved = if @screen_for(search) is some(screen) {
      screen.can_relieve(search.context)
    } else {
      search.facts.any((fact, _) => @may_end(fact.value))
    }

    if is_relieved { pending.push(SearchId(id)) }
  }

  var relief = Relief { searches: List.filled(@searches.size, false) }
  while pending.pop() is some(id) {
    if not @searches[id].is_borrowing() or replace(edit relief.searches[id], true) { continue }
    for caller in @searches[id].callers {
      pending.push(caller.search)
      if @searches[caller.search].moves is not none { relief.calls.add(caller) }
    }
  }

  relief
}

// The owners' calls that can lead a handle into one of these searches, at any depth.
fn Analysis.calls_into(self, take traps: Set<SearchId>) -> Set<NodeId> {
  var calls = Set<NodeId>(), next = 0
  while next < traps.size {
    callee = @searches[traps.key_at(next)]
    next += 1
    for caller in callee.callers {
      // A handle that isn't lent stays in its state for as long as the call lasts.
      if not callee.is_borrowing() and @may_end(@fact(caller).value) { continue }
      if @is_owned(caller) { calls.add(caller) } else { traps.add(caller.search) }
    }
  }

  calls
}
