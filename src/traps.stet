// Finds the lanes in which a value can get stuck, as stuck.stet does for the search. Only a
// function that `may_trap` needs this, so it's kept apart from the walk.
//
// It lays out where the value can go as a graph, and works backward from the ways out, and then
// from whatever leads to none. All lanes share a node, and an edge says which of them take it.
part of walker

// The value at an op. `previous` is another node at the same op.
data Node { at: u32, holders: Holders, previous: u32 }

data Edge { source: u32, target: u32, cases: Cases }

const no_node = u32.max_value()
const every_case = Cases { lanes: every_lane }

// An edge is kept in memory, so it costs more than a step of the walk.
const steps_per_edge = 4

type Maze {
  job: read Job,
  sites: [Site],
  is_lent: Bool,
  last_nodes: List<u32>,  // For each op.
  nodes: List<Node> = [],
  edges: List<Edge> = [],
  // For each node, the lanes that can leave or be relieved, and those that can come to a trap.
  free: List<Lanes> = [],
  trapped: List<Lanes> = [],
  starts: List<(u32, Lanes)> = [],  // Where the function's own handles start, and in which lanes.
  steps: Int = 0,
}

// Whether `find_traps` could add to the last walk. Every trap is a loop, or a call that has no way
// out in some lane.
pub fn Walker.may_trap(self, job: Job) -> Bool {
  var ends = job.may_end | @summary.troubled | @summary.relieved
  for lanes in @summary.kept { ends |= lanes }
  for change in @summary.changes { ends |= change.lanes }
  @may_loop or @callees_traps != 0 or ends != every_lane
}

// Adds the traps to the summary of the mode that was last walked. The callees' ways out have to be
// complete, since a call that lacks one looks like a trap.
pub fn Walker.find_traps(edit self, job: Job, parameters: Holders) fails TooHard {
  var maze = Maze {
    job,
    sites: @sites[..Int(@end) + 1],
    is_lent: not parameters.is_empty(),
    last_nodes: List.filled(@end, no_node),
  }

  entry = maze.node_at(0, parameters)
  maze.solve(@steps_left, edit @log)
  is_stuck = maze.starts.any(((node, lanes)) => maze.trapped[node] & lanes != 0)
  (trapped, steps) = (maze.trapped[entry], maze.steps)
  @spend(steps)
  if is_stuck { (@has_own_trouble, @summary.troubled) = (true, every_lane) }
  @summary.trapped = trapped & ~@summary.troubled
}

fn Maze.solve(edit self, max_steps: Int, edit log: CallLog) fails TooHard {
  var next: u32 = 0
  while next < @nodes.size {
    @add_edges(next, edit log)
    if @steps > max_steps { fail TooHard {} }
    next += 1
  }

  @steps += spread_back(@edges, edit @free, max_steps - @steps)
  for node, free in @free { @trapped[node] |= ~free }
  @steps += spread_back(@edges, edit @trapped, max_steps - @steps)
}

// Marks every lane that leads to a marked one. Returns the steps that it took.
fn spread_back(edges: [Edge], edit marks: [Lanes], max_steps: Int) -> Int fails TooHard {
  var steps = 0, added = every_lane
  while added != 0 {
    added = 0
    for edge in reverse edges {
      lanes = edge.cases.leading_to(marks[edge.target])
      added |= lanes & ~marks[edge.source]
      marks[edge.source] |= lanes
    }

    steps += edges.size
    if steps > max_steps { fail TooHard {} }
  }

  steps
}

// A null is never stuck, so a test of the value goes the way that a handle would.
inline fn Maze.add_edges(edit self, source: u32, edit log: CallLog) {
  Node { at, holders, .. } = @nodes[source]
  site = @sites[at]
  is_read = not holders.within(site.reads).is_empty()
  match site.word.action() {
    :call => @add_call(source, is_read, edit log)
    :store | :leave if is_read => @free[source] = every_lane
    :if_set if is_read => @jump(source, every_case)
    :if_null if is_read => @go_on(source, false, every_case)
    :fork | :if_set | :if_null => {
      @go_on(source, false, every_case)
      @jump(source, every_case)
    }
    :jump | :leave | :raise => @jump(source, every_case)
    :clear | :assign | :load | :store => @go_on(source, is_read, every_case)
  }
}

inline fn Maze.add_call(edit self, source: u32, is_passed: Bool, edit log: CallLog) {
  Node { at, holders, .. } = @nodes[source]
  (job, word) = (@job, @sites[at].word)
  first_mode = job.first_modes[job.code.with_op(word, op => op.callee)]
  mode = job.mode_for(word, first_mode, holders) else {
    log.new_overlaps.push(job.overlap_at(word, holders))
    return @go_on(source, false, every_case)
  }

  callee = job.summary(mode)
  @free[source] |= if callee.is_dead_end { every_lane } else { callee.relieved | callee.troubled }
  @trapped[source] = callee.trapped

  [returned, handed_back, failed] = callee.kept
  @cross(source, :returns, Cases { lanes: returned })
  @cross(source, :failure, Cases { lanes: failed })
  for change in callee.changes {
    @cross(source, change.ending, Cases { lanes: change.lanes, moved: change.to })
  }

  if is_passed {
    @cross(source, :returns_value, Cases { lanes: handed_back })
  } else if handed_back != 0 and holders.is_empty() and not @is_lent {
    @starts.push((@node_at(at + 1, only(word.to())), handed_back))
  }
}

inline fn Maze.cross(edit self, source: u32, ending: Ending, cases: Cases) {
  if cases.lanes == 0 { return }
  if ending == :failure { return @jump(source, cases) }
  @go_on(source, ending == :returns_value, cases)
}

inline fn Maze.go_on(edit self, source: u32, is_written: Bool, cases: Cases) {
  Node { at, holders, .. } = @nodes[source]
  spared = holders.within(@sites[at].spares)
  @add_edge(
    source,
    at + 1,
    if is_written { spared.union(only(@sites[at].word.to())) } else { spared },
    cases,
  )
}

inline fn Maze.jump(edit self, source: u32, cases: Cases) {
  Node { at, holders, .. } = @nodes[source]
  @add_edge(source, @sites[at].target, holders, cases)
}

// In a first mode, a node with no holders is about a caller's handle, and any other about its own.
fn Maze.add_edge(edit self, source: u32, at: u32, holders: Holders, cases: Cases) {
  is_owned = not @is_lent and not @nodes[source].holders.is_empty()
  if at == @sites.size - 1 or (is_owned and holders.within(@sites[at].live).is_empty()) {
    @free[source] |= cases.lanes
  } else {
    @edges.push(Edge { source, target: @node_at(at, holders), cases })
    @steps += steps_per_edge
  }
}

inline fn Maze.node_at(edit self, at: u32, all_holders: Holders) -> u32 {
  holders = all_holders.within(@sites[at].live)
  var node = @last_nodes[at]
  while node != no_node {
    if @nodes[node].holders == holders { return node }
    node = @nodes[node].previous
    @steps += 1
  }

  added = u32(@nodes.size)
  @nodes.push(Node { at, holders, previous: replace(edit @last_nodes[at], added) })
  @free.push(@job.may_end)
  @trapped.push(0)
  added
}
