// Puts the functions that can be called in an order where each comes after its callees.
import graph { Graph }
import ./bytecode { FunctionId }
import ./outline { Outline }

// A group is one function, or several that call each other. The groups of a level only call those
// of earlier levels. Each list of starts has one more item, for the end.
pub type CallOrder {
  functions: List<FunctionId>,
  group_starts: List<u32>,
  pub readonly level_starts: List<Int>,
  pub readonly call_count: Int,  // How many calls there are among the functions.
}

pub fn CallOrder.group(self, number: Int) -> [FunctionId] { @groups(number, number + 1) }

pub fn CallOrder.groups(self, first: Int, end: Int) -> [FunctionId] {
  @functions[@group_starts[first]..@group_starts[end]]
}

const left_out = u32.max_value()

// Imports are left out, and so are the exports that only the host calls.
pub fn CallOrder.new(outline: Outline) -> CallOrder {
  var callable = Set.of(outline.called_exports).keys()
  for id, shape in outline.shapes {
    if shape.linkage == :private { callable.push(FunctionId(id)) }
  }

  var nodes = List.filled(outline.shapes.size, left_out)
  for node, id in callable { nodes[id] = u32(node) }
  calls = Graph.parallel_filled_by(callable.size, (edit callees, node) => {
    code = outline.code(callable[node])
    for word in code.words() {
      callee = nodes[code.with_op(word, op => op.callee)]
      if word.does(:call) & (callee != left_out) { callees.push(callee) }
    }
  })

  groups = calls.strongly_connected_components()
  levels = find_levels(calls, groups)
  var by_level = List.filled_by(groups.count, group => u32(group))
  by_level.sort_by_int(group => levels[group])

  var order = CallOrder {
    functions: [],
    group_starts: [0],
    level_starts: [],
    call_count: calls.targets.size,
  }

  for position, group in by_level {
    if levels[group] == order.level_starts.size { order.level_starts.push(position) }
    for node in groups.members(group) { order.functions.push(callable[node]) }
    order.group_starts.push(u32(order.functions.size))
  }

  order.level_starts.push(groups.count)
  order
}

// The components are numbered with callees first.
fn find_levels(calls: Graph, groups: graph.Components) -> List<u32> {
  var levels = List.filled(groups.count, u32(0))
  for node in groups.order {
    group = groups.labels[node]
    for callee in calls.successors(node) {
      below = groups.labels[callee]
      if below != group { levels[group] = max(levels[group], levels[below] + 1) }
    }
  }

  levels
}
