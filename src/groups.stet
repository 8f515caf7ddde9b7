// The sets of edges that each draw settles among themselves first.

import ./graphs { Graph, max_size }

pub type Group =
  | merge_of(Size)  // The edges from this node's cluster to the larger one that it was put under.
  | loops_at(Size)

// The group of each of a graph's edges. The draws only have to tell groups apart, and index lists
// by them, so they take `numbers`, which are all below `count()`. Only this file knows what they
// mean.
pub type Groups { node_count: Size, pub readonly numbers: List<Size> }
  claim @node_count <= max_size and every number in @numbers { number < @count() }

pub spec fn Groups.are_for(self, graph: Graph) -> Bool {
  @node_count == graph.node_count and @numbers.size == graph.edges.size
}

// Starts with no edges, and room for all of this graph's.
pub fn Groups.new(graph: Graph) -> Groups {
  var numbers = List<Size>()
  numbers.reserve(graph.edges.size)
  Groups { node_count: graph.node_count, numbers }
}

// How many groups there could be, since each node has at most one merge and one set of loops.
pub fn Groups.count(self) -> Size { 2 * @node_count }

// Gives the next edge its group.
pub fn Groups.push(edit self, group: Group) {
  proved require match group {
    :merge_of(node) | :loops_at(node) => node < @node_count
  }

  claim @node_count == old @node_count and @numbers.size == old @numbers.size + 1
  claim @of_edge(old @numbers.size) == group

  @numbers.push(match group {
    :merge_of(node) => node
    :loops_at(node) => @node_count + node
  })
}

pub fn Groups.of_edge(self, index: Size) -> Group {
  proved require index < @numbers.size

  number = @numbers[index]
  if number < @node_count { :merge_of(number) } else { :loops_at(number - @node_count) }
}
