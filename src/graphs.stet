// The caller's graph, which is checked once so that the other modules can rely on it.

// The most nodes, and the most edges. A union-find numbers its items in 32 bits, and peeling uses
// two items for each edge.
pub const max_size = 1 << 30

// A weight can be scaled up by 2^32, and a cut can add up 2^30 of those. Above this limit, that
// could overflow an F64.
pub const max_weight = 1e289

// An undirected edge between the nodes numbered a and b.
pub data Edge { a: Int, b: Int, weight: F64 }

// Nodes are numbered from 0. An edge may repeat another, or join a node to itself.
pub type Graph { pub readonly node_count: Size, pub readonly edges: List<Edge> }
  claim @node_count <= max_size and @edges.size <= max_size
  claim every edge in @edges { edge.is_among(@node_count) and edge.has_valid_weight() }

// The number in a case is the index of the first edge that's at fault.
pub type InvalidGraph = too_large | no_such_node(Size) | bad_weight(Size)

InvalidGraph is Shown {
  fn text(self) -> Text {
    match self {
      :too_large => "a graph can have at most {max_size} nodes, and as many edges"
      :no_such_node(index) => "edge {index} has an end that isn't one of the graph's nodes"
      :bad_weight(index) => "the weight of edge {index} isn't a number from 0 to {max_weight}"
    }
  }
}

pub fn Graph.new(node_count: Size, take edges: List<Edge>) -> Graph fails InvalidGraph {
  claim succeeds
    == (node_count <= 1 << 30 and (old edges).size <= 1 << 30 and every edge in old edges {
      0 <= edge.a < node_count and 0 <= edge.b < node_count and 0.0 <= edge.weight <= 1e289
    })

  claim if succeeds {
    result.node_count == node_count and identical(result.edges, old edges)
  }

  if node_count > max_size or edges.size > max_size { fail :too_large }
  for index, edge in edges {
    if not edge.is_among(node_count) { fail :no_such_node(index) }
    if not edge.has_valid_weight() { fail :bad_weight(index) }
  }

  Graph { node_count, edges }
}

// Where each node's part would start in a list with an item for each end of an edge, and then that
// list's size.
pub fn degree_offsets(node_count: Size, edges: [Edge]) -> List<Size> {
  proved require node_count <= max_size, edges.size <= max_size
  proved require every edge in edges { edge.is_among(node_count) }

  claim result.size == node_count + 1
  claim every node, offset in result { offset == ends_below(edges, node) }

  var offsets = List<Size>.filled(node_count + 1, 0)
  for at, edge in edges {
    invariant every node, count in offsets {
      count == ends_below(edges[..at], node) - ends_below(edges[..at], node - 1)
    }

    offsets[edge.a + 1] += 1
    offsets[edge.b + 1] += 1
  }

  for node in 0..node_count {
    invariant every other, offset in offsets {
      offset
        == ends_below(edges, other) - if other <= node { 0 } else { ends_below(edges, other - 1) }
    }

    offsets[node + 1] += offsets[node]
  }

  offsets
}

// How many ends of edges are at nodes below this one.
pub spec fn ends_below(edges: [Edge], node: Int) -> Int {
  claim 0 <= result <= 2 * edges.size

  edges.count(edge => edge.a < node) + edges.count(edge => edge.b < node)
}

internal fn Edge.is_among(self, node_count: Size) -> Bool {
  0 <= @a < node_count and 0 <= @b < node_count
}

internal fn Edge.has_valid_weight(self) -> Bool { 0.0 <= @weight <= max_weight }

internal spec fn Edge.ends_at(self, node: Int) -> Bool { @a == node or @b == node }

// Whether this edge crosses the cut between `side` and the other nodes.
pub spec fn Edge.crosses(self, side: [Int]) -> Bool { side.has(@a) != side.has(@b) }

// Whether no edge joins `side` to the other nodes.
pub spec fn Graph.is_cut_off(self, side: [Int]) -> Bool {
  every edge in @edges { not edge.crosses(side) }
}

// Each component is counted by its smallest node, which is cut off from all the nodes below it.
pub spec fn Graph.component_count(self) -> Int {
  range_list(0, @node_count).count(node => @starts_component(node))
}

pub spec fn Graph.starts_component(self, node: Int) -> Bool {
  any side: List<Int> {
    @is_cut_off(side) and side.has(node) and every other in side { other >= node }
  }
}

// Whether these are the indexes of different edges, in order.
pub spec fn Graph.has_edges_at(self, indexes: [Size]) -> Bool {
  indexes.size <= @edges.size
    and (every index in indexes { index < @edges.size })
    and every later in 0..indexes.size {
      every earlier in 0..later { indexes[earlier] < indexes[later] }
    }
}

// The same nodes, with only the edges at these indexes.
pub spec fn Graph.with_only(self, indexes: [Size]) -> Graph {
  require @has_edges_at(indexes)

  Graph { node_count: @node_count, edges: indexes.map(index => @edges[index]) }
}
