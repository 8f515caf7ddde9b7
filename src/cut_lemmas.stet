// Why adding up each node's neighbors gives the weight of a cut.

part of cuts

// A loop makes its node a neighbor of itself twice.
spec fn seen_from(edge: Edge, node: Int) -> [Neighbor] {
  (if edge.a == node { [Neighbor { node: edge.b, weight: edge.weight }] } else { [] })
    + if edge.b == node { [Neighbor { node: edge.a, weight: edge.weight }] } else { [] }
}

spec fn neighbors_of(edges: [Edge], node: Int) -> [Neighbor] {
  claim result.size == ends_below(edges, node + 1) - ends_below(edges, node)

  last = edges.last() else return []
  neighbors_of(edges[..edges.size - 1], node) + seen_from(last, node)
}

proof fn offsets_fit(node_count: Size, edges: [Edge], offsets: [Size]) {
  require offsets.size == node_count + 1,
    every node, offset in offsets { offset == ends_below(edges, node) }

  claim every later in 0..offsets.size {
    every node in 0..later { offsets[node] <= offsets[later] }
  }
}

proof fn has_room(edges: [Edge], at: Int, node: Int) {
  require 0 <= at < edges.size

  claim neighbors_of(edges[..at], node).size + seen_from(edges[at], node).size
    <= neighbors_of(edges, node).size

  prove every end in at + 1..edges.size + 1 {
    neighbors_of(edges[..at + 1], node).size <= neighbors_of(edges[..end], node).size
  }
}
