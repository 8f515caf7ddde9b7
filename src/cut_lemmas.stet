// Why the lists of neighbors fit, and why adding them up gives the weight of a cut.

part of cuts

// A loop makes its node a neighbor of itself twice.
spec fn seen_from(edge: Edge, node: Int) -> [Neighbor] {
  (if edge.a == node { [Neighbor { node: edge.b, weight: edge.weight }] } else { [] })
    + if edge.b == node { [Neighbor { node: edge.a, weight: edge.weight }] } else { [] }
}

spec fn neighbors_of(edges: [Edge], node: Int) -> [Neighbor] {
  claim result.size == ends_below(edges, node + 1) - ends_below(edges, node)

  last = edges.last() else return []
  neighbors_of(edges[..edges.size - 1], node) + seen_from(last, node)
}

proof fn offsets_fit(node_count: Size, edges: [Edge], offsets: [Size]) {
  require offsets.size == node_count + 1,
    every node, offset in offsets { offset == ends_below(edges, node) }

  claim every later in 0..offsets.size {
    every node in 0..later { offsets[node] <= offsets[later] }
  }
}

proof fn has_room(edges: [Edge], at: Int, node: Int) {
  require 0 <= at < edges.size

  claim neighbors_of(edges[..at], node).size + seen_from(edges[at], node).size
    <= neighbors_of(edges, node).size
}

spec fn weights_outside(neighbors: [Neighbor], side: [Int]) -> [F64] {
  neighbors.filter(neighbor => not side.has(neighbor.node)).map(neighbor => neighbor.weight)
}

// The weights that leave a side from its first `count` nodes, in the order that they're added.
spec fn weights_by_node(edges: [Edge], side: [Int], count: Int) -> [F64] {
  if not 0 < count <= side.size { return [] }
  weights_by_node(edges, side, count - 1)
    + weights_outside(neighbors_of(edges, side[count - 1]), side)
}

proof fn one_more_neighbor(earlier: [F64], neighbors: [Neighbor], count: Int, side: [Int]) {
  require 0 <= count < neighbors.size

  spec before = earlier + weights_outside(neighbors[..count], side)
  spec after = earlier + weights_outside(neighbors[..count + 1], side)
  claim identical(
    after.sum(),
    if side.has(neighbors[count].node) {
      before.sum()
    } else {
      before.sum() + neighbors[count].weight
    },
  )

  prove identical(
    after,
    if side.has(neighbors[count].node) { before } else { before + [neighbors[count].weight] },
  )
}

// An edge that crosses the cut has one end inside, so it's found once.
proof fn nodes_have_the_cut(edges: [Edge], side: [Int], node_count: Int) {
  require is_side(side, node_count), edges.size <= max_size

  claim is_cut_weight(weights_by_node(edges, side, side.size).sum(), edges, side)

  spec weights = weights_by_node(edges, side, side.size)
  prove every weight in weights + crossing_weights(edges, side) {
    weights.count_of(weight) == crossing_weights(edges, side).count_of(weight)
  } by {
    first_nodes_have(edges, side, node_count, side.size, weight)
    cut_has(edges, side, weight)
  }

  prove is_permutation(weights, crossing_weights(edges, side))
}

// How many edges of this weight cross the cut at one of these nodes.
spec fn crossing_count(edges: [Edge], side: [Int], nodes: [Int], weight: F64) -> Int {
  edges.count(
    edge => identical(edge.weight, weight)
      and edge.crosses(side)
      and (nodes.has(edge.a) or nodes.has(edge.b))
  )
}

proof fn cut_has(edges: [Edge], side: [Int], weight: F64) {
  claim crossing_weights(edges, side).count_of(weight) == crossing_count(edges, side, side, weight)
}

proof fn first_nodes_have(edges: [Edge], side: [Int], node_count: Int, count: Int, weight: F64) {
  require is_side(side, node_count), 0 <= count <= side.size
  decreases count

  claim weights_by_node(edges, side, count).count_of(weight)
    == crossing_count(edges, side, side[..count], weight)

  if count > 0 {
    first_nodes_have(edges, side, node_count, count - 1, weight)
    next_node_has(edges, side, side[..count - 1], side[count - 1], weight)
  }
}

proof fn next_node_has(edges: [Edge], side: [Int], earlier: [Int], node: Int, weight: F64) {
  require side.has(node), not earlier.has(node), every other in earlier { side.has(other) }

  claim weights_outside(neighbors_of(edges, node), side).count_of(weight)
    == crossing_count(edges, side, earlier + [node], weight)
      - crossing_count(edges, side, earlier, weight)

  if edges.last() is some(last) {
    spec rest = edges[..edges.size - 1]
    next_node_has(rest, side, earlier, node, weight)
    prove identical(
      weights_outside(neighbors_of(edges, node), side),
      weights_outside(neighbors_of(rest, node), side)
        + weights_outside(seen_from(last, node), side),
    )
    prove weights_outside(seen_from(last, node), side).count_of(weight)
        == if identical(last.weight, weight)
            and last.crosses(side)
            and (last.a == node or last.b == node) {
              1
            } else {
              0
            } by {
      cases last.a == node
      cases last.b == node
    }
  }
}
