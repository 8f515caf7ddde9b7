// Spanning forests, built from the heaviest edge down.

import graph { UnionFind }
import random
import ./graphs { Graph }

// Returns the indexes of the edges, heaviest first.
//
// Ties are scrambled, in the same way each time. In the order that edges are usually listed, each
// forest would be a star that uses up all of one node's edges, so that node would seem hard to
// reach.
pub fn heaviest_first(graph: Graph) -> List<Size> {
  var order = List<Size>.filled_by(graph.edges.size, index => index), rng = random.new(0)
  rng.shuffle(edit order)
  order.sort_by_int(index => descending(graph.edges[index].weight))
  order
}

// A sort key that puts larger numbers first. It's for numbers that aren't negative, whose bits are
// in the same order as their values.
pub fn descending(number: F64) -> Int { -Int(number.abs().bits()) }

// Returns a flag for each edge, set if it's in the first spanning forest. An edge joins that forest
// unless the ones before it in `order` already connect its ends.
pub fn first_forest(graph: Graph, order: [Size]) -> List<Bool> {
  var is_in_forest = List.filled(graph.edges.size, false), trees = UnionFind.new()
  for index in order {
    edge = graph.edges[index]
    if trees.union(edge.a, edge.b) { is_in_forest[index] = true }
  }

  is_in_forest
}
