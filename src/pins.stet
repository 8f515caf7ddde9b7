// The edges that the caller wants in every result.

import ./forests { first_forest }
import ./graphs { Graph }

// The first number in the caller's list that isn't the index of an edge.
pub data NoSuchEdge { index: Int }

NoSuchEdge is Shown {
  fn text(self) -> Text { "the graph has no edge {@index} to pin" }
}

// Returns the caller's pins in order, and once each, so that nothing depends on how they're listed.
pub fn checked_pins(graph: Graph, indexes: [Int]) -> List<Size> fails NoSuchEdge {
  var pins = List<Size>()
  for index in indexes {
    if not 0 <= index < graph.edges.size { fail NoSuchEdge { index } }
    pins.push(index)
  }

  pins.sort()
  pins.dedup()
  pins
}

// Returns a flag for each edge, set if it's pinned or in the first forest.
pub fn required_edges(graph: Graph, order: [Size], pins: [Size]) -> List<Bool> {
  var is_required = first_forest(graph, order)
  for index in pins { is_required[index] = true }
  is_required
}
