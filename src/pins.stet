// The edges that the caller pins, and how they share a budget with the first forest.

import ./chances { smallest_budget }
import ./forests { first_forest }
import ./graphs { Graph }

// The first number in the caller's list that isn't the index of an edge.
pub data NoSuchEdge { index: Int }

NoSuchEdge is Shown {
  fn text(self) -> Text { "the graph has no edge {@index} to pin" }
}

// Returns the caller's pins in order, and once each, so that nothing depends on how they're listed.
pub fn checked_pins(graph: Graph, indexes: [Int]) -> List<Size> fails NoSuchEdge {
  var pins = List<Size>()
  for index in indexes {
    if not 0 <= index < graph.edges.size { fail NoSuchEdge { index } }
    pins.push(index)
  }

  pins.sort()
  pins.dedup()
  pins
}

// The edges that are made certain, whatever their shares.
pub type Backbone {
  // Set for the pins, and the fewest edges that span the graph with them.
  is_essential: List<Bool>,
  spares: List<Size>,  // The rest of the first forest, heaviest first.
}

pub fn Backbone.new(graph: Graph, order: [Size], pins: [Size]) -> Backbone {
  is_essential = first_forest(graph, order, pins)
  if pins.is_empty() { return Backbone { is_essential, spares: [] } }

  is_first = first_forest(graph, order)
  spares = order.filter(index => is_first[index] and not is_essential[index])
  Backbone { is_essential, spares }
}

pub fn Backbone.smallest_budget(self) -> Size { smallest_budget(@is_essential) }

// Returns a flag for each edge, set if it's essential, or is a spare that the budget has room for.
//
// The components don't need the spares. But a pin may weigh nothing, so it only takes the
// place of a real connection when it has to.
pub fn Backbone.required_at(self, budget: Size) -> List<Bool> {
  var is_required = copy @is_essential
  for index in @spares.first_items(budget - @smallest_budget()) { is_required[index] = true }
  is_required
}
