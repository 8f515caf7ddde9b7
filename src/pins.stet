// The edges that the caller pins, and how they share a budget with the first forest.

import ./chances { least_budget }
import ./forests { essential_edges, lists_every_edge }
import ./graphs { Graph }

// The first number in the caller's list that isn't the index of an edge.
pub data NoSuchEdge { index: Int }

NoSuchEdge is Shown {
  fn text(self) -> Text { "the graph has no edge {@index} to pin" }
}

// Returns the caller's pins in order, and once each, so that nothing depends on how they're listed.
pub fn checked_pins(graph: Graph, indexes: [Int]) -> List<Size> fails NoSuchEdge {
  claim never panics
  claim terminates
  claim succeeds == every index in indexes { 0 <= index < graph.edges.size }
  claim if fails NoSuchEdge { index } {
    index == indexes.first_where(other => other < 0 or other >= graph.edges.size)
  }

  claim if succeeds { graph.has_edges_at(result) }
  claim if succeeds {
    every index: Size { result.has(index) == indexes.has(index) }
  }

  var pins = List<Size>()
  for index in indexes {
    if not 0 <= index < graph.edges.size { fail NoSuchEdge { index } }
    pins.push(index)
  }

  pins.sort()
  pins.dedup()
  proof pigeonhole_in_range(pins, index => index, 0, graph.edges.size)
  pins
}

// The edges that are made certain, whatever their shares.
pub type Backbone {
  // Set for the pins, and the fewest edges that span the graph with them.
  pub readonly is_essential: List<Bool>,
  spares: List<Size>,  // The rest of the first forest, heaviest first.
}
  claim every index in @spares { index < @is_essential.size }

pub fn Backbone.new(graph: Graph, order: [Size], pins: [Size]) -> Backbone {
  proved require lists_every_edge(order, graph), graph.has_edges_at(pins)

  claim never panics
  claim terminates
  claim identical(result.is_essential, essential_edges(graph, order, pins))

  is_essential = essential_edges(graph, order, pins)
  if pins.is_empty() { return Backbone { is_essential, spares: [] } }

  is_first = essential_edges(graph, order, pins: [])
  spares = order.filter(index => is_first[index] and not is_essential[index])
  Backbone { is_essential, spares }
}

pub fn Backbone.least_budget(self) -> Size { least_budget(@is_essential) }

// Returns a flag for each edge, set if it's essential, or is a spare that the budget has room for.
//
// The components don't need the spares, but a pin may weigh nothing, so they come back from the
// first place above the least budget. They only get every other place, or the one place that was
// left would have to stand for all of the other edges.
pub fn Backbone.required_at(self, budget: Size) -> List<Bool> {
  proved require @least_budget() <= budget <= @is_essential.size

  claim never panics
  claim terminates
  claim result.size == @is_essential.size and least_budget(result) <= budget
  claim every index, flag in @is_essential {
    if flag { result[index] }
  }

  // The other edges are left at least half of the places above the least budget, rounded down.
  claim budget - least_budget(result) >= (budget - @least_budget()) / 2

  var is_required = copy @is_essential
  room = (budget - @least_budget()).ceil_div(2)
  for index in @spares.first_items(room) { is_required[index] = true }
  is_required
}
