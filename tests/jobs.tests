// The one way that the tests call the package, with or without pins.

import random { Rng }
import /src/samples { connects }
import /thinning { Graph, PinnedGraph, Thinned }

pub type Draw = ordinary | steady

// A graph to thin. A job with no pins calls the package's plain functions. One with a list of them,
// even an empty list, calls the methods of a PinnedGraph.
pub data Job { graph: Graph, pins: List<Int>? }

pub fn Job.new(take graph: Graph, take pins: List<Int>? = none) -> Job { Job { graph, pins } }

// The graph without pins, and then with any of its edges pinned, in any order and perhaps twice.
pub fn without_and_with_pins(graph: Graph, picks: [u8]) -> List<Job> {
  [Job(graph), Job(graph, pins_among(graph, picks))]
}

pub fn pins_among(graph: Graph, picks: [u8]) -> List<Int> {
  if graph.edges.is_empty() { [] } else { picks.map(pick => Int(pick) % graph.edges.size) }
}

pub fn Job.run(self, draw: Draw, budget: Int, edit rng: Rng) -> Thinned {
  match (draw, @pins) {
    (:ordinary, none) => thinning.thin(@graph, budget, edit rng)
    (:steady, none) => thinning.thin_steadily(@graph, budget, edit rng)
    (:ordinary, some(pins)) => PinnedGraph(@graph, pins).thin(budget, edit rng)
    (:steady, some(pins)) => PinnedGraph(@graph, pins).thin_steadily(budget, edit rng)
  }
}

pub fn Job.thin(self, draw: Draw, budget: Int, seed: u64 = 1) -> Thinned {
  var rng = random.new(seed)
  @run(draw, budget, edit rng)
}

pub fn Job.promised_errors(self, budget: Int) -> List<F64> {
  pins = @pins else return thinning.promised_errors(@graph, budget)
  PinnedGraph(@graph, pins).promised_errors(budget)
}

// Works this out without the package, by adding to the pins each edge that connects something new.
pub fn Job.least_budget(self) -> Int {
  var kept = Set.of(@pins else []).keys().map(pin => @graph.edges[pin])
  for edge in @graph.edges {
    if not connects(@graph.node_count, kept, edge) { kept.push(edge) }
  }

  if kept.size == @graph.edges.size { kept.size } else { kept.size + 1 }
}

pub fn Job.expect_pins_kept(self, thinned: Thinned) {
  for pin in @pins else [] {
    expect thinned.chances[pin] == 1.0
    expect thinned.sources.find(pin) is some(at) and thinned.edges[at] == @graph.edges[pin]
  }
}
