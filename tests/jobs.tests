// The one way that the tests call the package, with or without pins.

import random { Rng }
import /src/samples { components }
import /thinning { BudgetTooSmall, CutKind, Edge, Graph, PinnedGraph, Thinned }

pub type Draw = ordinary | steady

// A graph to thin. A job with no pins calls the package's plain functions. One with a list of them,
// even an empty list, calls the methods of a PinnedGraph.
pub data Job { graph: Graph, pins: List<Int>? }

pub fn Job.new(take graph: Graph, take pins: List<Int>? = none) -> Job { Job { graph, pins } }

// The graph without pins, and then with any of its edges pinned, in any order and perhaps twice.
pub fn without_and_with_pins(graph: Graph, picks: [u8]) -> List<Job> {
  [Job(graph), Job(graph, pins_among(graph, picks))]
}

pub fn pins_among(graph: Graph, picks: [u8]) -> List<Int> {
  if graph.edges.is_empty() { [] } else { picks.map(pick => Int(pick) % graph.edges.size) }
}

pub fn Job.run(self, draw: Draw, budget: Int, edit rng: Rng) -> Thinned {
  match (draw, @pins) {
    (:ordinary, none) => thinning.thin(@graph, budget, edit rng)
    (:steady, none) => thinning.thin_steadily(@graph, budget, edit rng)
    (:ordinary, some(pins)) => PinnedGraph(@graph, pins).thin(budget, edit rng)
    (:steady, some(pins)) => PinnedGraph(@graph, pins).thin_steadily(budget, edit rng)
  }
}

pub fn Job.thin(self, draw: Draw, budget: Int, seed: u64 = 1) -> Thinned {
  var rng = random.new(seed)
  @run(draw, budget, edit rng)
}

pub fn Job.promised_errors(self, budget: Int) -> List<F64> {
  pins = @pins else return thinning.promised_errors(@graph, budget)
  PinnedGraph(@graph, pins).promised_errors(budget)
}

pub fn Job.largest_promise(self, budget: Int) -> F64 { @promised_errors(budget).max() else 0.0 }

pub fn Job.budget_for(self, tolerance: F64) -> Size {
  pins = @pins else return thinning.budget_for(@graph, tolerance)
  PinnedGraph(@graph, pins).budget_for(tolerance)
}

pub fn Job.chances(self, budget: Int) -> List<F64> { @thin(:ordinary, budget, seed: 0).chances }

// Works this out without the package, by counting the pieces that the pins alone would leave.
pub fn Job.least_budget(self) -> Int {
  pinned = Set.of(@pins else []).keys().map(pin => @graph.edges[pin])
  kept = pinned.size + @component_count(pinned) - @component_count(@graph.edges)
  if kept == @graph.edges.size { kept } else { kept + 1 }
}

fn Job.component_count(self, edges: [Edge]) -> Size {
  Set.of(components(@graph.node_count, edges)).size
}

// The results for seeds 1 to 20. Each is checked for its size, its chances and its pins, and a
// steady one for its promises too.
pub fn Job.checked_draws(self, draw: Draw, budget: Int) -> List<Thinned> {
  draws = List.filled_by(20, at => @thin(draw, budget, u64(at + 1)))
  chances = @chances(budget)
  for thinned in draws {
    expect thinned.edges.size == budget and thinned.chances == chances
    @expect_pins_kept(thinned)
  }

  if draw == :steady {
    promises = @promised_errors(budget)
    for thinned in draws { expect_promises_kept(thinned, promises) }
  }

  draws
}

// Checks that one edge fewer than `least` is refused, and returns the checked draws at `least`.
pub fn Job.draws_at_least_budget(self, draw: Draw, least: Int) -> List<Thinned> {
  expect @thin(draw, least - 1) fails BudgetTooSmall { needed } and needed == least
  @checked_draws(draw, least)
}

pub fn Job.expect_pins_kept(self, thinned: Thinned) {
  for pin in @pins else [] {
    expect thinned.chances[pin] == 1.0
    expect thinned.sources.find(pin) is some(at) and thinned.edges[at] == @graph.edges[pin]
  }
}

pub fn expect_promises_kept(thinned: Thinned, promises: [F64]) {
  for node, promise in promises { expect thinned.trial_cuts[node].error.abs() <= promise }
}

// The mean size of the errors on one kind of trial cut. The tests' titles call that typical.
pub fn mean_error(draws: [Thinned], kind: CutKind) -> F64 {
  errors = draws.flat_map(thinned => {
    thinned.trial_cuts.filter_map(cut => if cut.kind == kind { cut.error.abs() } else { none })
  })

  errors.sum() / F64(errors.size)
}

// Sorts some chances or weights, and rounds them to six places.
pub fn sorted_and_rounded(numbers: [F64]) -> List<F64> {
  numbers.map(number => number.round_to(6)).sorted_by(number => number)
}
