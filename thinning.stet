// Keeps a random, reweighted fraction of a graph's edges, so that cut sizes stay close to the
// original.
//
//     var rng = random.new(seed)
//     thinned = thinning.thin(thinning.Graph.new(node_count, edges), budget, edit rng)
//
// This file has the public calls and their claims. src/definitions.stet defines the claims' terms.

pub module

must not panic

part src/definitions, src/odds, src/forecast, src/draws, src/draw_lemmas

import random { Rng }
import ./src/cuts
import ./src/forests { lone_nodes_are_components }
import ./src/graphs
import ./src/lines { cannot_change }
import ./src/pins as pinning { checked_pins }

pub type Edge = graphs.Edge
pub type Graph = graphs.Graph
pub type InvalidGraph = graphs.InvalidGraph
pub type NoSuchEdge = pinning.NoSuchEdge
pub type CutKind = cuts.CutKind
pub type TrialCut = cuts.TrialCut

pub data Thinned {
  edges: List<Edge>,           // The smaller graph, in the original order, with its new weights.
  sources: List<Size>,         // The index that each of those edges has in the original.
  chances: List<F64>,          // The chance that each of the original's edges had of being kept.
  trial_cuts: List<TrialCut>,  // Each node, the clusters that were found, and some random halves.
}

// The size of the largest error on any trial cut, as a fraction. Other cuts may be further off.
pub fn Thinned.worst_error(self) -> F64 {
  claim every cut in @trial_cuts { not cut.error.abs() > result }
  claim if @trial_cuts.is_empty() {
    result == 0.0
  } else {
    any cut in @trial_cuts { identical(result, cut.error.abs()) }
  }

  @trial_cuts.map(cut => cut.error.abs()).max() else 0.0
}

// A smaller budget would have to split the graph, or give some edge no chance at all.
pub data BudgetTooSmall { needed: Size }

BudgetTooSmall is Shown {
  fn text(self) -> Text {
    "this graph needs a budget of at least {@needed.with_noun("edge", "edges")}"
  }
}

// Keeps `budget` of the graph's edges, or all of them if there are fewer. A budget of one edge for
// each node is always enough.
pub fn thin(graph: Graph, budget: Int, edit rng: Rng) -> Thinned fails BudgetTooSmall {
  claim never panics
  claim terminates
  claim succeeds == (budget >= least_budget_for(graph))
  claim if fails BudgetTooSmall { needed } { needed == least_budget_for(graph) }
  claim if budget >= min(graph.node_count, graph.edges.size) { succeeds }
  claim if succeeds { result.edges.size == min(budget, graph.edges.size) }
  claim if succeeds { gives_every_edge_a_chance(graph, result) }
  claim if succeeds { has_only_scaled_originals(graph, result) }
  claim if succeeds { has_same_components(graph, result) }
  claim if succeeds { keeps_bridges(graph, result) }
  claim if succeeds { has_chances_of(Odds(unpinned(graph), budget), result) }
  claim if succeeds {
    is_a_fair_draw(Odds(unpinned(graph), budget), old rng, result)
  }

  claim if succeeds { reports_real_errors(graph, result) }
  claim if fails { identical(rng, old rng) }

  unpinned(graph).thin(budget, edit rng)
}

// Like `thin`, and with the same chances, but chooses the edges together so that each node keeps
// very nearly its own weight. `promised_errors` says how nearly.
pub fn thin_steadily(graph: Graph, budget: Int, edit rng: Rng) -> Thinned fails BudgetTooSmall {
  claim never panics
  claim terminates
  claim succeeds == (budget >= least_budget_for(graph))
  claim if fails BudgetTooSmall { needed } { needed == least_budget_for(graph) }
  claim if budget >= min(graph.node_count, graph.edges.size) { succeeds }
  claim if succeeds { result.edges.size == min(budget, graph.edges.size) }
  claim if succeeds { gives_every_edge_a_chance(graph, result) }
  claim if succeeds { has_only_scaled_originals(graph, result) }
  claim if succeeds { has_same_components(graph, result) }
  claim if succeeds { keeps_bridges(graph, result) }
  claim if succeeds { has_chances_of(Odds(unpinned(graph), budget), result) }
  claim if succeeds {
    is_a_fair_steady_draw(Odds(unpinned(graph), budget).line_up(graph), old rng, result)
  }

  claim if succeeds { reports_real_errors(graph, result) }
  claim if fails { identical(rng, old rng) }

  unpinned(graph).thin_steadily(budget, edit rng)
}

// For each node, the most that `thin_steadily` can put its weight off with this budget, either way
// and whatever the random numbers. 0.1 means 10%. A node's weight is that of the cut around it.
pub fn promised_errors(graph: Graph, budget: Int) -> List<F64> fails BudgetTooSmall {
  claim never panics
  claim terminates
  claim succeeds == (budget >= least_budget_for(graph))
  claim if fails BudgetTooSmall { needed } { needed == least_budget_for(graph) }
  claim if succeeds { result.size == graph.node_count }
  claim if succeeds {
    every node, promise in result {
      if cannot_change(node, graph, Odds(unpinned(graph), budget).tickets) { promise == 0.0 }
    }
  }

  unpinned(graph).promised_errors(budget)
}

// The tolerance was negative, or not a number.
pub data InvalidTolerance {}

InvalidTolerance is Shown {
  fn text(self) -> Text { "a tolerance has to be a number that's 0 or more" }
}

// Returns a budget at which no node's promised error is over `tolerance`, where 0.1 means 10%. With
// one edge fewer, one of them would be, or the budget would be refused.
pub fn budget_for(graph: Graph, tolerance: F64) -> Size fails InvalidTolerance {
  claim never panics
  claim terminates
  claim fails == (tolerance < 0.0 or tolerance.is_nan())
  claim if succeeds { least_budget_for(graph) <= result <= graph.edges.size }
  claim if succeeds {
    not promised_errors(graph, result).any(promise => promise > tolerance)
  }

  claim if succeeds and result > least_budget_for(graph) {
    promised_errors(graph, result - 1).any(promise => promise > tolerance)
  }

  claim if tolerance == F64.infinity() { succeeds and result == least_budget_for(graph) }

  unpinned(graph).budget_for(tolerance)
}

// A graph with some edges that are always kept, at their original weights. Each takes one place in
// the budget. Its methods do what the functions with the same names do for a graph with no pins. A
// budget of one edge for each node and one for each pin is always enough.
pub type PinnedGraph { pub readonly graph: read Graph, pub readonly pins: List<Size> }
  claim @graph.has_edges_at(@pins)

// Pins the edges with these indexes in `graph.edges`. Their order doesn't matter, nor do repeats.
pub fn PinnedGraph.new(graph: Graph, indexes: [Int]) -> PinnedGraph fails NoSuchEdge {
  claim never panics
  claim terminates
  claim succeeds == every index in indexes { 0 <= index < graph.edges.size }
  claim if fails NoSuchEdge { index } {
    index == indexes.first_where(other => other < 0 or other >= graph.edges.size)
  }

  claim if succeeds { identical(result.graph, graph) }
  claim if succeeds {
    every index: Size { result.pins.has(index) == indexes.has(index) }
  }

  PinnedGraph { graph, pins: checked_pins(graph, indexes) }
}

fn unpinned(graph: Graph) -> PinnedGraph {
  claim result.least_budget() == least_budget_for(graph)

  proof lone_nodes_are_components(graph.with_only([]))
  PinnedGraph { graph, pins: [] }
}

pub fn PinnedGraph.thin(self, budget: Int, edit rng: Rng) -> Thinned fails BudgetTooSmall {
  claim never panics
  claim terminates
  claim succeeds == (budget >= @least_budget())
  claim if fails BudgetTooSmall { needed } { needed == @least_budget() }
  claim if budget >= min(@graph.node_count + @pins.size, @graph.edges.size) { succeeds }
  claim if succeeds { result.edges.size == min(budget, @graph.edges.size) }
  claim if succeeds { gives_every_edge_a_chance(@graph, result) }
  claim if succeeds { has_only_scaled_originals(@graph, result) }
  claim if succeeds { has_same_components(@graph, result) }
  claim if succeeds { keeps_bridges(@graph, result) }
  claim if succeeds { keeps_pins(self, result) }
  claim if succeeds { has_chances_of(Odds(self, budget), result) }
  claim if succeeds { is_a_fair_draw(Odds(self, budget), old rng, result) }

  claim if succeeds { reports_real_errors(@graph, result) }
  claim if fails { identical(rng, old rng) }

  draw_ordinarily(self, Odds(self, budget), edit rng)
}

pub fn PinnedGraph.thin_steadily(self, budget: Int, edit rng: Rng) -> Thinned fails BudgetTooSmall {
  claim never panics
  claim terminates
  claim succeeds == (budget >= @least_budget())
  claim if fails BudgetTooSmall { needed } { needed == @least_budget() }
  claim if budget >= min(@graph.node_count + @pins.size, @graph.edges.size) { succeeds }
  claim if succeeds { result.edges.size == min(budget, @graph.edges.size) }
  claim if succeeds { gives_every_edge_a_chance(@graph, result) }
  claim if succeeds { has_only_scaled_originals(@graph, result) }
  claim if succeeds { has_same_components(@graph, result) }
  claim if succeeds { keeps_bridges(@graph, result) }
  claim if succeeds { keeps_pins(self, result) }
  claim if succeeds { has_chances_of(Odds(self, budget), result) }
  claim if succeeds {
    is_a_fair_steady_draw(Odds(self, budget).line_up(@graph), old rng, result)
  }

  claim if succeeds { reports_real_errors(@graph, result) }
  claim if fails { identical(rng, old rng) }

  draw_steadily(self, Odds(self, budget), edit rng)
}

pub fn PinnedGraph.promised_errors(self, budget: Int) -> List<F64> fails BudgetTooSmall {
  claim never panics
  claim terminates
  claim succeeds == (budget >= @least_budget())
  claim if fails BudgetTooSmall { needed } { needed == @least_budget() }
  claim if succeeds { result.size == @graph.node_count }
  claim if succeeds {
    every node, promise in result {
      if cannot_change(node, @graph, Odds(self, budget).tickets) { promise == 0.0 }
    }
  }

  claim if succeeds {
    every node, promise in result {
      if every index, edge in @graph.edges {
        @pins.has(index) or (edge.a != node and edge.b != node)
      } {
        promise == 0.0
      }
    }
  }

  Forecast(self, budget).promises_at(budget)
}

pub fn PinnedGraph.budget_for(self, tolerance: F64) -> Size fails InvalidTolerance {
  claim never panics
  claim terminates
  claim fails == (tolerance < 0.0 or tolerance.is_nan())
  claim if succeeds { @least_budget() <= result <= @graph.edges.size }
  claim if succeeds {
    not @promised_errors(result).any(promise => promise > tolerance)
  }

  claim if succeeds and result > @least_budget() {
    @promised_errors(result - 1).any(promise => promise > tolerance)
  }

  claim if tolerance == F64.infinity() { succeeds and result == @least_budget() }

  if not tolerance >= 0.0 { fail InvalidTolerance {} }

  // A budget that holds every edge is never refused.
  forecast = Forecast(self, @graph.edges.size) catch _ { never }
  forecast.budget_for(tolerance)
}

// Returns the total weight of the edges that have just one end in `side`. To try a cut of your own,
// call this on the original's edges and on the thinned ones.
pub fn cut_weight(edges: [Edge], side: [Int]) -> F64 {
  claim identical(result, cuts.crossing_weights(edges, side).sum())

  cuts.weigh_cut(edges, side)
}
