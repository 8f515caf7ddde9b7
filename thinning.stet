// Keeps a random, reweighted fraction of a graph's edges, so that cut sizes stay close to the
// original.
//
//     var rng = random.new(seed)
//     thinned = thinning.thin(thinning.Graph.new(node_count, edges), budget, edit rng)
//
// This file has the public calls and their claims. src/definitions.stet defines the claims' terms.

pub module

must not panic

part src/definitions, src/draw_lemmas

import random { Rng }
import ./src/chances { allot, certain, chance_of, ticket_bits }
import ./src/clusters { Clusters }
import ./src/cuts
import ./src/forests {
  flagged_edges_span, heaviest_first, lists_every_edge, lone_nodes_are_components,
}
import ./src/graphs
import ./src/groups { Groups }
import ./src/halving
import ./src/lines { Lines, Lineup, cannot_change, in_graph_order }
import ./src/lottery
import ./src/pins as pinning { Backbone, checked_pins }
import ./src/survey { Survey }

pub type Edge = graphs.Edge
pub type Graph = graphs.Graph
pub type InvalidGraph = graphs.InvalidGraph
pub type NoSuchEdge = pinning.NoSuchEdge
pub type CutKind = cuts.CutKind
pub type TrialCut = cuts.TrialCut

pub data Thinned {
  edges: List<Edge>,           // The smaller graph, in the original order, with its new weights.
  sources: List<Size>,         // The index that each of those edges has in the original.
  chances: List<F64>,          // The chance that each of the original's edges had of being kept.
  trial_cuts: List<TrialCut>,  // Each node, the clusters that were found, and some random halves.
}

// The size of the largest error on any trial cut, as a fraction. Other cuts may be further off.
pub fn Thinned.worst_error(self) -> F64 {
  claim every cut in @trial_cuts { not cut.error.abs() > result }
  claim if @trial_cuts.is_empty() {
    result == 0.0
  } else {
    any cut in @trial_cuts { identical(result, cut.error.abs()) }
  }

  @trial_cuts.map(cut => cut.error.abs()).max() else 0.0
}

// A smaller budget would have to split the graph, or give some edge no chance at all.
pub data BudgetTooSmall { needed: Size }

BudgetTooSmall is Shown {
  fn text(self) -> Text {
    "this graph needs a budget of at least {@needed.with_noun("edge", "edges")}"
  }
}

// Keeps `budget` of the graph's edges, or all of them if there are fewer. A budget of one edge for
// each node is always enough.
pub fn thin(graph: Graph, budget: Int, edit rng: Rng) -> Thinned fails BudgetTooSmall {
  claim never panics
  claim terminates
  claim succeeds == (budget >= least_budget_for(graph))
  claim if fails BudgetTooSmall { needed } { needed == least_budget_for(graph) }
  claim if budget >= min(graph.node_count, graph.edges.size) { succeeds }
  claim if succeeds { result.edges.size == min(budget, graph.edges.size) }
  claim if succeeds { gives_every_edge_a_chance(graph, result) }
  claim if succeeds { has_only_scaled_originals(graph, result) }
  claim if succeeds { has_same_components(graph, result) }
  claim if succeeds { keeps_bridges(graph, result) }
  claim if succeeds { has_chances_of(Odds(unpinned(graph), budget), result) }
  claim if succeeds {
    is_a_fair_draw(Odds(unpinned(graph), budget), old rng, result)
  }

  claim if succeeds { reports_real_errors(graph, result) }
  claim if fails { identical(rng, old rng) }

  unpinned(graph).thin(budget, edit rng)
}

// Like `thin`, and with the same chances, but chooses the edges together so that each node keeps
// very nearly its own weight. `promised_errors` says how nearly.
pub fn thin_steadily(graph: Graph, budget: Int, edit rng: Rng) -> Thinned fails BudgetTooSmall {
  claim never panics
  claim terminates
  claim succeeds == (budget >= least_budget_for(graph))
  claim if fails BudgetTooSmall { needed } { needed == least_budget_for(graph) }
  claim if budget >= min(graph.node_count, graph.edges.size) { succeeds }
  claim if succeeds { result.edges.size == min(budget, graph.edges.size) }
  claim if succeeds { gives_every_edge_a_chance(graph, result) }
  claim if succeeds { has_only_scaled_originals(graph, result) }
  claim if succeeds { has_same_components(graph, result) }
  claim if succeeds { keeps_bridges(graph, result) }
  claim if succeeds { has_chances_of(Odds(unpinned(graph), budget), result) }
  claim if succeeds {
    is_a_fair_steady_draw(Odds(unpinned(graph), budget).line_up(graph), old rng, result)
  }

  claim if succeeds { reports_real_errors(graph, result) }
  claim if fails { identical(rng, old rng) }

  unpinned(graph).thin_steadily(budget, edit rng)
}

// For each node, the most that `thin_steadily` can put its weight off with this budget, either way
// and whatever the random numbers. 0.1 means 10%. A node's weight is that of the cut around it.
pub fn promised_errors(graph: Graph, budget: Int) -> List<F64> fails BudgetTooSmall {
  claim never panics
  claim terminates
  claim succeeds == (budget >= least_budget_for(graph))
  claim if fails BudgetTooSmall { needed } { needed == least_budget_for(graph) }
  claim if succeeds { result.size == graph.node_count }
  claim if succeeds {
    every node, promise in result {
      if cannot_change(node, graph, Odds(unpinned(graph), budget).tickets) { promise == 0.0 }
    }
  }

  unpinned(graph).promised_errors(budget)
}

// The tolerance was negative, or not a number.
pub data InvalidTolerance {}

InvalidTolerance is Shown {
  fn text(self) -> Text { "a tolerance has to be a number that's 0 or more" }
}

// Returns a budget at which no node's promised error is over `tolerance`, where 0.1 means 10%. With
// one edge fewer, one of them would be, or the budget would be refused.
pub fn budget_for(graph: Graph, tolerance: F64) -> Size fails InvalidTolerance {
  claim never panics
  claim terminates
  claim fails == (tolerance < 0.0 or tolerance.is_nan())
  claim if succeeds { least_budget_for(graph) <= result <= graph.edges.size }
  claim if succeeds {
    not promised_errors(graph, result).any(promise => promise > tolerance)
  }

  claim if succeeds and result > least_budget_for(graph) {
    promised_errors(graph, result - 1).any(promise => promise > tolerance)
  }

  claim if tolerance == F64.infinity() { succeeds and result == least_budget_for(graph) }

  unpinned(graph).budget_for(tolerance)
}

// A graph with some edges that are always kept, at their original weights. Each takes one place in
// the budget. Its methods do what the functions with the same names do for a graph with no pins. A
// budget of one edge for each node and one for each pin is always enough.
pub type PinnedGraph { pub readonly graph: read Graph, pub readonly pins: List<Size> }
  claim @graph.has_edges_at(@pins)

// Pins the edges with these indexes in `graph.edges`. Their order doesn't matter, nor do repeats.
pub fn PinnedGraph.new(graph: Graph, indexes: [Int]) -> PinnedGraph fails NoSuchEdge {
  claim never panics
  claim terminates
  claim succeeds == every index in indexes { 0 <= index < graph.edges.size }
  claim if fails NoSuchEdge { index } {
    index == indexes.first_where(other => other < 0 or other >= graph.edges.size)
  }

  claim if succeeds { identical(result.graph, graph) }
  claim if succeeds {
    every index: Size { result.pins.has(index) == indexes.has(index) }
  }

  PinnedGraph { graph, pins: checked_pins(graph, indexes) }
}

fn unpinned(graph: Graph) -> PinnedGraph {
  claim result.least_budget() == least_budget_for(graph)

  proof lone_nodes_are_components(graph.with_only([]))
  PinnedGraph { graph, pins: [] }
}

pub fn PinnedGraph.thin(self, budget: Int, edit rng: Rng) -> Thinned fails BudgetTooSmall {
  claim never panics
  claim terminates
  claim succeeds == (budget >= @least_budget())
  claim if fails BudgetTooSmall { needed } { needed == @least_budget() }
  claim if budget >= min(@graph.node_count + @pins.size, @graph.edges.size) { succeeds }
  claim if succeeds { result.edges.size == min(budget, @graph.edges.size) }
  claim if succeeds { gives_every_edge_a_chance(@graph, result) }
  claim if succeeds { has_only_scaled_originals(@graph, result) }
  claim if succeeds { has_same_components(@graph, result) }
  claim if succeeds { keeps_bridges(@graph, result) }
  claim if succeeds { keeps_pins(self, result) }
  claim if succeeds { has_chances_of(Odds(self, budget), result) }
  claim if succeeds { is_a_fair_draw(Odds(self, budget), old rng, result) }

  claim if succeeds { reports_real_errors(@graph, result) }
  claim if fails { identical(rng, old rng) }

  odds = Odds(self, budget)
  var drawn = copy odds.tickets
  lottery.draw(edit drawn, certain, odds.groups.numbers, edit rng)
  spec drawn_odds = odds
  thinned = keep(@graph, odds, winners(drawn, certain), edit rng)
  proof draw_was_fair(drawn_odds, old rng, thinned)
  proof pins_were_kept(self, thinned)
  thinned
}

pub fn PinnedGraph.thin_steadily(self, budget: Int, edit rng: Rng) -> Thinned fails BudgetTooSmall {
  claim never panics
  claim terminates
  claim succeeds == (budget >= @least_budget())
  claim if fails BudgetTooSmall { needed } { needed == @least_budget() }
  claim if budget >= min(@graph.node_count + @pins.size, @graph.edges.size) { succeeds }
  claim if succeeds { result.edges.size == min(budget, @graph.edges.size) }
  claim if succeeds { gives_every_edge_a_chance(@graph, result) }
  claim if succeeds { has_only_scaled_originals(@graph, result) }
  claim if succeeds { has_same_components(@graph, result) }
  claim if succeeds { keeps_bridges(@graph, result) }
  claim if succeeds { keeps_pins(self, result) }
  claim if succeeds { has_chances_of(Odds(self, budget), result) }
  claim if succeeds {
    is_a_fair_steady_draw(Odds(self, budget).line_up(@graph), old rng, result)
  }

  claim if succeeds { reports_real_errors(@graph, result) }
  claim if fails { identical(rng, old rng) }

  odds = Odds(self, budget)
  lineup = odds.line_up(@graph)
  var drawn = copy lineup.tickets
  halving.draw(edit drawn, ticket_bits, lineup.seating, edit rng)
  prove every place, count in lineup.tickets {
    halving.average_prize(lineup.tickets, 32, lineup.seating, place) == count
  } by {
    halving.draw_is_fair(lineup.tickets, 32, lineup.seating, place)
  }

  sources = winners(in_graph_order(drawn, lineup.order), 1)
  prove every place, index in lineup.order {
    sources.has(index) == (drawn[place] == 1)
      and (odds.tickets[index] != certain or drawn[place] == 1)
  }

  thinned = keep(@graph, odds, sources, edit rng)
  proof pins_were_kept(self, thinned)
  thinned
}

pub fn PinnedGraph.promised_errors(self, budget: Int) -> List<F64> fails BudgetTooSmall {
  claim never panics
  claim terminates
  claim succeeds == (budget >= @least_budget())
  claim if fails BudgetTooSmall { needed } { needed == @least_budget() }
  claim if succeeds { result.size == @graph.node_count }
  claim if succeeds {
    every node, promise in result {
      if cannot_change(node, @graph, Odds(self, budget).tickets) { promise == 0.0 }
    }
  }

  claim if succeeds {
    every node, promise in result {
      if every index, edge in @graph.edges {
        @pins.has(index) or (edge.a != node and edge.b != node)
      } {
        promise == 0.0
      }
    }
  }

  odds = Odds(self, budget)
  Lines(@graph, odds.clusters, odds.groups).promises(@graph, odds.tickets)
}

pub fn PinnedGraph.budget_for(self, tolerance: F64) -> Size fails InvalidTolerance {
  claim never panics
  claim terminates
  claim fails == (tolerance < 0.0 or tolerance.is_nan())
  claim if succeeds { @least_budget() <= result <= @graph.edges.size }
  claim if succeeds {
    not @promised_errors(result).any(promise => promise > tolerance)
  }

  claim if succeeds and result > @least_budget() {
    @promised_errors(result - 1).any(promise => promise > tolerance)
  }

  claim if tolerance == F64.infinity() { succeeds and result == @least_budget() }

  if not tolerance >= 0.0 { fail InvalidTolerance {} }

  order = heaviest_first(@graph)
  backbone = Backbone(@graph, order, @pins)
  survey = Survey(@graph, order)
  lines = survey.lines(@graph)

  // The promises needn't fall with each edge that's added. This only relies on its two ends.
  var too_few = backbone.least_budget() - 1, enough = @graph.edges.size
  while too_few + 1 < enough {
    invariant @least_budget() - 1 <= too_few < enough <= @graph.edges.size
    invariant enough == @graph.edges.size
      or not lines.promises(@graph, allot(survey.shares, backbone.required_at(enough), enough))
        .any(promise => promise > tolerance)
    invariant too_few < @least_budget()
      or lines.promises(@graph, allot(survey.shares, backbone.required_at(too_few), too_few))
        .any(promise => promise > tolerance)

    budget = (too_few + enough) / 2
    promises = lines.promises(@graph, allot(survey.shares, backbone.required_at(budget), budget))
    if promises.any(promise => promise > tolerance) { too_few = budget } else { enough = budget }
  }

  enough
}

// Makes the smaller graph from the edges that won a draw, and tries cuts on it.
fn keep(graph: Graph, take odds: Odds, take sources: List<Size>, edit rng: Rng) -> Thinned {
  proved require odds.are_for(graph), sources.size <= graph.edges.size
  proved require every index in sources { index < graph.edges.size }
  proved require every at in 1..sources.size { sources[at - 1] < sources[at] }
  proved require every index, count in odds.tickets {
    if count == certain { sources.has(index) }
  }

  claim never panics
  claim terminates
  claim result.sources == old sources and has_chances_of(old odds, result)
  claim gives_every_edge_a_chance(graph, result) and has_only_scaled_originals(graph, result)
  claim has_same_components(graph, result) and keeps_bridges(graph, result)
  claim reports_real_errors(graph, result)

  // Taking the odds apart lets their lists be freed before the cuts, which need the most memory.
  Odds { tickets, clusters, .. } = take odds
  chances = tickets.map(count => chance_of(count))
  edges = sources.map(index => scaled_up(graph.edges[index], chances[index]))
  trial_cuts = cuts.try_cuts(graph, edges, clusters.smaller_sides(), edit rng)
  thinned = Thinned { edges, sources, chances, trial_cuts }
  proof spanning_is_enough(graph, (old odds).is_required, thinned)
  thinned
}

// All that's decided before the first random number is taken. The lists have an item for each edge.
type Odds { is_required: List<Bool>, tickets: List<Int>, groups: Groups, clusters: Clusters }

spec fn Odds.are_for(self, graph: Graph) -> Bool {
  @is_required.size == graph.edges.size
    and @tickets.size == graph.edges.size
    and @groups.are_for(graph)
    and @clusters.node_count() == graph.node_count
    and (every index, count in @tickets {
      1 <= count <= certain and (count == certain or not @is_required[index])
    })
    and flagged_edges_span(graph, @is_required)
}

fn Odds.new(pinned: PinnedGraph, budget: Int) -> Odds fails BudgetTooSmall {
  claim never panics
  claim terminates
  claim succeeds == (budget >= pinned.least_budget())
  claim if fails BudgetTooSmall { needed } { needed == pinned.least_budget() }
  claim if budget >= min(pinned.graph.node_count + pinned.pins.size, pinned.graph.edges.size) {
    succeeds
  }

  claim if succeeds {
    result.are_for(pinned.graph)
      and result.tickets.sum() == min(budget, pinned.graph.edges.size) * certain
  }

  claim if succeeds {
    every index in pinned.pins { result.tickets[index] == certain }
  }

  PinnedGraph { graph, pins } = pinned
  order = heaviest_first(graph)
  backbone = Backbone(graph, order, pins)
  needed = backbone.least_budget()
  if budget < needed { fail BudgetTooSmall { needed } }

  Survey { shares, groups, clusters, .. } = Survey(graph, order)
  places = min(budget, graph.edges.size)
  is_required = backbone.required_at(places)
  tickets = allot(shares, is_required, places)
  Odds { is_required, tickets, groups, clusters }
}

fn Odds.line_up(self, graph: Graph) -> Lineup {
  proved require @are_for(graph)

  Lines(graph, @clusters, @groups).line_up(graph, @tickets)
}

// Returns the total weight of the edges that have just one end in `side`. To try a cut of your own,
// call this on the original's edges and on the thinned ones.
pub fn cut_weight(edges: [Edge], side: [Int]) -> F64 {
  claim identical(result, cuts.crossing_weights(edges, side).sum())

  nodes = Set.of(side)
  var total = 0.0
  for at, edge in edges {
    invariant identical(total, cuts.crossing_weights(edges[..at], side).sum())
      and not identical(total, -0.0)

    prove identical(
      cuts.crossing_weights(edges[..at + 1], side),
      cuts.crossing_weights(edges[..at], side)
        + if edge.crosses(side) { [edge.weight] } else { [] },
    )
    total += if nodes.has(edge.a) != nodes.has(edge.b) { edge.weight } else { 0.0 }
  }

  total
}

// Returns the indexes of the edges that a draw has left with the prize.
fn winners(take drawn: List<Int>, prize: Int) -> List<Size> {
  proved require prize > 0, every count in drawn { count == 0 or count == prize }

  claim result.size * prize == (old drawn).sum()
  claim every index in result { index < (old drawn).size }
  claim every at in 1..result.size { result[at - 1] < result[at] }
  claim every index, count in old drawn { result.has(index) == (count == prize) }

  var indexes = List<Size>()
  for index, count in drawn {
    if count == prize { indexes.push(index) }
  }

  indexes
}

fn scaled_up(edge: Edge, chance: F64) -> Edge { Edge { ..edge, weight: edge.weight / chance } }
