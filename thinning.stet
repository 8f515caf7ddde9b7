// Keeps a random, reweighted fraction of a graph's edges, so that cut sizes stay close to the
// original.
//
//     var rng = random.new(seed)
//     thinned = thinning.thin(thinning.Graph.new(node_count, edges), budget, edit rng)

pub module

import random { Rng }
import ./src/chances { allot, certain, smallest_budget }
import ./src/clusters { Clusters }
import ./src/cuts
import ./src/forests { first_forest, heaviest_first, peel }
import ./src/graphs
import ./src/lottery

pub type Edge = graphs.Edge
pub type Graph = graphs.Graph
pub type InvalidGraph = graphs.InvalidGraph
pub type CutKind = cuts.CutKind
pub type TrialCut = cuts.TrialCut

pub data Thinned {
  edges: List<Edge>,           // The smaller graph, in the original order, with its new weights.
  sources: List<Size>,         // The index that each of those edges has in the original.
  chances: List<F64>,          // The chance that each of the original's edges had of being kept.
  trial_cuts: List<TrialCut>,  // Each node, the clusters that were found, and some random halves.
}

// The size of the largest error on any trial cut, as a fraction. Other cuts may be further off.
pub fn Thinned.worst_error(self) -> F64 { @trial_cuts.map(cut => cut.error.abs()).max() else 0.0 }

// A smaller budget would have to split the graph, or give some edge no chance at all.
pub data BudgetTooSmall { needed: Size }

BudgetTooSmall is Shown {
  fn text(self) -> Text {
    "this graph needs a budget of at least {@needed.with_noun("edge", "edges")}"
  }
}

// Keeps `budget` of the graph's edges, or all of them if there are fewer. A budget of one edge for
// each node is always enough.
pub fn thin(graph: Graph, budget: Int, edit rng: Rng) -> Thinned fails BudgetTooSmall {
  order = heaviest_first(graph)
  is_required = first_forest(graph, order)
  needed = smallest_budget(is_required)
  if budget < needed { fail BudgetTooSmall { needed } }

  clusters = Clusters(graph, peel(graph, order))
  ratings = clusters.rate(graph)
  var tickets =
    allot(ratings.map(rating => rating.share), is_required, min(budget, graph.edges.size))
  chances = tickets.map(count => F64(count) / F64(certain))
  lottery.draw(
    edit tickets,
    certain,
    ratings.map(rating => rating.group),
    limit => rng.below(limit),
  )

  sources =
    List<Size>.filled_by(tickets.size, index => index).filter(index => tickets[index] == certain)
  edges = sources.map(index => scaled_up(graph.edges[index], chances[index]))
  trial_cuts = cuts.try_cuts(graph, edges, clusters.smaller_sides(), edit rng)
  Thinned { edges, sources, chances, trial_cuts }
}

// Returns the total weight of the edges that have just one end in `side`. To try a cut of your own,
// call this on the original's edges and on the thinned ones.
pub fn cut_weight(edges: [Edge], side: [Int]) -> F64 {
  nodes = Set.of(side)
  edges.sum(edge => if nodes.has(edge.a) != nodes.has(edge.b) { edge.weight } else { 0.0 })
}

fn scaled_up(edge: Edge, chance: F64) -> Edge { Edge { ..edge, weight: edge.weight / chance } }
