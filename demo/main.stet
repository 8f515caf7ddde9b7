// Thins the traffic between the districts of three towns, and compares that with dropping edges
// evenly. There's traffic between each two districts of a town, but hardly any between towns.

import random { Rng }
import thinning { Edge, Graph, cut_weight, thin }

const town_size = 100
const town_count = 3
const road_count = 5
const budget = 3000

fn traffic(edit rng: Rng) -> Graph {
  // A few roads join the first town to the second, and one ferry joins the second to the third.
  var edges = List.filled_by(road_count, district => Edge {
    a: district,
    b: town_size + district,
    weight: 2.0,
  })

  edges.push(Edge { a: town_size, b: 2 * town_size, weight: 1.0 })
  for town in 0..town_count {
    end = (town + 1) * town_size
    for a in town * town_size..end {
      for b in a + 1..end { edges.push(Edge { a, b, weight: 1.0 + 2.0 * rng.float() }) }
    }
  }

  Graph.new(town_count * town_size, edges)
}

fn drop_evenly(edges: [Edge], edit rng: Rng) -> List<Edge> {
  scale = F64(edges.size) / F64(budget)
  rng.sample(edges, budget).map(edge => Edge { ..edge, weight: edge.weight * scale })
}

fn percent(fraction: F64) -> Text { "{(100.0 * fraction).to_fixed(0)}%" }

fn column(edges: [Edge], side: [Int]) -> Text { cut_weight(edges, side).to_fixed(1).pad_start(10) }

fn main() {
  var rng = random.new(2027)
  graph = traffic(edit rng)
  thinned = thin(graph, budget, edit rng)

  ferry = percent(thinned.chances[road_count])
  street = percent(thinned.chances[road_count + 1])
  worst = percent(thinned.worst_error())
  Console.print("Kept {thinned.edges.size} of {graph.edges.size} edges.")
  Console.print("The ferry's chance was {ferry}, and the first street's was {street}.")
  Console.print("The worst error on {thinned.trial_cuts.size} trial cuts is {worst}.")

  even = drop_evenly(graph.edges, edit rng)
  Console.print("\nTraffic out of  original   thinned    evenly")
  for town in 0..town_count {
    side = List.filled_by(town_size, district => town * town_size + district)
    weights = column(graph.edges, side) + column(thinned.edges, side) + column(even, side)
    Console.print("town {town + 1}        {weights}")
  }
}
