// Places that are a little larger than the rest don't take the budget from the others.

import random
import /src/samples { clique }
import /thinning { Edge, Graph }
import ./jobs { Job, mean_error }
import ./traffic {
  Traffic, place_count, ten_larger_places, traffic_budget, traffic_by_pair, traffic_by_size,
}

// The most edges that any node can expect to keep.
fn most_expected_edges(graph: Graph, budget: Int) -> F64 {
  var totals = List.filled(graph.node_count, 0.0)
  for index, chance in Job(graph).chances(budget) {
    totals[graph.edges[index].a] += chance
    totals[graph.edges[index].b] += chance
  }

  totals.max() else 0.0
}

// The average place keeps 40 edges.
fn expect_even_thinning(graph: Graph, most_edges: F64) {
  expect most_expected_edges(graph, traffic_budget) <= most_edges
  expect mean_error(Job(graph).checked_draws(:ordinary, traffic_budget), :node) <= 0.095
}

test "traffic between places of similar sizes doesn't waste the budget on the largest" {
  expect_even_thinning(Traffic.similar_sizes.graph(), 80.0)
}

test "places of similar sizes are thinned evenly, whatever the unit" {
  tripled =
    Traffic.similar_sizes.graph().edges.map(edge => Edge { ..edge, weight: 3.0 * edge.weight })
  expect_even_thinning(Graph.new(place_count, tripled), 80.0)
  expect_even_thinning(traffic_by_size(place => 1000.0 + 2.5 * place), 80.0)
}

test "sizes that differ by a thousandth are thinned evenly, even on both sides of 1" {
  middle = each(0.0, 200.0)
  expect_even_thinning(traffic_by_size(place => 1.0 + (place - middle) / 400_000.0), 80.0)
}

// Ways for a weight to follow its nodes, given their ranks from 0 to 1.
type Trend = by_both | by_larger | by_smaller | by_one_hub

table rank_of_edge(trend: Trend, a: F64, b: F64) -> F64 {
  :by_both    | _ | _ => (a + b) / 2.0
  :by_larger  | _ | _ => max(a, b)
  :by_smaller | _ | _ => min(a, b)
  :by_one_hub | _ | _ => if max(a, b) == 1.0 { 1.0 } else { 0.0 }
}

test "edges within 1% of each other give no node twice its part, whatever their unit" (
  trend: Trend,
  seed: u64,
) {
  var rng = random.new(seed), ranks = List.filled_by(120, node => F64(node) / 119.0)
  rng.shuffle(edit ranks)
  spread = 0.01 * (1e-6).pow(rng.float())
  unit = (10.0).pow(-315.0 + 600.0 * rng.float())
  crowd = clique(0, 120).map(edge => {
    rank = rank_of_edge(trend, ranks[edge.a], ranks[edge.b])
    Edge { ..edge, weight: unit * (1.0 + spread * rank) }
  })

  // One heavier edge mustn't divide the others, even if only some of them are over half of it.
  middle = unit * (1.0 + spread * rng.float())
  for weight in [0.0, middle * (1.0 + 3.0 * rng.float()), middle * 1.5, middle * 2.0] {
    graph = Graph.new(120, crowd + [Edge { a: 0, b: 1, weight }])
    expect most_expected_edges(graph, 1200) <= 2.0 * 20.0
  }
}

test "ten places that are half as large again don't swallow the budget" {
  set_time_limit(120s)
  job = Job(ten_larger_places(1.5))
  expect_even_thinning(job.graph, 150.0)
  expect mean_error(job.checked_draws(:ordinary, 2000), :node) <= 0.23
  expect job.budget_for(0.1) <= 12_000
}

test "ten places that are 1.4 to 5 times as large don't swallow the budget" {
  set_time_limit(120s)
  (size, most_edges) = each((1.4, 150.0), (2.0, 150.0), (3.0, 250.0), (5.0, 250.0))
  expect_even_thinning(ten_larger_places(size), most_edges)
}

test "edges of the same weight get about the same chance, at a large place or between small ones" {
  set_time_limit(120s)
  edges = ten_larger_places(1.5).edges.map(edge => {
    is_pair = edge.a >= 10 and edge.a % 2 == 0 and edge.b == edge.a + 1
    if is_pair { Edge { ..edge, weight: 1.5 } } else { edge }
  })

  graph = Graph.new(place_count, edges)
  expect_even_thinning(graph, 150.0)

  var chances = List<F64>()
  for index, chance in Job(graph).chances(traffic_budget) {
    if edges[index].weight == 1.5 and chance < 1.0 { chances.push(chance) }
  }

  expect chances.max() is some(largest) and chances.all(chance => largest <= 2.0 * chance)
}

test "one unrelated edge doesn't let ten larger places swallow the budget" {
  set_time_limit(120s)
  graph = traffic_by_pair((a, _) => if a == 398 { 2.0 } else if a < 10 { 1.35 } else { 1.0 })
  expect_even_thinning(graph, 150.0)
  expect Job(graph).budget_for(0.1) <= 12_000
}
