// Thin connections are protected. The edges that are the only way between two clusters are kept in
// the number that their chances add up to, rounded up or down.

import random
import /src/plain { plain_meetings }
import /src/samples { clique, exact_cut, lumpy_graph }
import /src/survey { survey_of }
import /thinning { BudgetTooSmall, Edge, Graph, Thinned, cut_weight }
import ./jobs { Draw, Job, expect_promises_kept }
import ./regions { Region, generated_region, towns_of_fifty }
import ./traffic { Traffic, place_count, traffic_budget }

// Returns how many of these roads were kept, and checks that against their chances.
fn expect_rounded_count(thinned: Thinned, roads: [Size]) -> Size {
  kept = roads.count(index => thinned.sources.has(index))
  expect (F64(kept) - roads.sum(index => thinned.chances[index])).abs() < 1.0
  kept
}

test "roads that are the only way between two towns are kept as their chances add up, rounded" (
  seed: u64,
  picks: List<u16>,
) {
  var rng = random.new(seed)
  region = generated_region(edit rng)
  graph = region.graph
  for job in [Job(graph), Job(graph, picks.map(pick => Int(pick) % graph.edges.size))] {
    budget = graph.node_count + Set.of(job.pins else []).size + rng.below(graph.edges.size / 2)
    for draw in Draw.all {
      thinned = job.thin(draw, budget, seed)
      for roads in region.lone_connections() { _ = expect_rounded_count(thinned, roads) }
      if draw == :steady { expect_promises_kept(thinned, job.promised_errors(budget)) }
    }
  }
}

test "two clusters keep as many edges between them as they can expect, rounded up or down" (
  seed: u64,
  extra: u8,
) {
  draw = each(Draw.all)
  graph = lumpy_graph(seed)
  thinned = Job(graph).thin(draw, 16 + Int(extra) % 40, seed)
  for meeting in plain_meetings(graph, survey_of(graph).strengths) {
    _ = expect_rounded_count(thinned, meeting.edges)
  }
}

test "the steady draw keeps 19 or 20 roads between two towns, where it can expect 19.98" {
  set_time_limit(120s)
  streets = clique(0, 200) + clique(200, 400)
  roads = List.filled_by(100, place => Edge { a: place, b: 200 + place, weight: 0.01 })
  for thinned in Job(Graph.new(place_count, streets + roads))
      .checked_draws(:steady, traffic_budget) {
    expect thinned.chances[streets.size..].sum().round_to(2) == 19.98
    expect thinned.sources.count(index => index >= streets.size) is 19..=20
  }
}

fn in_a_row(towns: [Int]) -> List<(Int, Int)> {
  List.filled_by(towns.size - 1, at => (towns[at], towns[at + 1]))
}

fn eight_towns() -> Region { towns_of_fifty(in_a_row([0, 1, 2, 3, 4, 5, 6, 7]), 30, 0.1) }

// Checks how many roads each two neighbors keep in both draws, and returns the results.
fn expect_roads_kept(
  region: Region,
  budget: Int,
  fewest: Int,
  most: Int,
  pins: List<Int>? = none,
) -> List<Thinned> {
  connections = region.lone_connections()
  expect connections.size == Set.of(region.town_of).size - 1

  draws = Draw.all.flat_map(draw => Job(region.graph, pins).checked_draws(draw, budget))
  for thinned in draws {
    for roads in connections {
      expect fewest <= expect_rounded_count(thinned, roads) <= most
    }
  }

  draws
}

test "eight towns in a row keep 8 or 9 roads between neighbors, within 10% of their weight" {
  region = eight_towns()
  for thinned in expect_roads_kept(region, 3000, 8, 9) {
    for last in 0..7 {
      side = List.filled_by(400, place => place).filter(place => region.town_of[place] <= last)
      expect 2.7 <= cut_weight(thinned.edges, side) <= 3.3
    }
  }
}

test "three towns keep 7 or 8 roads between neighbors, when the last is in the middle" {
  _ = expect_roads_kept(towns_of_fifty(in_a_row([0, 2, 1]), 30, 0.1), 1000, 7, 8)
}

test "seven towns around another each keep 8 or 9 roads to it" {
  _ = expect_roads_kept(towns_of_fifty(List.filled_by(7, town => (town, 7)), 30, 0.1), 3000, 8, 9)
}

test "towns in a mixed row keep 4 or 5 roads that are as heavy as their streets" {
  _ = expect_roads_kept(towns_of_fifty(in_a_row([0, 7, 1, 6, 2, 5, 3, 4]), 15, 1.0), 2000, 4, 5)
}

test "eight towns keep 8 or 9 roads with the edges reversed, or with their ends swapped" {
  Region { graph, town_of } = eight_towns()
  swapped = graph.edges.map(edge => Edge { ..edge, a: edge.b, b: edge.a })
  edges = each(graph.edges.reversed(), swapped)
  _ = expect_roads_kept(Region { graph: Graph.new(400, edges), town_of }, 3000, 8, 9)
}

test "eight towns keep 8 to 10 roads with every hundredth edge pinned" {
  region = eight_towns()
  pins = List.filled_by(region.graph.edges.size.ceil_div(100), at => 100 * at)
  _ = expect_roads_kept(region, 3000, 8, 10, pins)
}

test "a thin connection at the end of a long list of edges is still certain" {
  crowd = List.filled(500_000, Edge { a: 0, b: 1, weight: 1.0 })
  links = List.filled(3, Edge { a: 1, b: 2, weight: 1.0 })
  expect Job(Graph.new(3, crowd + links)).chances(417_500)[crowd.size..] == [1.0, 1.0, 1.0]
}

test "places with few edges keep them all, beside traffic that's much alike" {
  links = [Edge { a: 400, b: 0, weight: 0.001 }]
    + List.filled_by(3, place => Edge { a: 401, b: place, weight: 1.5 })
  job = Job(Graph.new(402, Traffic.similar_sizes.graph().edges + links))
  thinned = job.thin(:ordinary, traffic_budget)
  expect thinned.chances.last_items(4) == [1.0, 1.0, 1.0, 1.0]
  expect thinned.edges.last_items(4) == links
  expect job.thin(:ordinary, 401) fails BudgetTooSmall { needed: 402 }
}

test "a thin connection between two cliques stays close to its weight" {
  draw = each(Draw.all)
  links = List.filled_by(6, node => Edge { a: node, b: 40 + node, weight: 1.0 })
  graph = Graph.new(80, clique(0, 40) + clique(40, 80) + links)
  thinned = Job(graph).thin(draw, 400, seed: each(1, 2, 3, 4, 5))

  // Keeping a quarter of the edges evenly would lose all six links in one draw out of six.
  expect (cut_weight(thinned.edges, List.filled_by(40, node => node)) - 6.0).abs() <= 1.5
}

// This judges only the results, so it should outlast any change to how they're drawn.
test "thin connections stay far closer than by an even coin, and no node is far off" {
  draw = each(Draw.all)

  // Four cliques of very different sizes and weights form a ring, with eight links at each joint.
  starts = [0, 40, 60, 70, 78]
  var edges = List<Edge>()
  for at, weight in [1.0, 30.0, 0.1, 5.0] {
    edges.append(clique(starts[at], starts[at + 1]).map(edge => Edge { ..edge, weight }))
    for link in 0..8 {
      edges.push(Edge { a: starts[at] + link, b: starts[(at + 1) % 4] + link, weight: 0.05 })
    }
  }

  graph = Graph.new(78, edges)
  draws = List.filled_by(200, seed => Job(graph).thin(draw, 400, u64(seed)).edges)
  for at in 0..4 {
    side = List.filled_by(starts[at + 1] - starts[at], node => starts[at] + node)
    expect root_mean_square_error(graph, draws, side) <= error_by_coin(graph, 400, side) / 3.0
  }

  // A node keeps about ten edges, so its error should be near one over the square root of that.
  for node in 0..78 { expect root_mean_square_error(graph, draws, [node]) <= 0.5 }
}

// The root mean square of a cut's errors, as a fraction of its weight.
fn root_mean_square_error(graph: Graph, draws: [List<Edge>], side: [Int]) -> F64 {
  whole = exact_cut(graph.edges, side)
  (draws.sum(kept => (exact_cut(kept, side) / whole - 1.0).powi(2)) / F64(draws.size)).sqrt()
}

// What that would be if each edge were kept on its own, all with the same chance.
fn error_by_coin(graph: Graph, budget: Int, side: [Int]) -> F64 {
  squares = graph.edges.map(edge => Edge { ..edge, weight: edge.weight.powi(2) })
  odds_against = F64(graph.edges.size - budget) / F64(budget)
  (odds_against * exact_cut(squares, side)).sqrt() / exact_cut(graph.edges, side)
}
