// What only pins do. The other files try their own rules with pins too.

import /src/samples { Sample, clique, graph_of }
import /thinning { BudgetTooSmall, Edge, Graph, NoSuchEdge, PinnedGraph }
import ./jobs { Draw, Job, mean_error, pins_among }
import ./traffic { Traffic, place_count, traffic_budget, traffic_by_pair }

fn five_roads() -> Graph {
  Graph.new(2, [8.0, 1.0, 1.0, 1.0, 1.0].map(weight => Edge { a: 0, b: 1, weight }))
}

// In a graph of traffic, the first 399 edges are all the roads of place 0.
fn first_edges(count: Size) -> List<Int> { List.filled_by(count, pin => pin) }

test "the first number that isn't an edge's is refused" {
  graph = five_roads()
  expect PinnedGraph(graph, [2, 5, -1]) fails NoSuchEdge { index: 5 }
  expect PinnedGraph(graph, [-1]) fails NoSuchEdge { index: -1 }
  expect PinnedGraph(Graph.new(3, []), [0]) fails NoSuchEdge { index: 0 }

  extreme = each(Int.min_value(), Int.max_value())
  expect PinnedGraph(graph, [4, extreme, 5]) fails NoSuchEdge { index } and index == extreme
}

expect "{NoSuchEdge { index: -1 }}" == "the graph has no edge -1 to pin"

test "pinning one of several edges between two nodes pins only that one, and only once" {
  draw = each(Draw.all)
  for seed in 1..=20 {
    thinned = Job(five_roads(), [4]).thin(draw, 4, u64(seed))
    expect thinned.chances.map(chance => chance.round_to(6))
      == [1.0, 0.666667, 0.666667, 0.666667, 1.0]
    expect thinned.edges.map(edge => edge.weight.round_to(6)) == [8.0, 1.5, 1.5, 1.0]
    expect Job(five_roads(), [4, 4]).thin(draw, 4, u64(seed)) == thinned
  }
}

test "pinning an edge of the first forest changes nothing" {
  draw = each(Draw.all)
  thinned = Job(five_roads(), [0]).thin(draw, 4)
  expect thinned.chances == [1.0, 0.75, 0.75, 0.75, 0.75]
  expect thinned == Job(five_roads()).thin(draw, 4)
}

test "a hundred pinned roads are always kept, and a typical place stays within 2.5%" {
  set_time_limit(120s)
  draw = each(Draw.all)
  draws = Job(Traffic.equal.graph(), first_edges(100)).checked_draws(draw, traffic_budget)
  if draw == :steady { expect mean_error(draws, :node) <= 0.025 }
}

test "a place whose roads are all pinned is promised no error, and has none" {
  set_time_limit(120s)
  job = Job(Traffic.equal.graph(), first_edges(399))
  promises = job.promised_errors(traffic_budget)
  expect promises[0] == 0.0 and promises.all(promise => promise <= 0.25)
  for draw in Draw.all {
    expect job.checked_draws(draw, traffic_budget)
      .all(thinned => thinned.trial_cuts[0].error == 0.0)
  }

  budget = job.budget_for(0.1)
  expect budget <= 20_000
  expect job.promised_errors(budget).all(promise => promise <= 0.1)
  expect job.promised_errors(budget - 1).any(promise => promise > 0.1)
}

test "a loop and an edge of weight 0 can be pinned" {
  set_time_limit(120s)
  extras = [Edge { a: 0, b: 0, weight: 0.001 }, Edge { a: 1, b: 2, weight: 0.0 }]
  job = Job(Graph.new(place_count, Traffic.equal.graph().edges + extras), [79_800, 79_801])
  for thinned in job.checked_draws(each(Draw.all), traffic_budget) {
    expect thinned.edges.last_items(2) == extras
  }
}

test "at every budget, the order of the pins and their repeats change no result" (
  sample: Sample,
  picks: List<u8>,
  seed: u64,
) {
  draw = each(Draw.all)
  graph = graph_of(sample)
  pins = pins_among(graph, picks)
  (job, relisted) = (Job(graph, pins), Job(graph, pins.reversed() + pins))
  for budget in job.least_budget()..=graph.edges.size + 1 {
    expect relisted.thin(draw, budget, seed) == job.thin(draw, budget, seed)
  }
}

fn expect_same_draws(first: Job, second: Job, draw: Draw) {
  for seed in 1..=20 {
    expect first.thin(draw, traffic_budget, u64(seed))
      == second.thin(draw, traffic_budget, u64(seed))
  }
}

test "the order of a hundred pinned roads changes no result" {
  set_time_limit(120s)
  (graph, pins) = (Traffic.equal.graph(), first_edges(100))
  expect_same_draws(Job(graph, pins), Job(graph, pins.reversed()), each(Draw.all))
}

test "an empty list of pins is the same as none" {
  set_time_limit(120s)
  (empty, plain) = (Job(Traffic.equal.graph(), []), Job(Traffic.equal.graph()))
  expect_same_draws(empty, plain, each(Draw.all))
  expect empty.promised_errors(traffic_budget) == plain.promised_errors(traffic_budget)
  expect empty.budget_for(0.1) == 6413 and plain.budget_for(0.1) == 6413
}

test "pins that connect the places need just one more edge" {
  draw = each(Draw.all)
  job = Job(Traffic.equal.graph(), first_edges(399))
  expect job.thin(draw, 399) fails BudgetTooSmall { needed: 400 }
  expect job.thin(draw, 400).edges.size == 400
}

test "with a place's roads pinned, a tight budget keeps a random half within 12%" {
  set_time_limit(120s)
  draw = each(Draw.all)
  pinned_weight = each(1.0, 0.001)
  job = Job(traffic_by_pair((a, _) => if a == 0 { pinned_weight } else { 1.0 }), first_edges(399))
  expect job.thin(draw, 399) fails BudgetTooSmall { needed: 400 }
  for budget in [600, 798] {
    expect mean_error(job.checked_draws(draw, budget), :random_half) <= 0.12
  }
}

test "with every twentieth road pinned, a tight budget keeps a random half within 12%" {
  set_time_limit(120s)
  draw = each(Draw.all)
  job = Job(Traffic.equal.graph(), List.filled_by(3990, at => 20 * at))
  expect job.thin(draw, 3996) fails BudgetTooSmall { needed: 3997 }
  expect mean_error(job.checked_draws(draw, 4300), :random_half) <= 0.12
}

test "with any pins, the edges outside the first forest aren't starved of the spare places" (
  picks: List<u8>,
) {
  graph = Graph.new(20, clique(0, 20))
  job = Job(graph, pins_among(graph, picks.first_items(40)))
  least = job.least_budget()
  for spare in 0..=40 {
    // An even part of half of the spare places would be twice this.
    lowest = F64(spare) / 4.0 / F64(graph.edges.size)
    expect job.chances(least + spare).all(chance => chance >= lowest)
  }
}

test "every other place above the least budget makes the next heaviest forest edge certain" {
  draw = each(Draw.all)
  weights = [8.0, 4.0, 2.0, 0.0, 0.0, 0.0] + List.filled(30, 1.0)
  edges =
    List.filled_by(36, index => Edge { a: index % 3, b: index % 3 + 1, weight: weights[index] })
  job = Job(Graph.new(4, edges), [3, 4, 5])
  expect job.thin(draw, 3) fails BudgetTooSmall { needed: 4 }

  (budget, count) = each((4, 0), (5, 1), (6, 1), (7, 2), (8, 2), (9, 3))
  for index, chance in job.thin(draw, budget).chances {
    expect (chance == 1.0) == (index < count or index is 3..=5)
  }
}

test "a weightless pin costs the road between two towns its certainty only at the least budget" {
  // The road is much heavier than a street and has the pin's ends, or is lighter and has its own.
  draw = each(Draw.all)
  (town_size, weight, pinned_place) = each((100, 1000.0, 0), (10, 0.5, 1))
  road = Edge { a: 0, b: town_size, weight }
  pin = Edge { a: pinned_place, b: town_size + pinned_place, weight: 0.0 }
  place_total = 2 * town_size
  streets = clique(0, town_size) + clique(town_size, place_total)
  (edges, at) = each(([road, pin] + streets, 0), (streets + [road, pin], streets.size))

  job = Job(Graph.new(place_total, edges), [at + 1])
  expect job.thin(draw, place_total - 1) fails BudgetTooSmall { needed } and needed == place_total
  expect 0.0 < job.thin(draw, place_total).chances[at] < 1.0

  thinned = job.thin(draw, place_total + 1)
  expect thinned.chances[at] == 1.0 and thinned.edges.has(road) and thinned.edges.has(pin)
}
