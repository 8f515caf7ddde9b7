// The steady draw leaves no node further off than it was promised.

import random
import /src/samples { Sample, components, graph_of, lumpy_graph }
import /thinning { BudgetTooSmall, Edge, Graph, Thinned }
import ./jobs { Draw, Job, expect_promises_kept, without_and_with_pins }
import ./traffic { Traffic, place_count, traffic_budget }

fn expect_true_promises(graph: Graph, thinned: Thinned, promises: [F64]) {
  expect promises.size == graph.node_count
  expect promises.all(promise => promise >= 0.0 and promise.is_finite())
  expect_promises_kept(thinned, promises)

  var can_change = List.filled(graph.node_count, false)
  for index, edge in graph.edges {
    if thinned.chances[index] < 1.0 and edge.weight > 0.0 and edge.a != edge.b {
      can_change[edge.a] = true
      can_change[edge.b] = true
    }
  }

  expect promises.map(promise => promise > 0.0) == can_change
}

test "at every budget, the promises are kept, and are 0 just where nothing can change" (
  sample: Sample,
  picks: List<u8>,
  seed: u64,
) {
  for job in without_and_with_pins(graph_of(sample), picks) + [Job(lumpy_graph(seed))] {
    for budget in job.least_budget()..=job.graph.edges.size + 1 {
      expect_true_promises(job.graph, job.thin(:steady, budget, seed), job.promised_errors(budget))
    }
  }
}

test "a promise covers the rounding of sums, where that's nearly all of the error" (seed: u64) {
  // Each light edge is lost as it's added to the heavy one, but not once it's scaled up.
  light = List.filled(200, Edge { a: 0, b: 1, weight: 0.4 * F64.epsilon() })
  job = Job(Graph.new(2, [Edge { a: 0, b: 1, weight: 1.0 }] + light))
  thinned = job.thin(:steady, 101, seed)
  expect thinned.trial_cuts[0].error >= 50.0 * F64.epsilon()
  expect_promises_kept(thinned, job.promised_errors(101))
}

test "a promise covers weights that have too few digits to be scaled up" (seed: u64) {
  job = Job(Graph.new(2, List.filled(201, Edge { a: 0, b: 1, weight: 5e-324 })))
  thinned = job.thin(:steady, 151, seed)
  expect thinned.trial_cuts[0].error <= -0.2
  expect_promises_kept(thinned, job.promised_errors(151))
}

test "places with few edges, none or only a loop are promised no error, and loops spoil nothing" {
  set_time_limit(120s)
  extras = [Edge { a: 400, b: 0, weight: 0.001 }]
    + List.filled_by(3, place => Edge { a: 401, b: place, weight: 1.5 })
    + [Edge { a: 403, b: 403, weight: 1.0 }]
    + List.filled(50, Edge { a: 0, b: 0, weight: 100.0 })
  job = Job(Graph.new(404, Traffic.similar_sizes.graph().edges + extras))
  expect job.promised_errors(traffic_budget)[400..] == [0.0, 0.0, 0.0, 0.0]
  expect job.largest_promise(traffic_budget) <= 0.25
  for thinned in job.checked_draws(:steady, traffic_budget) {
    expect thinned.trial_cuts[400..404].all(cut => cut.error == 0.0)
  }

  var rng = random.new(1), untouched = random.new(1)
  expect job.run(:steady, 401, edit rng) fails BudgetTooSmall { needed: 402 }
  expect rng.next() == untouched.next()
  expect job.promised_errors(401) fails BudgetTooSmall { needed: 402 }
}

test "a result can be thinned again, and stays connected and within its new promises" {
  once = Job(Traffic.equal.graph()).thin(:steady, traffic_budget, seed: 1)
  for twice in Job(Graph.new(place_count, once.edges)).checked_draws(each(Draw.all), 2000) {
    expect components(place_count, twice.edges).all(label => label == 0)
  }
}
