// The budget for a tolerance.

import /src/samples { Sample, five_nodes, graph_of, lumpy_graph }
import /thinning { Edge, Graph, InvalidTolerance, budget_for, promised_errors }
import ./jobs { Job, without_and_with_pins }
import ./traffic { Traffic, place_count, ten_larger_places, traffic_budget, traffic_by_pair }

// Checks that a budget meets a tolerance, and that one edge fewer is refused or doesn't.
fn expect_just_enough(job: Job, budget: Int, tolerance: F64) {
  least = job.least_budget()
  expect least <= budget <= job.graph.edges.size
  expect job.promised_errors(budget).all(promise => promise <= tolerance)
  expect budget == least or job.promised_errors(budget - 1).any(promise => promise > tolerance)
}

test "the budget for a tolerance meets it, and one edge fewer doesn't" (
  sample: Sample,
  picks: List<u8>,
  seed: u64,
  extra: u8,
) {
  for graph in [graph_of(sample), lumpy_graph(seed)] {
    for job in without_and_with_pins(graph, picks) {
      // A promise that equals the tolerance isn't over it.
      tie = job.largest_promise(job.least_budget() + Int(extra) % 40)
      for tolerance in [0.0, -0.0, 1e-20, 0.1, 0.5, 2.0, 20.0, tie] {
        expect_just_enough(job, job.budget_for(tolerance), tolerance)
      }

      expect job.budget_for(F64.infinity()) == job.least_budget()
      expect job.budget_for(-0.1) fails InvalidTolerance {}
    }
  }
}

test "a tolerance of 0 takes every edge that matters, and an infinite one the least budget" {
  expect budget_for(five_nodes(), 0.0) == 10
  expect budget_for(five_nodes(), F64.infinity()) == 5

  path = List.filled_by(3, a => Edge { a, b: a + 1, weight: [1.0, 0.0, 5.0][a] })
  expect budget_for(Graph.new(4, path), 0.0) == 3
  expect budget_for(Graph.new(3, []), 0.0) == 0
  expect promised_errors(Graph.new(3, []), 0) == [0.0, 0.0, 0.0]
  expect budget_for(Graph.new(0, []), 0.0) == 0 and promised_errors(Graph.new(0, []), 0) == []
}

test "a tolerance that's negative or not a number is refused" {
  tolerance = each(-0.1, -5e-324, -F64.infinity(), 0.0 / 0.0)
  expect budget_for(each(five_nodes(), Graph.new(3, [])), tolerance) fails InvalidTolerance {}
}

expect "{InvalidTolerance {}}" == "a tolerance has to be a number that's 0 or more"

test "a tolerance of 10% takes at most 20,000 edges of traffic, or 24,000 in four towns" {
  set_time_limit(120s)
  shape = each(Traffic.all)
  job = Job(shape.graph())
  budget = job.budget_for(0.1)
  expect budget <= if shape == :four_towns { 24_000 } else { 20_000 }
  expect job.largest_promise(budget) <= 0.1 and job.largest_promise(budget - 1) > 0.1
  _ = job.checked_draws(:steady, budget)
}

test "in four towns, a tolerance of 10% takes 10,976 edges, and the steady draw stays within it" {
  set_time_limit(120s)
  job = Job(Traffic.four_towns.graph())
  expect job.budget_for(0.1) == 10_976 and job.largest_promise(10_976) <= 0.1
  _ = job.checked_draws(:steady, 10_976)
}

test "a tolerance of 10% takes at most 9,000 edges of equal traffic, or 7,000 with larger places" {
  expect budget_for(Traffic.equal.graph(), 0.1) <= 9000
  expect budget_for(ten_larger_places(1.5), 0.1) <= 7000
}

// README.md warns of this graph, with these figures.
test "near-duplicate places meet a tolerance with a poor graph, and a larger budget cures it" {
  set_time_limit(120s)
  job = Job(traffic_by_pair((a, b) => if a % 2 == 0 and b == a + 1 { 100_000.0 } else { 1.0 }))
  expect job.budget_for(0.1) == 423
  for thinned in job.checked_draws(:steady, 423) {
    expect thinned.trial_cuts[..place_count].all(cut => cut.error.abs() <= 0.07)
    expect 7.3 <= thinned.worst_error() <= 7.4
  }

  // A few more edges bring the places within 5%, but are no cure. This tolerance once took 431, so
  // the limits here also keep a smaller answer from hiding a draw that has become less accurate.
  for thinned in job.checked_draws(:steady, 431) {
    expect thinned.trial_cuts[..place_count].all(cut => cut.error.abs() <= 0.05)
    expect 5.2 <= thinned.worst_error() <= 8.4
  }

  expect job.checked_draws(:steady, traffic_budget).all(thinned => thinned.worst_error() < 0.05)
}
