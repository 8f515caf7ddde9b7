// The least budget, and the refusal of any below it.

import random
import /src/samples { Sample, clique, graph_of }
import /thinning { BudgetTooSmall, Edge, Graph }
import ./jobs { Draw, Job, sorted_and_rounded, without_and_with_pins }

test "a budget that's too small is refused with the one that's needed, and takes no random numbers" (
  sample: Sample,
  picks: List<u8>,
  seed: u64,
) {
  draw = each(Draw.all)
  var rng = random.new(seed), untouched = random.new(seed)
  for job in without_and_with_pins(graph_of(sample), picks) {
    least = job.least_budget()
    for budget in [least - 1, -1, Int.min_value()] {
      expect job.run(draw, budget, edit rng) fails BudgetTooSmall { needed } and needed == least
      expect job.promised_errors(budget) fails BudgetTooSmall { needed } and needed == least
    }
  }

  expect rng.next() == untouched.next()
}

expect "{BudgetTooSmall { needed: 7 }}" == "this graph needs a budget of at least 7 edges"

test "two triangles share the last place evenly, though one is a thousand times as heavy" {
  heavy = clique(3, 6).map(edge => Edge { ..edge, weight: 1000.0 })
  for thinned in Job(Graph.new(7, clique(0, 3) + heavy)).draws_at_least_budget(each(Draw.all), 5) {
    expect sorted_and_rounded(thinned.chances[..3]) == [0.5, 1.0, 1.0]
    expect sorted_and_rounded(thinned.chances[3..]) == [0.5, 1.0, 1.0]
    weights = sorted_and_rounded(thinned.edges.map(edge => edge.weight))
    expect weights == [1.0, 1.0, 2.0, 1000.0, 1000.0]
      or weights == [1.0, 1.0, 1000.0, 1000.0, 2000.0]
  }
}

test "a graph of only loops needs one place, which they share by weight" {
  job = Job(Graph.new(2, [1.0, 3.0].map(weight => Edge { a: 0, b: 0, weight })))
  for thinned in job.draws_at_least_budget(each(Draw.all), 1) {
    expect thinned.chances.map(chance => chance.round_to(6)) == [0.25, 0.75]
    expect thinned.edges[0].weight.round_to(6) == 4.0 and thinned.worst_error() == 0.0
  }

  expect job.promised_errors(1) == [0.0, 0.0] and job.budget_for(0.0) == 1
}

test "edges that weigh nothing still need a forest and one more place, and have no error" {
  job = Job(Graph.new(4, clique(0, 4).map(edge => Edge { ..edge, weight: 0.0 })))
  for thinned in job.draws_at_least_budget(each(Draw.all), 4) {
    expect sorted_and_rounded(thinned.chances) == [0.333333, 0.333333, 0.333333, 1.0, 1.0, 1.0]
    expect thinned.edges.all(edge => edge.weight == 0.0) and thinned.worst_error() == 0.0
  }

  expect job.promised_errors(4) == [0.0, 0.0, 0.0, 0.0] and job.budget_for(0.0) == 4
}

test "pins that make a cycle each need a place" {
  job = Job(Graph.new(4, clique(0, 4)), [0, 1, 3])
  for thinned in job.draws_at_least_budget(each(Draw.all), 5) {
    expect thinned.edges.filter(edge => edge.b != 3) == clique(0, 3)
    expect sorted_and_rounded([2, 4, 5].map(index => thinned.chances[index])) == [0.5, 0.5, 1.0]
    weights = thinned.edges.filter(edge => edge.b == 3).map(edge => edge.weight)
    expect sorted_and_rounded(weights) == [1.0, 2.0]
  }
}

test "with every edge pinned, the least budget is the whole graph" {
  job = Job(Graph.new(4, clique(0, 4)), [0, 1, 2, 3, 4, 5])
  for thinned in job.draws_at_least_budget(each(Draw.all), 6) {
    expect thinned.edges == job.graph.edges and thinned.worst_error() == 0.0
  }

  expect job.promised_errors(6) == [0.0, 0.0, 0.0, 0.0] and job.budget_for(F64.infinity()) == 6
}
