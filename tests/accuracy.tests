// How close the cuts stay, in each draw.

import random
import /thinning { Edge, Graph, Thinned, cut_weight }
import ./jobs { Job, mean_error }
import ./traffic { Traffic, place_count, traffic_budget }

test "the ordinary draw keeps a typical place within the limit for its shape of traffic" {
  (shape, limit) = each(
    (Traffic.equal, 0.095),
    (Traffic.sizes_to_ten, 0.075),
    (Traffic.by_distance, 0.062),
    (Traffic.few_large, 0.044),
  )

  expect mean_error(Job(shape.graph()).checked_draws(:ordinary, traffic_budget), :node) <= limit
}

// The mean size of the errors on the cuts around the places with each remainder.
fn mean_error_by_remainder(graph: Graph, draws: [Thinned], divisor: Size) -> F64 {
  errors = List.filled_by(divisor, remainder => {
    side = List.filled_by(place_count / divisor, at => divisor * at + remainder)
    whole = cut_weight(graph.edges, side)
    draws.sum(thinned => (cut_weight(thinned.edges, side) / whole - 1.0).abs())
  })

  errors.sum() / F64(divisor * draws.size)
}

test "the steady draw keeps a typical place within 2.5%, and larger cuts close too" {
  set_time_limit(120s)
  shape = each(Traffic.equal, :similar_sizes, :sizes_to_ten, :by_distance, :few_large)
  job = Job(shape.graph())
  draws = job.checked_draws(:steady, traffic_budget)
  expect mean_error(draws, :node) <= 0.025
  expect job.largest_promise(traffic_budget) <= 0.25
  expect mean_error(draws, :random_half) <= 0.015
  expect mean_error_by_remainder(job.graph, draws, 2) <= 0.015
}

test "in four towns, the steady draw keeps a typical place within 4%, and a town within 1%" {
  set_time_limit(120s)
  job = Job(Traffic.four_towns.graph())
  draws = job.checked_draws(:steady, traffic_budget)
  expect mean_error(draws, :node) <= 0.04
  expect job.largest_promise(traffic_budget) <= 0.3
  expect mean_error_by_remainder(job.graph, draws, 4) <= 0.01
}

// The largest eigenvalue of the change in the edges' weights, found by repeated multiplication. A
// cut can only be far off if this is large, even one that no random half resembles.
fn strongest_pattern(graph: Graph, thinned: Thinned) -> F64 {
  changes = thinned.edges + graph.edges.map(edge => Edge { ..edge, weight: -edge.weight })
  var rng = random.new(1), length = 0.0
  var pattern = List.filled_by(graph.node_count, _ => rng.normal())
  for _ in 0..50 {
    var next = List.filled(graph.node_count, 0.0)
    for edge in changes {
      next[edge.a] += edge.weight * pattern[edge.b]
      next[edge.b] += edge.weight * pattern[edge.a]
    }

    length = next.sum(part => part * part).sqrt()
    pattern = next.map(part => part / length)
  }

  length
}

test "among equal edges, the steady draw leaves no stronger pattern than the ordinary one" {
  // Each edge outside the first forest has a chance of a half.
  job = Job(Traffic.equal.graph())
  budget = 399 + (job.graph.edges.size - 399) / 2
  seed = u64(each(1, 2))
  expect strongest_pattern(job.graph, job.thin(:steady, budget, seed))
    <= 1.1 * strongest_pattern(job.graph, job.thin(:ordinary, budget, seed))
}
