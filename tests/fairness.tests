// Each edge is kept as often as its chance says, so its expected weight is its original weight.

import random
import /src/samples { clique, components, five_nodes }
import /thinning { Edge, Graph }
import ./jobs { Draw, Job }

test "a duel for the last place is decided by one roll, over all 2^32 tickets" {
  // The heavy edge is the forest, and the other two have half of the tickets each.
  graph = Graph.new(2, [2.0, 1.0, 1.0].map(weight => Edge { a: 0, b: 1, weight }))
  for seed in 0..1000 {
    var rng = random.new(seed)
    winner = if rng.below(1 << 32) < 1 << 31 { 1 } else { 2 }
    expect Job(graph).thin(:ordinary, 2, u64(seed)).sources == [0, winner]
  }
}

test "over many draws, each edge averages its original weight" {
  draw = each(Draw.all)
  var edges = clique(0, 6) + [Edge { a: 2, b: 2, weight: 1.0 }]
  for index, edit edge in edges { edge.weight += F64(index % 4) }
  job = Job(Graph.new(6, edges))

  runs = 4000
  var totals = List.filled(edges.size, 0.0), rng = random.new(1)
  for _ in 0..runs {
    thinned = job.run(draw, 9, edit rng)
    for at, kept in thinned.edges { totals[thinned.sources[at]] += kept.weight }
  }

  for index, chance in job.run(draw, 9, edit rng).chances {
    standard_error = ((1.0 - chance) / chance / F64(runs)).sqrt()
    expect (totals[index] / F64(runs) / edges[index].weight - 1.0).abs() <= 4.0 * standard_error
  }
}

test "over 20,000 seeds, the steady draw keeps each edge as often as its chance says" {
  set_time_limit(120s)
  job = Job(five_nodes())
  chances = job.checked_draws(:steady, 7)[0].chances
  var counts = [0; 10]
  for seed in 1..=20_000 {
    thinned = job.thin(:steady, 7, u64(seed))
    expect thinned.edges.size == 7 and components(5, thinned.edges) == [0, 0, 0, 0, 0]
    for index in thinned.sources { counts[index] += 1 }
  }

  for index, count in counts {
    expect (F64(count) / 20_000.0 - chances[index]).abs() <= 0.02
  }
}
