// The same seed gives the same answers. Each of the package's other rules has a file in tests/, and
// each stage has its own tests beside it in src/.

import ./src/samples { clique, lumpy_graph }
import ./tests/jobs { Draw, Job }
import ./tests/traffic { Traffic }

test "the seed decides which edges are kept, but not their chances" {
  draw = each(Draw.all)
  job = Job(Graph.new(12, clique(0, 12)))
  first = job.thin(draw, 30, seed: 1)
  expect job.thin(draw, 30, seed: 1) == first
  expect job.thin(draw, 30, seed: 2).sources != first.sources
  expect job.thin(draw, 30, seed: 2).chances == first.chances
}

// A hash of both draws, the promises and the budget for a tolerance.
fn fingerprint(seed: u64, graph: Graph, budget: Int) -> u64 {
  var numbers = promised_errors(graph, budget) + [F64(budget_for(graph, 0.5))]
  for draw in Draw.all {
    thinned = Job(graph).thin(draw, budget, seed)
    numbers += thinned.sources.map(index => F64(index)) + thinned.chances
    numbers += thinned.edges.map(edge => edge.weight) + thinned.trial_cuts.map(cut => cut.error)
  }

  var hash: u64 = 0
  for number in numbers {
    hash = (hash ^ (hash >> 32) ^ number.bits()) *% 0x100000001b3
  }

  hash
}

// These may be renewed. They're here so that no edit changes the answers by accident.
test "each seed gives the answers that were last recorded" {
  expect fingerprint(1, lumpy_graph(1), 16) == 7026834233166853938
  expect fingerprint(2, lumpy_graph(2), 25) == 4472484231689794824
  expect fingerprint(3, lumpy_graph(3), 50) == 17112596647942284413
  expect fingerprint(4, Traffic.equal.graph(), 8000) == 11407802851097439464
  expect fingerprint(5, Traffic.four_towns.graph(), 400) == 16923172592300064728
}
