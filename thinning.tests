import random
import ./src/samples { Sample, clique, components, connects, exact_cut, graph_of }

fn thin_with(seed: u64, graph: Graph, budget: Int) -> Thinned {
  var rng = random.new(seed)
  thin(graph, budget, edit rng)
}

fn least_budget(graph: Graph) -> Int {
  forest_size = graph.node_count - Set.of(components(graph.node_count, graph.edges)).size
  if forest_size == graph.edges.size { forest_size } else { forest_size + 1 }
}

test "every budget that's accepted keeps the spec's promises" (sample: Sample, seed: u64) {
  graph = graph_of(sample)
  for budget in least_budget(graph)..=graph.edges.size + 1 {
    thinned = thin_with(seed, graph, budget)
    expect components(graph.node_count, thinned.edges) == components(graph.node_count, graph.edges)

    expect thinned.edges.size == min(budget, graph.edges.size)
    expect thinned.sources == Set.of(thinned.sources).keys().sorted()
    expect thinned.chances.size == graph.edges.size
    expect thinned.chances.all(chance => 0.0 < chance <= 1.0)
    expect thinned.chances.sum() == F64(thinned.edges.size)
    for at, kept in thinned.edges {
      source = graph.edges[thinned.sources[at]]
      expect kept == Edge { ..source, weight: source.weight / thinned.chances[thinned.sources[at]] }
      expect kept.weight.is_finite()
    }

    for index, edge in graph.edges {
      if not connects(graph.node_count, graph.edges[..index] + graph.edges[index + 1..], edge) {
        expect thinned.chances[index] == 1.0 and thinned.edges.has(edge)
      }
    }
  }
}

test "a budget that's too small is refused, with the one that's needed" (sample: Sample) {
  graph = graph_of(sample)
  least = least_budget(graph)
  for budget in [least - 1, -1, Int.min_value()] {
    expect thin_with(0, graph, budget) fails BudgetTooSmall { needed } and needed == least
  }
}

expect "{BudgetTooSmall { needed: 7 }}" == "this graph needs a budget of at least 7 edges"

test "a budget that covers every edge changes nothing" (sample: Sample) {
  graph = graph_of(sample)
  expect thin_with(0, graph, Int.max_value()).edges == graph.edges
}

test "a graph with no nodes stays empty" { expect thin_with(0, Graph.new(0, []), 0).edges == [] }

test "the seed decides which edges are kept, but not their chances" {
  graph = Graph.new(12, clique(0, 12))
  first = thin_with(1, graph, 30)
  expect thin_with(1, graph, 30) == first
  expect thin_with(2, graph, 30).sources != first.sources
  expect thin_with(2, graph, 30).chances == first.chances
}

test "over many draws, each edge averages its original weight" {
  var edges = clique(0, 6) + [Edge { a: 2, b: 2, weight: 1.0 }]
  for index, edit edge in edges { edge.weight += F64(index % 4) }
  graph = Graph.new(6, edges)

  runs = 4000
  var totals = List.filled(edges.size, 0.0), rng = random.new(1)
  for _ in 0..runs {
    thinned = thin(graph, 9, edit rng)
    for at, kept in thinned.edges { totals[thinned.sources[at]] += kept.weight }
  }

  for index, chance in thin(graph, 9, edit rng).chances {
    standard_error = ((1.0 - chance) / chance / F64(runs)).sqrt()
    expect (totals[index] / F64(runs) / edges[index].weight - 1.0).abs() <= 4.0 * standard_error
  }
}

test "a thin connection between two cliques stays close to its weight" {
  links = List.filled_by(6, node => Edge { a: node, b: 40 + node, weight: 1.0 })
  graph = Graph.new(80, clique(0, 40) + clique(40, 80) + links)
  thinned = thin_with(each(1, 2, 3, 4, 5), graph, 400)

  // Keeping a quarter of the edges evenly would lose all six links in one draw out of six.
  expect (cut_weight(thinned.edges, List.filled_by(40, node => node)) - 6.0).abs() <= 1.5
}

fn is_close(actual: F64, expected: F64) -> Bool { (actual - expected).abs() <= 1e-14 * expected }

test "each trial cut reports its real weights and error" (sample: Sample, seed: u64, extra: u8) {
  graph = graph_of(sample)
  thinned = thin_with(seed, graph, least_budget(graph) + Int(extra) % 8)
  for cut in thinned.trial_cuts {
    expect 0 < cut.side.size < graph.node_count and cut.side == Set.of(cut.side).keys().sorted()
    expect is_close(cut.original, exact_cut(graph.edges, cut.side))
    expect is_close(cut.thinned, exact_cut(thinned.edges, cut.side))
    expect cut.error
      == if cut.original > 0.0 { (cut.thinned - cut.original) / cut.original } else { 0.0 }
    expect cut.error.abs() <= thinned.worst_error()
  }

  expect thinned.trial_cuts.any(cut => cut.error.abs() == thinned.worst_error())
}

test "the trial cuts are each node, the clusters and some random halves" {
  links = List.filled_by(2, node => Edge { a: node, b: 20 + node, weight: 1e-30 })
  thinned = thin_with(1, Graph.new(31, clique(0, 20) + clique(20, 31) + links), 100)
  sides = thinned.trial_cuts.filter(cut => cut.kind == :node).map(cut => cut.side)
  expect sides == List<List<Int>>.filled_by(31, node => [node])

  // The links are far too light to show beside a clique's weight, but are still measured.
  smaller_clique = List.filled_by(11, node => 20 + node)
  expect thinned.trial_cuts.any(cut => {
    cut.kind == :cluster and cut.side == smaller_clique and cut.original == 2e-30
  })

  halves = thinned.trial_cuts.filter(cut => cut.kind == :random_half).map(cut => cut.side)
  expect Set.of(halves).size == 16 and halves.all(side => side.size == 15)
}

test "a graph with fewer than two nodes has no cuts" {
  thinned = thin_with(0, Graph.new(each(0, 1), []), 0)
  expect thinned.trial_cuts == [] and thinned.worst_error() == 0.0
}

test "a cut of the caller's own may name any nodes, in any order" (sample: Sample, side: List<i8>) {
  edges = graph_of(sample).edges
  nodes = side.map(node => Int(node) % 8)
  expect is_close(cut_weight(edges, nodes), exact_cut(edges, nodes))
}
