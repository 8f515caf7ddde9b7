import random
import ./src/samples { Sample, clique, components, connects, cut_weight, graph_of }

fn thin_with(seed: u64, graph: Graph, budget: Int) -> Thinned {
  var rng = random.new(seed)
  thin(graph, budget, edit rng)
}

fn least_budget(graph: Graph) -> Int {
  forest_size = graph.node_count - Set.of(components(graph.node_count, graph.edges)).size
  if forest_size == graph.edges.size { forest_size } else { forest_size + 1 }
}

test "every budget that's accepted keeps the spec's promises" (sample: Sample, seed: u64) {
  graph = graph_of(sample)
  for budget in least_budget(graph)..=graph.edges.size + 1 {
    thinned = thin_with(seed, graph, budget)
    expect components(graph.node_count, thinned.edges) == components(graph.node_count, graph.edges)

    expect thinned.edges.size == min(budget, graph.edges.size)
    expect thinned.sources == Set.of(thinned.sources).keys().sorted()
    expect thinned.chances.size == graph.edges.size
    expect thinned.chances.all(chance => 0.0 < chance <= 1.0)
    expect thinned.chances.sum() == F64(thinned.edges.size)
    for at, kept in thinned.edges {
      source = graph.edges[thinned.sources[at]]
      expect kept == Edge { ..source, weight: source.weight / thinned.chances[thinned.sources[at]] }
      expect kept.weight.is_finite()
    }

    for index, edge in graph.edges {
      if not connects(graph.node_count, graph.edges[..index] + graph.edges[index + 1..], edge) {
        expect thinned.chances[index] == 1.0 and thinned.edges.has(edge)
      }
    }
  }
}

test "a budget that's too small is refused, with the one that's needed" (sample: Sample) {
  graph = graph_of(sample)
  least = least_budget(graph)
  for budget in [least - 1, -1, Int.min_value()] {
    expect thin_with(0, graph, budget) fails BudgetTooSmall { needed } and needed == least
  }
}

expect "{BudgetTooSmall { needed: 7 }}" == "this graph needs a budget of at least 7 edges"

test "a budget that covers every edge changes nothing" (sample: Sample) {
  graph = graph_of(sample)
  expect thin_with(0, graph, Int.max_value()).edges == graph.edges
}

test "a graph with no nodes stays empty" { expect thin_with(0, Graph.new(0, []), 0).edges == [] }

test "the seed decides which edges are kept, but not their chances" {
  graph = Graph.new(12, clique(0, 12))
  first = thin_with(1, graph, 30)
  expect thin_with(1, graph, 30) == first
  expect thin_with(2, graph, 30).sources != first.sources
  expect thin_with(2, graph, 30).chances == first.chances
}

test "over many draws, each edge averages its original weight" {
  var edges = clique(0, 6) + [Edge { a: 2, b: 2, weight: 1.0 }]
  for index, edit edge in edges { edge.weight += F64(index % 4) }
  graph = Graph.new(6, edges)

  runs = 4000
  var totals = List.filled(edges.size, 0.0), rng = random.new(1)
  for _ in 0..runs {
    thinned = thin(graph, 9, edit rng)
    for at, kept in thinned.edges { totals[thinned.sources[at]] += kept.weight }
  }

  for index, chance in thin(graph, 9, edit rng).chances {
    standard_error = ((1.0 - chance) / chance / F64(runs)).sqrt()
    expect (totals[index] / F64(runs) / edges[index].weight - 1.0).abs() <= 4.0 * standard_error
  }
}

test "a thin connection between two cliques stays close to its weight" {
  links = List.filled_by(6, node => Edge { a: node, b: 40 + node, weight: 1.0 })
  graph = Graph.new(80, clique(0, 40) + clique(40, 80) + links)
  thinned = thin_with(each(1, 2, 3, 4, 5), graph, 400)

  // Keeping a quarter of the edges evenly would lose all six links in one draw out of six.
  expect (cut_weight(thinned.edges, List.filled_by(40, node => node)) - 6.0).abs() <= 1.5
}
