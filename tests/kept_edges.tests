// Which edges a result has: the same components, no new edges, every bridge, and just the budget.

import /src/samples { Sample, components, connects, graph_of }
import /thinning { Edge, Graph, Thinned }
import ./jobs { Draw, Job, without_and_with_pins }

fn expect_rules_kept(graph: Graph, budget: Int, thinned: Thinned) {
  expect components(graph.node_count, thinned.edges) == components(graph.node_count, graph.edges)

  expect thinned.edges.size == min(budget, graph.edges.size)
  expect thinned.sources == Set.of(thinned.sources).keys().sorted()
  expect thinned.chances.size == graph.edges.size
  expect thinned.chances.all(chance => 0.0 < chance <= 1.0)
  expect thinned.chances.sum() == F64(thinned.edges.size)
  for at, kept in thinned.edges {
    source = graph.edges[thinned.sources[at]]
    expect kept == Edge { ..source, weight: source.weight / thinned.chances[thinned.sources[at]] }
    expect kept.weight.is_finite()
  }

  for index, edge in graph.edges {
    if not connects(graph.node_count, graph.edges[..index] + graph.edges[index + 1..], edge) {
      expect thinned.chances[index] == 1.0 and thinned.edges.has(edge)
    }
  }
}

test "every budget that's accepted keeps the components, the bridges and the pins, and is used up" (
  sample: Sample,
  picks: List<u8>,
  seed: u64,
) {
  draw = each(Draw.all)
  for job in without_and_with_pins(graph_of(sample), picks) {
    for budget in job.least_budget()..=job.graph.edges.size + 1 {
      thinned = job.thin(draw, budget, seed)
      expect_rules_kept(job.graph, budget, thinned)
      job.expect_pins_kept(thinned)
    }
  }
}

test "a budget that covers every edge changes nothing" (sample: Sample) {
  graph = graph_of(sample)
  expect Job(graph).thin(each(Draw.all), Int.max_value(), seed: 0).edges == graph.edges
}

test "a graph with no nodes stays empty" {
  expect Job(Graph.new(0, [])).thin(each(Draw.all), 0, seed: 0).edges == []
}

test "the smallest weights are accepted and thinned" {
  graph = Graph.new(2, List.filled(5, Edge { a: 0, b: 1, weight: 5e-324 }))
  expect Job(graph).thin(each(Draw.all), 4).edges.size == 4
}
