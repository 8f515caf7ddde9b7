import random
import ./graphs { Edge }
import ./samples { Sample, graph_of }
import ./survey { survey_of }

test "two nodes are joined as strongly as the best path between them" (sample: Sample) {
  graph = graph_of(sample)
  strengths = survey_of(graph).strengths
  clusters = Clusters(graph, strengths, each(TieOrder.all))
  for edge in graph.edges.filter(edge => edge.a != edge.b) {
    var best = List.filled(graph.node_count, -1.0)
    best[edge.a] = F64.infinity()
    for _ in 0..graph.node_count {
      for index, step in graph.edges {
        strength = strengths[index]
        best[step.a] = max(best[step.a], min(best[step.b], strength))
        best[step.b] = max(best[step.b], min(best[step.a], strength))
      }
    }

    expect clusters.junction(edge.a, edge.b).1 == best[edge.b]
  }
}

test "nodes that meet at the same strength join one cluster, however their edges are listed" (
  seed: u64,
) {
  var path = List.filled_by(63, a => Edge { a, b: a + 1, weight: 1.0 }), rng = random.new(seed)
  rng.shuffle(edit path)
  expect survey_of(Graph.new(64, path)).clusters.smaller_sides() == []
}
