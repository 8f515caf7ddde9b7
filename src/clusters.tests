import random
import ./forests { heaviest_first, peel }
import ./graphs { Edge }
import ./plain { plain_meetings, plain_shares }
import ./samples { Sample, all_sides, clique, exact_cut, graph_of, lumpy_graph }

fn clusters_of(graph: Graph) -> Clusters { Clusters(graph, peel(graph, heaviest_first(graph))) }
fn ratings_of(graph: Graph) -> List<Rating> { clusters_of(graph).rate(graph) }

// The largest ratio below 2 between two weights, which is 1 unless some are nearly equal.
fn widest_tie(edges: [Edge]) -> F64 {
  ratios = edges.flat_map(first => edges.map(second => first.weight / second.weight))
  ratios.filter(ratio => 1.0 < ratio < 2.0).max() else 1.0
}

test "no edge is more of a cut than its share says, but for how much ties differ" (sample: Sample) {
  graph = graph_of(sample)
  slack = widest_tie(graph.edges)
  ratings = ratings_of(graph)
  expect ratings.all(rating => 0.0 <= rating.share <= 1.0)
  for side in all_sides() {
    whole = exact_cut(graph.edges, side)
    for index, edge in graph.edges {
      if side.has(edge.a) != side.has(edge.b) and edge.weight > 0.0 {
        expect edge.weight / (slack * whole) <= ratings[index].share
      }
    }
  }
}

test "two nodes are joined as strongly as the best path between them" (sample: Sample) {
  graph = graph_of(sample)
  numbers = peel(graph, heaviest_first(graph))
  clusters = Clusters(graph, numbers)
  for edge in graph.edges.filter(edge => edge.a != edge.b) {
    var best = List.filled(graph.node_count, -1.0)
    best[edge.a] = F64.infinity()
    for _ in 0..graph.node_count {
      for index, step in graph.edges {
        strength = F64(numbers[index]) * step.weight
        best[step.a] = max(best[step.a], min(best[step.b], strength))
        best[step.b] = max(best[step.b], min(best[step.a], strength))
      }
    }

    expect clusters.junction(edge.a, edge.b).1 == best[edge.b]
  }
}

test "three links between two cliques are a third of their cut each, and in one group" {
  links = List.filled_by(3, node => Edge { a: node, b: 40 + node, weight: 1.0 })
  ratings = ratings_of(Graph.new(80, links + clique(0, 40) + clique(40, 80)))
  for rating in ratings[..3] {
    expect rating == Rating { share: 1.0 / 3.0, group: ratings[0].group }
  }

  // A clique of 40 splits into 20 spanning trees at best, and all of its edges are alike.
  expect ratings[3..].all(rating => rating.share <= 1.0 / 17.0 and rating.group != ratings[0].group)
}

test "a loop is rated by its share of the weight at its node" {
  node = each(0, 1)
  graph = Graph.new(2, [Edge { a: node, b: node, weight: 1.0 }, Edge { a: 0, b: 1, weight: 3.0 }])
  expect ratings_of(graph).map(rating => rating.share) == [0.25, 1.0]
}

test "the shares are the plain version's" (sample: Sample, seed: u64) {
  for graph in [graph_of(sample), lumpy_graph(seed)] {
    expect ratings_of(graph).map(rating => rating.share)
      == plain_shares(graph, heaviest_first(graph))
  }
}

test "a group is all the edges between two clusters, and no others" (sample: Sample, seed: u64) {
  for graph in [graph_of(sample), lumpy_graph(seed)] {
    groups = ratings_of(graph).map(rating => rating.group)
    indexes = List<Size>.filled_by(groups.size, index => index)
    for meeting in plain_meetings(graph, heaviest_first(graph)) {
      member = meeting.edges.first() else continue
      expect indexes.filter(index => groups[index] == groups[member]) == meeting.edges
    }
  }
}

test "a loop doesn't compete with the edges that leave its node" {
  node = each(0, 1)
  graph = Graph.new(2, [Edge { a: node, b: node, weight: 1.0 }, Edge { a: 0, b: 1, weight: 1.0 }])
  expect ratings_of(graph)[0].group != ratings_of(graph)[1].group
}

test "nodes that meet at the same strength join one cluster, however their edges are listed" (
  seed: u64,
) {
  var path = List.filled_by(63, a => Edge { a, b: a + 1, weight: 1.0 }), rng = random.new(seed)
  rng.shuffle(edit path)
  expect clusters_of(Graph.new(64, path)).smaller_sides() == []
}
