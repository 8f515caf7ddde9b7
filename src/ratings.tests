import ./graphs { Edge }
import ./plain { plain_meetings }
import ./samples {
  Sample, all_sides, clique, components, exact_cut, graph_of, lumpy_graph, uneven_graph,
}
import ./survey { Survey, survey_of }

// The largest ratio below 2 between two weights, which is 1 unless some are nearly equal.
fn widest_tie(edges: [Edge]) -> F64 {
  ratios = edges.flat_map(first => edges.map(second => first.weight / second.weight))
  ratios.filter(ratio => 1.0 < ratio < 2.0).max() else 1.0
}

fn expect_shares_bound_cuts(graph: Graph) {
  slack = widest_tie(graph.edges)
  shares = survey_of(graph).shares
  expect shares.all(share => 0.0 <= share <= 1.0)
  for side in all_sides() {
    whole = exact_cut(graph.edges, side)
    for index, edge in graph.edges {
      if side.has(edge.a) != side.has(edge.b) and edge.weight > 0.0 {
        expect edge.weight / (slack * whole) <= shares[index]
      }
    }
  }
}

test "no edge is more of a cut than its share says, but for how much ties differ" (
  sample: Sample,
  seed: u64,
) {
  for graph in [graph_of(sample), uneven_graph(seed)] { expect_shares_bound_cuts(graph) }
}

test "three links between two cliques are a third of their cut each, and in one group" {
  links = List.filled_by(3, node => Edge { a: node, b: 40 + node, weight: 1.0 })
  Survey { shares, groups, .. } = survey_of(Graph.new(80, links + clique(0, 40) + clique(40, 80)))
  for index in 0..3 {
    expect shares[index] == 1.0 / 3.0 and groups.numbers[index] == groups.numbers[0]
  }

  // A clique of 40 splits into 20 spanning trees at best, and all of its edges are alike.
  for index in 3..shares.size {
    expect shares[index] <= 1.0 / 17.0 and groups.numbers[index] != groups.numbers[0]
  }
}

test "a loop is rated by its share of the weight at its node" {
  node = each(0, 1)
  graph = Graph.new(2, [Edge { a: node, b: node, weight: 1.0 }, Edge { a: 0, b: 1, weight: 3.0 }])
  expect survey_of(graph).shares == [0.25, 1.0]
}

test "a loop doesn't compete with the edges that leave its node" {
  node = each(0, 1)
  graph = Graph.new(2, [Edge { a: node, b: node, weight: 1.0 }, Edge { a: 0, b: 1, weight: 1.0 }])
  groups = survey_of(graph).groups
  expect groups.numbers[0] != groups.numbers[1]
}

test "a group is all the edges between two clusters, and no others" (sample: Sample, seed: u64) {
  for graph in [graph_of(sample), lumpy_graph(seed)] {
    Survey { strengths, groups, .. } = survey_of(graph)
    indexes = List<Size>.filled_by(graph.edges.size, index => index)
    for meeting in plain_meetings(graph, strengths) {
      expect indexes.filter(index => groups.numbers[index] == groups.numbers[meeting.edges[0]])
        == meeting.edges
    }
  }
}

// Any strengths will do, and a sample's weights have many ties.
test "the edges of a cut are one group, if they all run between the same two clusters" (
  sample: Sample,
) {
  graph = graph_of(sample)
  strengths = graph.edges.map(edge => edge.weight)
  groups = rate_edges(graph, Clusters(graph, strengths, :largest_first)).groups
  indexes = List<Size>.filled_by(graph.edges.size, index => index)
  for side in all_sides() {
    cut = indexes.filter(index => side.has(graph.edges[index].a) != side.has(graph.edges[index].b))
    strongest = cut.map(index => strengths[index]).max() else continue
    labels = components(graph.node_count, graph.edges.filter(edge => edge.weight > strongest))
    ends = cut.flat_map(index => [labels[graph.edges[index].a], labels[graph.edges[index].b]])
    if Set.of(ends).size == 2 {
      expect indexes.filter(index => groups.numbers[index] == groups.numbers[cut[0]]) == cut
    }
  }
}
