import ./forests { heaviest_first }
import ./graphs { Edge }
import ./plain { plain_shares }
import ./samples { Sample, all_sides, clique, exact_cut, graph_of, lumpy_graph, uneven_graph }
import ./survey { survey_of }

test "an edge starts with its weight times the number of its forest, and a loop with 0" {
  edges = [Edge { a: 0, b: 0, weight: 5.0 }] + List.filled(3, Edge { a: 0, b: 1, weight: 2.0 })
  strengths = survey_of(Graph.new(2, edges)).strengths
  expect strengths[0] == 0.0 and strengths[1..].sorted_by(strength => strength) == [2.0, 4.0, 6.0]
}

test "any cut between an edge's ends weighs at least half of its strength" (
  sample: Sample,
  seed: u64,
) {
  for graph in [graph_of(sample), uneven_graph(seed)] {
    strengths = survey_of(graph).strengths
    for side in all_sides() {
      whole = exact_cut(graph.edges, side)
      for index, edge in graph.edges {
        if side.has(edge.a) != side.has(edge.b) { expect strengths[index] <= 2.0 * whole }
      }
    }
  }
}

test "one edge of a bundle rises to its total weight, and the others stay as they were" {
  links = List.filled_by(3, node => Edge { a: node, b: 40 + node, weight: 2.0 })
  strengths = survey_of(Graph.new(80, links + clique(0, 40) + clique(40, 80))).strengths
  expect strengths[..3].sorted_by(strength => strength) == [2.0, 2.0, 6.0]
}

// Which of a bundle's edges rises is arbitrary, so the remaining tests look at the shares. An
// edge's share is its weight over the strength that joins its ends.

test "heavier links are rated by their bundle's weight, up to the strength of the two cliques" {
  // The links come first and make no cycle, so each is in the first forest.
  (link_count, least, most) = each((3, 6.0, 6.0), (30, 17.0, 22.0))
  links = List.filled_by(link_count, node => Edge { a: node, b: 40 + node, weight: 2.0 })
  shares = survey_of(Graph.new(80, links + clique(0, 40) + clique(40, 80))).shares
  expect shares[..link_count].all(share => 2.0 / most <= share <= 2.0 / least)
}

test "with whole weights, the shares are exactly the plain version's" (seed: u64) {
  for graph in [lumpy_graph(seed), uneven_graph(seed)] {
    expect survey_of(graph).shares == plain_shares(graph, heaviest_first(graph))
  }
}

// The two versions add up a bundle in different orders, which shows unless the weights are whole
// numbers.
test "with any weights, the shares differ from the plain version's only by rounding" (
  sample: Sample,
) {
  graph = graph_of(sample)
  shares = survey_of(graph).shares
  for index, share in plain_shares(graph, heaviest_first(graph)) {
    expect (shares[index] - share).abs() <= 1e-14 * share
  }
}
