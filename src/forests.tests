import ./graphs { Edge }
import ./plain { peel_plainly, plain_forest_numbers }
import ./samples { Sample, clique, graph_of }

fn expect_heaviest_first(graph: Graph) {
  order = heaviest_first(graph)
  expect order.sorted() == List<Size>.filled_by(graph.edges.size, index => index)

  var lightest = F64.infinity()
  for weight in order.map(index => graph.edges[index].weight) {
    expect weight == 0.0 or weight < 2.0 * lightest
    lightest = min(lightest, weight)
  }
}

test "every edge is listed once, and before any of half its weight or less" (sample: Sample) {
  expect_heaviest_first(graph_of(sample))
}

test "a chain of nearly equal weights never ties one with its double" (multiples: List<u8>) {
  for unit in [5e-324, 1e-310, 0.1, 1.0, 1e286] {
    edges = multiples.map(multiple => Edge { a: 0, b: 1, weight: F64(multiple % 32) * unit })
    expect_heaviest_first(Graph.new(2, edges))
  }
}

test "weights that are over two thirds of the heaviest are all its ties" {
  unit = each(5e-324, 0.01, 1.0, 1e286)
  edges = List.filled_by(30, at => Edge { a: 0, b: 1, weight: F64(90 - at) * unit })
  equals = List.filled(30, edges[0])
  expect heaviest_first(Graph.new(2, edges)) == heaviest_first(Graph.new(2, equals))
}

test "the essential edges leave out the lightest edge of a cycle" {
  graph = Graph.new(3, [
    Edge { a: 0, b: 1, weight: 5.0 },
    Edge { a: 1, b: 2, weight: 1.0 },
    Edge { a: 2, b: 0, weight: 3.0 },
  ])

  expect essential_edges(graph, heaviest_first(graph)) == [true, false, true]
}

test "with no pins, the essential edges are the plain version's first forest" (sample: Sample) {
  graph = graph_of(sample)
  order = heaviest_first(graph)
  is_essential = essential_edges(graph, order)
  expect order.filter(index => is_essential[index]) == (peel_plainly(graph, order).first() else [])
}

fn expect_plain_forests(graph: Graph) {
  order = heaviest_first(graph)
  expect peel(graph, order) == plain_forest_numbers(graph, order)
}

test "peeling in one pass gives the same forests as peeling one at a time" (sample: Sample) {
  expect_plain_forests(graph_of(sample))
}

test "the search finds an early forest for a light edge between nodes that are in many" {
  link_count = each(1, 2, 5, 9)
  links = List.filled_by(link_count, node => Edge { a: node, b: 14 + node, weight: 0.5 })
  expect_plain_forests(Graph.new(28, clique(0, 14) + clique(14, 28) + links))
}

test "many forests on many nodes don't need a slot for each node in each forest" {
  graph = Graph.new(100_000, List.filled(100_000, Edge { a: 99_998, b: 99_999, weight: 1.0 }))
  expect peel(graph, heaviest_first(graph)).max() == 100_000
}
