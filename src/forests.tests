import ./graphs { Edge }
import ./plain { peel_plainly, plain_forest_numbers }
import ./samples { Sample, clique, graph_of }

test "every edge is listed once, heaviest first" (sample: Sample) {
  graph = graph_of(sample)
  order = heaviest_first(graph)
  expect order.sorted() == List<Size>.filled_by(sample.size, index => index)
  expect order.map(index => -graph.edges[index].weight).is_sorted()
}

test "the first forest leaves out the lightest edge of a cycle" {
  graph = Graph.new(3, [
    Edge { a: 0, b: 1, weight: 5.0 },
    Edge { a: 1, b: 2, weight: 1.0 },
    Edge { a: 2, b: 0, weight: 3.0 },
  ])

  expect first_forest(graph, heaviest_first(graph)) == [true, false, true]
}

test "the first forest is the plain version's" (sample: Sample) {
  graph = graph_of(sample)
  order = heaviest_first(graph)
  is_in_forest = first_forest(graph, order)
  expect order.filter(index => is_in_forest[index]) == (peel_plainly(graph, order).first() else [])
}

fn expect_plain_forests(graph: Graph) {
  order = heaviest_first(graph)
  expect peel(graph, order) == plain_forest_numbers(graph, order)
}

test "peeling in one pass gives the same forests as peeling one at a time" (sample: Sample) {
  expect_plain_forests(graph_of(sample))
}

test "the search finds an early forest for a light edge between nodes that are in many" {
  link_count = each(1, 2, 5, 9)
  links = List.filled_by(link_count, node => Edge { a: node, b: 14 + node, weight: 0.5 })
  expect_plain_forests(Graph.new(28, clique(0, 14) + clique(14, 28) + links))
}

test "many forests on many nodes don't need a slot for each node in each forest" {
  graph = Graph.new(100_000, List.filled(100_000, Edge { a: 99_998, b: 99_999, weight: 1.0 }))
  expect peel(graph, heaviest_first(graph)).max() == 100_000
}
