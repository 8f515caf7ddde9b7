import ./graphs { Edge }
import ./samples { Sample, connects, graph_of }

test "every edge is listed once, heaviest first" (sample: Sample) {
  graph = graph_of(sample)
  order = heaviest_first(graph)
  expect order.sorted() == List<Size>.filled_by(sample.size, index => index)
  expect order.map(index => -graph.edges[index].weight).is_sorted()
}

test "the first forest leaves out the lightest edge of a cycle" {
  graph = Graph.new(3, [
    Edge { a: 0, b: 1, weight: 5.0 },
    Edge { a: 1, b: 2, weight: 1.0 },
    Edge { a: 2, b: 0, weight: 3.0 },
  ])

  expect first_forest(graph, heaviest_first(graph)) == [true, false, true]
}

// Peels one forest at a time, as the spec describes it, and returns the edges of each.
fn peel_plainly(graph: Graph, order: [Size]) -> List<List<Size>> {
  var forests = List<List<Size>>()
  var left = order.filter(index => graph.edges[index].a != graph.edges[index].b)
  while not left.is_empty() {
    var forest = List<Size>()
    for index in left {
      edges = forest.map(member => graph.edges[member])
      if not connects(graph.node_count, edges, graph.edges[index]) { forest.push(index) }
    }

    left.retain(index => not forest.has(index))
    forests.push(forest)
  }

  forests
}

test "the first forest is the plain version's" (sample: Sample) {
  graph = graph_of(sample)
  order = heaviest_first(graph)
  is_in_forest = first_forest(graph, order)
  expect order.filter(index => is_in_forest[index]) == (peel_plainly(graph, order).first() else [])
}
