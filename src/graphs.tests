fn with_second(edge: Edge) -> Graph { Graph.new(3, [Edge { a: 0, b: 1, weight: 1.0 }, edge]) }

test "an edge's ends have to be nodes of the graph" {
  node = each(-1, 3, Int.min_value(), Int.max_value())
  expect with_second(Edge { a: node, b: 0, weight: 1.0 }) fails :no_such_node(1)
  expect with_second(Edge { a: 0, b: node, weight: 1.0 }) fails :no_such_node(1)
}

test "a weight that's negative, too large or not a number is refused" {
  weight = each(-1.0, -5e-324, 2e289, F64.infinity(), F64.nan())
  expect with_second(Edge { a: 1, b: 2, weight }) fails :bad_weight(1)
}

test "loops, repeated edges and extreme weights are accepted" {
  edge = Edge { a: each(0, 1), b: 1, weight: each(0.0, -0.0, 5e-324, max_weight) }
  expect with_second(edge).edges[1] == edge
}

test "a graph can be empty, but can't have too many nodes" {
  expect Graph.new(0, []) succeeds
  expect Graph.new(max_size, []) succeeds
  expect Graph.new(max_size + 1, []) fails :too_large
}

test "a refusal says what's wrong" {
  expect "{InvalidGraph.too_large}"
    == "a graph can have at most 1073741824 nodes, and as many edges"
  expect "{InvalidGraph.no_such_node(4)}" == "edge 4 has an end that isn't one of the graph's nodes"
  expect "{InvalidGraph.bad_weight(4)}" == "the weight of edge 4 isn't a number from 0 to 1e+289"
}
