// Graphs of towns, with streets inside them and roads between them.

import random { Rng }
import /src/samples { clique, connects }
import /thinning { Edge, Graph }

// A graph whose towns are known beforehand, and not found by the package.
pub data Region { graph: Graph, town_of: List<Int> }

// For each two towns whose roads are the only way between them, the indexes of those roads.
pub fn Region.lone_connections(self) -> List<List<Size>> {
  var roads = Map<(Int, Int), List<Size>>()
  for index, edge in @graph.edges {
    (s, t) = (@town_of[edge.a], @town_of[edge.b])
    if s != t { roads.get_or_insert((min(s, t), max(s, t)), []).push(index) }
  }

  ways = roads.keys().map(((a, b)) => Edge { a, b, weight: 1.0 })
  town_count = Set.of(@town_of).size
  ways
    .filter(way => not connects(town_count, ways.filter(other => other != way), way))
    .map(way => roads[(way.a, way.b)])
}

// Towns of 50 places, where place p is in town p mod their number. Road k joins the kth places of
// two neighbors.
pub fn towns_of_fifty(neighbors: [(Int, Int)], road_count: Size, weight: F64) -> Region {
  count = neighbors.size + 1
  var edges = clique(0, 50 * count).filter(edge => edge.a % count == edge.b % count)
  for (s, t) in neighbors {
    for k in 0..road_count {
      edges.push(Edge { a: count * k + min(s, t), b: count * k + max(s, t), weight })
    }
  }

  edges.sort_by(edge => (edge.a, edge.b))
  town_of = List.filled_by(50 * count, place => place % count)
  Region { graph: Graph.new(town_of.size, edges), town_of }
}

// Two to seven towns, each a neighbor of some earlier one, and at times a ring among them. The
// roads between two weigh at most an eighth of what any place has in its town, though one may be
// heavier than a street. The places' numbers, the edges' order and their ends are all shuffled.
pub fn generated_region(edit rng: Rng) -> Region {
  sizes = List.filled_by(2 + rng.below(6), _ => 20 + rng.below(15))
  starts = List.filled_by(sizes.size + 1, town => sizes[..town].sum())
  jitter = [0.0, 0.0, 0.2][rng.below(3)]
  var edges = List<Edge>(), town_of = List.filled(sizes.sum(), 0)
  var names = List.filled_by(town_of.size, place => place)
  rng.shuffle(edit names)
  for town in 0..sizes.size {
    weight = [1.0, 1.0, 1.5, 10.0][rng.below(4)]
    edges += clique(starts[town], starts[town + 1]).map(edge => Edge { ..edge, weight })
    for place in starts[town]..starts[town + 1] { town_of[names[place]] = town }
  }

  var neighbors = List.filled_by(sizes.size - 1, at => (rng.below(at + 1), at + 1))
  if sizes.size > 3 and rng.chance(0.3) { neighbors.push_unique((0, sizes.size - 1)) }

  // There are only two kinds of connection, so that several are often just as strong.
  kinds = List.filled_by(2, _ => (2 + rng.below(20), [0.0, 0.01, 1.0, 2.0][rng.below(4)]))
  for (s, t) in neighbors {
    (road_count, total) = kinds[rng.below(2)]
    for _ in 0..road_count {
      (a, b) = (starts[s] + rng.below(sizes[s]), starts[t] + rng.below(sizes[t]))
      edges.push(Edge { a, b, weight: total / F64(road_count) })
    }
  }

  rng.shuffle(edit edges)
  for edit edge in edges {
    (a, b) = if rng.chance(0.5) { (edge.a, edge.b) } else { (edge.b, edge.a) }
    edge = Edge { a: names[a], b: names[b], weight: edge.weight * (1.0 + jitter * rng.float()) }
  }

  Region { graph: Graph.new(town_of.size, edges), town_of }
}
