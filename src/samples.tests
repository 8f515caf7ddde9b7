// Graphs for the tests, and slow, plain ways to answer questions about them.

import math
import random
import ./graphs { Edge, Graph, max_weight }

// With so few nodes and weights, generated graphs have loops, repeated edges, bridges, and weights
// that are equal or nearly so.
pub const sample_nodes = 6

const sample_weights: List<F64> = [
  1.0,
  1.0,
  1.0,
  2.0,
  0.3,
  1000.0,
  0.0,
  -0.0,
  5e-324,
  max_weight,
  1.001,
  1.9,
]

pub type SampleNode = Int where 0 <= it < sample_nodes
pub type SampleWeight = Int where 0 <= it < 12
pub type Sample = List<(SampleNode, SampleNode, SampleWeight)> where it.size <= 30

pub fn graph_of(sample: Sample) -> Graph {
  edges = sample.map(((a, b, weight)) => Edge { a, b, weight: sample_weights[weight] })
  Graph.new(sample_nodes, edges)
}

// A larger graph, whose 16 nodes fall into lumps of one to five with light edges between them. It
// has loops, repeated edges and ties too.
pub fn lumpy_graph(seed: u64) -> Graph {
  var rng = random.new(seed)
  lump_size = 1 + rng.below(5)
  edges = List.filled_by(60, _ => {
    a = rng.below(16)
    b = if rng.chance(0.4) {
      rng.below(16)
    } else {
      min(a - a % lump_size + rng.below(lump_size), 15)
    }

    scale = if a / lump_size == b / lump_size { 8.0 } else { 1.0 }
    Edge { a, b, weight: scale * F64(1 + rng.below(3)) }
  })

  Graph.new(16, edges)
}

// A dense graph on a sample's nodes, in which some places are two or four times as large as
// others. The forests alone would underrate their edges.
pub fn uneven_graph(seed: u64) -> Graph {
  var rng = random.new(seed)
  sizes = List.filled_by(sample_nodes, _ => [1.0, 1.0, 2.0, 4.0][rng.below(4)])
  edges = List.filled_by(60, _ => {
    a = rng.below(sample_nodes)
    b = rng.below(sample_nodes)
    Edge { a, b, weight: sizes[a] * sizes[b] }
  })

  Graph.new(sample_nodes, edges)
}

// An edge of weight 1 between each two of the nodes from `from` to `to - 1`.
pub fn clique(from: Int, to: Int) -> List<Edge> {
  var edges = List<Edge>()
  for a in from..to {
    for b in a + 1..to { edges.push(Edge { a, b, weight: 1.0 }) }
  }

  edges
}

// Each two of five nodes are joined, with weights from 2 to 8.
pub fn five_nodes() -> Graph {
  Graph.new(5, clique(0, 5).map(edge => Edge { ..edge, weight: F64(1 + edge.a + edge.b) }))
}

// The smallest node that each node is connected to.
pub fn components(node_count: Size, edges: [Edge]) -> List<Int> {
  var labels = List.filled_by(node_count, node => node)
  while edges.first_where(edge => labels[edge.a] != labels[edge.b]) is some(edge) {
    smaller = min(labels[edge.a], labels[edge.b])
    labels[edge.a] = smaller
    labels[edge.b] = smaller
  }

  labels
}

pub fn connects(node_count: Size, edges: [Edge], edge: Edge) -> Bool {
  labels = components(node_count, edges)
  labels[edge.a] == labels[edge.b]
}

// Each set of a sample's nodes.
pub fn all_sides() -> List<List<Int>> {
  nodes = List.filled_by(sample_nodes, node => node)
  List.filled_by(1 << sample_nodes, bits => nodes.filter(node => ((bits >> node) & 1) == 1))
}

pub fn exact_cut(edges: [Edge], side: [Int]) -> F64 {
  crossing = edges.filter(edge => side.has(edge.a) != side.has(edge.b))
  math.exact_sum(crossing.map(edge => edge.weight))
}
