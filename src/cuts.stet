// Compares the original graph with the thinned one on a set of trial cuts.

import random { Rng }
import ./graphs { Edge, Graph, degree_offsets }

const random_half_count = 16

// What's on one side of a trial cut. A cluster is a group of nodes that are connected among
// themselves at least as strongly as to the rest, so its cut is where a thin connection would be.
pub type CutKind = node | cluster | random_half

pub data TrialCut {
  kind: CutKind,
  side: List<Int>,  // The nodes on one side, in ascending order.
  original: F64,    // The weight of the edges that cross it in the original graph.
  thinned: F64,     // The same in the thinned graph.
  error: F64,       // The change as a fraction of the original, so -0.1 means 10% too light.
}

// Measures the cut around each node, then around each of `clusters`, and then some random halves.
pub fn try_cuts(
  graph: Graph,
  kept: [Edge],
  take clusters: List<List<Int>>,
  edit rng: Rng,
) -> List<TrialCut> {
  if graph.node_count < 2 { return [] }

  var scales = Scales(graph, kept), cuts = List<TrialCut>()
  for node in 0..graph.node_count { cuts.push(scales.compare(:node, [node])) }
  for side in take clusters { cuts.push(scales.compare(:cluster, side)) }
  for _ in 0..random_half_count {
    cuts.push(scales.compare(:random_half, random_half(graph.node_count, edit rng)))
  }

  cuts
}

fn random_half(node_count: Size, edit rng: Rng) -> List<Int> {
  var side = List<Int>()
  for node in 0..node_count {
    if rng.below(node_count - node) < node_count / 2 - side.size { side.push(node) }
  }

  side
}

// Weighs a cut in both graphs, looking only at the edges of the nodes on its side. No flag in
// is_inside is set between calls.
type Scales { original: Adjacency, thinned: Adjacency, is_inside: List<Bool> }

fn Scales.new(graph: Graph, kept: [Edge]) -> Scales {
  Scales {
    original: Adjacency(graph.node_count, graph.edges),
    thinned: Adjacency(graph.node_count, kept),
    is_inside: List.filled(graph.node_count, false),
  }
}

fn Scales.compare(edit self, kind: CutKind, take side: List<Int>) -> TrialCut {
  for node in side { @is_inside[node] = true }
  original = @original.weight_leaving(side, @is_inside)
  thinned = @thinned.weight_leaving(side, @is_inside)
  for node in side { @is_inside[node] = false }

  // A cut that weighed nothing still weighs nothing, and has no error.
  error = if thinned == original { 0.0 } else { (thinned - original) / original }
  TrialCut { kind, side, original, thinned, error }
}

// A node's neighbors run from its offset to the next node's.
type Adjacency { offsets: List<Size>, neighbors: List<Neighbor> }
type Neighbor { node: Int, weight: F64 }

fn Adjacency.new(node_count: Size, edges: [Edge]) -> Adjacency {
  offsets = degree_offsets(node_count, edges)
  var next = copy offsets
  var neighbors = List.filled(2 * edges.size, Neighbor { node: 0, weight: 0.0 })
  for edge in edges {
    for (from, to) in [(edge.a, edge.b), (edge.b, edge.a)] {
      neighbors[next[from]] = Neighbor { node: to, weight: edge.weight }
      next[from] += 1
    }
  }

  Adjacency { offsets, neighbors }
}

// This only adds. Subtracting the inner edges from a total would lose a light cut to rounding.
fn Adjacency.weight_leaving(self, side: [Int], is_inside: [Bool]) -> F64 {
  var total = 0.0
  for node in side {
    for neighbor in @neighbors[@offsets[node]..@offsets[node + 1]] {
      total += neighbor.weight * F64(Int(not is_inside[neighbor.node]))
    }
  }

  total
}
