// Compares the original graph with the thinned one on a set of trial cuts.

part cut_lemmas

import random { Rng }
import ./graphs { Edge, Graph, degree_offsets, ends_below, max_size }

const random_half_count = 16

// What's on one side of a trial cut. A cluster is a group of nodes that are connected among
// themselves at least as strongly as to the rest, so its cut is where a thin connection would be.
pub type CutKind = node | cluster | random_half

pub data TrialCut {
  kind: CutKind,
  side: List<Int>,  // The nodes on one side, in ascending order.
  original: F64,    // The weight of the edges that cross it in the original graph.
  thinned: F64,     // The same in the thinned graph.
  error: F64,       // The change as a fraction of the original, so -0.1 means 10% too light.
}

// Measures the cut around each node, then around each of `clusters`, and then some random halves.
pub fn try_cuts(
  graph: Graph,
  kept: [Edge],
  take clusters: List<List<Int>>,
  edit rng: Rng,
) -> List<TrialCut> {
  proved require kept.size <= graph.edges.size,
    every edge in kept { edge.is_among(graph.node_count) }

  if graph.node_count < 2 { return [] }

  var scales = Scales(graph, kept), cuts = List<TrialCut>()
  for node in 0..graph.node_count { cuts.push(scales.compare(:node, [node])) }
  for side in take clusters { cuts.push(scales.compare(:cluster, side)) }
  for _ in 0..random_half_count {
    cuts.push(scales.compare(:random_half, random_half(graph.node_count, edit rng)))
  }

  cuts
}

fn random_half(node_count: Size, edit rng: Rng) -> List<Int> {
  var side = List<Int>()
  for node in 0..node_count {
    if rng.below(node_count - node) < node_count / 2 - side.size { side.push(node) }
  }

  side
}

// Weighs a cut in both graphs, looking only at the edges of the nodes on its side. No flag in
// is_inside is set between calls.
type Scales { original: Adjacency, thinned: Adjacency, is_inside: List<Bool> }

fn Scales.new(graph: Graph, kept: [Edge]) -> Scales {
  proved require kept.size <= graph.edges.size,
    every edge in kept { edge.is_among(graph.node_count) }

  Scales {
    original: Adjacency(graph.node_count, graph.edges),
    thinned: Adjacency(graph.node_count, kept),
    is_inside: List.filled(graph.node_count, false),
  }
}

fn Scales.compare(edit self, kind: CutKind, take side: List<Int>) -> TrialCut {
  for node in side { @is_inside[node] = true }
  original = @original.weight_leaving(side, @is_inside)
  thinned = @thinned.weight_leaving(side, @is_inside)
  for node in side { @is_inside[node] = false }

  // A cut that weighed nothing still weighs nothing, and has no error.
  error = if thinned == original { 0.0 } else { (thinned - original) / original }
  TrialCut { kind, side, original, thinned, error }
}

// A node's neighbors run from its offset to the next node's.
type Adjacency { offsets: List<Size>, neighbors: List<Neighbor> }
type Neighbor { node: Int, weight: F64 }

spec fn Adjacency.lists(self, node_count: Int, edges: [Edge]) -> Bool {
  @offsets.size == node_count + 1
    and (every neighbor in @neighbors { 0 <= neighbor.node < node_count })
    and every node in 0..node_count {
      @offsets[node] <= @offsets[node + 1] <= @neighbors.size
        and identical(@neighbors[@offsets[node]..@offsets[node + 1]], neighbors_of(edges, node))
    }
}

fn Adjacency.new(node_count: Size, edges: [Edge]) -> Adjacency {
  proved require node_count <= max_size, edges.size <= max_size
  proved require every edge in edges { edge.is_among(node_count) }

  claim result.lists(node_count, edges)

  offsets = degree_offsets(node_count, edges)
  proof offsets_fit(node_count, edges, offsets)
  var next = copy offsets
  var neighbors = List.filled(2 * edges.size, Neighbor { node: 0, weight: 0.0 })
  for at, edge in edges {
    invariant next.size == offsets.size and neighbors.size == 2 * edges.size
    invariant every neighbor in neighbors { 0 <= neighbor.node < node_count }
    invariant every node in 0..node_count {
      offsets[node] <= next[node] <= offsets[node + 1]
        and identical(neighbors[offsets[node]..next[node]], neighbors_of(edges[..at], node))
    }

    proof has_room(edges, at, edge.a)
    proof has_room(edges, at, edge.b)
    place(edit neighbors, edit next, offsets, edge.a, Neighbor {
      node: edge.b,
      weight: edge.weight,
    })

    place(edit neighbors, edit next, offsets, edge.b, Neighbor {
      node: edge.a,
      weight: edge.weight,
    })

    prove every node in 0..node_count {
      identical(
        neighbors_of(edges[..at + 1], node),
        neighbors_of(edges[..at], node) + seen_from(edge, node),
      )
    }
  }

  Adjacency { offsets, neighbors }
}

// Adds a neighbor to the part of the list that's for `from`, which is filled up to next[from].
inline fn place(
  edit neighbors: [Neighbor],
  edit next: [Size],
  offsets: [Size],
  from: Int,
  neighbor: Neighbor,
) {
  proved require next.size == offsets.size,
    0 <= from < offsets.size - 1,
    next[from] < offsets[from + 1]
  proved require every later in 0..offsets.size {
    every node in 0..later { offsets[node] <= offsets[later] }
  }

  proved require every node in 0..offsets.size - 1 {
    offsets[node] <= next[node] <= offsets[node + 1] <= neighbors.size
  }

  claim every each in neighbors {
    identical(each, neighbor) or any earlier in old neighbors { identical(each, earlier) }
  }

  claim every node in 0..offsets.size - 1 {
    next[node] == (old next)[node] + if node == from { 1 } else { 0 }
  }

  claim every node in 0..offsets.size - 1 {
    identical(
      neighbors[offsets[node]..next[node]],
      (old neighbors)[offsets[node]..(old next)[node]] + if node == from { [neighbor] } else { [] },
    )
  }

  neighbors[next[from]] = neighbor
  next[from] += 1
}

// This only adds. Subtracting the inner edges from a total would lose a light cut to rounding.
fn Adjacency.weight_leaving(self, side: [Int], is_inside: [Bool]) -> F64 {
  var total = 0.0
  for node in side {
    for neighbor in @neighbors[@offsets[node]..@offsets[node + 1]] {
      total += if is_inside[neighbor.node] { 0.0 } else { neighbor.weight }
    }
  }

  total
}
