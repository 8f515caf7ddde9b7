// Compares the original graph with the thinned one on a set of trial cuts.

part cut_lemmas

import random { Rng }
import ./graphs { Edge, Graph, degree_offsets, ends_below, max_size }

const random_half_count = 16

// What's on one side of a trial cut. A cluster is a group of nodes that are connected among
// themselves at least as strongly as to the rest, so its cut is where a thin connection would be.
pub type CutKind = node | cluster | random_half

pub data TrialCut {
  kind: CutKind,
  side: List<Int>,  // The nodes on one side, in ascending order.
  original: F64,    // The weight of the edges that cross it in the original graph.
  thinned: F64,     // The same in the thinned graph.
  error: F64,       // The change as a fraction of the original, so -0.1 means 10% too light.
}

// Whether `total` is what comes of adding up the edges that cross a cut, each once. Floats round,
// so the order matters to the last few digits, and it's left open.
pub spec fn is_cut_weight(total: F64, edges: [Edge], side: [Int]) -> Bool {
  any weights: List<F64> {
    is_permutation(weights, crossing_weights(edges, side)) and identical(total, weights.sum())
  }
}

pub spec fn crossing_weights(edges: [Edge], side: [Int]) -> [F64] {
  edges.filter(edge => edge.crosses(side)).map(edge => edge.weight)
}

// Whether a trial cut gives the real weights of its side in these two graphs, and the real error.
pub spec fn TrialCut.is_true_of(self, original: [Edge], thinned: [Edge]) -> Bool {
  is_cut_weight(@original, original, @side)
    and is_cut_weight(@thinned, thinned, @side)
    and identical(
      @error,
      if @thinned == @original { 0.0 } else { (@thinned - @original) / @original },
    )
}

// Whether these are nodes of the graph, in ascending order and with no repeats.
pub spec fn is_side(side: [Int], node_count: Int) -> Bool {
  (every node in side { 0 <= node < node_count }) and every later in 0..side.size {
    every earlier in 0..later { side[earlier] < side[later] }
  }
}

// The first cuts are around each node, and the last 16 are around half of the nodes.
pub spec fn has_nodes_and_halves(cuts: [TrialCut], node_count: Int) -> Bool {
  if node_count < 2 { return cuts.is_empty() }
  cuts.size >= node_count + 16 and every at, cut in cuts {
    if at < node_count {
      cut.kind == :node and cut.side == [at]
    } else if at < cuts.size - 16 {
      cut.kind == :cluster
    } else {
      cut.kind == :random_half and cut.side.size == node_count / 2
    }
  }
}

// Weighs one cut by going through all of the edges. `side` may have any numbers, in any order.
pub fn weigh_cut(edges: [Edge], side: [Int]) -> F64 {
  claim identical(result, crossing_weights(edges, side).sum())

  nodes = Set.of(side)
  var total = 0.0
  for at, edge in edges {
    invariant identical(total, crossing_weights(edges[..at], side).sum())
      and not identical(total, -0.0)

    prove identical(
      crossing_weights(edges[..at + 1], side),
      crossing_weights(edges[..at], side) + if edge.crosses(side) { [edge.weight] } else { [] },
    )
    total += if nodes.has(edge.a) != nodes.has(edge.b) { edge.weight } else { 0.0 }
  }

  total
}

// Measures the cut around each node, then around each of `clusters`, and then some random halves.
pub fn try_cuts(
  graph: Graph,
  kept: [Edge],
  take clusters: List<List<Int>>,
  edit rng: Rng,
) -> List<TrialCut> {
  proved require kept.size <= graph.edges.size,
    every edge in kept { edge.is_among(graph.node_count) }
  proved require every side in clusters { is_side(side, graph.node_count) }

  claim every cut in result {
    is_side(cut.side, graph.node_count) and cut.is_true_of(graph.edges, kept)
  }

  claim has_nodes_and_halves(result, graph.node_count)

  if graph.node_count < 2 { return [] }

  var scales = Scales(graph, kept), cuts = List<TrialCut>()
  for node in 0..graph.node_count {
    invariant cuts.size == node and every at, cut in cuts { cut.kind == :node and cut.side == [at] }

    cuts.push(scales.compare(:node, [node]))
  }

  for side in take clusters {
    invariant cuts.size >= graph.node_count and every at, cut in cuts {
      if at < graph.node_count {
        cut.kind == :node and cut.side == [at]
      } else {
        cut.kind == :cluster
      }
    }

    cuts.push(scales.compare(:cluster, side))
  }

  spec before = cuts
  for count in 0..random_half_count {
    invariant cuts.size == before.size + count and every at, cut in cuts {
      if at < before.size {
        identical(cut, before[at])
      } else {
        cut.kind == :random_half and cut.side.size == graph.node_count / 2
      }
    }

    cuts.push(scales.compare(:random_half, random_half(graph.node_count, edit rng)))
  }

  cuts
}

fn random_half(node_count: Size, edit rng: Rng) -> List<Int> {
  claim is_side(result, node_count) and result.size == node_count / 2

  var side = List<Int>()
  for node in 0..node_count {
    invariant is_side(side, node) and 0 <= node_count / 2 - side.size <= node_count - node

    if rng.below(node_count - node) < node_count / 2 - side.size { side.push(node) }
  }

  side
}

// Weighs a cut in both graphs, looking only at the edges of the nodes on its side.
type Scales { original: Adjacency, thinned: Adjacency, is_inside: List<Bool> }

// No flag in is_inside is set between calls.
spec fn Scales.is_for(self, node_count: Int, original: [Edge], thinned: [Edge]) -> Bool {
  @is_inside.size == node_count
    and (every flag in @is_inside { not flag })
    and @original.is_valid(node_count)
    and identical(@original.edges, original)
    and @thinned.is_valid(node_count)
    and identical(@thinned.edges, thinned)
}

fn Scales.new(graph: Graph, kept: [Edge]) -> Scales {
  proved require kept.size <= graph.edges.size,
    every edge in kept { edge.is_among(graph.node_count) }

  claim result.is_for(graph.node_count, graph.edges, kept)

  Scales {
    original: Adjacency(graph.node_count, graph.edges),
    thinned: Adjacency(graph.node_count, kept),
    is_inside: List.filled(graph.node_count, false),
  }
}

fn Scales.compare(edit self, kind: CutKind, take side: List<Int>) -> TrialCut {
  proved require @is_for(@is_inside.size, @original.edges, @thinned.edges),
    is_side(side, @is_inside.size)

  claim @is_for(old @is_inside.size, old @original.edges, old @thinned.edges)
  claim result.kind == kind and result.side == old side
  claim result.is_true_of(@original.edges, @thinned.edges)

  for node in side { @is_inside[node] = true }

  original = @original.weight_leaving(side, @is_inside)
  thinned = @thinned.weight_leaving(side, @is_inside)
  for at, node in side {
    invariant every other, flag in @is_inside { not flag or side[at..].has(other) }

    @is_inside[node] = false
  }

  // A cut that weighed nothing still weighs nothing, and has no error.
  error = if thinned == original { 0.0 } else { (thinned - original) / original }
  TrialCut { kind, side, original, thinned, error }
}

// A node's neighbors run from its offset to the next node's.
type Adjacency { offsets: List<Size>, neighbors: List<Neighbor>, edges: ProofOnly<List<Edge>> }
type Neighbor { node: Int, weight: F64 }

spec fn Adjacency.is_valid(self, node_count: Int) -> Bool {
  @edges.size <= max_size
    and @offsets.size == node_count + 1
    and (every neighbor in @neighbors { 0 <= neighbor.node < node_count })
    and every node in 0..node_count {
      @offsets[node] <= @offsets[node + 1] <= @neighbors.size
        and identical(@neighbors[@offsets[node]..@offsets[node + 1]], neighbors_of(@edges, node))
    }
}

fn Adjacency.new(node_count: Size, edges: [Edge]) -> Adjacency {
  proved require node_count <= max_size, edges.size <= max_size
  proved require every edge in edges { edge.is_among(node_count) }

  claim result.is_valid(node_count) and identical(result.edges, edges)

  offsets = degree_offsets(node_count, edges)
  proof offsets_fit(node_count, edges, offsets)
  var next = copy offsets
  var neighbors = List.filled(2 * edges.size, Neighbor { node: 0, weight: 0.0 })
  for at, edge in edges {
    invariant next.size == offsets.size and neighbors.size == 2 * edges.size
    invariant every neighbor in neighbors { 0 <= neighbor.node < node_count }
    invariant every node in 0..node_count {
      offsets[node] <= next[node] <= offsets[node + 1]
        and identical(neighbors[offsets[node]..next[node]], neighbors_of(edges[..at], node))
    }

    proof has_room(edges, at, edge.a)
    proof has_room(edges, at, edge.b)
    place(edit neighbors, edit next, offsets, edge.a, Neighbor {
      node: edge.b,
      weight: edge.weight,
    })

    place(edit neighbors, edit next, offsets, edge.b, Neighbor {
      node: edge.a,
      weight: edge.weight,
    })

    prove every node in 0..node_count {
      identical(
        neighbors_of(edges[..at + 1], node),
        neighbors_of(edges[..at], node) + seen_from(edge, node),
      )
    }
  }

  Adjacency { offsets, neighbors, edges: proof_only(edges) }
}

// Adds a neighbor to the part of the list that's for `from`, which is filled up to next[from].
inline fn place(
  edit neighbors: [Neighbor],
  edit next: [Size],
  offsets: [Size],
  from: Int,
  neighbor: Neighbor,
) {
  proved require next.size == offsets.size,
    0 <= from < offsets.size - 1,
    next[from] < offsets[from + 1]
  proved require every later in 0..offsets.size {
    every node in 0..later { offsets[node] <= offsets[later] }
  }

  proved require every node in 0..offsets.size - 1 {
    offsets[node] <= next[node] <= offsets[node + 1] <= neighbors.size
  }

  claim every each in neighbors {
    identical(each, neighbor) or any earlier in old neighbors { identical(each, earlier) }
  }

  claim every node in 0..offsets.size - 1 {
    next[node] == (old next)[node] + if node == from { 1 } else { 0 }
  }

  claim every node in 0..offsets.size - 1 {
    identical(
      neighbors[offsets[node]..next[node]],
      (old neighbors)[offsets[node]..(old next)[node]] + if node == from { [neighbor] } else { [] },
    )
  }

  neighbors[next[from]] = neighbor
  next[from] += 1
}

// This only adds. Subtracting the inner edges from a total would lose a light cut to rounding.
fn Adjacency.weight_leaving(self, side: [Int], is_inside: [Bool]) -> F64 {
  proved require @is_valid(is_inside.size), is_side(side, is_inside.size)
  proved require every node, flag in is_inside { flag == side.has(node) }

  claim is_cut_weight(result, @edges, side)

  var total = 0.0
  for at, node in side {
    invariant identical(total, weights_by_node(@edges, side, at).sum())
      and not identical(total, -0.0)

    neighbors = @neighbors[@offsets[node]..@offsets[node + 1]]
    for count, neighbor in neighbors {
      invariant not identical(total, -0.0)
      invariant identical(
        total,
        (weights_by_node(@edges, side, at) + weights_outside(neighbors[..count], side)).sum(),
      )

      proof one_more_neighbor(weights_by_node(@edges, side, at), neighbors, count, side)
      total += if is_inside[neighbor.node] { 0.0 } else { neighbor.weight }
    }
  }

  proof nodes_have_the_cut(@edges, side, is_inside.size)
  total
}
