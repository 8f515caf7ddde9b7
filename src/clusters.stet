// The tree of merges, which says how strongly the graph joins any two nodes. merging.stet chooses
// the merges.
//
// Any cut between an edge's ends weighs at least half of its strength (strengths.stet). A cut that
// separates the ends of a path separates the ends of one of its edges, so merging nodes along the
// strongest edges first gives such a bound for every pair of nodes.

part merging

import ./cuts { is_side }
import ./graphs { Graph }

// A union-find that remembers its merges. The smaller cluster always goes under the larger one and
// paths are never shortened, so a tree is at most log2(nodes) deep.
pub type Clusters { nodes: List<Node>, roots: ProofOnly<List<Size>> }
  // Each step toward a root is by a larger merge, so no path has a cycle.
  claim every node in @nodes {
    if node.merge is some(merge) {
      merge.parent < @nodes.size
        and node.cluster_size < merge.merged_size <= @nodes[merge.parent].cluster_size
    }
  }
  // `roots` has the root of each node's tree, and the trees' sizes add up to all of the nodes.
  claim @roots.size == @nodes.size and every at, node in @nodes {
    @roots[at] == if node.merge is some(merge) { @roots[merge.parent] } else { at }
  }
  claim every root in @roots { root < @roots.size and @roots[root] == root }
  claim @nodes.sum(node => node.size_as_root()) == @nodes.size

pub spec fn Clusters.node_count(self) -> Int { @nodes.size }

// Whether these clusters have the graph's nodes, and the ends of each edge are in the same tree.
pub spec fn Clusters.cover(self, graph: Graph) -> Bool {
  @nodes.size == graph.node_count and every edge in graph.edges { @roots[edge.a] == @roots[edge.b] }
}

spec fn Node.size_as_root(self) -> Int {
  if @merge is none { @cluster_size } else { 0 }
}

// The merge is the one that put this node's cluster under another, and is none for a root.
type Node { cluster_size: Size = 1, merge: Merge? = none }
  claim @cluster_size >= 1

// `merged_size` is the size of the cluster that it made. Clusters only grow, so of two merges that
// share a node, the one with the smaller size came first.
type Merge { parent: Size, merged_size: Size, strength: F64 }

fn Clusters.of_lone_nodes(count: Size) -> Clusters {
  Clusters { nodes: List.filled(count, Node {}), roots: proof_only(range_list(0, count)) }
}

fn Clusters.merge(edit self, a: Size, b: Size, strength: F64) {
  proved require a < @nodes.size, b < @nodes.size

  claim never panics
  claim terminates
  claim @roots[a] == @roots[b]
  claim @keeps_together(old self)

  var child = @root(a), parent = @root(b)
  if child == parent { return }
  if @nodes[child].cluster_size > @nodes[parent].cluster_size { swap(edit child, edit parent) }
  @nodes[parent].cluster_size += @nodes[child].cluster_size
  @nodes[child].merge = Merge { parent, merged_size: @nodes[parent].cluster_size, strength }
  @roots = proof_only(@roots.map(root => if root == child { parent } else { root }))
}

// Whether any two nodes that were in one tree still are.
spec fn Clusters.keeps_together(self, before: Clusters) -> Bool {
  @nodes.size == before.nodes.size and every x in 0..@nodes.size {
    every y in 0..@nodes.size {
      if before.roots[x] == before.roots[y] { @roots[x] == @roots[y] }
    }
  }
}

fn Clusters.root(self, node: Size) -> Size {
  proved require node < @nodes.size

  claim never panics
  claim terminates
  claim result < @nodes.size and @nodes[result].merge is none and result == @roots[node]

  var at = node
  while @nodes[at].merge is some(merge) {
    decreases @room_to_grow(at)

    at = merge.parent
  }

  at
}

// Returns the node whose merge first brought the two ends of an edge together, and its strength.
pub fn Clusters.junction(self, a: Size, b: Size) -> (Size, F64) {
  proved require a < @nodes.size, b < @nodes.size, a != b, @roots[a] == @roots[b]

  claim never panics
  claim terminates
  claim result.0 < @nodes.size

  var earlier = a, later = b
  loop {
    invariant earlier != later and @roots[earlier] == @roots[later]
    decreases @room_to_grow(earlier) + @room_to_grow(later)

    if @nodes[earlier].merged_size() > @nodes[later].merged_size() {
      swap(edit earlier, edit later)
    }

    merge = @nodes[earlier].merge else never
    if merge.parent == later { return (earlier, merge.strength) }
    earlier = merge.parent
  }
}

// Whether `top` is the node itself, or on its way to the root. Those nodes were the smaller of
// the two clusters in the merge of `top`.
pub fn Clusters.is_under(self, node: Size, top: Size) -> Bool {
  proved require node < @node_count()

  claim never panics
  claim terminates

  var at = node
  while at != top {
    decreases @room_to_grow(at)

    merge = @nodes[at].merge else return false
    at = merge.parent
  }

  true
}

// This falls with each step toward a root.
spec fn Clusters.room_to_grow(self, node: Size) -> Int {
  Int.max_value() - @nodes[node].merged_size()
}

// A root counts as larger than any merge, since its own is still to come.
fn Node.merged_size(self) -> Int { @merge?.merged_size else Int.max_value() }

// Returns the nodes of the smaller cluster in each merge, unless it's a single node. A node is in
// at most log2(nodes) of them.
pub fn Clusters.smaller_sides(self) -> List<List<Int>> {
  claim never panics
  claim terminates
  claim every side in result { is_side(side, @node_count()) }

  var sides = List.filled(@nodes.size, List<Int>())
  for node in 0..@nodes.size {
    var at = node
    while @nodes[at].merge is some(merge) {
      decreases @room_to_grow(at)
      invariant every other, side in sides {
        is_side(
          side,
          if @nodes[other].merged_size() < @nodes[at].merged_size() { node + 1 } else { node },
        )
      }

      if @nodes[at].cluster_size > 1 { sides[at].push(node) }
      at = merge.parent
    }
  }

  sides.retain(side => not side.is_empty())
  sides
}
