// Judges how replaceable each edge is, by how strongly the graph connects its ends.
//
// Any cut between an edge's ends weighs at least half of its strength (strengths.stet). A cut that
// separates the ends of a path separates the ends of one of its edges, so merging nodes along the
// strongest edges first gives such a bound for every pair of nodes.

import graph { UnionFind }
import ./cuts { is_side }
import ./forests { descending }
import ./graphs { Graph }

// A union-find that remembers its merges. The smaller cluster always goes under the larger one and
// paths are never shortened, so a tree is at most log2(nodes) deep.
pub type Clusters { nodes: List<Node>, roots: ProofOnly<List<Size>> }
  // Each step toward a root is by a later merge, so no path has a cycle.
  claim every node in @nodes {
    if node.merge is some(merge) {
      merge.parent < @nodes.size and merge.time < @nodes[merge.parent].merge_time()
    }
  }
  // `roots` has the root of each node's tree, and the trees' sizes add up to all of the nodes.
  claim @roots.size == @nodes.size and every at, node in @nodes {
    @roots[at] == if node.merge is some(merge) { @roots[merge.parent] } else { at }
  }
  claim @nodes.sum(node => node.size_as_root()) == @nodes.size

pub spec fn Clusters.node_count(self) -> Int { @nodes.size }

// Whether these clusters have the graph's nodes, and the ends of each edge are in the same tree.
pub spec fn Clusters.cover(self, graph: Graph) -> Bool {
  @nodes.size == graph.node_count and every edge in graph.edges { @roots[edge.a] == @roots[edge.b] }
}

spec fn Node.size_as_root(self) -> Int {
  if @merge is none { @cluster_size } else { 0 }
}

// The merge is the one that put this node's cluster under another, and is none for a root.
type Node { cluster_size: Size = 1, merge: Merge? = none }
type Merge { parent: Size, time: Size, strength: F64 }

// The share is from 0 to 1, and the edge is at most twice that of any cut that it crosses. Edges in
// the same group run between the same two clusters, or are loops at the same node.
pub data Rating { share: F64, group: Size }

pub fn Clusters.new(graph: Graph, strengths: [F64]) -> Clusters {
  proved require strengths.size == graph.edges.size

  claim never panics
  claim terminates
  claim result.cover(graph)

  var links = List.filled_by(graph.edges.size, index => {
    edge = graph.edges[index]
    (strengths[index], u32(edge.a), u32(edge.b))
  })

  links.sort_by_int(((strength, _, _)) => descending(strength))
  var clusters = Clusters {
    nodes: List.filled(graph.node_count, Node {}),
    roots: proof_only(range_list(0, graph.node_count)),
  }

  // Clusters that meet at the same strength all join the one with their lowest node. If they paired
  // off instead, some node would be in the smaller cluster many times, and each time adds to its
  // promise. To find that node, `trees` runs ahead to the last link of this strength.
  var trees = UnionFind.new(), ahead = 0
  for at, (strength, a, b) in links {
    invariant every link in links[..at] { clusters.roots[link.1] == clusters.roots[link.2] }

    while links.get(ahead) is some(link) and link.0 == strength {
      _ = trees.union(link.1, link.2)
      ahead += 1
    }

    lowest = trees.find(a)
    clusters.merge(lowest, a, 2 * at, strength)
    clusters.merge(lowest, b, 2 * at + 1, strength)
  }

  clusters
}

fn Clusters.merge(edit self, a: Size, b: Size, time: Size, strength: F64) {
  proved require a < @nodes.size, b < @nodes.size, @is_older_than(time)

  claim never panics
  claim terminates
  claim @roots[a] == @roots[b]
  claim every x in 0..@nodes.size {
    every y in 0..@nodes.size {
      if (old @roots)[x] == (old @roots)[y] { @roots[x] == @roots[y] }
    }
  }

  claim @nodes.size == old @nodes.size and @is_older_than(time + 1)

  var child = @root(a), parent = @root(b)
  if child == parent { return }
  if @nodes[child].cluster_size > @nodes[parent].cluster_size { swap(edit child, edit parent) }
  @nodes[child].merge = Merge { parent, time, strength }
  @nodes[parent].cluster_size += @nodes[child].cluster_size
  @roots = proof_only(@roots.map(root => if root == child { parent } else { root }))
}

spec fn Clusters.is_older_than(self, time: Int) -> Bool {
  every node in @nodes {
    if node.merge is some(merge) { merge.time < time }
  }
}

fn Clusters.root(self, node: Size) -> Size {
  proved require node < @nodes.size

  claim never panics
  claim terminates
  claim result < @nodes.size and @nodes[result].merge is none and result == @roots[node]

  var at = node
  while @nodes[at].merge is some(merge) {
    decreases @time_left(at)

    at = merge.parent
  }

  at
}

// Returns the node whose merge first brought the two ends of an edge together, and its strength.
pub fn Clusters.junction(self, a: Size, b: Size) -> (Size, F64) {
  proved require a < @nodes.size, b < @nodes.size, a != b, @roots[a] == @roots[b]

  claim never panics
  claim terminates
  claim result.0 < @nodes.size

  var earlier = a, later = b
  loop {
    invariant earlier != later and @roots[earlier] == @roots[later]
    decreases @time_left(earlier) + @time_left(later)

    if @nodes[earlier].merge_time() > @nodes[later].merge_time() { swap(edit earlier, edit later) }
    merge = @nodes[earlier].merge else never
    if merge.parent == later { return (earlier, merge.strength) }
    earlier = merge.parent
  }
}

// Whether `top` is the node itself, or on its way to the root. If `top` is a group, those nodes are
// the smaller of its two clusters.
pub fn Clusters.is_under(self, node: Size, top: Size) -> Bool {
  proved require node < @node_count()

  claim never panics
  claim terminates

  var at = node
  while at != top {
    decreases @time_left(at)

    merge = @nodes[at].merge else return false
    at = merge.parent
  }

  true
}

spec fn Clusters.time_left(self, node: Size) -> Int { Int.max_value() - @nodes[node].merge_time() }

fn Node.merge_time(self) -> Int { @merge?.time else Int.max_value() }

// Returns the nodes of the smaller cluster in each merge, unless it's a single node. A node is in
// at most log2(nodes) of them.
pub fn Clusters.smaller_sides(self) -> List<List<Int>> {
  claim never panics
  claim terminates
  claim every side in result { is_side(side, @node_count()) }

  var sides = List.filled(@nodes.size, List<Int>())
  for node in 0..@nodes.size {
    var at = node
    while @nodes[at].merge is some(merge) {
      decreases @time_left(at)
      invariant every other, side in sides {
        is_side(
          side,
          if @nodes[other].merge_time() < @nodes[at].merge_time() { node + 1 } else { node },
        )
      }

      if @nodes[at].cluster_size > 1 { sides[at].push(node) }
      at = merge.parent
    }
  }

  sides.retain(side => not side.is_empty())
  sides
}

// Rates each edge of the graph that these clusters were made from.
pub fn Clusters.rate(self, graph: Graph) -> List<Rating> {
  proved require @cover(graph)

  claim never panics
  claim terminates
  claim result.size == graph.edges.size
    and every rating in result { rating.group < 2 * graph.node_count }

  var node_weights = List.filled(graph.node_count, 0.0)
  for edge in graph.edges {
    node_weights[edge.a] += edge.weight
    if edge.b != edge.a { node_weights[edge.b] += edge.weight }
  }

  graph.edges.map(edge => {
    // A loop crosses no cut, but with a share of 0 it would almost never be seen again. So it's
    // rated by its share of the weight at its node.
    (group, whole) = if edge.a == edge.b {
      (Size(graph.node_count + edge.a), node_weights[edge.a])
    } else {
      @junction(edge.a, edge.b)
    }

    Rating { share: if edge.weight == 0.0 { 0.0 } else { edge.weight / whole }, group }
  })
}
