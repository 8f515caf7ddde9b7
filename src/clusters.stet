// Judges how replaceable each edge is, by how strongly the graph connects its ends.
//
// Any cut between an edge's ends weighs at least half of its strength (strengths.stet). A cut that
// separates the ends of a path separates the ends of one of its edges, so merging nodes along the
// strongest edges first gives such a bound for every pair of nodes.

import ./cuts { is_side }
import ./graphs { Graph, max_size }
import ./sort_keys { descending }

// A union-find that remembers its merges. The smaller cluster always goes under the larger one and
// paths are never shortened, so a tree is at most log2(nodes) deep.
pub type Clusters { nodes: List<Node>, roots: ProofOnly<List<Size>> }
  // Each step toward a root is by a later merge, so no path has a cycle.
  claim every node in @nodes {
    if node.merge is some(merge) {
      merge.parent < @nodes.size
        and node.cluster_size < merge.time <= @nodes[merge.parent].cluster_size
    }
  }
  // `roots` has the root of each node's tree, and the trees' sizes add up to all of the nodes.
  claim @roots.size == @nodes.size and every at, node in @nodes {
    @roots[at] == if node.merge is some(merge) { @roots[merge.parent] } else { at }
  }
  claim every root in @roots { root < @roots.size and @roots[root] == root }
  claim @nodes.sum(node => node.size_as_root()) == @nodes.size

pub spec fn Clusters.node_count(self) -> Int { @nodes.size }

// Whether these clusters have the graph's nodes, and the ends of each edge are in the same tree.
pub spec fn Clusters.cover(self, graph: Graph) -> Bool {
  @nodes.size == graph.node_count and every edge in graph.edges { @roots[edge.a] == @roots[edge.b] }
}

spec fn Node.size_as_root(self) -> Int {
  if @merge is none { @cluster_size } else { 0 }
}

// The merge is the one that put this node's cluster under another, and is none for a root.
type Node { cluster_size: Size = 1, merge: Merge? = none }
  claim @cluster_size >= 1

// Time is told by the size of the cluster that a merge makes, since clusters only grow.
type Merge { parent: Size, time: Size, strength: F64 }

// Only neighbors are merged, so every cluster is connected. That's why edges that are the only way
// between two clusters are a group of their own, which the draws keep in the right number. If the
// ends of a row were merged first, the edges from its middle to both of them would be one group.
pub fn Clusters.new(graph: Graph, strengths: [F64]) -> Clusters {
  proved require strengths.size == graph.edges.size

  claim never panics
  claim terminates
  claim result.cover(graph)

  links = strongest_first(graph, strengths)
  var clusters = Clusters.of_lone_nodes(graph.node_count)
  var neighbors = List.filled(graph.node_count, List<u32>())
  ties = links.chunks_by(link => link.strength)
  for at, tied in ties {
    invariant every done in ties[..at] {
      every link in done { clusters.roots[link.a] == clusters.roots[link.b] }
    }

    clusters.merge_tied(tied, edit neighbors)
  }

  clusters
}

// This is faster than `new`, and joins each two nodes just as strongly. But its groups would give
// larger promises, so it's only for finding strengths.
pub fn Clusters.with_ties_in_any_order(graph: Graph, strengths: [F64]) -> Clusters {
  proved require strengths.size == graph.edges.size

  claim never panics
  claim terminates
  claim result.cover(graph)

  links = strongest_first(graph, strengths)
  var clusters = Clusters.of_lone_nodes(graph.node_count)
  for at, link in links {
    invariant every done in links[..at] { clusters.roots[done.a] == clusters.roots[done.b] }

    clusters.merge(link.a, link.b, link.strength)
  }

  clusters
}

fn Clusters.of_lone_nodes(count: Size) -> Clusters {
  Clusters { nodes: List.filled(count, Node {}), roots: proof_only(range_list(0, count)) }
}

type Link { strength: F64, a: u32, b: u32 }

fn strongest_first(graph: Graph, strengths: [F64]) -> List<Link> {
  proved require strengths.size == graph.edges.size

  claim every link in result { link.a < graph.node_count and link.b < graph.node_count }
  claim every edge in graph.edges {
    any link in result { link.a == edge.a and link.b == edge.b }
  }

  var links = List.filled_by(graph.edges.size, index => {
    edge = graph.edges[index]
    Link { strength: strengths[index], a: u32(edge.a), b: u32(edge.b) }
  })

  links.sort_by_int(link => descending(link.strength))
  links
}

// Merges along links that have the same strength. The largest cluster takes in its neighbors, and
// then theirs. If they paired off instead, some node would be in the smaller cluster many times,
// and each time adds to its promise.
//
// `neighbors` is room for each root's neighbors, and is empty before and after.
fn Clusters.merge_tied(edit self, links: [Link], edit neighbors: [List<u32>]) {
  proved require links.size > 0, neighbors.size == @nodes.size <= max_size
  proved require every link in links { link.a < @nodes.size and link.b < @nodes.size }
  proved require every list in neighbors { list.is_empty() }

  claim never panics
  claim terminates
  claim every link in links { @roots[link.a] == @roots[link.b] }
  claim @keeps_together(old self)
  claim every list in neighbors { list.is_empty() }

  strength = links[0].strength
  if links is [only] { return @merge(only.a, only.b, strength) }

  var starts = List<u32>()
  for at, link in links {
    invariant are_all_listed(neighbors, starts)
    invariant every done in links[..at] {
      @roots[done.a] == @roots[done.b] or neighbors[@roots[done.a]].has(u32(@roots[done.b]))
    }

    (a, b) = (u32(@root(link.a)), u32(@root(link.b)))
    if a == b { continue }
    if neighbors[a].is_empty() { starts.push(a) }
    if neighbors[b].is_empty() { starts.push(b) }
    neighbors[a].push(b)
    neighbors[b].push(a)
  }

  starts.sort_by_int(root => @nodes[root].cluster_size)
  @merge_outward(starts, edit neighbors, strength)
}

// Visits these nodes from the last, and each one's neighbors before the next, merging as it goes.
fn Clusters.merge_outward(
  edit self,
  take to_visit: List<u32>,
  edit neighbors: [List<u32>],
  strength: F64,
) {
  proved require neighbors.size == @nodes.size, are_all_listed(neighbors, to_visit)

  claim never panics
  claim terminates
  claim every node, list in old neighbors {
    every neighbor in list { @roots[neighbor] == @roots[node] }
  }

  claim @keeps_together(old self)
  claim every list in neighbors { list.is_empty() }

  while to_visit.pop() is some(visited) {
    invariant are_all_listed(neighbors, to_visit) and @keeps_together(old self)
    invariant every node, list in old neighbors {
      neighbors[node] == list or every neighbor in list { @roots[neighbor] == @roots[node] }
    }

    decreases (neighbors.count(list => not list.is_empty()), to_visit.size)

    around = replace(edit neighbors[visited], [])
    spec before = self
    for at, neighbor in around {
      invariant @keeps_together(before)
        and every done in around[..at] { @roots[done] == @roots[visited] }

      @merge(neighbor, visited, strength)
    }

    to_visit.extend(around)
  }
}

// Whether each node with neighbors is among `nodes`, and all of the numbers are those of nodes.
spec fn are_all_listed(neighbors: [List<u32>], nodes: [u32]) -> Bool {
  (every node in nodes { node < neighbors.size }) and every node, list in neighbors {
    (list.is_empty() or any listed in nodes { listed == node })
      and every neighbor in list { neighbor < neighbors.size }
  }
}

fn Clusters.merge(edit self, a: Size, b: Size, strength: F64) {
  proved require a < @nodes.size, b < @nodes.size

  claim never panics
  claim terminates
  claim @roots[a] == @roots[b]
  claim @keeps_together(old self)

  var child = @root(a), parent = @root(b)
  if child == parent { return }
  if @nodes[child].cluster_size > @nodes[parent].cluster_size { swap(edit child, edit parent) }
  @nodes[parent].cluster_size += @nodes[child].cluster_size
  @nodes[child].merge = Merge { parent, time: @nodes[parent].cluster_size, strength }
  @roots = proof_only(@roots.map(root => if root == child { parent } else { root }))
}

// Whether any two nodes that were in one tree still are.
spec fn Clusters.keeps_together(self, before: Clusters) -> Bool {
  @nodes.size == before.nodes.size and every x in 0..@nodes.size {
    every y in 0..@nodes.size {
      if before.roots[x] == before.roots[y] { @roots[x] == @roots[y] }
    }
  }
}

fn Clusters.root(self, node: Size) -> Size {
  proved require node < @nodes.size

  claim never panics
  claim terminates
  claim result < @nodes.size and @nodes[result].merge is none and result == @roots[node]

  var at = node
  while @nodes[at].merge is some(merge) {
    decreases @time_left(at)

    at = merge.parent
  }

  at
}

// Returns the node whose merge first brought the two ends of an edge together, and its strength.
pub fn Clusters.junction(self, a: Size, b: Size) -> (Size, F64) {
  proved require a < @nodes.size, b < @nodes.size, a != b, @roots[a] == @roots[b]

  claim never panics
  claim terminates
  claim result.0 < @nodes.size

  var earlier = a, later = b
  loop {
    invariant earlier != later and @roots[earlier] == @roots[later]
    decreases @time_left(earlier) + @time_left(later)

    if @nodes[earlier].merge_time() > @nodes[later].merge_time() { swap(edit earlier, edit later) }
    merge = @nodes[earlier].merge else never
    if merge.parent == later { return (earlier, merge.strength) }
    earlier = merge.parent
  }
}

// Whether `top` is the node itself, or on its way to the root. Those nodes were the smaller of
// the two clusters in the merge of `top`.
pub fn Clusters.is_under(self, node: Size, top: Size) -> Bool {
  proved require node < @node_count()

  claim never panics
  claim terminates

  var at = node
  while at != top {
    decreases @time_left(at)

    merge = @nodes[at].merge else return false
    at = merge.parent
  }

  true
}

spec fn Clusters.time_left(self, node: Size) -> Int { Int.max_value() - @nodes[node].merge_time() }

fn Node.merge_time(self) -> Int { @merge?.time else Int.max_value() }

// Returns the nodes of the smaller cluster in each merge, unless it's a single node. A node is in
// at most log2(nodes) of them.
pub fn Clusters.smaller_sides(self) -> List<List<Int>> {
  claim never panics
  claim terminates
  claim every side in result { is_side(side, @node_count()) }

  var sides = List.filled(@nodes.size, List<Int>())
  for node in 0..@nodes.size {
    var at = node
    while @nodes[at].merge is some(merge) {
      decreases @time_left(at)
      invariant every other, side in sides {
        is_side(
          side,
          if @nodes[other].merge_time() < @nodes[at].merge_time() { node + 1 } else { node },
        )
      }

      if @nodes[at].cluster_size > 1 { sides[at].push(node) }
      at = merge.parent
    }
  }

  sides.retain(side => not side.is_empty())
  sides
}
