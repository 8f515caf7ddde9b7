// Chooses the merges: along the strongest edges first, and by a walk among edges that tie.

part of clusters

import ./graphs { max_size }
import ./sort_keys { descending }

// The order of merges that have the same strength. Both join each two nodes just as strongly.
pub type TieOrder =
  | largest_first  // This gives groups with smaller promises.
  | as_listed      // This is faster, and will do for finding strengths.

// Only neighbors are merged, so every cluster is connected. That's why edges that are the only way
// between two clusters are a group of their own, which the draws keep in the right number. If the
// ends of a row were merged first, the edges from its middle to both of them would be one group.
pub fn Clusters.new(graph: Graph, strengths: [F64], tie_order: TieOrder) -> Clusters {
  proved require strengths.size == graph.edges.size

  claim never panics
  claim terminates
  claim result.cover(graph)

  links = strongest_first(graph, strengths)
  var clusters = Clusters.of_lone_nodes(graph.node_count)
  match tie_order {
    :largest_first => clusters.merge_tie_by_tie(links)
    :as_listed => clusters.merge_one_by_one(links)
  }

  clusters
}

type Link { strength: F64, a: u32, b: u32 }

fn strongest_first(graph: Graph, strengths: [F64]) -> List<Link> {
  proved require strengths.size == graph.edges.size

  claim every link in result { link.a < graph.node_count and link.b < graph.node_count }
  claim every edge in graph.edges {
    any link in result { link.a == edge.a and link.b == edge.b }
  }

  var links = List.filled_by(graph.edges.size, index => {
    edge = graph.edges[index]
    Link { strength: strengths[index], a: u32(edge.a), b: u32(edge.b) }
  })

  links.sort_by_int(link => descending(link.strength))
  links
}

fn Clusters.merge_one_by_one(edit self, links: [Link]) {
  proved require every link in links { link.a < @nodes.size and link.b < @nodes.size }

  claim @nodes.size == old @nodes.size and @joins_ends_of(links)

  for link in links { @merge(link.a, link.b, link.strength) }
}

fn Clusters.merge_tie_by_tie(edit self, links: [Link]) {
  proved require @nodes.size <= max_size
  proved require every link in links { link.a < @nodes.size and link.b < @nodes.size }

  claim @nodes.size == old @nodes.size and @joins_ends_of(links)

  var neighbors = List.filled(@nodes.size, List<u32>())
  ties = links.chunks_by(link => link.strength)
  for at, tied in ties {
    invariant every done in ties[..at] { @joins_ends_of(done) }

    @merge_tied(tied, edit neighbors)
  }

  prove every link in links {
    any tied in ties {
      any other in tied { identical(other, link) }
    }
  }
}

spec fn Clusters.joins_ends_of(self, links: [Link]) -> Bool {
  every link in links { @roots[link.a] == @roots[link.b] }
}

// Merges along links that have the same strength. The largest cluster takes in its neighbors, and
// then theirs. If they paired off instead, some node would be in the smaller cluster many times,
// and each time adds to its promise.
//
// `neighbors` is room for each root's neighbors, and is empty before and after.
fn Clusters.merge_tied(edit self, links: [Link], edit neighbors: [List<u32>]) {
  proved require links.size > 0, neighbors.size == @nodes.size <= max_size
  proved require every link in links { link.a < @nodes.size and link.b < @nodes.size }
  proved require every list in neighbors { list.is_empty() }

  claim never panics
  claim terminates
  claim @joins_ends_of(links)
  claim @keeps_together(old self)
  claim every list in neighbors { list.is_empty() }

  strength = links[0].strength
  if links is [only] { return @merge(only.a, only.b, strength) }

  var starts = List<u32>()
  for at, link in links {
    invariant are_all_listed(neighbors, starts)
    invariant every done in links[..at] {
      @roots[done.a] == @roots[done.b] or neighbors[@roots[done.a]].has(u32(@roots[done.b]))
    }

    (a, b) = (u32(@root(link.a)), u32(@root(link.b)))
    if a == b { continue }
    if neighbors[a].is_empty() { starts.push(a) }
    if neighbors[b].is_empty() { starts.push(b) }
    neighbors[a].push(b)
    neighbors[b].push(a)
  }

  starts.sort_by_int(root => @nodes[root].cluster_size)
  @merge_outward(starts, edit neighbors, strength)
}

// Visits these nodes from the last, and each one's neighbors before the next, merging as it goes.
fn Clusters.merge_outward(
  edit self,
  take to_visit: List<u32>,
  edit neighbors: [List<u32>],
  strength: F64,
) {
  proved require neighbors.size == @nodes.size, are_all_listed(neighbors, to_visit)

  claim never panics
  claim terminates
  claim every node, list in old neighbors {
    every neighbor in list { @roots[neighbor] == @roots[node] }
  }

  claim @keeps_together(old self)
  claim every list in neighbors { list.is_empty() }

  while to_visit.pop() is some(visited) {
    invariant are_all_listed(neighbors, to_visit) and @keeps_together(old self)
    invariant every node, list in old neighbors {
      neighbors[node] == list or every neighbor in list { @roots[neighbor] == @roots[node] }
    }

    decreases (neighbors.count(list => not list.is_empty()), to_visit.size)

    around = replace(edit neighbors[visited], [])
    spec before = self
    for at, neighbor in around {
      invariant @keeps_together(before)
        and every done in around[..at] { @roots[done] == @roots[visited] }

      @merge(neighbor, visited, strength)
    }

    to_visit.extend(around)
  }
}

// Whether each node with neighbors is among `nodes`, and all of the numbers are those of nodes.
spec fn are_all_listed(neighbors: [List<u32>], nodes: [u32]) -> Bool {
  (every node in nodes { node < neighbors.size }) and every node, list in neighbors {
    (list.is_empty() or any listed in nodes { listed == node })
      and every neighbor in list { neighbor < neighbors.size }
  }
}
