// Rates each edge by the merge that brought its ends together.

import ./clusters { Clusters }
import ./graphs { Graph }
import ./groups { Group, Groups }

// Each edge has a share from 0 to 1, and is at most twice that of any cut that it crosses.
pub data Ratings { shares: List<F64>, groups: Groups }

// The clusters have to have been made from this graph.
pub fn rate_edges(graph: Graph, clusters: Clusters) -> Ratings {
  proved require clusters.cover(graph)

  claim never panics
  claim terminates
  claim result.shares.size == graph.edges.size and result.groups.are_for(graph)

  var node_weights = List.filled(graph.node_count, 0.0)
  for edge in graph.edges {
    node_weights[edge.a] += edge.weight
    if edge.b != edge.a { node_weights[edge.b] += edge.weight }
  }

  var shares = List.filled(graph.edges.size, 0.0), groups = Groups(graph)
  for index, edge in graph.edges {
    // A loop crosses no cut, but with a share of 0 it would almost never be seen again. So it's
    // rated by its share of the weight at its node.
    (group, whole) = if edge.a == edge.b {
      (Group.loops_at(edge.a), node_weights[edge.a])
    } else {
      (child, strength) = clusters.junction(edge.a, edge.b)
      (Group.merge_of(child), strength)
    }

    if edge.weight != 0.0 { shares[index] = edge.weight / whole }
    groups.push(group)
  }

  Ratings { shares, groups }
}
