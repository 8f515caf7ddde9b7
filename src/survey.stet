// Judges how replaceable each edge is, which is the same for any budget and any pins.

import ./clusters { Clusters }
import ./forests { lists_every_edge, peel }
import ./graphs { Graph }
import ./groups { Groups }
import ./ratings { Ratings, rate_edges }
import ./strengths { edge_strengths }

// The lists have an item for each edge.
pub data Survey { strengths: List<F64>, clusters: Clusters, shares: List<F64>, groups: Groups }

// `order` is the one that `heaviest_first` gives.
pub fn Survey.new(graph: Graph, order: [Size]) -> Survey {
  proved require lists_every_edge(order, graph)

  claim never panics
  claim terminates
  claim result.shares.size == graph.edges.size and result.groups.are_for(graph)
  claim result.clusters.node_count() == graph.node_count

  strengths = edge_strengths(graph, order, peel(graph, order))
  clusters = Clusters(graph, strengths, :largest_first)
  Ratings { shares, groups } = rate_edges(graph, clusters)
  Survey { strengths, clusters, shares, groups }
}
