// Judges how replaceable each edge is, which is the same for any budget and any pins.

import ./clusters { Clusters }
import ./forests { lists_every_edge, peel }
import ./graphs { Graph }
import ./lines { Lines }
import ./strengths { edge_strengths }

// The lists have an item for each edge.
pub data Survey { strengths: List<F64>, clusters: Clusters, shares: List<F64>, groups: List<Size> }

// `order` is the one that `heaviest_first` gives.
pub fn Survey.new(graph: Graph, order: [Size]) -> Survey {
  proved require lists_every_edge(order, graph)

  claim never panics
  claim terminates
  claim result.shares.size == graph.edges.size and result.groups.size == graph.edges.size
  claim result.clusters.node_count() == graph.node_count
  claim every group in result.groups { group < 2 * graph.node_count }

  strengths = edge_strengths(graph, order, peel(graph, order))
  clusters = Clusters(graph, strengths)
  ratings = clusters.rate(graph)
  shares = ratings.map(rating => rating.share)
  Survey { strengths, clusters, shares, groups: ratings.map(rating => rating.group) }
}

pub fn Survey.lines(self, graph: Graph) -> Lines {
  proved require @clusters.node_count() == graph.node_count, @groups.size == graph.edges.size
  proved require every group in @groups { group < 2 * graph.node_count }

  Lines(graph, @clusters, @groups)
}
