// Lines up each node's edges, so that the draw in halving.stet keeps the node's weight steady.
//
// An edge stands in a line at each of its ends, but the draw can only look after its group at one
// of them. That's its inner end, which is in the smaller of the two clusters that it joins. So a
// node has one outer line, and an inner line for each time that it was in the smaller cluster,
// which is at most log2(nodes) times.

import random
import ./chances { certain, chance_of }
import ./clusters { Clusters }
import ./forests { descending }
import ./graphs { Edge, Graph }
import ./halving { Seat, Seating }

// The seats are in the order of the graph's edges. A node's outer line has the node's number.
pub type Lines { seats: List<Seat>, node_of_line: List<Size> }

pub fn Lines.new(graph: Graph, clusters: Clusters, groups: [Size]) -> Lines {
  var node_of_line = List<Size>.filled_by(graph.node_count, node => node), seats = List<Seat>()
  var inner_lines = Map<(Size, Int), u32>()
  for index, edge in graph.edges {
    group = groups[index]
    (inner, outer) = if clusters.is_under(edge.a, group) {
      (edge.a, edge.b)
    } else {
      (edge.b, edge.a)
    }

    inner_line = inner_lines.get_or_insert((group, inner), u32(node_of_line.size))
    if inner_line == node_of_line.size { node_of_line.push(inner) }
    seats.push(Seat { edge: u32(index), inner_line, group: u32(group), outer_line: u32(outer) })
  }

  Lines { seats, node_of_line }
}

// Puts the largest swings at the front of each line, so that an edge's partners swing about as much
// as it does.
//
// Ties are scrambled, in the same way each time. In the order that edges are usually listed, every
// line would pair the same nodes, and the kept edges would form a pattern that the graph doesn't
// have.
pub fn Lines.seating(self, graph: Graph, tickets: [Int]) -> Seating {
  keys =
    List.filled_by(tickets.size, index => descending(swing(graph.edges[index], tickets[index])))
  var seats = copy @seats, rng = random.new(0)
  rng.shuffle(edit seats)
  seats.sort_by_int(seat => keys[seat.edge])
  Seating { seats, line_count: max(@node_of_line.size, 2 * graph.node_count) }
}

// How much the weight of each of an edge's ends depends on whether it's kept.
fn swing(edge: Edge, tickets: Int) -> F64 {
  if tickets == certain or edge.a == edge.b { 0.0 } else { edge.weight / chance_of(tickets) }
}
