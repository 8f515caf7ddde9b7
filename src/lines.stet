// Lines up each node's edges, so that the draw in halving.stet keeps the node's weight steady.
//
// An edge stands in a line at each of its ends, but the draw can only look after its group at one
// of them. That's its inner end, which is in the smaller of the two clusters that it joins. So a
// node has one outer line, and an inner line for each time that it was in the smaller cluster,
// which is at most log2(nodes) times.
//
// An edge's swing is the weight that it has if it's kept, and the swings fall along each line. So
// they can be cut into layers, each as thick as the fall from one edge to the next, and as long as
// a front part of the line. The draw leaves each front part less than one edge off, and the layers
// are as thick in all as the first swing. So a line's weight is off by less than its largest swing.

import random
import ./chances { certain, chance_of }
import ./clusters { Clusters }
import ./graphs { Edge, Graph, max_size }
import ./groups { Groups }
import ./halving { Seat, Seating }
import ./sort_keys { descending }

// The seats are in the order of the graph's edges. A node's outer line has the node's number.
pub type Lines { seats: List<Seat>, node_of_line: List<Size>, group_count: Size }

pub spec fn Lines.are_for(self, graph: Graph) -> Bool {
  @seats.size == graph.edges.size
    and @node_of_line.size <= graph.node_count + graph.edges.size
    and (every node in @node_of_line { node < graph.node_count })
    and @group_count <= 2 * max_size
    and (every seat in @seats { seat.group < @group_count })
    and every index, seat in @seats { is_seat_of(graph, index, seat, @node_of_line) }
}

spec fn is_seat_of(graph: Graph, index: Int, seat: Seat, node_of_line: [Size]) -> Bool {
  index < graph.edges.size
    and seat.inner_line < node_of_line.size
    and seat.outer_line < node_of_line.size
    and graph.edges[index].ends_at(node_of_line[seat.inner_line])
    and graph.edges[index].ends_at(node_of_line[seat.outer_line])
}

pub fn Lines.new(graph: Graph, clusters: Clusters, groups: Groups) -> Lines {
  proved require clusters.node_count() == graph.node_count, groups.are_for(graph)

  claim never panics
  claim terminates
  claim result.are_for(graph)

  var node_of_line = List<Size>.filled_by(graph.node_count, node => node), seats = List<Seat>()
  var inner_lines = Map<(Size, Int), u32>()
  for index, edge in graph.edges {
    invariant every key, line in inner_lines {
      line < node_of_line.size and node_of_line[line] == key.1
    }

    is_a_inner = groups.of_edge(index) is :merge_of(child) and clusters.is_under(edge.a, child)
    (inner, outer) = if is_a_inner { (edge.a, edge.b) } else { (edge.b, edge.a) }
    group = groups.numbers[index]
    inner_line = inner_lines.get_or_insert((group, inner), u32(node_of_line.size))
    if inner_line == node_of_line.size { node_of_line.push(inner) }
    seats.push(Seat { inner_line, group: u32(group), outer_line: u32(outer) })
  }

  Lines { seats, node_of_line, group_count: groups.count() }
}

// The edges in the order that they stand in their lines, with their tickets and seats in that order
// too. That puts partners near each other in memory, which makes a large draw much faster.
pub data Lineup { order: List<Size>, tickets: List<Int>, seating: Seating }

// Puts the largest swings at the front of each line, so that an edge's partners swing about as much
// as it does.
//
// Ties are scrambled, in the same way each time. In the order that edges are usually listed, every
// line would pair the same nodes, and the kept edges would form a pattern that the graph doesn't
// have.
pub fn Lines.line_up(self, graph: Graph, tickets: [Int]) -> Lineup {
  proved require @are_for(graph), tickets.size == graph.edges.size

  claim never panics
  claim terminates
  claim lists_each_once(result.order, tickets.size) and result.seating.is_for(tickets.size)
  claim result.tickets == result.order.map(index => tickets[index])
  claim result.tickets.sum() == tickets.sum()

  keys =
    List.filled_by(tickets.size, index => descending(swing(graph.edges[index], tickets[index])))
  var order = List<Size>.filled_by(tickets.size, index => index), rng = random.new(0)
  spec indexes = order
  rng.shuffle(edit order)
  order.sort_by_int(index => keys[index])
  proof permutation_distinct(order, indexes, index => index)
  proof order_keeps_the_sum(order, tickets)

  line_count = max(@node_of_line.size, @group_count)
  seating = Seating { seats: order.map(index => @seats[index]), line_count }
  Lineup { tickets: order.map(index => tickets[index]), order, seating }
}

// Puts a list that's in a lineup's order back in the graph's.
pub fn in_graph_order(counts: [Int], order: [Size]) -> List<Int> {
  proved require lists_each_once(order, counts.size)

  claim never panics
  claim terminates
  claim result.size == counts.size and result.sum() == counts.sum()
  claim every place, index in order { result[index] == counts[place] }

  var restored = List.filled(counts.size, 0)
  for place, index in order {
    invariant every earlier in 0..place { restored[order[earlier]] == counts[earlier] }

    restored[index] = counts[place]
  }

  proof order_keeps_the_sum(order, restored)
  restored
}

// Returns the most that each node's weight can be off after a draw, as a fraction.
pub fn Lines.promises(self, graph: Graph, tickets: [Int]) -> List<F64> {
  proved require @are_for(graph), tickets.size == graph.edges.size
  proved require every count in tickets { 1 <= count <= certain }

  claim never panics
  claim terminates
  claim result.size == graph.node_count
  claim every node, promise in result {
    if cannot_change(node, graph, tickets) { promise == 0.0 }
  }

  var tallies = List.filled(graph.node_count, Tally {})
  var largest_swings = List.filled(@node_of_line.size, 0.0)
  for index, edge in graph.edges {
    invariant every line, node in @node_of_line {
      if cannot_change(node, graph, tickets) { largest_swings[line] == 0.0 }
    }

    if edge.a == edge.b { continue }
    tallies[edge.a].add(edge)
    tallies[edge.b].add(edge)
    Seat { inner_line, outer_line, .. } = @seats[index]
    edge_swing = swing(edge, tickets[index])
    largest_swings[inner_line] = max(largest_swings[inner_line], edge_swing)
    largest_swings[outer_line] = max(largest_swings[outer_line], edge_swing)
  }

  for line, node in @node_of_line {
    invariant every other, tally in tallies {
      if cannot_change(other, graph, tickets) { tally.swings == 0.0 }
    }

    tallies[node].swings += largest_swings[line]
  }

  tallies.map(tally => tally.promise())
}

// A node's edges, apart from its loops. `swings` adds up the largest in each of its lines.
type Tally { edge_count: Size = 0, weight: F64 = 0.0, swings: F64 = 0.0 }

fn Tally.add(edit self, edge: Edge) {
  @edge_count += 1
  @weight += edge.weight
}

// The smallest F64 above 0, which is the gap between any two neighbors below 2e-308.
const least_gap = 5e-324

fn Tally.promise(self) -> F64 {
  // With no swings, a trial cut adds up the same weights in the same order, so it's exactly right.
  if @swings == 0.0 { return 0.0 }

  // Each edge is rounded as it's added to the original weight, the thinned one and the swings, and
  // a few roundings come after those. Each is at most half an epsilon, and this leaves some to
  // spare. Scaling up a tiny weight can be off by half of the least gap instead.
  bound = @swings / @weight
  rounding = (F64(@edge_count) + 2.0) * (2.0 * F64.epsilon() + least_gap / @weight)
  bound + (1.0 + bound) * rounding
}

// How much the weight of each of an edge's ends depends on whether it's kept.
fn swing(edge: Edge, tickets: Int) -> F64 {
  if tickets == certain or edge.a == edge.b { 0.0 } else { edge.weight / chance_of(tickets) }
}

// Whether each of a node's edges is certain, weighs nothing or is a loop.
pub spec fn cannot_change(node: Int, graph: Graph, tickets: [Int]) -> Bool {
  every index, edge in graph.edges {
    if edge.ends_at(node) {
      tickets.get(index) == 1 << 32 or edge.weight == 0.0 or edge.a == edge.b
    }
  }
}

pub spec fn lists_each_once(order: [Size], count: Int) -> Bool {
  order.size == count
    and order.all_distinct(index => index)
    and (every index in order { index < count })
    and (every index in 0..count { order.has(index) })
    and is_permutation(order.map(index => Int(index)), range_list(0, count))
}

proof fn order_keeps_the_sum(order: [Size], counts: [Int]) {
  require lists_each_once(order, counts.size)

  claim order.map(index => counts[index]).sum() == counts.sum()

  permutation_sum(
    order.map(index => Int(index)),
    range_list(0, counts.size),
    index => counts.get(index) else 0,
  )
}
