// Spanning forests, built from the heaviest edges down.

import graph { UnionFind }
import random { Rng }
import ./graphs { Edge, Graph, degree_offsets, max_size }
import ./sort_keys { descending }

// An edge is always a tie of the heaviest one left if their ratio is below the first of these, and
// never from the second on.
const sure_tie_ratio = 1.5
const no_tie_ratio = 2.0

// Returns the indexes of the edges, heaviest first, with nearly equal weights counted as ties.
//
// Ties are scrambled, in the same way each time. In the order that edges are usually listed, or by
// weights that follow the nodes, each forest would be a star that uses up all of one node's edges,
// so that node would seem hard to reach.
pub fn heaviest_first(graph: Graph) -> List<Size> {
  claim never panics
  claim terminates
  claim lists_every_edge(result, graph)
  claim none_is_outweighed(graph, result, result.size)

  var order = List<Size>.filled_by(graph.edges.size, index => index)
  order.sort_by_int(index => descending(graph.edges[index].weight))

  spec sorted = order
  var start = 0, rng = random.new(0)
  while start < order.size {
    invariant 0 <= start <= order.size and is_permutation(order, sorted)
    invariant is_sorted_by_weight(graph, order[start..]) and none_is_outweighed(graph, order, start)
    decreases order.size - start

    end = start + gather_ties(graph, edit order[start..], edit rng)
    rng.shuffle(edit order[start..end])
    start = end
  }

  order
}

// Takes edges that are sorted by weight, moves the first one's ties to the front, and returns how
// many are there. The rest stay sorted.
//
// Between the two ratios, fewer and fewer edges are ties. A sharp limit could fall among nearly
// equal weights, and put one node's edges ahead of all the others.
fn gather_ties(graph: Graph, edit order: [Size], edit rng: Rng) -> Size {
  proved require order.size > 0, every index in order { index < graph.edges.size }
  proved require is_sorted_by_weight(graph, order)

  claim never panics
  claim terminates
  claim 1 <= result <= order.size and is_permutation(order, old order)
  claim is_sorted_by_weight(graph, order[result..])
  claim every tie in order[..result] {
    every other in order { not outweighs(graph.edges[other], graph.edges[tie]) }
  }

  heaviest = graph.edges[order[0]]
  sure_count =
    order.partition_point(index => is_within(sure_tie_ratio, heaviest, graph.edges[index]))
  var count = order.partition_point(index => is_within(no_tie_ratio, heaviest, graph.edges[index]))
  spec lightest = graph.edges[order[count - 1]]
  for at in reverse sure_count..count {
    invariant at <= count <= order.size and is_permutation(order, old order)
    invariant every earlier in 0..at { order[earlier] == (old order)[earlier] }
    invariant is_sorted_by_weight(graph, order[count..])
    invariant every earlier in 0..at {
      every later in count..order.size {
        graph.edges[order[earlier]].weight >= graph.edges[order[later]].weight
      }
    }

    invariant every tie in order[..count] { graph.edges[tie].weight >= lightest.weight }

    ratio = sure_tie_ratio + (no_tie_ratio - sure_tie_ratio) * rng.float()
    if not is_within(ratio, heaviest, graph.edges[order[at]]) {
      count -= 1
      order.swap(at, count)
    }
  }

  prove every other in order { graph.edges[other].weight <= heaviest.weight }
  proof ties_are_close(graph, order, count, heaviest, lightest)
  count
}

// The first test is for weights of 0, which are ties only of each other.
fn is_within(ratio: F64, heavier: Edge, lighter: Edge) -> Bool {
  lighter.weight == heavier.weight or lighter.weight * ratio > heavier.weight
}

// Returns a flag for each edge, set for the pins and the fewest edges that span the graph with
// them. Every pin is flagged, even in a cycle. Any other edge is flagged unless the pins, and the
// edges before it in `order`, already connect its ends. With no pins, that gives the first forest.
pub fn essential_edges(graph: Graph, order: [Size], pins: [Size] = []) -> List<Bool> {
  proved require lists_every_edge(order, graph), graph.has_edges_at(pins)

  claim never panics
  claim terminates
  claim result.size == graph.edges.size
  claim every index in pins { result[index] }
  claim result.count(flag => flag) <= pins.size + max(graph.node_count - 1, 0)
  claim result.count(flag => flag)
    == pins.size + graph.with_only(pins).component_count() - graph.component_count()
  claim if pins.is_empty() {
    result.count(flag => flag) == graph.node_count - graph.component_count()
  }

  claim flagged_edges_span(graph, result)

  var is_essential = List.filled(graph.edges.size, false), trees = UnionFind.new()
  for at, index in pins {
    invariant every member, flag in is_essential { flag == pins[..at].has(member) }
    invariant is_essential.count(flag => flag) == at
    invariant at > 0 or every node: Int { trees.smallest_in_set(node) == node }

    _ = trees.union(graph.edges[index].a, graph.edges[index].b)
    is_essential[index] = true
  }

  // Each edge that's flagged from here on stops one node from being a root, and that's never
  // node 0. So there are as many of them as the roots that the pins left, less those left at the
  // end.
  spec var was_root =
    range_list(0, graph.node_count).map(node => trees.smallest_in_set(node) != node)
  spec joined_by_pins = was_root.count(flag => flag)
  proof roots_are_components(graph.with_only(pins), trees, was_root)
  for at, index in order {
    invariant every done in order[..at] {
      trees.smallest_in_set(graph.edges[done].a) == trees.smallest_in_set(graph.edges[done].b)
    }

    invariant every side: List<Int> {
      flagged_edge_crosses(graph, is_essential, side) or splits_no_tree(trees, side)
    }

    invariant every node in 0..graph.node_count {
      0 <= trees.smallest_in_set(node) <= node and not was_root[trees.smallest_in_set(node)]
    }

    // This says what `was_root` means.
    invariant every node in 0..graph.node_count {
      was_root[node] == (trees.smallest_in_set(node) != node)
    }

    invariant every member, edge in graph.edges {
      if is_essential[member] {
        trees.smallest_in_set(edge.a) == trees.smallest_in_set(edge.b)
      }
    }

    invariant is_essential.count(flag => flag) - pins.size
      == was_root.count(flag => flag) - joined_by_pins

    edge = graph.edges[index]
    spec larger_root = max(trees.smallest_in_set(edge.a), trees.smallest_in_set(edge.b))
    if trees.union(edge.a, edge.b) {
      is_essential[index] = true
      spec was_root[larger_root] = true
    }
  }

  proof roots_are_components(graph, trees, was_root)
  is_essential
}

// Peels off successive spanning forests until no edge is left, and returns the number of each
// edge's forest, counting from 1. A loop is in no forest, and gets 0.
//
// The forests all grow together, in one pass: each edge goes in the first one that doesn't connect
// its ends yet. Forest 1 is what `essential_edges` finds with no pins. That's kept apart so that
// the components don't depend on this search.
pub fn peel(graph: Graph, order: [Size]) -> List<Size> {
  proved require lists_every_edge(order, graph)

  claim never panics
  claim terminates
  claim result.size == graph.edges.size

  var numbers = List<Size>.filled(graph.edges.size, 0), forests = Forests.new(graph)
  for at, index in order {
    invariant forests.depths.size == graph.node_count
      and every depth in forests.depths { depth <= at }

    edge = graph.edges[index]
    if edge.a != edge.b { numbers[index] = forests.add(edge.a, edge.b) + 1 }
  }

  numbers
}

// Two nodes that a forest connects are connected by all the earlier ones too. So a node is in no
// more forests than it has edges, and one union-find with a slot for each end of an edge holds them
// all, however many there are.
type Forests {
  trees: UnionFind,
  first_slots: List<Size>,  // A node's slot in the forest at some depth is this plus that depth.
  depths: List<Size>,       // How many forests each node is in so far.
}
  claim @first_slots.size == @depths.size + 1
    and every slot in @first_slots { slot <= 2 * max_size }

fn Forests.new(graph: Graph) -> Forests {
  claim result.depths.size == graph.node_count and every depth in result.depths { depth == 0 }

  Forests {
    trees: UnionFind.new(),
    first_slots: degree_offsets(graph.node_count, graph.edges),
    depths: List<Size>.filled(graph.node_count, 0),
  }
}

// Adds an edge to the first forest that doesn't connect a and b, and returns that forest's depth.
fn Forests.add(edit self, a: Size, b: Size) -> Size {
  proved require a < @depths.size, b < @depths.size, @depths[a] <= max_size

  claim never panics
  claim terminates
  claim result <= (old @depths)[a] and @depths.size == old @depths.size
  claim every node, depth in @depths { depth <= max((old @depths)[node], result + 1) }

  // The answer is from low to high. It's usually high or just below, so the search starts there,
  // with steps that double until they reach the middle.
  var low = 0, high = min(@depths[a], @depths[b]), step = 1
  while low < high {
    invariant 0 <= low <= high <= @depths[a] and 0 <= step <= max_size and (step >= 1 or high == 0)
    decreases high - low

    depth = max(high - step, (low + high) / 2)
    if @connects(depth, a, b) { low = depth + 1 } else { high = depth }
    step = min(2 * step, high)
  }

  _ = @trees.union(@first_slots[a] + low, @first_slots[b] + low)
  @depths[a] = max(@depths[a], low + 1)
  @depths[b] = max(@depths[b], low + 1)
  low
}

fn Forests.connects(edit self, depth: Size, a: Size, b: Size) -> Bool {
  @trees.find(@first_slots[a] + depth) == @trees.find(@first_slots[b] + depth)
}

pub spec fn lists_every_edge(order: [Size], graph: Graph) -> Bool {
  order.size == graph.edges.size
    and (every index in order { index < graph.edges.size })
    and every index in 0..graph.edges.size { order.has(index) }
}

spec fn is_sorted_by_weight(graph: Graph, order: [Size]) -> Bool {
  every later in 0..order.size {
    every earlier in 0..later {
      graph.edges[order[earlier]].weight >= graph.edges[order[later]].weight
    }
  }
}

// Whether each of the first `count` edges comes after all those that outweigh it.
spec fn none_is_outweighed(graph: Graph, order: [Size], count: Int) -> Bool {
  every at in 0..count {
    every later in order[at..] { not outweighs(graph.edges[later], graph.edges[order[at]]) }
  }
}

// Whether one edge is too heavy to be the other's tie. Any weight above 0 outweighs 0.
spec fn outweighs(edge: Edge, other: Edge) -> Bool {
  edge.weight > other.weight and edge.weight >= 2.0 * other.weight
}

proof fn ties_are_close(graph: Graph, order: [Size], count: Size, heaviest: Edge, lightest: Edge) {
  require count <= order.size, heaviest.has_valid_weight(), lightest.has_valid_weight()
  require is_within(no_tie_ratio, heaviest, lightest)
  require every index in order {
    index < graph.edges.size and graph.edges[index].weight <= heaviest.weight
  }

  require every tie in order[..count] { graph.edges[tie].weight >= lightest.weight }

  claim every tie in order[..count] {
    every other in order { not outweighs(graph.edges[other], graph.edges[tie]) }
  }

  prove not outweighs(heaviest, lightest)
}

// Whether the flagged edges connect all that the graph does.
pub spec fn flagged_edges_span(graph: Graph, flags: [Bool]) -> Bool {
  every side: List<Int> {
    flagged_edge_crosses(graph, flags, side) or every edge in graph.edges { not edge.crosses(side) }
  }
}

spec fn flagged_edge_crosses(graph: Graph, flags: [Bool], side: [Int]) -> Bool {
  any index, edge in graph.edges { flags.get(index) == true and edge.crosses(side) }
}

spec fn splits_no_tree(trees: UnionFind, side: [Int]) -> Bool {
  every node: Int { side.has(node) == side.has(trees.smallest_in_set(node)) }
}

// Once every edge is inside a tree, each tree is a component, and its root is its smallest node.
proof fn roots_are_components(graph: Graph, trees: UnionFind, was_root: [Bool]) {
  require was_root.size == graph.node_count
  require every edge in graph.edges {
    trees.smallest_in_set(edge.a) == trees.smallest_in_set(edge.b)
  }

  require every side: List<Int> { not graph.is_cut_off(side) or splits_no_tree(trees, side) }
  require every node in 0..graph.node_count {
    0 <= trees.smallest_in_set(node) <= node
      and was_root[node] == (trees.smallest_in_set(node) != node)
  }

  claim was_root.count(flag => flag) == graph.node_count - graph.component_count()

  prove every node in 0..graph.node_count {
    graph.starts_component(node) == not was_root[node]
  } by {
    if not was_root[node] {
      spec tree =
        range_list(0, graph.node_count).filter(other => trees.smallest_in_set(other) == node)
      prove every other in 0..graph.node_count {
        tree.has(other) == (trees.smallest_in_set(other) == node)
      }

      side_starts_component(graph, tree, node)
    }
  }
}

pub proof fn lone_nodes_are_components(graph: Graph) {
  require graph.edges.is_empty()

  claim graph.component_count() == graph.node_count

  prove every node in 0..graph.node_count { graph.starts_component(node) } by {
    side_starts_component(graph, [node], node)
  }
}

proof fn side_starts_component(graph: Graph, side: [Int], node: Int) {
  require graph.is_cut_off(side), side.has(node), side.size <= graph.node_count
  require every other in side { 0 <= node <= other < graph.node_count }

  claim graph.starts_component(node)
}
