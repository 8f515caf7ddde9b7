// Gives each edge a strength. Any cut between its ends weighs at least half of that.
//
// An edge of weight w in forest k starts with a strength of k * w. It has a path between its ends
// in each of the first k forests, made of edges that are heavier than it or are its ties, and so
// weigh at least w / 2.
//
// That overlooks its lighter alternatives, which are peeled after it. A place whose edges are a
// little heavier than the rest uses them up in the first few forests, and would seem hard to reach.
// So such edges get a second look, in bundles that each run between two clusters. A cut between
// those clusters' nodes either splits one of the two, or crosses the whole bundle. So the bundle is
// as strong as its total weight, or as the weaker cluster if that's less.
//
// The second look is a sweep from the highest strength down. `plan_steps` lists the levels at which
// the forests join two nodes, or an edge starts to count in its bundle. The `Sweep` takes those
// steps in turn, and when the level falls to a bundle's weight, raises one of that bundle's edges
// to the level. One is enough, since two nodes are joined as strongly as the best path between
// them.

import graph { UnionFind }
import ./clusters { Clusters }
import ./forests { lists_every_edge }
import ./graphs { Graph, max_size }
import ./sort_keys { descending }

// An edge only gets a second look if its ends could turn out to be this many times as strongly
// joined. Otherwise nearly every edge would get one, which is much slower.
const least_gain = 1.25

// The forests have to have been peeled in this order.
pub fn edge_strengths(graph: Graph, order: [Size], forest_numbers: [Size]) -> List<F64> {
  proved require lists_every_edge(order, graph), forest_numbers.size == graph.edges.size

  claim never panics
  claim terminates
  claim result.size == graph.edges.size

  strengths = List.filled_by(graph.edges.size, index => {
    F64(forest_numbers[index]) * graph.edges[index].weight
  })

  var steps = plan_steps(graph, order, strengths)
  steps.sort_by_int(step => descending(step.level))

  var sweep = Sweep(graph.node_count, strengths)
  for Step { level, a, b, action } in steps {
    if sweep.name_of(a) == sweep.name_of(b) { continue }
    sweep.fall_to(level)

    // The fall may have merged clusters, so their names are looked up again.
    match action {
      :merge => sweep.merge(sweep.name_of(a), sweep.name_of(b))
      :add_to_bundle(more) => sweep.add_to_bundle(sweep.name_of(a), sweep.name_of(b), more)
    }
  }

  sweep.strengths
}

// Edges between the same two clusters. `edge` is the index of one of them, which stands for them
// all, and `known` is how strongly the forests alone join its ends.
type Bundle { weight: F64, edge: u32, known: F64 }

// What the sweep does to the clusters of the nodes a and b, once it has fallen to this level.
type Step { level: F64, a: u32, b: u32, action: Action }

type Action =
  | merge                  // The forests alone join them this strongly.
  | add_to_bundle(Bundle)  // One more edge between them starts to count.

fn plan_steps(graph: Graph, order: [Size], strengths: [F64]) -> List<Step> {
  proved require lists_every_edge(order, graph), strengths.size == graph.edges.size

  claim never panics
  claim terminates
  claim every step in result {
    step.a < graph.node_count
      and step.b < graph.node_count
      and if step.action is :add_to_bundle(bundle) { bundle.edge < graph.edges.size }
  }

  clusters = Clusters(graph, strengths, :as_listed)
  var steps = List<Step>(), strongest_later = List.filled(graph.node_count, 0.0)
  for index in reverse order {
    edge = graph.edges[index]
    if edge.a == edge.b { continue }
    (a, b) = (u32(edge.a), u32(edge.b))
    (_, known) = clusters.junction(a, b)
    if strengths[index] == known { steps.push(Step { level: known, a, b, action: :merge }) }

    // An edge can only rise to the strength of one that's peeled after it, at either of its ends.
    // So light edges between heavy clusters keep their low strength, which protects that cut.
    level = max(strongest_later[a], strongest_later[b])
    if level > least_gain * known {
      bundle = Bundle { weight: edge.weight, edge: u32(index), known }
      steps.push(Step { level, a, b, action: :add_to_bundle(bundle) })
    }

    strongest_later[a] = max(strongest_later[a], strengths[index])
    strongest_later[b] = max(strongest_later[b], strengths[index])
  }

  steps
}

// Merges clusters as the level falls, so that each is always at least as strong as the level. A
// cluster is named by one of its nodes.
type Sweep {
  level: F64,
  strengths: List<F64>,
  trees: UnionFind,
  names: List<u32>,            // The name of the cluster at each root of `trees`.
  neighbors: List<List<u32>>,  // For each name, the names that it has ever had a bundle with.
  bundles: Map<Pair, Bundle>,
  waiting: Heap<(F64, Pair)>,  // The bundles by weight. Some may have grown or gone since.
}
  claim @names.size == @neighbors.size <= max_size
  claim every name in @names { name < @names.size }
  claim every list in @neighbors {
    every name in list { name < @names.size }
  }
  claim every pair, bundle in @bundles {
    pair.0 < @names.size and pair.1 < @names.size and bundle.edge < @strengths.size
  }

type Pair = (u32, u32)

fn pair_of(a: u32, b: u32) -> Pair { (min(a, b), max(a, b)) }
fn is_heavier(first: (F64, Pair), second: (F64, Pair)) -> Bool { first.0 > second.0 }

fn Sweep.new(node_count: Size, take strengths: List<F64>) -> Sweep {
  proved require node_count <= max_size

  Sweep {
    level: F64.infinity(),
    strengths,
    trees: UnionFind.new(),
    names: List.filled_by(node_count, node => u32(node)),
    neighbors: List.filled(node_count, List<u32>()),
    bundles: Map(),
    waiting: Heap(),
  }
}

fn Sweep.name_of(edit self, node: Size) -> u32 {
  proved require node < @names.size

  @names[@trees.find(node)]
}

// Lowers the level, and on the way merges the two clusters of each bundle that weighs that much.
fn Sweep.fall_to(edit self, level: F64) {
  claim never panics
  claim terminates
  claim @names.size == old @names.size and @strengths.size == old @strengths.size

  while @waiting.peek() is some((weight, pair)) and weight >= level {
    decreases (@bundles.size, @waiting.size)

    @waiting.pop(is_heavier)
    bundle = @bundles.swap_remove(pair) else continue
    @level = min(@level, weight)
    @strengths[bundle.edge] = max(@strengths[bundle.edge], @level)
    @merge(pair.0, pair.1)
  }

  @level = level
}

fn Sweep.add_to_bundle(edit self, a: u32, b: u32, more: Bundle) {
  proved require a < @names.size, b < @names.size, more.edge < @strengths.size

  claim never panics
  claim terminates
  claim @names.size == old @names.size and @strengths.size == old @strengths.size
  claim @bundles.size <= old @bundles.size + 1

  if a == b { return }
  pair = pair_of(a, b)
  if not @bundles.has(pair) {
    @neighbors[a].push(b)
    @neighbors[b].push(a)
  }

  edit bundle = @bundles.get_or_insert(pair, Bundle { ..more, weight: 0.0 })
  bundle.weight += more.weight

  // While it weighs no more than `known`, the forests would join its clusters first.
  if bundle.weight > bundle.known { @waiting.push((bundle.weight, pair), is_heavier) }
}

// The cluster with more neighbors keeps its name, so that few bundles have to move.
fn Sweep.merge(edit self, a: u32, b: u32) {
  proved require a < @names.size, b < @names.size

  claim never panics
  claim terminates
  claim @names.size == old @names.size and @strengths.size == old @strengths.size
  claim @bundles.size <= old @bundles.size

  if not @trees.union(a, b) { return }
  (lost, kept) = if @neighbors[a].size < @neighbors[b].size { (a, b) } else { (b, a) }
  @names[@trees.find(a)] = kept
  for other in replace(edit @neighbors[lost], []) {
    if @bundles.swap_remove(pair_of(lost, other)) is some(bundle) {
      @add_to_bundle(kept, other, bundle)
    }
  }
}
