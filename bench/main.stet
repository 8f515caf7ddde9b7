// Thins large graphs of several shapes to a tenth of their edges by both draws, finds their
// promises and a budget, checks the results, and prints the times and the errors. Then it does the
// same for a complete graph with pins. Its argument is roughly how many edges each graph has.

import graph { UnionFind }
import random { Rng }
import thinning {
  CutKind, Edge, Graph, PinnedGraph, Thinned, budget_for, promised_errors, thin, thin_steadily,
}

type Shape = complete | similarity | hubs | sparse | parallel | wild_weights | some_larger

fn generate(shape: Shape, edge_count: Size, edit rng: Rng) -> Graph {
  dense_nodes = (2 * edge_count).isqrt()
  match shape {
    :complete => all_pairs(dense_nodes, (_, _) => 1.0)
    :wild_weights => all_pairs(dense_nodes, (_, _) => (200.0 * rng.float() - 100.0).exp())
    :some_larger => all_pairs(dense_nodes, (a, _) => if a < dense_nodes / 4 { 2.0 } else { 1.0 })
    :similarity => {
      // The points lie in five blobs along a line, and near ones are alike.
      points =
        List.filled_by(dense_nodes, node => (F64(node % 5) * 8.0 + rng.normal(), rng.normal()))
      all_pairs(dense_nodes, (a, b) => {
        (-(points[a].0 - points[b].0).hypot(points[a].1 - points[b].1).powi(2)).exp()
      })
    }
    :hubs => {
      node_count = edge_count / 100
      random_edges(
        node_count,
        edge_count,
        () => rng.below(1 + rng.below(1 + rng.below(node_count))),
      )
    }
    :sparse => random_edges(edge_count / 20, edge_count, () => rng.below(edge_count / 20))
    :parallel => random_edges(3, edge_count, () => rng.below(3))
  }
}

fn all_pairs(node_count: Size, weight: fn(Int, Int) -> F64) -> Graph {
  var edges = List<Edge>()
  for a in 0..node_count {
    for b in a + 1..node_count { edges.push(Edge { a, b, weight: weight(a, b) }) }
  }

  Graph.new(node_count, edges)
}

fn random_edges(node_count: Size, edge_count: Size, pick: fn() -> Int) -> Graph {
  Graph.new(node_count, List.filled_by(edge_count, _ => Edge { a: pick(), b: pick(), weight: 1.0 }))
}

fn components(node_count: Size, edges: [Edge]) -> List<Size> {
  var sets = UnionFind.new()
  for edge in edges { _ = sets.union(edge.a, edge.b) }
  sets.labels(node_count)
}

fn typical_error(thinned: Thinned, kind: CutKind) -> Text {
  errors =
    thinned.trial_cuts.filter_map(cut => if cut.kind == kind { cut.error.abs() } else { none })
  if errors.is_empty() { return "-" }
  "{(100.0 * errors.sum() / F64(errors.size)).to_fixed(1)}%"
}

type CheckFailed = wrong_size_or_components | broken_promise | wrong_budget | lost_pin | too_slow

// Prints how long a call takes, which may be 10 s for each million edges.
fn timed<T: Owned, E>(name: Str, graph: Graph, call: fn() -> T fails E) -> T {
  start = Clock.monotonic()
  answer = call()
  elapsed = Clock.monotonic() - start
  Console.print("  {name}: {elapsed.ms()} ms")
  if elapsed > 10s * graph.edges.size.ceil_div(1_000_000) { fail CheckFailed.too_slow }
  answer
}

fn check_draw(original: Graph, budget: Int, thinned: Thinned) {
  errors = CutKind.all.map(kind => "{kind.name} {typical_error(thinned, kind)}").join(", ")
  Console.print("    mean errors: {errors}; worst {(100.0 * thinned.worst_error()).to_fixed(1)}%")

  node_count = original.node_count
  if thinned.edges.size != budget
      or components(node_count, thinned.edges) != components(node_count, original.edges) {
    fail CheckFailed.wrong_size_or_components
  }
}

fn check_promises(thinned: Thinned, promises: [F64]) {
  Console.print("    largest: {(100.0 * (promises.max() else 0.0)).to_fixed(1)}%")
  for node, promise in promises {
    if not thinned.trial_cuts[node].error.abs() <= promise { fail CheckFailed.broken_promise }
  }
}

fn check_budget(enough: Size, promises: [F64]) {
  Console.print("    {enough} edges for 10%")
  if promises.any(promise => promise > 0.1) { fail CheckFailed.wrong_budget }
}

fn try_steady_draw(original: Graph, budget: Int) {
  var rng = random.new(1)
  thinned = timed("thin_steadily", original, () => thin_steadily(original, budget, edit rng))
  check_draw(original, budget, thinned)

  promises = timed("promised_errors", original, () => promised_errors(original, budget))
  check_promises(thinned, promises)

  enough = timed("budget_for", original, () => budget_for(original, 0.1))
  check_budget(enough, promised_errors(original, enough))
}

fn check_pins(original: Graph, pins: [Int], thinned: Thinned) {
  for pin in pins {
    at = thinned.sources.partition_point(source => source < pin)
    if thinned.sources.get(at) != pin or thinned.edges[at] != original.edges[pin] {
      fail CheckFailed.lost_pin
    }
  }
}

// Pins every hundredth edge.
fn try_pins(original: Graph, budget: Int) {
  pins = List.filled_by(original.edges.size.ceil_div(100), at => 100 * at)
  Console.print("{pins.size} pins among {original.edges.size} edges")
  pinned = PinnedGraph(original, pins)

  var rng = random.new(1)
  ordinary = timed("thin", original, () => pinned.thin(budget, edit rng))
  check_draw(original, budget, ordinary)
  check_pins(original, pins, ordinary)

  steady = timed("thin_steadily", original, () => pinned.thin_steadily(budget, edit rng))
  check_draw(original, budget, steady)
  check_pins(original, pins, steady)
  check_promises(steady, timed("promised_errors", original, () => pinned.promised_errors(budget)))

  enough = timed("budget_for", original, () => pinned.budget_for(0.1))
  check_budget(enough, pinned.promised_errors(enough))
}

fn main() -> u8 {
  edge_count = if Env.args() is [count] { count.to_int() else 0 } else { 0 }
  if not 10_000 <= edge_count <= 1 << 30 {
    Log.line("usage: bench EDGES, with at least 10000 edges")
    return 2
  }

  var rng = random.new(1)
  for shape in Shape.all {
    original = generate(shape, edge_count, edit rng)
    budget = original.edges.size / 10
    Console.print(shape.name)
    check_draw(original, budget, timed("thin", original, () => thin(original, budget, edit rng)))
    try_steady_draw(original, budget)
  }

  try_pins(generate(:complete, edge_count, edit rng), edge_count / 10)
  0
}
