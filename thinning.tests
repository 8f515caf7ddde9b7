import random { Rng }
import ./src/forests { first_forest }
import ./src/plain {
  plain_chances, plain_forest_numbers, plain_meetings, plain_required, plain_shares,
}
import ./src/samples {
  Sample, clique, components, connects, exact_cut, five_nodes, graph_of, lumpy_graph, strengths_of,
}

fn thin_with(seed: u64, graph: Graph, budget: Int) -> Thinned {
  var rng = random.new(seed)
  thin(graph, budget, edit rng)
}

type Draw = ordinary | steady

fn Draw.run(self, graph: Graph, budget: Int, edit rng: Rng) -> Thinned {
  match self {
    :ordinary => thin(graph, budget, edit rng)
    :steady => thin_steadily(graph, budget, edit rng)
  }
}

fn Draw.seeded(self, seed: u64, graph: Graph, budget: Int) -> Thinned {
  var rng = random.new(seed)
  @run(graph, budget, edit rng)
}

fn least_budget(graph: Graph) -> Int {
  forest_size = graph.node_count - Set.of(components(graph.node_count, graph.edges)).size
  if forest_size == graph.edges.size { forest_size } else { forest_size + 1 }
}

test "the seed decides which edges are kept, but not their chances" {
  draw = each(Draw.all)
  graph = Graph.new(12, clique(0, 12))
  first = draw.seeded(1, graph, 30)
  expect draw.seeded(1, graph, 30) == first
  expect draw.seeded(2, graph, 30).sources != first.sources
  expect draw.seeded(2, graph, 30).chances == first.chances
}

test "the chances are the plain version's" (sample: Sample, seed: u64, extra: u8) {
  for graph in [graph_of(sample), lumpy_graph(seed)] {
    budget = min(least_budget(graph) + Int(extra) % 40, graph.edges.size)
    order = heaviest_first(graph)
    shares = plain_shares(graph, order).map(share => max(share, 1e-200))
    is_first = plain_forest_numbers(graph, order).map(number => number == 1)
    chances = thin_with(seed, graph, budget).chances

    // Every edge gets a ticket out of 2^32, however small its share, and the others pay for that.
    tolerance = F64(graph.edges.size + 2) / F64(1 << 32)
    for index, chance in plain_chances(shares, is_first, budget) {
      expect (chances[index] - chance).abs() <= tolerance
    }
  }
}

test "a duel for the last place is decided by one roll, over all 2^32 tickets" {
  // The heavy edge is the forest, and the other two have half of the tickets each.
  graph = Graph.new(2, [2.0, 1.0, 1.0].map(weight => Edge { a: 0, b: 1, weight }))
  for seed in 0..1000 {
    var rng = random.new(seed)
    winner = if rng.below(1 << 32) < 1 << 31 { 1 } else { 2 }
    expect thin_with(u64(seed), graph, 2).sources == [0, winner]
  }
}

test "over many draws, each edge averages its original weight" {
  draw = each(Draw.all)
  var edges = clique(0, 6) + [Edge { a: 2, b: 2, weight: 1.0 }]
  for index, edit edge in edges { edge.weight += F64(index % 4) }
  graph = Graph.new(6, edges)

  runs = 4000
  var totals = List.filled(edges.size, 0.0), rng = random.new(1)
  for _ in 0..runs {
    thinned = draw.run(graph, 9, edit rng)
    for at, kept in thinned.edges { totals[thinned.sources[at]] += kept.weight }
  }

  for index, chance in draw.run(graph, 9, edit rng).chances {
    standard_error = ((1.0 - chance) / chance / F64(runs)).sqrt()
    expect (totals[index] / F64(runs) / edges[index].weight - 1.0).abs() <= 4.0 * standard_error
  }
}

const place_count = 400
const traffic_budget = 8000

// An edge between each two places, a < b, in order of a and then b.
fn traffic(weight: fn(Int, Int) -> F64) -> List<Edge> {
  clique(0, place_count).map(edge => Edge { ..edge, weight: weight(edge.a, edge.b) })
}

fn traffic_by_size(size: fn(F64) -> F64) -> List<Edge> {
  traffic((a, b) => size(F64(a)) * size(F64(b)))
}

test "a lone place whose edges are twice as heavy as all others keeps them" {
  graph = Graph.new(place_count, traffic((a, _) => if a == 0 { 2.0 } else { 1.0 }))
  expect thin_with(0, graph, traffic_budget).chances[..399].all(chance => chance == 1.0)
}

// Ways to join 120 places so that every edge has dozens of alternatives. In the last, the heavier
// edges are all those between two towns, and not those of a few places.
type Layout = all_pairs | most_pairs | two_sides | two_towns

// The weight between two places, if they're joined, where those below `count` are the larger ones.
fn Layout.weight(self, a: Int, b: Int, count: Int, size: F64) -> F64? {
  product = (if a < count { size } else { 1.0 }) * (if b < count { size } else { 1.0 })
  is_across = a % 2 != b % 2
  match self {
    :all_pairs => product
    :most_pairs => if (a + b) % 3 != 0 { product } else { none }
    :two_sides => if is_across { product } else { none }
    :two_towns => if not is_across { 1.0 } else if (a + b) / 2 % 60 < count { size } else { none }
  }
}

type LargerCount = Int where 2 <= it <= 12

test "edges that are about as replaceable get chances about in proportion to their weights" (
  layout: Layout,
  count: LargerCount,
  seed: u64,
) {
  var rng = random.new(seed), names = List.filled_by(120, place => place)
  rng.shuffle(edit names)
  size = (5.0).pow(rng.float())
  unit = (10.0).pow(-300.0 + 580.0 * rng.float())
  jitter = 0.05 * rng.float()

  // An edge between two larger places has more alternatives than the rest, so it isn't compared.
  var edges = List<Edge>(), compared = List<Size>()
  for Edge { a, b, .. } in clique(0, 120) {
    weight = layout.weight(a, b, count, size) else continue
    if b >= count { compared.push(edges.size) }
    edges.push(Edge {
      a: names[a],
      b: names[b],
      weight: unit * weight * (1.0 + jitter * rng.float()),
    })
  }

  // One more edge, elsewhere, can change which weights are ties.
  graph = Graph.new(122, edges + [Edge { a: 120, b: 121, weight: unit * 4.0 * rng.float() }])
  is_first = first_forest(graph, heaviest_first(graph))
  chances = thin_with(0, graph, 300).chances
  rates = compared
    .filter(index => not is_first[index])
    .map(index => chances[index] * unit / edges[index].weight)
  expect (rates.max() else 0.0) <= 2.0 * (rates.min() else 0.0)
}

test "an edge that's twice as heavy as its rivals is certain, however small they are" {
  (light, heavy) = each((1.0, 2.0), (1.5, 3.0), (5e-324, 1e-323), (0.0, 5e-324))
  weights = List.filled(50, light) + [heavy]
  graph = Graph.new(2, weights.map(weight => Edge { a: 0, b: 1, weight }))
  expect thin_with(1, graph, 2).chances[50] == 1.0
}

fn is_close(actual: F64, expected: F64) -> Bool { (actual - expected).abs() <= 1e-14 * expected }

test "each trial cut reports its real weights and error" (sample: Sample, seed: u64, extra: u8) {
  draw = each(Draw.all)
  graph = graph_of(sample)
  thinned = draw.seeded(seed, graph, least_budget(graph) + Int(extra) % 8)
  for cut in thinned.trial_cuts {
    expect 0 < cut.side.size < graph.node_count and cut.side == Set.of(cut.side).keys().sorted()
    expect is_close(cut.original, exact_cut(graph.edges, cut.side))
    expect is_close(cut.thinned, exact_cut(thinned.edges, cut.side))
    expect cut.error
      == if cut.original > 0.0 { (cut.thinned - cut.original) / cut.original } else { 0.0 }
    expect cut.original.is_finite() and cut.thinned.is_finite() and cut.error.is_finite()
    expect cut.error.abs() <= thinned.worst_error()
  }

  expect thinned.trial_cuts.any(cut => cut.error.abs() == thinned.worst_error())
}

test "the trial cuts are each node, the clusters and some random halves" {
  draw = each(Draw.all)
  links = List.filled_by(2, node => Edge { a: node, b: 20 + node, weight: 1e-30 })
  thinned = draw.seeded(1, Graph.new(31, clique(0, 20) + clique(20, 31) + links), 100)
  sides = thinned.trial_cuts.filter(cut => cut.kind == :node).map(cut => cut.side)
  expect sides == List<List<Int>>.filled_by(31, node => [node])

  // The links are far too light to show beside a clique's weight, but are still measured.
  smaller_clique = List.filled_by(11, node => 20 + node)
  expect thinned.trial_cuts.any(cut => {
    cut.kind == :cluster and cut.side == smaller_clique and cut.original == 2e-30
  })

  halves = thinned.trial_cuts.filter(cut => cut.kind == :random_half).map(cut => cut.side)
  expect Set.of(halves).size == 16 and halves.all(side => side.size == 15)
}

test "every cluster of two or more nodes is tried, where it meets a larger one" (
  sample: Sample,
  seed: u64,
) {
  draw = each(Draw.all)
  for graph in [graph_of(sample), lumpy_graph(seed)] {
    cuts = draw.seeded(seed, graph, graph.node_count).trial_cuts.filter(cut => cut.kind == :cluster)
    smaller = plain_meetings(graph, strengths_of(graph)).map(meeting => meeting.smaller)
    expect cuts.map(cut => cut.side).sorted() == smaller.filter(side => side.size > 1).sorted()
  }
}

test "each half of the nodes is tried about as often as any other" {
  (node_count, half_count) = each((2, 2), (3, 3), (5, 10), (6, 20))
  graph = Graph.new(node_count, [])
  var counts = Map<List<Int>, Int>(), rng = random.new(1)
  for _ in 0..1000 {
    for cut in thin(graph, 0, edit rng).trial_cuts {
      if cut.kind == :random_half { counts.increment(cut.side) }
    }
  }

  expected = 16_000.0 / F64(half_count)
  expect counts.size == half_count
  for side, count in counts {
    expect side.size == node_count / 2
    expect (F64(count) - expected).abs() <= 4.0 * expected.sqrt()
  }
}

test "a graph with fewer than two nodes has no cuts" {
  draw = each(Draw.all)
  thinned = draw.seeded(0, Graph.new(each(0, 1), []), 0)
  expect thinned.trial_cuts == [] and thinned.worst_error() == 0.0
}

test "a cut of the caller's own may name any nodes, in any order" (sample: Sample, side: List<i8>) {
  edges = graph_of(sample).edges
  nodes = side.map(node => Int(node) % 8)
  expect is_close(cut_weight(edges, nodes), exact_cut(edges, nodes))
}

test "the steady draw has the ordinary one's chances" (sample: Sample, seed: u64, extra: u8) {
  for graph in [graph_of(sample), lumpy_graph(seed)] {
    budget = least_budget(graph) + Int(extra) % 40
    expect Draw.steady.seeded(seed, graph, budget).chances == thin_with(0, graph, budget).chances
  }
}

type Traffic = equal | similar_sizes | sizes_to_ten | by_distance | few_large | four_towns

fn Traffic.edges(self) -> List<Edge> {
  match self {
    :equal => traffic((_, _) => 1.0)
    :similar_sizes => traffic_by_size(place => 1.0 + place / 400.0)
    :sizes_to_ten => traffic_by_size(place => 1.0 + 9.0 * place / 400.0)
    :by_distance => traffic((a, b) => 1.0 / F64(b - a))
    :few_large => traffic((a, b) => 1.0 / F64((1 + a) * (1 + b)))
    :four_towns => traffic((a, b) => if a % 4 == b % 4 { 1.0 } else { 0.001 })
  }
}

// The steady draws for seeds 1 to 20, each checked for its size, its chances and its promises.
fn steady_draws(graph: Graph, budget: Int) -> List<Thinned> {
  draws = List.filled_by(20, at => Draw.steady.seeded(u64(at + 1), graph, budget))
  chances = thin_with(0, graph, budget).chances
  for thinned in draws {
    expect thinned.edges.size == budget and thinned.chances == chances
  }

  draws
}

test "over 20,000 seeds, the steady draw keeps each edge as often as its chance says" {
  set_time_limit(120s)
  graph = five_nodes()
  chances = steady_draws(graph, 7)[0].chances
  var counts = [0; 10]
  for seed in 1..=20_000 {
    thinned = Draw.steady.seeded(u64(seed), graph, 7)
    expect thinned.edges.size == 7 and components(5, thinned.edges) == [0, 0, 0, 0, 0]
    for index in thinned.sources { counts[index] += 1 }
  }

  for index, count in counts {
    expect (F64(count) / 20_000.0 - chances[index]).abs() <= 0.02
  }
}

// A hash of both draws, the promises and the budget for a tolerance.
fn fingerprint(seed: u64, graph: Graph, budget: Int) -> u64 {
  var numbers = promised_errors(graph, budget) + [F64(budget_for(graph, 0.5))]
  for draw in Draw.all {
    thinned = draw.seeded(seed, graph, budget)
    numbers += thinned.sources.map(index => F64(index)) + thinned.chances
    numbers += thinned.edges.map(edge => edge.weight) + thinned.trial_cuts.map(cut => cut.error)
  }

  var hash: u64 = 0
  for number in numbers {
    hash = (hash ^ (hash >> 32) ^ number.bits()) *% 0x100000001b3
  }

  hash
}

// These may be renewed. They're here so that no edit changes the answers by accident.
test "each seed gives the answers that were last recorded" {
  expect fingerprint(1, lumpy_graph(1), 16) == 7026834233166853938
  expect fingerprint(2, lumpy_graph(2), 25) == 4472484231689794824
  expect fingerprint(3, lumpy_graph(3), 50) == 17112596647942284413
  expect fingerprint(4, Graph.new(place_count, Traffic.equal.edges()), 8000) == 11407802851097439464
  expect fingerprint(5, Graph.new(place_count, Traffic.four_towns.edges()), 400)
    == 16923172592300064728
}

fn Draw.pinned(self, seed: u64, pinned: PinnedGraph, budget: Int) -> Thinned {
  var rng = random.new(seed)
  match self {
    :ordinary => pinned.thin(budget, edit rng)
    :steady => pinned.thin_steadily(budget, edit rng)
  }
}

// Any of a graph's edges, in any order and perhaps more than once.
fn pins_among(graph: Graph, picks: [u8]) -> List<Int> {
  if graph.edges.is_empty() { [] } else { picks.map(pick => Int(pick) % graph.edges.size) }
}

fn least_pinned_budget(graph: Graph, pins: [Int]) -> Int {
  var kept = Set.of(pins).keys().map(pin => graph.edges[pin])
  for edge in graph.edges {
    if not connects(graph.node_count, kept, edge) { kept.push(edge) }
  }

  if kept.size == graph.edges.size { kept.size } else { kept.size + 1 }
}

test "with any pins, the chances are the plain version's" (
  sample: Sample,
  picks: List<u8>,
  seed: u64,
) {
  for graph in [graph_of(sample), lumpy_graph(seed)] {
    pins = pins_among(graph, picks)
    order = heaviest_first(graph)
    shares = plain_shares(graph, order).map(share => max(share, 1e-200))
    tolerance = F64(graph.edges.size + 2) / F64(1 << 32)
    for extra in [0, 1, 2, 5, 20] {
      budget = min(least_pinned_budget(graph, pins) + extra, graph.edges.size)
      chances = Draw.ordinary.pinned(seed, PinnedGraph(graph, pins), budget).chances
      is_required = plain_required(graph, order, pins, budget)
      for index, chance in plain_chances(shares, is_required, budget) {
        expect (chances[index] - chance).abs() <= tolerance
      }
    }
  }
}
