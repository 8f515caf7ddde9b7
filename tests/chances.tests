// The chance that each edge is given.

import random
import /src/forests { essential_edges, heaviest_first }
import /src/plain { plain_chances, plain_required, plain_shares }
import /src/samples { Sample, clique, graph_of, lumpy_graph }
import /thinning { Edge, Graph }
import ./jobs { Draw, Job, without_and_with_pins }
import ./traffic { traffic_budget, traffic_by_pair }

test "the chances are the plain version's" (sample: Sample, picks: List<u8>, seed: u64, extra: u8) {
  for graph in [graph_of(sample), lumpy_graph(seed)] {
    order = heaviest_first(graph)
    shares = plain_shares(graph, order).map(share => max(share, 1e-200))

    // Every edge gets a ticket out of 2^32, however small its share, and the others pay for that.
    tolerance = F64(graph.edges.size + 2) / F64(1 << 32)
    for job in without_and_with_pins(graph, picks) {
      for spare in [0, 1, 2, 5, 20, Int(extra) % 40] {
        budget = min(job.least_budget() + spare, graph.edges.size)
        chances = job.thin(:ordinary, budget, seed).chances
        is_required = plain_required(graph, order, job.pins else [], budget)
        for index, chance in plain_chances(shares, is_required, budget) {
          expect (chances[index] - chance).abs() <= tolerance
        }
      }
    }
  }
}

test "the steady draw has the ordinary one's chances" (sample: Sample, seed: u64, extra: u8) {
  for job in [Job(graph_of(sample)), Job(lumpy_graph(seed))] {
    budget = job.least_budget() + Int(extra) % 40
    expect job.thin(:steady, budget, seed).chances == job.chances(budget)
  }
}

test "multiplying every weight by 1,024 changes no chance, and no choice of edges" {
  draw = each(Draw.all)
  edges = clique(0, 100).map(edge => Edge { ..edge, weight: 1.0 / F64(edge.b - edge.a) })
  scaled = Job(Graph.new(100, times_1024(edges))).checked_draws(draw, 1000)
  for at, thinned in Job(Graph.new(100, edges)).checked_draws(draw, 1000) {
    expect scaled[at].sources == thinned.sources and scaled[at].chances == thinned.chances
    expect scaled[at].edges == times_1024(thinned.edges)
  }
}

fn times_1024(edges: [Edge]) -> List<Edge> {
  edges.map(edge => Edge { ..edge, weight: 1024.0 * edge.weight })
}

test "an edge that's twice as heavy as its rivals is certain, however small they are" {
  (light, heavy) = each((1.0, 2.0), (1.5, 3.0), (5e-324, 1e-323), (0.0, 5e-324))
  weights = List.filled(50, light) + [heavy]
  graph = Graph.new(2, weights.map(weight => Edge { a: 0, b: 1, weight }))
  expect Job(graph).chances(2)[50] == 1.0
}

test "a lone place whose edges are twice as heavy as all others keeps them" {
  graph = traffic_by_pair((a, _) => if a == 0 { 2.0 } else { 1.0 })
  expect Job(graph).chances(traffic_budget)[..399].all(chance => chance == 1.0)
}

// Ways to join 120 places so that every edge has dozens of alternatives. In the last, the heavier
// edges are all those between two towns, and not those of a few places.
type Layout = all_pairs | most_pairs | two_sides | two_towns

// The weight between two places, if they're joined, where those below `count` are the larger ones.
fn Layout.weight(self, a: Int, b: Int, count: Int, size: F64) -> F64? {
  product = (if a < count { size } else { 1.0 }) * (if b < count { size } else { 1.0 })
  is_across = a % 2 != b % 2
  match self {
    :all_pairs => product
    :most_pairs => if (a + b) % 3 != 0 { product } else { none }
    :two_sides => if is_across { product } else { none }
    :two_towns => if not is_across { 1.0 } else if (a + b) / 2 % 60 < count { size } else { none }
  }
}

type LargerCount = Int where 2 <= it <= 12

test "edges that are about as replaceable get chances about in proportion to their weights" (
  layout: Layout,
  count: LargerCount,
  seed: u64,
) {
  var rng = random.new(seed), names = List.filled_by(120, place => place)
  rng.shuffle(edit names)
  size = (5.0).pow(rng.float())
  unit = (10.0).pow(-300.0 + 580.0 * rng.float())
  jitter = 0.05 * rng.float()

  // An edge between two larger places has more alternatives than the rest, so it isn't compared.
  var edges = List<Edge>(), compared = List<Size>()
  for Edge { a, b, .. } in clique(0, 120) {
    weight = layout.weight(a, b, count, size) else continue
    if b >= count { compared.push(edges.size) }
    edges.push(Edge {
      a: names[a],
      b: names[b],
      weight: unit * weight * (1.0 + jitter * rng.float()),
    })
  }

  // One more edge, elsewhere, can change which weights are ties.
  graph = Graph.new(122, edges + [Edge { a: 120, b: 121, weight: unit * 4.0 * rng.float() }])
  is_first = essential_edges(graph, heaviest_first(graph))
  chances = Job(graph).chances(300)
  rates = compared
    .filter(index => not is_first[index])
    .map(index => chances[index] * unit / edges[index].weight)
  expect (rates.max() else 0.0) <= 2.0 * (rates.min() else 0.0)
}
