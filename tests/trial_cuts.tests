// Which cuts are tried, and that their weights and errors are the real ones.

import random
import /src/plain { plain_meetings }
import /src/samples { Sample, clique, exact_cut, graph_of, lumpy_graph }
import /src/survey { survey_of }
import /thinning { Edge, Graph, cut_weight, thin }
import ./jobs { Draw, Job }

fn is_close(actual: F64, expected: F64) -> Bool { (actual - expected).abs() <= 1e-14 * expected }

test "each trial cut reports its real weights and error" (sample: Sample, seed: u64, extra: u8) {
  draw = each(Draw.all)
  graph = graph_of(sample)
  thinned = Job(graph).thin(draw, Job(graph).least_budget() + Int(extra) % 8, seed)
  for cut in thinned.trial_cuts {
    expect 0 < cut.side.size < graph.node_count and cut.side == Set.of(cut.side).keys().sorted()
    expect is_close(cut.original, exact_cut(graph.edges, cut.side))
    expect is_close(cut.thinned, exact_cut(thinned.edges, cut.side))
    expect cut.error
      == if cut.original > 0.0 { (cut.thinned - cut.original) / cut.original } else { 0.0 }
    expect cut.original.is_finite() and cut.thinned.is_finite() and cut.error.is_finite()
    expect cut.error.abs() <= thinned.worst_error()
  }

  expect thinned.trial_cuts.any(cut => cut.error.abs() == thinned.worst_error())
}

test "the trial cuts are each node, the clusters and some random halves" {
  draw = each(Draw.all)
  links = List.filled_by(2, node => Edge { a: node, b: 20 + node, weight: 1e-30 })
  thinned = Job(Graph.new(31, clique(0, 20) + clique(20, 31) + links)).thin(draw, 100)
  sides = thinned.trial_cuts.filter(cut => cut.kind == :node).map(cut => cut.side)
  expect sides == List<List<Int>>.filled_by(31, node => [node])

  // The links are far too light to show beside a clique's weight, but are still measured.
  smaller_clique = List.filled_by(11, node => 20 + node)
  expect thinned.trial_cuts.any(cut => {
    cut.kind == :cluster and cut.side == smaller_clique and cut.original == 2e-30
  })

  halves = thinned.trial_cuts.filter(cut => cut.kind == :random_half).map(cut => cut.side)
  expect Set.of(halves).size == 16 and halves.all(side => side.size == 15)
}

test "every cluster of two or more nodes is tried, where it meets a larger one" (
  sample: Sample,
  seed: u64,
) {
  draw = each(Draw.all)
  for graph in [graph_of(sample), lumpy_graph(seed)] {
    thinned = Job(graph).thin(draw, graph.node_count, seed)
    cuts = thinned.trial_cuts.filter(cut => cut.kind == :cluster)
    smaller = plain_meetings(graph, survey_of(graph).strengths).map(meeting => meeting.smaller)
    expect cuts.map(cut => cut.side).sorted() == smaller.filter(side => side.size > 1).sorted()
  }
}

test "each half of the nodes is tried about as often as any other" {
  (node_count, half_count) = each((2, 2), (3, 3), (5, 10), (6, 20))
  graph = Graph.new(node_count, [])
  var counts = Map<List<Int>, Int>(), rng = random.new(1)
  for _ in 0..1000 {
    for cut in thin(graph, 0, edit rng).trial_cuts {
      if cut.kind == :random_half { counts.increment(cut.side) }
    }
  }

  expected = 16_000.0 / F64(half_count)
  expect counts.size == half_count
  for side, count in counts {
    expect side.size == node_count / 2
    expect (F64(count) - expected).abs() <= 4.0 * expected.sqrt()
  }
}

test "a graph with fewer than two nodes has no cuts" {
  draw = each(Draw.all)
  thinned = Job(Graph.new(each(0, 1), [])).thin(draw, 0, seed: 0)
  expect thinned.trial_cuts == [] and thinned.worst_error() == 0.0
}

test "a cut of the caller's own may name any nodes, in any order" (sample: Sample, side: List<i8>) {
  edges = graph_of(sample).edges
  nodes = side.map(node => Int(node) % 8)
  expect is_close(cut_weight(edges, nodes), exact_cut(edges, nodes))
}
