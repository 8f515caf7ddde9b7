import random { Rng }
import ./chances { allot, least_budget, ticket_bits }
import ./dice { LoadedDice }
import ./forests { essential_edges, heaviest_first }
import ./halving
import ./samples { Sample, exact_cut, graph_of, lumpy_graph }
import ./survey { survey_of }

test "an edge stands in a line at each end, and a node has few lines" (sample: Sample, seed: u64) {
  for graph in [graph_of(sample), lumpy_graph(seed)] {
    survey = survey_of(graph)
    lines = Lines(graph, survey.clusters, survey.groups)
    var inner_lines = List.filled(graph.node_count, Set<u32>())
    for index, seat in lines.seats {
      edge = graph.edges[index]
      inner = lines.node_of_line[seat.inner_line]
      expect [inner, lines.node_of_line[seat.outer_line]].sorted() == [edge.a, edge.b].sorted()
      expect lines.seats.all(
        other => other.inner_line != seat.inner_line or other.group == seat.group
      )
      if edge.a != edge.b { inner_lines[inner].add(seat.inner_line) }
    }

    expect inner_lines.all(own => 1 << own.size <= graph.node_count)
  }
}

fn error_at(node: Int, graph: Graph, lineup: Lineup, rolls: [Int]) -> F64 {
  var drawn = copy lineup.tickets, dice = LoadedDice { rolls }, kept = List<Edge>()
  halving.draw(edit drawn, ticket_bits, lineup.seating, edit dice)
  for place, index in lineup.order {
    edge = graph.edges[index]
    if drawn[place] == 1 {
      kept.push(Edge { ..edge, weight: edge.weight / chance_of(lineup.tickets[place]) })
    }
  }

  whole = exact_cut(graph.edges, [node])
  if whole == 0.0 { 0.0 } else { (exact_cut(kept, [node]) / whole - 1.0).abs() }
}

// Any tickets will do, and uneven ones give a line swings of very different sizes.
test "a search for the worst coins can't break a node's promise" (seed: u64) {
  var rng = random.new(seed)
  graph = lumpy_graph(seed)
  is_required = essential_edges(graph, heaviest_first(graph))
  shares = graph.edges.map(_ => 0.1 + rng.float())
  tickets = allot(shares, is_required, least_budget(is_required) + rng.below(40))
  survey = survey_of(graph)
  lines = Lines(graph, survey.clusters, survey.groups)
  lineup = lines.line_up(graph, tickets)
  node = rng.below(graph.node_count)
  promise = lines.promises(graph, tickets)[node]

  var rolls = List.filled_by(200, _ => rng.below(2)), worst = 0.0
  for _ in 0..100 {
    from = rng.below(rolls.size)
    tried = List.filled_by(rolls.size, at => if at < from { rolls[at] } else { rng.below(2) })
    error = error_at(node, graph, lineup, tried)
    expect error <= promise
    if error >= worst {
      rolls = tried
      worst = error
    }
  }
}
