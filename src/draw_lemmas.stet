// Why the edges that win a draw meet the definitions in definitions.stet.

part of thinning

// The components and the bridges depend only on being sure to keep some edges that span the graph.
proof fn spanning_is_enough(graph: Graph, is_certain: [Bool], thinned: Thinned) {
  require is_certain.size == graph.edges.size, has_only_scaled_originals(graph, thinned)
  require flagged_edges_span(graph, is_certain)
  require every index, flag in is_certain {
    if flag { thinned.chances[index] == 1.0 and thinned.sources.has(index) }
  }

  claim has_same_components(graph, thinned)
  claim keeps_bridges(graph, thinned)

  prove every index, flag in is_certain {
    if flag {
      any kept in thinned.edges { kept == graph.edges[index] }
    }
  }
}

proof fn pins_were_kept(pinned: PinnedGraph, thinned: Thinned) {
  require has_only_scaled_originals(pinned.graph, thinned)
  require every pin in pinned.pins { thinned.chances[pin] == 1.0 and thinned.sources.has(pin) }

  claim keeps_pins(pinned, thinned)
}

proof fn draw_was_fair(odds: Odds, rng: Rng, thinned: Thinned) {
  require lottery.can_be_drawn(odds.tickets, certain)
  require odds.groups.numbers.size == odds.tickets.size, thinned.chances.size == odds.tickets.size
  require every index, count in odds.tickets {
    is_fraction(thinned.chances[index], count)
      and thinned.sources.has(index)
        == (lottery.outcome(odds.tickets, certain, odds.groups.numbers, 0, rng).get(index)
          == certain)
  }

  claim is_a_fair_draw(odds, rng, thinned)

  prove every index, count in odds.tickets {
    lottery.average_prize(odds.tickets, certain, odds.groups.numbers, 0, index) == count
  } by {
    lottery.draw_is_fair(odds.tickets, certain, odds.groups.numbers, index)
  }
}
