// The terms that the claims in thinning.stet are written in.
//
// They write out 32 and `1 << 32` on purpose, where the code has `ticket_bits` and `certain`. That
// a chance is so many out of 2^32 is a rule for the code to meet. If the claims used the code's
// constants, a slip in those would change the claims too, and still be proved.

part of thinning

import ./lines { lists_each_once }

// Connecting a component takes one edge fewer than it has nodes. If the graph has other edges too,
// they need one more place between them.
pub spec fn least_budget_for(graph: Graph) -> Int {
  min(graph.node_count - graph.component_count() + 1, graph.edges.size)
}

// Each pin needs a place. So does each edge that it takes to join the pieces that the pins alone
// would leave, and any other edges need one more between them.
pub spec fn PinnedGraph.least_budget(self) -> Int {
  joins = @graph.with_only(@pins).component_count() - @graph.component_count()
  min(@pins.size + joins + 1, @graph.edges.size)
}

// Each pinned edge had no chance of being dropped, and is unchanged.
pub spec fn keeps_pins(pinned: PinnedGraph, thinned: Thinned) -> Bool {
  every pin in pinned.pins {
    thinned.chances.get(pin) == 1.0 and any at, source in thinned.sources {
      source == pin and thinned.edges.get(at) == pinned.graph.edges[pin]
    }
  }
}

pub spec fn gives_every_edge_a_chance(graph: Graph, thinned: Thinned) -> Bool {
  thinned.chances.size == graph.edges.size
    and every chance in thinned.chances { 0.0 < chance <= 1.0 }
}

// Each edge is a different one of the original's, with its weight divided by its chance.
pub spec fn has_only_scaled_originals(graph: Graph, thinned: Thinned) -> Bool {
  thinned.sources.size == thinned.edges.size
    and thinned.chances.size == graph.edges.size
    and (every at in 1..thinned.sources.size { thinned.sources[at - 1] < thinned.sources[at] })
    and every at, source in thinned.sources {
      source < graph.edges.size
        and thinned.edges[at].a == graph.edges[source].a
        and thinned.edges[at].b == graph.edges[source].b
        and identical(
          thinned.edges[at].weight,
          graph.edges[source].weight / thinned.chances[source],
        )
    }
}

// Both draws report the chances that these odds have.
spec fn has_chances_of(odds: Odds, thinned: Thinned) -> Bool {
  thinned.chances.size == odds.tickets.size
    and every index, count in odds.tickets { is_fraction(thinned.chances[index], count) }
}

// The edges that are kept are those that win a lottery with the caller's random numbers, and each
// edge's reported chance is its real one, over all the rolls that this lottery could have had.
spec fn is_a_fair_draw(odds: Odds, rng: Rng, thinned: Thinned) -> Bool {
  lottery.can_be_drawn(odds.tickets, 1 << 32) and every index, chance in thinned.chances {
    thinned.sources.has(index)
        == (lottery.outcome(odds.tickets, 1 << 32, odds.groups.numbers, 0, rng).get(index)
          == 1 << 32)
      and is_fraction(
        chance,
        lottery.average_prize(odds.tickets, 1 << 32, odds.groups.numbers, 0, index),
      )
  }
}

// The same, for the rounds of halving in the steady draw.
spec fn is_a_fair_steady_draw(lineup: Lineup, rng: Rng, thinned: Thinned) -> Bool {
  Lineup { order, tickets, seating } = lineup
  lottery.can_be_drawn(tickets, 1 << 32)
    and lists_each_once(order, thinned.chances.size)
    and every place, index in order {
      thinned.sources.has(index) == (halving.outcome(tickets, 32, seating, rng).get(place) == 1)
        and is_fraction(thinned.chances[index], halving.average_prize(tickets, 32, seating, place))
    }
}

// Whether `chance` is this many out of 2^32. An F64 holds that with no rounding.
spec fn is_fraction(chance: F64, count: Int) -> Bool {
  0 < count <= 1 << 32 and identical(chance, F64(count) / 4294967296.0)
}

// A set of nodes is cut off from the rest in one graph exactly when it's cut off in the other.
pub spec fn has_same_components(graph: Graph, thinned: Thinned) -> Bool {
  every side: List<Int> {
    (any edge in graph.edges { edge.crosses(side) })
      == any edge in thinned.edges { edge.crosses(side) }
  }
}

// An edge that's alone in crossing some cut had no chance of being dropped, and is unchanged.
pub spec fn keeps_bridges(graph: Graph, thinned: Thinned) -> Bool {
  every side: List<Int> {
    every index, edge in graph.edges {
      if edge.crosses(side) and every other in 0..graph.edges.size {
        other == index or not graph.edges[other].crosses(side)
      } {
        thinned.chances.get(index) == 1.0 and any kept in thinned.edges { kept == edge }
      }
    }
  }
}

// The cuts around each node and 16 halves are among those tried, and each trial cut has its real
// weights and error.
pub spec fn reports_real_errors(graph: Graph, thinned: Thinned) -> Bool {
  cuts.has_nodes_and_halves(thinned.trial_cuts, graph.node_count)
    and every cut in thinned.trial_cuts {
      cuts.is_side(cut.side, graph.node_count) and cut.is_true_of(graph.edges, thinned.edges)
    }
}
