// Holds each of the two draws, and makes a result from the edges that win.

part of thinning

import ./chances { chance_of, ticket_bits }
import ./halving
import ./lines { in_graph_order }
import ./lottery

fn draw_ordinarily(pinned: PinnedGraph, take odds: Odds, edit rng: Rng) -> Thinned {
  proved require odds.are_for(pinned.graph) and odds.keep_pins_of(pinned)
  proved require lottery.can_be_drawn(odds.tickets, certain)

  claim never panics
  claim terminates
  claim is_result_of(pinned, old odds, result)
  claim result.edges.size * certain == (old odds).tickets.sum()
  claim is_a_fair_draw(old odds, old rng, result)

  var drawn = copy odds.tickets
  lottery.draw(edit drawn, certain, odds.groups.numbers, edit rng)
  thinned = keep(pinned, odds, winners(drawn, certain), edit rng)
  proof draw_was_fair(old odds, old rng, thinned)
  thinned
}

fn draw_steadily(pinned: PinnedGraph, take odds: Odds, edit rng: Rng) -> Thinned {
  proved require odds.are_for(pinned.graph) and odds.keep_pins_of(pinned)
  proved require lottery.can_be_drawn(odds.tickets, certain)

  claim never panics
  claim terminates
  claim is_result_of(pinned, old odds, result)
  claim result.edges.size * certain == (old odds).tickets.sum()
  claim is_a_fair_steady_draw((old odds).line_up(pinned.graph), old rng, result)

  lineup = odds.line_up(pinned.graph)
  var drawn = copy lineup.tickets
  halving.draw(edit drawn, ticket_bits, lineup.seating, edit rng)
  prove every place, count in lineup.tickets {
    halving.average_prize(lineup.tickets, 32, lineup.seating, place) == count
  } by {
    halving.draw_is_fair(lineup.tickets, 32, lineup.seating, place)
  }

  sources = winners(in_graph_order(drawn, lineup.order), 1)
  keep(pinned, odds, sources, edit rng)
}

// Makes the smaller graph from the edges that won a draw, and tries cuts on it.
fn keep(pinned: PinnedGraph, take odds: Odds, take sources: List<Size>, edit rng: Rng) -> Thinned {
  proved require odds.are_for(pinned.graph) and odds.keep_pins_of(pinned)
  proved require sources.size <= odds.tickets.size
  proved require every index in sources { index < odds.tickets.size }
  proved require every at in 1..sources.size { sources[at - 1] < sources[at] }
  proved require every index, count in odds.tickets {
    if count == certain { sources.has(index) }
  }

  claim never panics
  claim terminates
  claim result.sources == old sources and is_result_of(pinned, old odds, result)

  // Taking the odds apart lets their lists be freed before the cuts, which need the most memory.
  Odds { tickets, clusters, .. } = take odds
  chances = tickets.map(count => chance_of(count))
  edges = sources.map(index => scaled_up(pinned.graph.edges[index], chances[index]))
  trial_cuts = cuts.try_cuts(pinned.graph, edges, clusters.smaller_sides(), edit rng)
  thinned = Thinned { edges, sources, chances, trial_cuts }
  proof spanning_is_enough(pinned.graph, (old odds).certain_flags(), thinned)
  proof pins_were_kept(pinned, thinned)
  thinned
}

// What holds of a result, whichever edges won.
spec fn is_result_of(pinned: PinnedGraph, odds: Odds, thinned: Thinned) -> Bool {
  has_chances_of(odds, thinned)
    and gives_every_edge_a_chance(pinned.graph, thinned)
    and has_only_scaled_originals(pinned.graph, thinned)
    and has_same_components(pinned.graph, thinned)
    and keeps_bridges(pinned.graph, thinned)
    and keeps_pins(pinned, thinned)
    and reports_real_errors(pinned.graph, thinned)
}

// Returns the indexes of the edges that a draw has left with the prize.
fn winners(take drawn: List<Int>, prize: Int) -> List<Size> {
  proved require prize > 0, every count in drawn { count == 0 or count == prize }

  claim result.size * prize == (old drawn).sum()
  claim every index in result { index < (old drawn).size }
  claim every at in 1..result.size { result[at - 1] < result[at] }
  claim every index, count in old drawn { result.has(index) == (count == prize) }

  var indexes = List<Size>()
  for index, count in drawn {
    if count == prize { indexes.push(index) }
  }

  indexes
}

fn scaled_up(edge: Edge, chance: F64) -> Edge { Edge { ..edge, weight: edge.weight / chance } }
