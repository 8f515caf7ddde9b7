// What's decided about a graph before the first random number is taken.

part of thinning

import ./chances { allot, certain }
import ./clusters { Clusters }
import ./forests { flagged_edges_span, heaviest_first }
import ./groups { Groups }
import ./lines { Lines, Lineup }
import ./pins { Backbone }
import ./survey { Survey }

// All that a draw needs at one budget. The lists have an item for each edge.
type Odds { is_required: List<Bool>, tickets: List<Int>, groups: Groups, clusters: Clusters }

spec fn Odds.are_for(self, graph: Graph) -> Bool {
  @is_required.size == graph.edges.size
    and @tickets.size == graph.edges.size
    and @groups.are_for(graph)
    and @clusters.node_count() == graph.node_count
    and (every index, count in @tickets {
      1 <= count <= certain and (count == certain or not @is_required[index])
    })
    and flagged_edges_span(graph, @is_required)
}

spec fn Odds.keep_pins_of(self, pinned: PinnedGraph) -> Bool {
  every index in pinned.pins { @tickets.get(index) == certain }
}

fn Odds.new(pinned: PinnedGraph, budget: Int) -> Odds fails BudgetTooSmall {
  claim never panics
  claim terminates
  claim succeeds == (budget >= pinned.least_budget())
  claim if fails BudgetTooSmall { needed } { needed == pinned.least_budget() }
  claim if budget >= min(pinned.graph.node_count + pinned.pins.size, pinned.graph.edges.size) {
    succeeds
  }

  claim if succeeds {
    result.are_for(pinned.graph)
      and result.tickets.sum() == min(budget, pinned.graph.edges.size) * certain
  }

  claim if succeeds { result.keep_pins_of(pinned) }

  PinnedGraph { graph, pins } = pinned
  order = heaviest_first(graph)
  backbone = Backbone(graph, order, pins)
  needed = backbone.least_budget()
  if budget < needed { fail BudgetTooSmall { needed } }

  Survey { shares, groups, clusters, .. } = Survey(graph, order)
  places = min(budget, graph.edges.size)
  is_required = backbone.required_at(places)
  tickets = allot(shares, is_required, places)
  Odds { is_required, tickets, groups, clusters }
}

fn Odds.line_up(self, graph: Graph) -> Lineup {
  proved require @are_for(graph)

  Lines(graph, @clusters, @groups).line_up(graph, @tickets)
}
