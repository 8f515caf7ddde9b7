// What's decided about a graph before the first random number is taken.

part of thinning

import ./chances { allot, certain }
import ./clusters { Clusters }
import ./forests { flagged_edges_span, heaviest_first }
import ./groups { Groups }
import ./lines { Lines, Lineup }
import ./pins { Backbone }
import ./survey { Survey }

// All that's the same at every budget. Its users take it apart, so that the lists which they don't
// need are freed.
type Plan { backbone: Backbone, survey: Survey }

// The budget is only checked, so that a refusal comes before the survey, which is the slow part.
fn Plan.new(pinned: PinnedGraph, budget: Int) -> Plan {
  order = heaviest_first(pinned.graph)
  backbone = Backbone(pinned.graph, order, pinned.pins)
  needed = backbone.least_budget()
  if budget < needed { fail BudgetTooSmall { needed } }

  Plan { backbone, survey: Survey(pinned.graph, order) }
}

fn tickets_at(budget: Int, backbone: Backbone, shares: [F64]) -> List<Int> {
  proved require backbone.is_essential.size == shares.size <= graphs.max_size
  proved require budget >= backbone.least_budget()

  places = min(budget, shares.size)
  allot(shares, backbone.required_at(places), places)
}

// All that a draw needs at one budget. There are tickets for each edge.
type Odds { tickets: List<Int>, groups: Groups, clusters: Clusters }

spec fn Odds.are_for(self, graph: Graph) -> Bool {
  @tickets.size == graph.edges.size
    and @groups.are_for(graph)
    and @clusters.node_count() == graph.node_count
    and (every count in @tickets { 1 <= count <= certain })
    and flagged_edges_span(graph, @certain_flags())
}

spec fn Odds.certain_flags(self) -> [Bool] { @tickets.map(count => count == certain) }

spec fn Odds.keep_pins_of(self, pinned: PinnedGraph) -> Bool {
  every index in pinned.pins { @tickets.get(index) == certain }
}

fn Odds.new(pinned: PinnedGraph, budget: Int) -> Odds fails BudgetTooSmall {
  claim never panics
  claim terminates
  claim succeeds == (budget >= pinned.least_budget())
  claim if fails BudgetTooSmall { needed } { needed == pinned.least_budget() }
  claim if budget >= min(pinned.graph.node_count + pinned.pins.size, pinned.graph.edges.size) {
    succeeds
  }

  claim if succeeds {
    result.are_for(pinned.graph)
      and result.tickets.sum() == min(budget, pinned.graph.edges.size) * certain
  }

  claim if succeeds { result.keep_pins_of(pinned) }

  Plan { backbone, survey } = Plan(pinned, budget)
  Survey { shares, groups, clusters, .. } = take survey
  Odds { tickets: tickets_at(budget, backbone, shares), groups, clusters }
}

fn Odds.line_up(self, graph: Graph) -> Lineup {
  proved require @are_for(graph)

  Lines(graph, @clusters, @groups).line_up(graph, @tickets)
}
