// Finds the promises at any budget, and searches the budgets for one that meets a tolerance.

part of thinning

type Forecast { graph: read Graph, backbone: Backbone, shares: List<F64>, lines: Lines }
  claim @backbone.is_essential.size == @shares.size == @graph.edges.size and @lines.are_for(@graph)

fn Forecast.least_budget(self) -> Size { @backbone.least_budget() }

// As with a plan, the budget is only checked.
fn Forecast.new(pinned: PinnedGraph, budget: Int) -> Forecast {
  Plan { backbone, survey } = Plan(pinned, budget)
  Survey { shares, groups, clusters, .. } = take survey
  Forecast { graph: pinned.graph, backbone, shares, lines: Lines(pinned.graph, clusters, groups) }
}

fn Forecast.promises_at(self, budget: Int) -> List<F64> {
  proved require budget >= @least_budget()

  claim never panics
  claim terminates

  @lines.promises(@graph, tickets_at(budget, @backbone, @shares))
}

fn Forecast.meets(self, tolerance: F64, budget: Int) -> Bool {
  proved require budget >= @least_budget()

  not @promises_at(budget).any(promise => promise > tolerance)
}

// The promises needn't fall with each edge that's added. This bisection only relies on its two
// ends.
fn Forecast.budget_for(self, tolerance: F64) -> Size {
  claim never panics
  claim terminates
  claim @least_budget() <= result <= @graph.edges.size
  claim result == @graph.edges.size or @meets(tolerance, result)
  claim result == @least_budget() or not @meets(tolerance, result - 1)
  claim if tolerance == F64.infinity() { result == @least_budget() }

  least = @least_budget()
  var too_few = least - 1, enough = @graph.edges.size
  while too_few + 1 < enough {
    invariant least - 1 <= too_few < enough <= @graph.edges.size

    // The upper end meets the tolerance, unless it's every edge, where each promise is 0.
    invariant enough == @graph.edges.size or @meets(tolerance, enough)

    // The lower end is refused, or misses the tolerance.
    invariant too_few < least or not @meets(tolerance, too_few)

    budget = (too_few + enough) / 2
    if @meets(tolerance, budget) { enough = budget } else { too_few = budget }
  }

  enough
}
