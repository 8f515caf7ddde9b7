// Slow, plain versions of each stage, which share no code with the real ones.

import ./graphs { Edge, Graph }
import ./samples { components, connects }

// Peels one forest at a time, as the spec describes it, and returns the edges of each.
pub fn peel_plainly(graph: Graph, order: [Size]) -> List<List<Size>> {
  var forests = List<List<Size>>()
  var left = order.filter(index => graph.edges[index].a != graph.edges[index].b)
  while not left.is_empty() {
    var forest = List<Size>()
    for index in left {
      edges = forest.map(member => graph.edges[member])
      if not connects(graph.node_count, edges, graph.edges[index]) { forest.push(index) }
    }

    left.retain(index => not forest.has(index))
    forests.push(forest)
  }

  forests
}

// The number of each edge's forest, counting from 1, or 0 for a loop.
pub fn plain_forest_numbers(graph: Graph, order: [Size]) -> List<Size> {
  var numbers = List<Size>.filled(graph.edges.size, 0)
  for depth, forest in peel_plainly(graph, order) {
    for index in forest { numbers[index] = depth + 1 }
  }

  numbers
}

// The strength of each edge's forest alone.
fn plain_first_strengths(graph: Graph, order: [Size]) -> List<F64> {
  numbers = plain_forest_numbers(graph, order)
  List.filled_by(graph.edges.size, index => F64(numbers[index]) * graph.edges[index].weight.abs())
}

// Whether an edge runs between the clusters that another one's ends are in.
fn is_beside(edge: Edge, other: Edge, labels: [Int]) -> Bool {
  [labels[edge.a], labels[edge.b]].sorted() == [labels[other.a], labels[other.b]].sorted()
}

// The strength at which each edge's ends come together, if the strongest pair of clusters always
// merges next. A pair is as strong as one of its edges, or as the total weight of those that may
// rise that far, but no stronger than the last merge.
fn plain_joins(graph: Graph, strengths: [F64], limits: [F64]) -> List<F64> {
  indexes = List<Size>.filled_by(graph.edges.size, index => index)
  var joins = List.filled(graph.edges.size, F64.infinity()), level = F64.infinity()
  var merged = List<Edge>()
  loop {
    labels = components(graph.node_count, merged)
    open = indexes.filter(index => labels[graph.edges[index].a] != labels[graph.edges[index].b])
    offers = open.map(index => {
      bundle = open.filter(other => {
        limits[index] > 0.0
          and limits[other] >= limits[index]
          and is_beside(graph.edges[other], graph.edges[index], labels)
      })

      max(strengths[index], min(limits[index], bundle.sum(other => graph.edges[other].weight)))
    })

    best = offers.find_max_by(offer => offer) else return joins
    level = min(level, offers[best])
    for index in open { joins[index] = level }
    merged.push(graph.edges[open[best]])
  }
}

// How far each edge may rise: to the strongest edge that touches it and is peeled after it, if
// that's over a quarter more than the forests alone would give it.
fn plain_limits(graph: Graph, order: [Size], strengths: [F64]) -> List<F64> {
  var limits = List.filled(graph.edges.size, 0.0)
  known = plain_joins(graph, strengths, limits)
  for at, index in order {
    ends = [graph.edges[index].a, graph.edges[index].b]
    later = order[at + 1..].filter(
      other => ends.has(graph.edges[other].a) or ends.has(graph.edges[other].b)
    )
    limit = later.map(other => strengths[other]).max() else 0.0
    if limit > 1.25 * known[index] { limits[index] = limit }
  }

  limits
}

// Where two clusters met, with the indexes of all the edges that run between them.
pub data Meeting { smaller: List<Int>, edges: List<Size> }

// Merges lists of nodes along the strongest edges first. At each strength, a walk starts from the
// largest cluster, or the last to be listed of those. Each cluster that it visits takes in all of
// its neighbors, and it goes on to the one that it saw last.
pub fn plain_meetings(graph: Graph, strengths: [F64]) -> List<Meeting> {
  indexes = List<Size>.filled_by(graph.edges.size, index => index)
  var clusters = List<List<Int>>.filled_by(graph.node_count, node => [node])
  var meetings = List<Meeting>()
  for tied in indexes.sorted_by(index => -strengths[index]).chunks_by(index => strengths[index]) {
    pairs = tied
      .map(index => (clusters[graph.edges[index].a], clusters[graph.edges[index].b]))
      .filter(((first, second)) => first != second)
    listed = Set.of(pairs.flat_map(((first, second)) => [first, second])).keys()
    var to_visit = listed.sorted_by(cluster => cluster.size), visited = Set<List<Int>>()
    while to_visit.pop() is some(here) {
      if not visited.add(here) { continue }
      for (first, second) in pairs.filter(pair => here == pair.0 or here == pair.1) {
        there = if first == here { second } else { first }
        to_visit.push(there)
        if clusters[here[0]].has(there[0]) { continue }

        meetings.push(meeting_of(graph, there, clusters[here[0]]))
        merged = (there + clusters[here[0]]).sorted()
        for member in merged { clusters[member] = merged }
      }
    }
  }

  meetings
}

fn meeting_of(graph: Graph, first: [Int], second: [Int]) -> Meeting {
  edges = List<Size>.filled_by(graph.edges.size, index => index).filter(index => {
    ends = [graph.edges[index].a, graph.edges[index].b]
    ends.any(end => first.has(end)) and ends.any(end => second.has(end))
  })

  Meeting { smaller: if first.size <= second.size { first } else { second }, edges }
}

// An edge's share is of the strength that its clusters met with, and a loop's is of the weight at
// its node.
pub fn plain_shares(graph: Graph, order: [Size]) -> List<F64> {
  strengths = plain_first_strengths(graph, order)
  joins = plain_joins(graph, strengths, plain_limits(graph, order, strengths))
  List.filled_by(graph.edges.size, index => {
    edge = graph.edges[index]
    whole = if edge.a != edge.b {
      joins[index]
    } else {
      graph.edges.filter(other => edge.a == other.a or edge.a == other.b).sum(at => at.weight)
    }

    if edge.weight == 0.0 { 0.0 } else { edge.weight / whole }
  })
}

// Starts with the pins and the first forest, and drops each of that forest's edges, lightest first,
// that isn't pinned and that the components can do without. Then the first, third, fifth and so on
// of the places above the least budget each bring back the heaviest one.
pub fn plain_required(graph: Graph, order: [Size], pins: [Int], budget: Size) -> List<Bool> {
  forest = peel_plainly(graph, order).first() else []
  var kept = order.filter(index => pins.has(index) or forest.has(index))
  for index in reverse forest {
    others = kept.filter(other => other != index)
    edges = others.map(other => graph.edges[other])
    if not pins.has(index) and connects(graph.node_count, edges, graph.edges[index]) {
      kept = others
    }
  }

  least = kept.size + 1
  for _ in least + 1..=budget by 2 {
    if forest.first_where(index => not kept.has(index)) is some(index) { kept.push(index) }
  }

  List.filled_by(graph.edges.size, index => kept.has(index))
}

// Makes any edge certain that would get more than that, and starts again with the others.
pub fn plain_chances(shares: [F64], is_required: [Bool], budget: Size) -> List<F64> {
  open = List.filled_by(shares.size, index => index).filter(index => not is_required[index])
  rate = F64(budget - (shares.size - open.size)) / open.sum(index => shares[index])
  if open.first_where(index => rate * shares[index] > 1.0) is some(index) {
    var is_certain = copy is_required
    is_certain[index] = true
    return plain_chances(shares, is_certain, budget)
  }

  List.filled_by(shares.size, index => if is_required[index] { 1.0 } else { rate * shares[index] })
}
