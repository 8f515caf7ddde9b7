// Graphs of the traffic between each two of 400 places.

import /src/samples { clique }
import /thinning { Edge, Graph }

pub const place_count = 400
pub const traffic_budget = 8000

pub type Traffic = equal | similar_sizes | sizes_to_ten | by_distance | few_large | four_towns

pub fn Traffic.graph(self) -> Graph {
  match self {
    :equal => traffic_by_pair((_, _) => 1.0)
    :similar_sizes => traffic_by_size(place => 1.0 + place / 400.0)
    :sizes_to_ten => traffic_by_size(place => 1.0 + 9.0 * place / 400.0)
    :by_distance => traffic_by_pair((a, b) => 1.0 / F64(b - a))
    :few_large => traffic_by_pair((a, b) => 1.0 / F64((1 + a) * (1 + b)))
    :four_towns => traffic_by_pair((a, b) => if a % 4 == b % 4 { 1.0 } else { 0.001 })
  }
}

pub fn ten_larger_places(size: F64) -> Graph {
  traffic_by_size(place => if place < 10.0 { size } else { 1.0 })
}

// An edge between each two places, a < b, in order of a and then b.
pub fn traffic_by_pair(weight: fn(Int, Int) -> F64) -> Graph {
  edges = clique(0, place_count).map(edge => Edge { ..edge, weight: weight(edge.a, edge.b) })
  Graph.new(place_count, edges)
}

pub fn traffic_by_size(size: fn(F64) -> F64) -> Graph {
  traffic_by_pair((a, b) => size(F64(a)) * size(F64(b)))
}
