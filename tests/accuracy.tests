// How close the cuts stay, in each draw.

import ./jobs { Job, mean_error }
import ./traffic { Traffic, traffic_budget }

test "the ordinary draw keeps a typical place within the limit for its shape of traffic" {
  (shape, limit) = each(
    (Traffic.equal, 0.095),
    (Traffic.sizes_to_ten, 0.075),
    (Traffic.by_distance, 0.062),
    (Traffic.few_large, 0.044),
  )

  expect mean_error(Job(shape.graph()).checked_draws(:ordinary, traffic_budget), :node) <= limit
}
