// The least budget, and the refusal of any below it.

import random
import /src/samples { Sample, graph_of }
import /thinning { BudgetTooSmall }
import ./jobs { Draw, without_and_with_pins }

test "a budget that's too small is refused with the one that's needed, and takes no random numbers" (
  sample: Sample,
  picks: List<u8>,
  seed: u64,
) {
  draw = each(Draw.all)
  var rng = random.new(seed), untouched = random.new(seed)
  for job in without_and_with_pins(graph_of(sample), picks) {
    least = job.least_budget()
    for budget in [least - 1, -1, Int.min_value()] {
      expect job.run(draw, budget, edit rng) fails BudgetTooSmall { needed } and needed == least
      expect job.promised_errors(budget) fails BudgetTooSmall { needed } and needed == least
    }
  }

  expect rng.next() == untouched.next()
}

expect "{BudgetTooSmall { needed: 7 }}" == "this graph needs a budget of at least 7 edges"
