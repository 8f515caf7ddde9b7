import random { Rng }
import ./dice { LoadedDice }

// Adds an edge that brings the total up to a whole number of winners.
fn completed(tickets: [Int], rounds: Size) -> List<Int> {
  tickets + [(-tickets.sum()).floor_mod(1 << rounds)]
}

// Each group has two inner lines.
fn random_seating(edge_count: Size, line_count: Size, edit rng: Rng) -> Seating {
  seats = List.filled_by(edge_count, _ => {
    inner_line = u32(rng.below(line_count))
    Seat { inner_line, group: inner_line / 2, outer_line: u32(rng.below(line_count)) }
  })

  Seating { seats, line_count }
}

fn expect_even_spread(start: [Int], rounds: Size, seating: Seating, drawn: [Int]) {
  whole = 1 << rounds
  expect drawn.all(count => count == 0 or count == 1) and drawn.sum() * whole == start.sum()

  var inner = List.filled(seating.line_count, 0), outer = copy inner, groups = copy inner
  for edge, seat in seating.seats {
    gain = drawn[edge] * whole - start[edge]
    inner[seat.inner_line] += gain
    outer[seat.outer_line] += gain
    groups[seat.group] += gain
    expect inner[seat.inner_line].abs() < whole and outer[seat.outer_line].abs() < whole
  }

  expect groups.all(gain => gain.abs() < whole)
}

// With so few rounds and edges, every sequence of coins can be tried.
const few_rounds = 3

type Count = Int where 0 <= it <= 1 << few_rounds
type Counts = List<Count> where it.size <= 7

data Outcome { tickets: List<Int>, coin_count: Size }

// Every way that a draw can end once it has begun with these rolls.
fn outcomes(start: [Int], seating: Seating, rolls: [Int]) -> List<Outcome> {
  var tickets = copy start, dice = LoadedDice { rolls }
  draw(edit tickets, few_rounds, seating, edit dice)
  expect dice.limits.all(limit => limit == 2)

  if dice.limits.size == rolls.size { return [Outcome { tickets, coin_count: rolls.size }] }
  outcomes(start, seating, rolls + [0]) + outcomes(start, seating, rolls + [1])
}

test "over all coins, each edge wins as often as its tickets say, and always in an even spread" (
  counts: Counts,
  seed: u8,
) {
  start = completed(counts.map(count => Int(count)), few_rounds)
  var rng = random.new(seed)
  seating = random_seating(start.size, 1 + rng.below(4), edit rng)

  all = outcomes(start, seating, [])
  for outcome in all {
    expect_even_spread(start, few_rounds, seating, outcome.tickets)
  }

  // A round has at most four rings.
  denominator = 1 << (4 * few_rounds)
  for edge, count in start {
    wins = all.sum(outcome => outcome.tickets[edge] * (denominator >> outcome.coin_count))
    expect wins << few_rounds == count * denominator
  }
}

test "each group and each front of a line gets the winners that it can expect, rounded" (
  seed: u64,
) {
  var rng = random.new(seed)
  rounds = 1 + rng.below(32)
  start = completed(List.filled_by(300, _ => rng.below((1 << rounds) + 1)), rounds)
  seating = random_seating(start.size, 1 + rng.below(40), edit rng)
  var tickets = copy start
  draw(edit tickets, rounds, seating, edit rng)
  expect_even_spread(start, rounds, seating, tickets)
}

test "each ring has a coin of its own" {
  seats = List<u32>.filled_by(4, edge => u32(edge)).map(edge => {
    Seat { inner_line: edge / 2, group: 0, outer_line: edge / 2 }
  })

  all = outcomes([4, 4, 4, 4], Seating { seats, line_count: 2 }, [])
  expect all.map(outcome => outcome.tickets)
    == [[1, 0, 1, 0], [1, 0, 0, 1], [0, 1, 1, 0], [0, 1, 0, 1]]
}
