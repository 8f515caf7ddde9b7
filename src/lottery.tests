import random
import ./dice { LoadedDice }

// With so few tickets, every sequence of rolls can be tried.
const few = 4

type Count = Int where 0 <= it <= few
type Counts = List<Count> where it.size <= 5

// Adds an edge that brings the total up to a whole number of winners.
fn completed(counts: Counts) -> List<Int> {
  tickets = counts.map(count => Int(count))
  tickets + [(-tickets.sum()).floor_mod(few)]
}

data Outcome { tickets: List<Int>, one_in: Int }

// Every way that a draw can end once it has begun with these rolls.
fn outcomes(start: [Int], groups: [Size], rolls: [Int]) -> List<Outcome> {
  var tickets = copy start, dice = LoadedDice { rolls }
  draw(edit tickets, few, groups, edit dice)

  var one_in = 1
  for limit in dice.limits { one_in *= limit }
  next_limit = dice.limits.get(rolls.size) else return [Outcome { tickets, one_in }]
  List.filled_by(next_limit, roll => roll).flat_map(roll => outcomes(start, groups, rolls + [roll]))
}

test "over all rolls, each edge wins exactly as often as its tickets say" (
  counts: Counts,
  seed: u8,
) {
  start = completed(counts)
  var rng = random.new(seed)
  groups = List<Size>.filled_by(start.size, _ => rng.below(3))

  all = outcomes(start, groups, [])
  for outcome in all {
    expect outcome.tickets.all(count => count == 0 or count == few)
    expect outcome.tickets.sum() == start.sum()
  }

  // There are at most five rolls, and each has a limit that divides 12.
  denominator = Int(12).pow(5)
  for index, count in start {
    wins = all.filter(outcome => outcome.tickets[index] == few)
    expect wins.sum(outcome => denominator / outcome.one_in) * few == count * denominator
  }
}

test "a group gets the winners that it can expect, rounded up or down" (seed: u64) {
  var rng = random.new(seed)
  half = List.filled_by(20, _ => rng.below(1001))
  start = half + half.map(count => 1000 - count)
  groups = List<Size>.filled_by(40, _ => rng.below(5))
  var tickets = copy start
  draw(edit tickets, 1000, groups, edit rng)

  var gains = [0; 5]
  for index, group in groups { gains[group] += tickets[index] - start[index] }
  expect gains.all(gain => gain.abs() < 1000)
}
