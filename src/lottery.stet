// Draws the edges to keep, by pivotal sampling.
//
// Two edges at a time gamble their tickets in a fair duel, which leaves at least one of them with
// all of the tickets that it can hold or with none. No duel changes what either can expect, so each
// edge wins exactly as often as its tickets say. None changes the total, so the number of winners
// is fixed, which it wouldn't be with a coin for each edge.

// Leaves each edge with `whole` tickets if it's kept, or else with none. The tickets have to add up
// to a whole number of winners. `below(n)` returns a random number from 0 to n - 1.
//
// Each group is settled on its own first, so it gets the number of winners that it can expect,
// rounded up or down. That keeps luck from thinning a connection that's thin already.
pub fn draw(edit tickets: [Int], whole: Int, groups: [Size], below: fn(Int) -> Int) {
  require groups.size == tickets.size

  group_count = (groups.max() else 0) + 1
  settle(edit tickets, whole, group_count, index => groups[index], below)
  settle(edit tickets, whole, 1, _ => 0, below)
}

// Holds duels within each group until at most one of its edges is undecided.
fn settle(
  edit tickets: [Int],
  whole: Int,
  group_count: Size,
  group_of: fn(Size) -> Size,
  below: fn(Int) -> Int,
) {
  var waiting = List<Size?>.filled(group_count, none)
  for index in 0..tickets.size {
    if not 0 < tickets[index] < whole { continue }
    group = group_of(index)
    rival = waiting[group] else {
      waiting[group] = index
      continue
    }

    roll = below(stake(tickets[rival], tickets[index], whole))
    (rival_after, after) = duel(tickets[rival], tickets[index], whole, roll)
    tickets[rival] = rival_after
    tickets[index] = after
    waiting[group] = if 0 < after < whole {
      index
    } else if 0 < rival_after < whole {
      rival
    } else {
      none
    }
  }
}

// How many more tickets the winner of a duel ends with than the loser.
fn stake(first: Int, second: Int, whole: Int) -> Int {
  min(first + second, 2 * whole - first - second)
}

// Returns the tickets that each side ends with, for a roll from 0 to one less than the stake.
fn duel(first: Int, second: Int, whole: Int, roll: Int) -> (Int, Int) {
  won = min(first + second, whole)
  lost = first + second - won
  if roll < first - lost { (won, lost) } else { (lost, won) }
}
