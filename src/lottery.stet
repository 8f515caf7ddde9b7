// Draws the edges to keep, by pivotal sampling.
//
// Two edges at a time gamble their tickets in a fair duel, which leaves at least one of them with
// all of the tickets that it can hold or with none. No duel changes what either can expect, so each
// edge wins exactly as often as its tickets say. None changes the total, so the number of winners
// is fixed, which it wouldn't be with a coin for each edge.

// Leaves each edge with `whole` tickets if it's kept, or else with none. `below(n)` returns a
// random number from 0 to n - 1.
//
// Any run of edges in `order` gets within two winners of what it can expect, so edges that stand in
// for one another should be listed together.
pub fn draw(edit tickets: [Int], whole: Int, order: [Size], below: fn(Int) -> Int) {
  var waiting: Size? = none
  for index in order {
    if not 0 < tickets[index] < whole { continue }
    rival = waiting else {
      waiting = index
      continue
    }

    roll = below(stake(tickets[rival], tickets[index], whole))
    (rival_after, after) = duel(tickets[rival], tickets[index], whole, roll)
    tickets[rival] = rival_after
    tickets[index] = after
    waiting = if 0 < after < whole { index } else if 0 < rival_after < whole { rival } else { none }
  }
}

// How many more tickets the winner of a duel ends with than the loser.
fn stake(first: Int, second: Int, whole: Int) -> Int {
  min(first + second, 2 * whole - first - second)
}

// Returns the tickets that each side ends with, for a roll from 0 to one less than the stake.
fn duel(first: Int, second: Int, whole: Int, roll: Int) -> (Int, Int) {
  won = min(first + second, whole)
  lost = first + second - won
  if roll < first - lost { (won, lost) } else { (lost, won) }
}
