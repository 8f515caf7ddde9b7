// Draws the edges to keep, by pivotal sampling.
//
// Two edges at a time gamble their tickets in a fair duel, which leaves at least one of them with
// all of the tickets that it can hold or with none. No duel changes what either can expect, so each
// edge wins exactly as often as its tickets say. None changes the total, so the number of winners
// is fixed, which it wouldn't be with a coin for each edge.

// Leaves each edge with `whole` tickets if it's kept, or else with none. The tickets have to add up
// to a whole number of winners. `below(n)` returns a random number from 0 to n - 1.
//
// Each group is settled on its own first, so it gets the number of winners that it can expect,
// rounded up or down. That keeps luck from thinning a connection that's thin already.
pub fn draw(edit tickets: [Int], whole: Int, groups: [Size], below: fn(Int) -> Int) {
  require groups.size == tickets.size
  proved require whole > 0,
    tickets.sum() % whole == 0,
    every count in tickets { 0 <= count <= whole }

  claim tickets.sum() == (old tickets).sum()
  claim every count in tickets { count == 0 or count == whole }
  claim keeps_decided(old tickets, tickets, whole)

  group_count = (groups.max() else 0) + 1
  settle(edit tickets, whole, group_count, index => groups[index], below)
  settle(edit tickets, whole, 1, _ => 0, below)
  proof none_is_left_over(tickets, whole)
}

// Holds duels within each group until at most one of its edges is undecided.
fn settle(
  edit tickets: [Int],
  whole: Int,
  group_count: Size,
  group_of: fn(Size) -> Size,
  below: fn(Int) -> Int,
) {
  proved require every count in tickets { 0 <= count <= whole }

  claim tickets.sum() == (old tickets).sum() and every count in tickets { 0 <= count <= whole }
  claim keeps_decided(old tickets, tickets, whole)
  claim if group_count == 1 { has_one_undecided_at_most(tickets, whole) }

  var waiting = List<Size?>.filled(group_count, none)
  for index in 0..tickets.size {
    invariant keeps_decided(old tickets, tickets, whole)
    invariant every slot in waiting {
      if slot is some(at) { at < index and 0 < (old tickets)[at] < whole }
    }

    invariant if group_count == 1 {
      every at in 0..index {
        if 0 < tickets[at] < whole { waiting[0] == at }
      }
    }

    if not 0 < tickets[index] < whole { continue }
    group = group_of(index)
    rival = waiting[group] else {
      waiting[group] = index
      continue
    }

    roll = below(stake(tickets[rival], tickets[index], whole))
    (rival_after, after) = duel(tickets[rival], tickets[index], whole, roll)
    tickets[rival] = rival_after
    tickets[index] = after
    waiting[group] = if 0 < after < whole {
      index
    } else if 0 < rival_after < whole {
      rival
    } else {
      none
    }
  }
}

// How many more tickets the winner of a duel ends with than the loser.
fn stake(first: Int, second: Int, whole: Int) -> Int {
  require 0 < first < whole, 0 < second < whole, whole <= 1 << 32

  claim never panics

  min(first + second, 2 * whole - first - second)
}

// Returns the tickets that each side ends with, for a roll from 0 to one less than the stake.
fn duel(first: Int, second: Int, whole: Int, roll: Int) -> (Int, Int) {
  require 0 < first < whole, 0 < second < whole, whole <= 1 << 32

  claim never panics

  won = min(first + second, whole)
  lost = first + second - won
  if roll < first - lost { (won, lost) } else { (lost, won) }
}

// Over all of its rolls, each side of a duel ends on average with the tickets that it brought.
pub proof fn duel_is_fair(first: Int, second: Int, whole: Int) {
  require 0 < first < whole, 0 < second < whole, whole <= 1 << 32

  spec rolls = range_list(0, stake(first, second, whole))
  claim rolls.size > 0
  claim rolls.sum(roll => duel(first, second, whole, roll).0) == rolls.size * first
  claim rolls.sum(roll => duel(first, second, whole, roll).1) == rolls.size * second

  first_rolls(first, second, whole, rolls.size)
}

// What each side gets from the rolls below `count`.
proof fn first_rolls(first: Int, second: Int, whole: Int, count: Int) {
  require 0 < first < whole, 0 < second < whole, whole <= 1 << 32, 0 <= count <= whole
  decreases count

  spec won = min(first + second, whole)
  spec lost = first + second - won
  spec wins = min(count, first - lost)
  claim range_list(0, count).sum(roll => duel(first, second, whole, roll).0)
    == wins * won + (count - wins) * lost
  claim range_list(0, count).sum(roll => duel(first, second, whole, roll).1)
    == wins * lost + (count - wins) * won

  if count > 0 { first_rolls(first, second, whole, count - 1) }
}

spec fn keeps_decided(before: [Int], after: [Int], whole: Int) -> Bool {
  after.size == before.size
    and every index, count in before { 0 < count < whole or after[index] == count }
}

spec fn has_one_undecided_at_most(tickets: [Int], whole: Int) -> Bool {
  every i in 0..tickets.size {
    every j in 0..i { not (0 < tickets[i] < whole and 0 < tickets[j] < whole) }
  }
}

// A lone undecided edge would leave the total short of a whole number of winners.
proof fn none_is_left_over(tickets: [Int], whole: Int) {
  require whole > 0, tickets.sum() % whole == 0, has_one_undecided_at_most(tickets, whole)
  require every count in tickets { 0 <= count <= whole }

  claim every count in tickets { count == 0 or count == whole }

  if tickets.find_where(count => 0 < count < whole) is some(at) {
    winners_hold_all(tickets.without(at), whole)
  }
}

pub proof fn winners_hold_all(tickets: [Int], whole: Int) {
  require every count in tickets { count == 0 or count == whole }

  claim tickets.sum() == whole * tickets.count(count => count == whole)
}
