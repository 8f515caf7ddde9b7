// Draws the edges to keep, by pivotal sampling.
//
// Two edges at a time gamble their tickets in a fair duel, which leaves at least one of them with
// all of the tickets that it can hold or with none. No duel changes what either can expect, so each
// edge wins exactly as often as its tickets say. None changes the total, so the number of winners
// is fixed, which it wouldn't be with a coin for each edge.

part fairness

import random { Rng }

pub type Limit = Int where it >= 1

// Where the rolls come from. `below(n)` returns a random number from 0 to n - 1. The package only
// uses an Rng, and the tests have dice that go through every roll.
pub trait Dice { below(edit self, limit: Limit) -> Int }

Rng is Dice {
  fn below(edit self, limit: Limit) -> Int {
    claim identical((result, self), next_below(old self, limit))

    @below(limit)
  }
}

// The edges meet those of their own group first, and then the ones that are undecided all meet.
type Round = groups | final

// Leaves each edge with `whole` tickets if it's kept, or else with none. The tickets have to add up
// to a whole number of winners.
//
// Each group is settled on its own first, so it gets the number of winners that it can expect,
// rounded up or down. That keeps luck from thinning a connection that's thin already.
pub fn draw<D: Dice + Copy>(edit tickets: [Int], whole: Int, groups: [Size], edit dice: D) {
  require groups.size == tickets.size
  proved require can_be_drawn(tickets, whole)

  claim tickets.sum() == (old tickets).sum()
  claim every count in tickets { count == 0 or count == whole }
  claim keeps_decided(old tickets, tickets, whole)
  claim tickets == outcome(old tickets, whole, groups, 0, old dice)

  settle(edit tickets, whole, groups, :groups, edit dice)
  settle(edit tickets, whole, groups, :final, edit dice)
  proof none_is_left_over(tickets, whole)
}

fn Round.group_of(self, groups: [Size], index: Size) -> Size {
  require index < groups.size

  if self == :groups { groups[index] } else { 0 }
}

// Holds duels within each of a round's groups until at most one of its edges is undecided.
fn settle<D: Dice + Copy>(
  edit tickets: [Int],
  whole: Int,
  groups: [Size],
  round: Round,
  edit dice: D,
) {
  require groups.size == tickets.size
  proved require 0 < whole <= 1 << 32, every count in tickets { 0 <= count <= whole }

  spec start = if round == :groups { 0 } else { groups.size }
  claim tickets.sum() == (old tickets).sum() and every count in tickets { 0 <= count <= whole }
  claim keeps_decided(old tickets, tickets, whole)
  claim if round == :final { has_one_undecided_at_most(tickets, whole) }
  claim outcome(tickets, whole, groups, start + groups.size, dice)
    == outcome(old tickets, whole, groups, start, old dice)

  group_count = if round == :groups { (groups.max() else 0) + 1 } else { 1 }
  var waiting = List<Size?>.filled(group_count, none)
  for index in 0..tickets.size {
    invariant keeps_decided(old tickets, tickets, whole)
    invariant every count in tickets { 0 <= count <= whole }
    invariant every group, slot in waiting {
      if slot is some(at) {
        at < index and 0 < tickets[at] < whole and round.group_of(groups, at) == group
      }
    }

    invariant every at in 0..index {
      if 0 < tickets[at] < whole { waiting[round.group_of(groups, at)] == at }
    }

    invariant outcome(tickets, whole, groups, start + index, dice)
      == outcome(old tickets, whole, groups, start, old dice)

    if not 0 < tickets[index] < whole { continue }
    group = round.group_of(groups, index)
    proof rival_is_waiting(tickets, whole, groups, start + index, waiting[group])
    rival = waiting[group] else {
      waiting[group] = index
      continue
    }

    roll = dice.below(stake(tickets[rival], tickets[index], whole))
    (rival_after, after) = duel(tickets[rival], tickets[index], whole, roll)
    tickets[rival] = rival_after
    tickets[index] = after
    waiting[group] = if 0 < after < whole {
      index
    } else if 0 < rival_after < whole {
      rival
    } else {
      none
    }
  }
}

// How many more tickets the winner of a duel ends with than the loser.
fn stake(first: Int, second: Int, whole: Int) -> Int {
  require 0 < first < whole, 0 < second < whole, whole <= 1 << 32

  claim never panics

  min(first + second, 2 * whole - first - second)
}

// Returns the tickets that each side ends with, for a roll from 0 to one less than the stake.
fn duel(first: Int, second: Int, whole: Int, roll: Int) -> (Int, Int) {
  require 0 < first < whole, 0 < second < whole, whole <= 1 << 32

  claim never panics

  won = min(first + second, whole)
  lost = first + second - won
  if roll < first - lost { (won, lost) } else { (lost, won) }
}

spec fn keeps_decided(before: [Int], after: [Int], whole: Int) -> Bool {
  after.size == before.size
    and every index, count in before { 0 < count < whole or after[index] == count }
}

spec fn has_one_undecided_at_most(tickets: [Int], whole: Int) -> Bool {
  every i in 0..tickets.size {
    every j in 0..i { not (0 < tickets[i] < whole and 0 < tickets[j] < whole) }
  }
}

// A lone undecided edge would leave the total short of a whole number of winners.
proof fn none_is_left_over(tickets: [Int], whole: Int) {
  require whole > 0, tickets.sum() % whole == 0, has_one_undecided_at_most(tickets, whole)
  require every count in tickets { 0 <= count <= whole }

  claim every count in tickets { count == 0 or count == whole }

  if tickets.find_where(count => 0 < count < whole) is some(at) {
    winners_hold_all(tickets.without(at), whole)
  }
}

pub proof fn winners_hold_all(tickets: [Int], whole: Int) {
  require every count in tickets { count == 0 or count == whole }

  claim tickets.sum() == whole * tickets.count(count => count == whole)
}
