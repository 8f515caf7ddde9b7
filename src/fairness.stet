// Proves that a whole draw is fair.
//
// A draw has a turn for each edge in each round, and is a tree of duels with a branch for each
// roll. `outcome` follows the one path that the dice pick, and `draw` is proved to end where that
// does. `average_prize` averages over all of the same tree's paths, and `draw_is_fair` says what it
// is.

part of lottery

// The tickets that a draw ends with, if it has these at this turn.
pub spec fn outcome<D: Dice + Copy>(
  tickets: [Int],
  whole: Int,
  groups: [Size],
  turn: Int,
  dice: D,
) -> [Int] {
  require whole <= 1 << 32, every count in tickets { 0 <= count <= whole }
  decreases 2 * groups.size - turn

  if turn >= 2 * groups.size { return tickets }
  rival = rival_at(tickets, whole, groups, turn)
    else return outcome(tickets, whole, groups, turn + 1, dice)

  edge = edge_at(groups, turn)
  (roll, next_dice) = rolled(dice, stake(tickets[rival], tickets[edge], whole))
  outcome(after_duel(tickets, whole, rival, edge, roll), whole, groups, turn + 1, next_dice)
}

// What `entrant` wins on average from this turn on, if each roll of a duel is as likely as any
// other. The prize is `whole`, so this is its chance of being kept, in tickets.
pub spec fn average_prize(
  tickets: [Int],
  whole: Int,
  groups: [Size],
  turn: Int,
  entrant: Int,
) -> Int {
  require whole <= 1 << 32, every count in tickets { 0 <= count <= whole }
  decreases (2 * groups.size - turn, 1, 0)

  if turn >= 2 * groups.size {
    return if 0 <= entrant < tickets.size and tickets[entrant] == whole { whole } else { 0 }
  }

  rival = rival_at(tickets, whole, groups, turn)
    else return average_prize(tickets, whole, groups, turn + 1, entrant)

  roll_count = stake(tickets[rival], tickets[edge_at(groups, turn)], whole)
  total = total_prize(tickets, whole, groups, turn, entrant, roll_count)

  // No average has to be rounded. If one did, this would spoil the claim of `draw_is_fair`.
  if total % roll_count == 0 { total / roll_count } else { -1 }
}

// Adds up the average prizes that follow this turn's duel, for each roll below `count`.
spec fn total_prize(
  tickets: [Int],
  whole: Int,
  groups: [Size],
  turn: Int,
  entrant: Int,
  count: Int,
) -> Int {
  require whole <= 1 << 32, every held in tickets { 0 <= held <= whole }
  require 0 <= count <= whole, turn < 2 * groups.size
  decreases (2 * groups.size - turn, 0, count)

  rival = rival_at(tickets, whole, groups, turn) else return 0
  if count == 0 { return 0 }
  after = after_duel(tickets, whole, rival, edge_at(groups, turn), count - 1)
  total_prize(tickets, whole, groups, turn, entrant, count - 1)
    + average_prize(after, whole, groups, turn + 1, entrant)
}

spec fn edge_at(groups: [Size], turn: Int) -> Int {
  if turn < groups.size { turn } else { turn - groups.size }
}

// If the edge whose turn it is is undecided, it meets an earlier one that's undecided too. In the
// first round, that one has to be in its group.
spec fn rival_at(tickets: [Int], whole: Int, groups: [Size], turn: Int) -> Int? {
  claim if result is some(rival) {
    0 <= rival < edge_at(groups, turn) < tickets.size
      and whole <= 1 << 32
      and 0 < tickets[rival] < whole
      and 0 < tickets[edge_at(groups, turn)] < whole
  }

  edge = edge_at(groups, turn)
  if tickets.size != groups.size or whole > 1 << 32 or not 0 <= edge < tickets.size { return none }
  if not 0 < tickets[edge] < whole { return none }
  range_list(0, edge).find_where(other => {
    0 < tickets[other] < whole and (turn >= groups.size or groups[other] == groups[edge])
  })
}

spec fn after_duel(tickets: [Int], whole: Int, rival: Int, edge: Int, roll: Int) -> [Int] {
  require 0 <= rival < edge < tickets.size, whole <= 1 << 32
  require 0 < tickets[rival] < whole, 0 < tickets[edge] < whole, 0 <= roll < whole
  require every count in tickets { 0 <= count <= whole }

  claim every count in result { 0 <= count <= whole }

  (rival_after, after) = duel(tickets[rival], tickets[edge], whole, roll)
  tickets.with_item_at(rival, rival_after).with_item_at(edge, after)
}

// `settle` doesn't search for a rival, since it remembers the only edge that could be one.
proof fn rival_is_waiting(tickets: [Int], whole: Int, groups: [Size], turn: Int, waiting: Size?) {
  require tickets.size == groups.size, whole <= 1 << 32, 0 <= turn < 2 * groups.size

  spec edge = edge_at(groups, turn)

  require 0 < tickets[edge] < whole
  require if waiting is some(at) { at < edge }
  require every other in 0..edge {
    (waiting == other)
      == (0 < tickets[other] < whole and (turn >= groups.size or groups[other] == groups[edge]))
  }

  claim rival_at(tickets, whole, groups, turn) == waiting

  if waiting is some(at) { prove range_list(0, edge)[at] == at }
}

// The next roll, and the dice that it leaves.
pub fn rolled<D: Dice + Copy>(dice: D, limit: Int) -> (Int, D) {
  require limit >= 1

  var next = copy dice
  roll = next.below(limit)
  (roll, next)
}

// The same for a generator, by its own method, which is proved to have no bias.
fn next_below(rng: Rng, limit: Int) -> (Int, Rng) {
  require limit >= 1

  var next = copy rng
  roll = next.below(limit)
  (roll, next)
}

pub spec fn can_be_drawn(tickets: [Int], whole: Int) -> Bool {
  0 < whole <= 1 << 32
    and tickets.sum() % whole == 0
    and every count in tickets { 0 <= count <= whole }
}

// Each edge is kept exactly as often as its tickets say.
pub proof fn draw_is_fair(tickets: [Int], whole: Int, groups: [Size], entrant: Int) {
  require can_be_drawn(tickets, whole), groups.size == tickets.size, 0 <= entrant < tickets.size

  claim average_prize(tickets, whole, groups, 0, entrant) == tickets[entrant]

  rest_is_fair(tickets, whole, groups, 0, entrant)
}

proof fn rest_is_fair(tickets: [Int], whole: Int, groups: [Size], turn: Int, entrant: Int) {
  require can_be_drawn(tickets, whole), groups.size == tickets.size, 0 <= entrant < tickets.size
  require 0 <= turn <= 2 * groups.size
  require has_one_undecided_at_most(tickets[..max(turn - groups.size, 0)], whole)
  decreases 2 * groups.size - turn

  claim average_prize(tickets, whole, groups, turn, entrant) == tickets[entrant]

  if turn == 2 * groups.size {
    none_is_left_over(tickets, whole)
  } else if rival_at(tickets, whole, groups, turn) is some(rival) {
    spec edge = edge_at(groups, turn)
    spec roll_count = stake(tickets[rival], tickets[edge], whole)
    prove every count in 0..roll_count + 1 {
      total_prize(tickets, whole, groups, turn, entrant, count)
        == range_list(0, count).sum(roll => after_duel(tickets, whole, rival, edge, roll)[entrant])
    } by {
      if count > 0 {
        rest_is_fair(
          after_duel(tickets, whole, rival, edge, count - 1),
          whole,
          groups,
          turn + 1,
          entrant,
        )
      }
    }

    turn_is_fair(tickets, whole, rival, edge, entrant)
  } else {
    rest_is_fair(tickets, whole, groups, turn + 1, entrant)
  }
}

// A duel is fair to the edges that aren't in it, too.
proof fn turn_is_fair(tickets: [Int], whole: Int, rival: Int, edge: Int, entrant: Int) {
  require 0 <= rival < edge < tickets.size, whole <= 1 << 32, 0 <= entrant < tickets.size
  require 0 < tickets[rival] < whole, 0 < tickets[edge] < whole
  require every count in tickets { 0 <= count <= whole }

  spec rolls = range_list(0, stake(tickets[rival], tickets[edge], whole))
  claim rolls.sum(roll => after_duel(tickets, whole, rival, edge, roll)[entrant])
    == rolls.size * tickets[entrant]

  duel_is_fair(tickets[rival], tickets[edge], whole)
  if entrant == rival {
    sum_same(
      rolls,
      roll => after_duel(tickets, whole, rival, edge, roll)[entrant],
      roll => duel(tickets[rival], tickets[edge], whole, roll).0,
    )
  } else if entrant == edge {
    sum_same(
      rolls,
      roll => after_duel(tickets, whole, rival, edge, roll)[entrant],
      roll => duel(tickets[rival], tickets[edge], whole, roll).1,
    )
  } else {
    sum_same(
      rolls,
      roll => after_duel(tickets, whole, rival, edge, roll)[entrant],
      _ => tickets[entrant],
    )
  }
}

// Over all of its rolls, each side of a duel ends on average with the tickets that it brought.
pub proof fn duel_is_fair(first: Int, second: Int, whole: Int) {
  require 0 < first < whole, 0 < second < whole, whole <= 1 << 32

  spec rolls = range_list(0, stake(first, second, whole))
  claim rolls.size > 0
  claim rolls.sum(roll => duel(first, second, whole, roll).0) == rolls.size * first
  claim rolls.sum(roll => duel(first, second, whole, roll).1) == rolls.size * second

  first_rolls(first, second, whole, rolls.size)
}

// What each side gets from the rolls below `count`.
proof fn first_rolls(first: Int, second: Int, whole: Int, count: Int) {
  require 0 < first < whole, 0 < second < whole, whole <= 1 << 32, 0 <= count <= whole
  decreases count

  spec won = min(first + second, whole)
  spec lost = first + second - won
  spec wins = min(count, first - lost)
  claim range_list(0, count).sum(roll => duel(first, second, whole, roll).0)
    == wins * won + (count - wins) * lost
  claim range_list(0, count).sum(roll => duel(first, second, whole, roll).1)
    == wins * lost + (count - wins) * won

  if count > 0 { first_rolls(first, second, whole, count - 1) }
}
