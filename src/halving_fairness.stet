// Proves that a whole draw by halving is fair.
//
// A draw has a turn for each edge in each round, and is a tree with two branches for each coin.
// `outcome` follows the one path that the dice pick, and `draw` is proved to end where that does.
// `average_prize` averages over all of the same tree's paths, and `draw_is_fair` says what it is.

part of halving

// The tickets that a draw ends with, if it has these with so many rounds to go.
pub spec fn outcome<D: Dice + Copy>(
  tickets: [Int],
  rounds: Int,
  seating: Seating,
  dice: D,
) -> [Int] {
  require every count in tickets { 0 <= count <= 1 << 32 }
  decreases rounds

  if rounds <= 0 or not can_be_paired(tickets, seating) { return tickets }
  (next, next_dice) = round_outcome(tickets, pair_up(tickets, seating), 0, dice)
  outcome(next, rounds - 1, seating, next_dice)
}

// The tickets and the dice that a round ends with, if it has these at the turn of the edge `start`.
spec fn round_outcome<D: Dice + Copy>(
  tickets: [Int],
  pairing: Pairing,
  start: Int,
  dice: D,
) -> ([Int], D) {
  require every count in tickets { 0 <= count <= 1 << 32 }
  decreases tickets.size - start

  claim every count in result.0 { 0 <= count <= 1 << 32 }

  if not 0 <= start < tickets.size { return (halved(tickets), dice) }
  if tickets[start] % 2 == 0 { return round_outcome(tickets, pairing, start + 1, dice) }
  (roll, next_dice) = rolled(dice, 2)
  round_outcome(
    after_ring(tickets, pairing, start, if roll == 0 { 1 } else { -1 }),
    pairing,
    start + 1,
    next_dice,
  )
}

// What `entrant` wins on average, if each side of a coin is as likely as the other. The prize is
// 2^rounds, so this is its chance of being kept, in tickets.
pub spec fn average_prize(tickets: [Int], rounds: Int, seating: Seating, entrant: Int) -> Int {
  require every count in tickets { 0 <= count <= 1 << 32 }
  decreases (rounds, 0, 0)

  if rounds <= 0 or not can_be_paired(tickets, seating) {
    return if rounds == 0 and tickets.get(entrant) == 1 { 1 } else { 0 }
  }

  round_prize(tickets, rounds - 1, seating, pair_up(tickets, seating), 0, entrant)
}

// The same, from the turn of the edge `start` on, in a round that has `rounds` more after it.
spec fn round_prize(
  tickets: [Int],
  rounds: Int,
  seating: Seating,
  pairing: Pairing,
  start: Int,
  entrant: Int,
) -> Int {
  require every count in tickets { 0 <= count <= 1 << 32 }
  decreases (rounds, 1, tickets.size - start)

  if not 0 <= start < tickets.size {
    return 2 * average_prize(halved(tickets), rounds, seating, entrant)
  }

  if tickets[start] % 2 == 0 {
    return round_prize(tickets, rounds, seating, pairing, start + 1, entrant)
  }

  total = round_prize(
    after_ring(tickets, pairing, start, 1),
    rounds,
    seating,
    pairing,
    start + 1,
    entrant,
  )
    + round_prize(
      after_ring(tickets, pairing, start, -1),
      rounds,
      seating,
      pairing,
      start + 1,
      entrant,
    )

  // No average has to be rounded. If one did, this would spoil the claim of `draw_is_fair`.
  if total % 2 == 0 { total / 2 } else { -1 }
}

spec fn can_be_paired(tickets: [Int], seating: Seating) -> Bool {
  seating.is_for(tickets.size) and tickets.sum() % 2 == 0
}

spec fn halved(tickets: [Int]) -> [Int] {
  require every count in tickets { 0 <= count <= 1 << 32 }

  claim every count in result { 0 <= count <= 1 << 32 }

  tickets.map(count => count / 2)
}

spec fn after_ring(tickets: [Int], pairing: Pairing, edge: Int, change: Int) -> [Int] {
  require change == 1 or change == -1
  require every count in tickets { 0 <= count <= 1 << 32 }
  decreases tickets.count(count => count % 2 != 0)

  claim every count in result { 0 <= count <= 1 << 32 }
  claim is_partly_rounded(tickets, result)
  claim if pairing.is_for(tickets) and 0 <= edge < tickets.size {
    pairing.is_for(result) and result[edge] % 2 == 0
  }

  if not (pairing.is_for(tickets) and 0 <= edge < tickets.size and tickets[edge] % 2 != 0) {
    return tickets
  }

  partner = pairing.inner[edge] else never
  next = tickets
    .with_item_at(edge, tickets[edge] + change)
    .with_item_at(partner, tickets[partner] - change)
  after_ring(next, pairing, pairing.next[edge], change)
}

// Each edge is kept exactly as often as its tickets say.
pub proof fn draw_is_fair(tickets: [Int], rounds: Int, seating: Seating, entrant: Int) {
  require 0 <= rounds <= 32, can_be_drawn(tickets, 1 << rounds), seating.is_for(tickets.size)
  require 0 <= entrant < tickets.size
  decreases (rounds, 0, 0)

  claim average_prize(tickets, rounds, seating, entrant) == tickets[entrant]

  if rounds > 0 {
    round_is_fair(tickets, rounds - 1, seating, pair_up(tickets, seating), 0, entrant)
  }
}

proof fn round_is_fair(
  tickets: [Int],
  rounds: Int,
  seating: Seating,
  pairing: Pairing,
  start: Int,
  entrant: Int,
) {
  require 0 <= rounds < 32, can_be_drawn(tickets, 2 * (1 << rounds)), seating.is_for(tickets.size)
  require pairing.is_for(tickets), 0 <= entrant < tickets.size, 0 <= start <= tickets.size
  require every edge in 0..start { tickets[edge] % 2 == 0 }
  decreases (rounds, 1, tickets.size - start)

  claim round_prize(tickets, rounds, seating, pairing, start, entrant) == tickets[entrant]

  if start == tickets.size {
    halving_halves_the_total(tickets)
    draw_is_fair(halved(tickets), rounds, seating, entrant)
  } else if tickets[start] % 2 == 0 {
    round_is_fair(tickets, rounds, seating, pairing, start + 1, entrant)
  } else {
    round_is_fair(
      after_ring(tickets, pairing, start, 1),
      rounds,
      seating,
      pairing,
      start + 1,
      entrant,
    )
    round_is_fair(
      after_ring(tickets, pairing, start, -1),
      rounds,
      seating,
      pairing,
      start + 1,
      entrant,
    )
    ring_is_fair(tickets, tickets, pairing, start, entrant)
  }
}

// Both sides of a coin lead around the same ring, and what one adds to an edge the other takes
// away.
proof fn ring_is_fair(heads: [Int], tails: [Int], pairing: Pairing, edge: Int, entrant: Int) {
  require pairing.is_for(heads), pairing.is_for(tails)
  require every count in heads { 0 <= count <= 1 << 32 }
  require every count in tails { 0 <= count <= 1 << 32 }
  require 0 <= edge < heads.size, 0 <= entrant < heads.size
  require every at, count in heads { (count % 2 == 0) == (tails[at] % 2 == 0) }
  decreases heads.count(count => count % 2 != 0)

  claim after_ring(heads, pairing, edge, 1)[entrant] + after_ring(tails, pairing, edge, -1)[entrant]
    == heads[entrant] + tails[entrant]

  if heads[edge] % 2 != 0 {
    spec partner = pairing.inner[edge] else never
    ring_is_fair(
      heads.with_item_at(edge, heads[edge] + 1).with_item_at(partner, heads[partner] - 1),
      tails.with_item_at(edge, tails[edge] - 1).with_item_at(partner, tails[partner] + 1),
      pairing,
      pairing.next[edge],
      entrant,
    )
  }
}

proof fn halving_halves_the_total(tickets: [Int]) {
  require every count in tickets { 0 <= count <= 1 << 32 and count % 2 == 0 }

  claim 2 * halved(tickets).sum() == tickets.sum()

  if tickets.size > 0 { halving_halves_the_total(tickets[..tickets.size - 1]) }
}
