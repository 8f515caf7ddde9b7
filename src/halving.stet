// Draws the edges to keep, so that the winners are spread evenly along given lines of edges.
//
// Each round halves every edge's tickets, and the number that a winner needs, until that's 1. An
// edge with an odd number has to be rounded up or down first. It gets two partners, which are
// rounded the other way: an odd edge next to it in each of the two lines that it stands in. So the
// partners form rings, and each ring can be rounded in just two ways, between which a coin chooses.
//
// Any front part of a line has at most one odd edge whose partner is outside it, so a round moves
// its total by at most one of that round's tickets. Those are worth 1/2, 1/4, 1/8 and so on of a
// winner, counting from the last round, and so they add up to less than one winner.

part halving_fairness

import ./graphs { max_size }
import ./lottery { Dice, can_be_drawn, rolled }

// An edge's places. All the edges of an inner line have to be in the same group.
pub data Seat { edge: u32, inner_line: u32, group: u32, outer_line: u32 }

// The seats are in the order that the edges stand in their lines. Lines and groups are numbered
// from 0, and below `line_count`.
pub data Seating { seats: List<Seat>, line_count: Size }

// Whether each edge has just one seat, in lines that exist.
pub spec fn Seating.is_for(self, edge_count: Int) -> Bool {
  @seats.size == edge_count
    and edge_count <= max_size
    and @line_count <= 2 * max_size
    and @seats.all_distinct(seat => seat.edge)
    and (every edge in 0..edge_count {
      any seat in @seats { seat.edge == edge }
    })
    and every seat in @seats { seat.fits(edge_count, @line_count) }
}

spec fn Seat.fits(self, edge_count: Int, line_count: Int) -> Bool {
  @edge < edge_count
    and @inner_line < line_count
    and @group < line_count
    and @outer_line < line_count
}

// Each edge's partner, or none while it's waiting for one. An even edge is its own.
type Partners = List<u32?>

type Pairing { inner: Partners, outer: Partners }

// Takes each edge's tickets, out of 2^rounds, and leaves it with 1 if it's kept, or else with 0.
// The tickets have to add up to a whole number of winners.
//
// Each group, and each front part of each line, gets the number of winners that it can expect,
// rounded up or down.
pub fn draw<D: Dice + Copy>(edit tickets: [Int], rounds: Size, seating: Seating, edit dice: D) {
  proved require rounds <= 32, can_be_drawn(tickets, 1 << rounds), seating.is_for(tickets.size)

  claim never panics
  claim terminates
  claim tickets.sum() * (1 << rounds) == (old tickets).sum()
  claim every count in tickets { count == 0 or count == 1 }
  claim every edge, count in old tickets {
    if count == 1 << rounds { tickets[edge] == 1 }
  }

  claim tickets == outcome(old tickets, rounds, seating, old dice)

  spec winner_count = tickets.sum() / (1 << rounds)
  for left in reverse 0..rounds {
    invariant tickets.sum() == winner_count * (1 << left)
    invariant every edge, count in tickets {
      0 <= count <= 1 << left and (count == 1 << left or (old tickets)[edge] != 1 << rounds)
    }

    invariant outcome(tickets, left, seating, dice)
      == outcome(old tickets, rounds, seating, old dice)

    halve(edit tickets, pair_up(tickets, seating), edit dice)
  }
}

// Holds one round.
fn halve<D: Dice + Copy>(edit tickets: [Int], pairing: Pairing, edit dice: D) {
  proved require pairing.is_for(tickets), every count in tickets { 0 <= count <= 1 << 32 }

  claim never panics
  claim terminates
  claim 2 * tickets.sum() == (old tickets).sum()
  claim every edge, count in old tickets { count - 1 <= 2 * tickets[edge] <= count + 1 }
  claim identical((tickets, dice), round_outcome(old tickets, pairing, 0, old dice))

  for start in 0..tickets.size {
    // This is why the halving at the end loses nothing.
    invariant every edge in 0..start { not is_odd(tickets[edge]) }
    invariant pairing.is_for(tickets) and is_partly_rounded(old tickets, tickets)
    invariant identical(
      round_outcome(tickets, pairing, start, dice),
      round_outcome(old tickets, pairing, 0, old dice),
    )

    if is_odd(tickets[start]) {
      round_ring(edit tickets, pairing, start, if dice.below(2) == 0 { 1 } else { -1 })
    }
  }

  spec rounded = tickets
  proof halving_halves_the_total(rounded)
  for edit count in tickets { count /= 2 }
  prove tickets == halved(rounded)
}

fn is_odd(count: Int) -> Bool { count % 2 != 0 }

// Finds each edge's two partners. An edge that's left over in its inner line looks in its group
// next, so that at most one of a group's edges has a partner outside it.
fn pair_up(tickets: [Int], seating: Seating) -> Pairing {
  proved require seating.is_for(tickets.size), tickets.sum() % 2 == 0

  claim never panics
  claim terminates
  claim result.is_for(tickets)

  odd_seats = seats_of_odd_edges(tickets, seating)
  var inner = unpaired(tickets), outer = unpaired(tickets)
  pair_off(edit inner, odd_seats, seating.line_count, seat => seat.inner_line)
  pair_off(edit inner, odd_seats, seating.line_count, seat => seat.group)
  pair_off(edit inner, odd_seats, 1, _ => 0)
  pair_off(edit outer, odd_seats, seating.line_count, seat => seat.outer_line)
  pair_off(edit outer, odd_seats, 1, _ => 0)
  proof none_is_left_over(tickets, inner, odd_seats)
  proof none_is_left_over(tickets, outer, odd_seats)
  Pairing { inner, outer }
}

fn seats_of_odd_edges(tickets: [Int], seating: Seating) -> List<Seat> {
  proved require seating.is_for(tickets.size)

  claim never panics
  claim terminates
  claim result.all_distinct(seat => seat.edge)
  claim every seat in result { seat.fits(tickets.size, seating.line_count) }
  claim every edge, count in tickets {
    if is_odd(count) {
      any seat in result { seat.edge == edge }
    }
  }

  seating.seats.filter(seat => is_odd(tickets[seat.edge]))
}

fn unpaired(tickets: [Int]) -> Partners {
  proved require tickets.size <= max_size

  claim never panics
  claim terminates
  claim result.size == tickets.size
  claim every edge, count in tickets {
    if is_odd(count) { result[edge] is none } else { result[edge] == edge }
  }

  Partners.filled_by(tickets.size, edge => if is_odd(tickets[edge]) { none } else { u32(edge) })
}

// Pairs each edge that has no partner yet with the next one in its line.
fn pair_off(edit partners: [u32?], seats: [Seat], line_count: Size, line_of: fn(Seat) -> u32) {
  proved require are_mutual(partners), seats.all_distinct(seat => seat.edge)
  proved require line_count <= 2 * max_size
  proved require every seat in seats { seat.edge < partners.size and line_of(seat) < line_count }

  claim never panics
  claim terminates
  claim are_mutual(partners) and only_adds_pairs(old partners, partners)
  claim if line_count == 1 {
    every later in 0..seats.size {
      every earlier in 0..later {
        partners[seats[earlier].edge] is not none or partners[seats[later].edge] is not none
      }
    }
  }

  var waiting = List<u32?>.filled(line_count, none)
  for at, seat in seats {
    invariant every line, slot in waiting {
      if slot is some(edge) {
        edge < partners.size
          and partners[edge] is none
          and any done in seats[..at] { done.edge == edge and line_of(done) == line }
      }
    }

    invariant every done in seats[..at] {
      if partners[done.edge] is none { waiting[line_of(done)] == done.edge }
    }

    if partners[seat.edge] is not none { continue }
    line = line_of(seat)
    if waiting[line] is some(earlier) {
      partners[earlier] = seat.edge
      partners[seat.edge] = earlier
      waiting[line] = none
    } else {
      waiting[line] = seat.edge
    }
  }
}

// Makes every edge even in the ring that goes through `start`, by adding and taking away `change`
// in turn. Inner and outer partners alternate too, so the ring closes on an opposite change.
fn round_ring(edit tickets: [Int], pairing: Pairing, start: Size, change: Int) {
  proved require pairing.is_for(tickets), start < tickets.size, change == 1 or change == -1
  proved require every count in tickets { 0 <= count <= 1 << 32 }

  claim never panics
  claim terminates
  claim pairing.is_for(tickets) and is_partly_rounded(old tickets, tickets)
  claim not is_odd(tickets[start])
  claim tickets == after_ring(old tickets, pairing, start, change)

  var edge = start
  while is_odd(tickets[edge]) {
    invariant pairing.is_for(tickets) and is_partly_rounded(old tickets, tickets)
    invariant edge < tickets.size and (edge == start or not is_odd(tickets[start]))
    invariant after_ring(tickets, pairing, edge, change)
      == after_ring(old tickets, pairing, start, change)
    decreases tickets.count(count => is_odd(count))

    partner = pairing.inner[edge] else never
    tickets[edge] += change
    tickets[partner] -= change
    edge = pairing.outer[partner] else never
  }
}

// Whether the odd edges are each other's inner partners, two by two. The outer partners only steer
// the rounding, so no claim depends on which they are.
spec fn Pairing.is_for(self, tickets: [Int]) -> Bool {
  @inner.size == tickets.size
    and @outer.size == tickets.size
    and (every partner in @outer { partner is some(other) and other < tickets.size })
    and every edge, partner in @inner {
      partner is some(other)
        and other < tickets.size
        and @inner[other] == edge
        and (tickets[other] - tickets[edge]) % 2 == 0
        and (other != edge or tickets[edge] % 2 == 0)
    }
}

// Whether all that has changed is that some odd edges went up or down by one, and as many each way.
spec fn is_partly_rounded(before: [Int], after: [Int]) -> Bool {
  after.size == before.size and after.sum() == before.sum() and every edge, count in before {
    after[edge] == count or (count % 2 != 0 and (after[edge] - count).abs() == 1)
  }
}

spec fn are_mutual(partners: [u32?]) -> Bool {
  every edge, partner in partners {
    if partner is some(other) { other < partners.size and partners[other] == edge }
  }
}

spec fn only_adds_pairs(before: [u32?], after: [u32?]) -> Bool {
  after.size == before.size
    and waiting_count(after) % 2 == waiting_count(before) % 2
    and every edge, partner in before {
      if partner is none { after[edge] != edge } else { after[edge] == partner }
    }
}

spec fn waiting_count(partners: [u32?]) -> Int { partners.count(partner => partner is none) }

// The total is even, so an odd edge can't be the only one that's still waiting.
proof fn none_is_left_over(tickets: [Int], partners: [u32?], odd_seats: [Seat]) {
  require tickets.size <= max_size, tickets.sum() % 2 == 0
  require only_adds_pairs(unpaired(tickets), partners)
  require every seat in odd_seats { seat.edge < tickets.size }
  require every edge, count in tickets {
    if is_odd(count) {
      any seat in odd_seats { seat.edge == edge }
    }
  }

  require every later in 0..odd_seats.size {
    every earlier in 0..later {
      partners[odd_seats[earlier].edge] is not none or partners[odd_seats[later].edge] is not none
    }
  }

  claim every partner in partners { partner is not none }

  odd_edges_make_the_total_odd(tickets, unpaired(tickets))
}

proof fn odd_edges_make_the_total_odd(tickets: [Int], partners: [u32?]) {
  require partners.size == tickets.size
  require every edge, count in tickets { (partners[edge] is none) == is_odd(count) }

  claim (tickets.sum() - waiting_count(partners)) % 2 == 0

  if tickets.size > 0 {
    odd_edges_make_the_total_odd(tickets[..tickets.size - 1], partners[..tickets.size - 1])
  }
}
