// Draws the edges to keep, so that the winners are spread evenly along given lines of edges.
//
// Each round halves every edge's tickets, and the number that a winner needs, until that's 1. An
// edge with an odd number has to be rounded up or down first. It gets two partners, which are
// rounded the other way: an odd edge next to it in each of the two lines that it stands in. So the
// partners form rings, and each ring can be rounded in just two ways, between which a coin chooses.
//
// Any front part of a line has at most one odd edge whose partner is outside it, so a round moves
// its total by at most one of that round's tickets. Those are worth 1/2, 1/4, 1/8 and so on of a
// winner, counting from the last round, and so they add up to less than one winner.

part halving_fairness

import ./graphs { max_size }
import ./lottery { Dice, can_be_drawn, rolled }

// An edge's places. All the edges of an inner line have to be in the same group.
pub data Seat { inner_line: u32, group: u32, outer_line: u32 }

// There's a seat for each edge, and the edges stand in their lines in that order. Lines and groups
// are numbered from 0, and below `line_count`.
pub data Seating { seats: List<Seat>, line_count: Size }

pub spec fn Seating.is_for(self, edge_count: Int) -> Bool {
  @seats.size == edge_count
    and edge_count <= max_size
    and @line_count <= 2 * max_size
    and every seat in @seats {
      seat.inner_line < @line_count and seat.group < @line_count and seat.outer_line < @line_count
    }
}

// Each edge's partner, or none while it's waiting for one. An even edge is its own.
type Partners = List<u32?>

// `next` is the outer partner of each edge's inner one. Going around a ring mostly waits for
// memory, and with this it waits once for each two edges.
type Pairing { inner: Partners, next: List<u32> }

// Takes each edge's tickets, out of 2^rounds, and leaves it with 1 if it's kept, or else with 0.
// The tickets have to add up to a whole number of winners.
//
// Each group, and each front part of each line, gets the number of winners that it can expect,
// rounded up or down.
pub fn draw<D: Dice + Copy>(edit tickets: [Int], rounds: Size, seating: Seating, edit dice: D) {
  proved require rounds <= 32, can_be_drawn(tickets, 1 << rounds), seating.is_for(tickets.size)

  claim never panics
  claim terminates
  claim tickets.sum() * (1 << rounds) == (old tickets).sum()
  claim every count in tickets { count == 0 or count == 1 }
  claim every edge, count in old tickets {
    if count == 1 << rounds { tickets[edge] == 1 }
  }

  claim tickets == outcome(old tickets, rounds, seating, old dice)

  spec winner_count = tickets.sum() / (1 << rounds)
  for left in reverse 0..rounds {
    invariant tickets.sum() == winner_count * (1 << left)
    invariant every edge, count in tickets {
      0 <= count <= 1 << left and (count == 1 << left or (old tickets)[edge] != 1 << rounds)
    }

    invariant outcome(tickets, left, seating, dice)
      == outcome(old tickets, rounds, seating, old dice)

    halve(edit tickets, pair_up(tickets, seating), edit dice)
  }
}

// Holds one round.
fn halve<D: Dice + Copy>(edit tickets: [Int], pairing: Pairing, edit dice: D) {
  proved require pairing.is_for(tickets), every count in tickets { 0 <= count <= 1 << 32 }

  claim never panics
  claim terminates
  claim 2 * tickets.sum() == (old tickets).sum()
  claim every edge, count in old tickets { count - 1 <= 2 * tickets[edge] <= count + 1 }
  claim identical((tickets, dice), round_outcome(old tickets, pairing, 0, old dice))

  for start in 0..tickets.size {
    // This is why the halving at the end loses nothing.
    invariant every edge in 0..start { not is_odd(tickets[edge]) }
    invariant pairing.is_for(tickets) and is_partly_rounded(old tickets, tickets)
    invariant identical(
      round_outcome(tickets, pairing, start, dice),
      round_outcome(old tickets, pairing, 0, old dice),
    )

    if is_odd(tickets[start]) {
      round_ring(edit tickets, pairing, start, if dice.below(2) == 0 { 1 } else { -1 })
    }
  }

  spec rounded = tickets
  proof halving_halves_the_total(rounded)
  for edit count in tickets { count /= 2 }
  prove tickets == halved(rounded)
}

fn is_odd(count: Int) -> Bool { count % 2 != 0 }

// Finds each edge's two partners. An edge that's left over in its inner line looks in its group
// next, so that at most one of a group's edges has a partner outside it.
fn pair_up(tickets: [Int], seating: Seating) -> Pairing {
  proved require seating.is_for(tickets.size), tickets.sum() % 2 == 0

  claim never panics
  claim terminates
  claim result.is_for(tickets)

  Seating { seats, line_count } = seating
  var inner = unpaired(tickets), outer = unpaired(tickets)
  pair_off(edit inner, seats, line_count, seat => seat.inner_line)
  pair_off(edit inner, seats, line_count, seat => seat.group)
  pair_off(edit inner, seats, 1, _ => 0)
  pair_off(edit outer, seats, line_count, seat => seat.outer_line)
  pair_off(edit outer, seats, 1, _ => 0)
  proof none_is_left_over(tickets, inner)
  proof none_is_left_over(tickets, outer)
  next = inner.map(partner => outer[partner else never] else never)
  Pairing { inner, next }
}

fn unpaired(tickets: [Int]) -> Partners {
  proved require tickets.size <= max_size

  claim never panics
  claim terminates
  claim result.size == tickets.size
  claim every edge, count in tickets {
    if is_odd(count) { result[edge] is none } else { result[edge] == edge }
  }

  Partners.filled_by(tickets.size, edge => if is_odd(tickets[edge]) { none } else { u32(edge) })
}

// Pairs each edge that has no partner yet with the next one in its line.
fn pair_off(edit partners: [u32?], seats: [Seat], line_count: Size, line_of: fn(Seat) -> u32) {
  proved require are_mutual(partners), partners.size == seats.size, seats.size <= max_size
  proved require line_count <= 2 * max_size, every seat in seats { line_of(seat) < line_count }

  claim never panics
  claim terminates
  claim are_mutual(partners) and only_adds_pairs(old partners, partners)
  claim if line_count == 1 { has_one_waiting_at_most(partners) }

  var waiting = List<u32?>.filled(line_count, none)
  for edge, seat in seats {
    invariant every line, slot in waiting {
      if slot is some(earlier) {
        earlier < edge and partners[earlier] is none and line_of(seats[earlier]) == line
      }
    }

    invariant every earlier in 0..edge {
      if partners[earlier] is none { waiting[line_of(seats[earlier])] == earlier }
    }

    if partners[edge] is not none { continue }
    line = line_of(seat)
    if waiting[line] is some(earlier) {
      partners[earlier] = u32(edge)
      partners[edge] = earlier
      waiting[line] = none
    } else {
      waiting[line] = u32(edge)
    }
  }
}

// Makes every edge even in the ring that goes through `start`, by adding and taking away `change`
// in turn. Inner and outer partners alternate too, so the ring closes on an opposite change.
fn round_ring(edit tickets: [Int], pairing: Pairing, start: Size, change: Int) {
  proved require pairing.is_for(tickets), start < tickets.size, change == 1 or change == -1
  proved require every count in tickets { 0 <= count <= 1 << 32 }

  claim never panics
  claim terminates
  claim pairing.is_for(tickets) and is_partly_rounded(old tickets, tickets)
  claim not is_odd(tickets[start])
  claim tickets == after_ring(old tickets, pairing, start, change)

  var edge = start
  while is_odd(tickets[edge]) {
    invariant pairing.is_for(tickets) and is_partly_rounded(old tickets, tickets)
    invariant edge < tickets.size and (edge == start or not is_odd(tickets[start]))
    invariant after_ring(tickets, pairing, edge, change)
      == after_ring(old tickets, pairing, start, change)
    decreases tickets.count(count => is_odd(count))

    partner = pairing.inner[edge] else never
    tickets[edge] += change
    tickets[partner] -= change
    edge = pairing.next[edge]
  }
}

// Whether the odd edges are each other's inner partners, two by two. The outer partners only steer
// the rounding, so no claim depends on which they are.
spec fn Pairing.is_for(self, tickets: [Int]) -> Bool {
  @inner.size == tickets.size
    and @next.size == tickets.size
    and (every edge in @next { edge < tickets.size })
    and every edge, partner in @inner {
      partner is some(other)
        and other < tickets.size
        and @inner[other] == edge
        and (tickets[other] - tickets[edge]) % 2 == 0
        and (other != edge or tickets[edge] % 2 == 0)
    }
}

// Whether all that has changed is that some odd edges went up or down by one, and as many each way.
spec fn is_partly_rounded(before: [Int], after: [Int]) -> Bool {
  after.size == before.size and after.sum() == before.sum() and every edge, count in before {
    after[edge] == count or (count % 2 != 0 and (after[edge] - count).abs() == 1)
  }
}

spec fn are_mutual(partners: [u32?]) -> Bool {
  every edge, partner in partners {
    if partner is some(other) { other < partners.size and partners[other] == edge }
  }
}

spec fn only_adds_pairs(before: [u32?], after: [u32?]) -> Bool {
  after.size == before.size
    and waiting_count(after) % 2 == waiting_count(before) % 2
    and every edge, partner in before {
      if partner is none { after[edge] != edge } else { after[edge] == partner }
    }
}

spec fn waiting_count(partners: [u32?]) -> Int { partners.count(partner => partner is none) }

spec fn has_one_waiting_at_most(partners: [u32?]) -> Bool {
  every later in 0..partners.size {
    every earlier in 0..later { partners[earlier] is not none or partners[later] is not none }
  }
}

// The total is even, so an odd edge can't be the only one that's still waiting.
proof fn none_is_left_over(tickets: [Int], partners: [u32?]) {
  require tickets.size <= max_size, tickets.sum() % 2 == 0
  require only_adds_pairs(unpaired(tickets), partners), has_one_waiting_at_most(partners)

  claim every partner in partners { partner is not none }

  odd_edges_make_the_total_odd(tickets, unpaired(tickets))
}

proof fn odd_edges_make_the_total_odd(tickets: [Int], partners: [u32?]) {
  require partners.size == tickets.size
  require every edge, count in tickets { (partners[edge] is none) == is_odd(count) }

  claim (tickets.sum() - waiting_count(partners)) % 2 == 0

  if tickets.size > 0 {
    odd_edges_make_the_total_odd(tickets[..tickets.size - 1], partners[..tickets.size - 1])
  }
}
