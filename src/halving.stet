// Draws the edges to keep, so that the winners are spread evenly along given lines of edges.
//
// Each round halves every edge's tickets, and the number that a winner needs, until that's 1. An
// edge with an odd number has to be rounded up or down first. It gets two partners, which are
// rounded the other way: an odd edge next to it in each of the two lines that it stands in. So the
// partners form rings, and each ring can be rounded in just two ways, between which a coin chooses.
//
// Any front part of a line has at most one odd edge whose partner is outside it, so a round moves
// its total by at most one of that round's tickets. Those are worth 1/2, 1/4, 1/8 and so on of a
// winner, counting from the last round, and so they add up to less than one winner.

import ./lottery { Dice }

// An edge's places. All the edges of an inner line have to be in the same group.
pub data Seat { edge: u32, inner_line: u32, group: u32, outer_line: u32 }

// The seats are in the order that the edges stand in their lines. Lines and groups are numbered
// from 0, and below `line_count`.
pub data Seating { seats: List<Seat>, line_count: Size }

// Each edge's partner, or none while it's waiting for one. An even edge is its own.
type Partners = List<u32?>

// Takes each edge's tickets, out of 2^rounds, and leaves it with 1 if it's kept, or else with 0.
// The tickets have to add up to a whole number of winners.
//
// Each group, and each front part of each line, gets the number of winners that it can expect,
// rounded up or down.
pub fn draw<D: Dice + Copy>(edit tickets: [Int], rounds: Size, seating: Seating, edit dice: D) {
  for _ in 0..rounds {
    (inner, outer) = pair_up(tickets, seating)
    for start in 0..tickets.size {
      if is_odd(tickets[start]) {
        round_ring(edit tickets, inner, outer, start, if dice.below(2) == 0 { 1 } else { -1 })
      }
    }

    for edit count in tickets { count /= 2 }
  }
}

fn is_odd(count: Int) -> Bool { count % 2 != 0 }

// Returns each edge's inner partner, and then its outer one. An edge that's left over in its inner
// line looks in its group next, so that at most one of a group's edges has a partner outside it.
fn pair_up(tickets: [Int], seating: Seating) -> (Partners, Partners) {
  odd_seats = seating.seats.filter(seat => is_odd(tickets[seat.edge]))
  var inner = unpaired(tickets), outer = unpaired(tickets)
  pair_off(edit inner, odd_seats, seating.line_count, seat => seat.inner_line)
  pair_off(edit inner, odd_seats, seating.line_count, seat => seat.group)
  pair_off(edit inner, odd_seats, 1, _ => 0)
  pair_off(edit outer, odd_seats, seating.line_count, seat => seat.outer_line)
  pair_off(edit outer, odd_seats, 1, _ => 0)
  (inner, outer)
}

fn unpaired(tickets: [Int]) -> Partners {
  Partners.filled_by(tickets.size, edge => if is_odd(tickets[edge]) { none } else { u32(edge) })
}

// Pairs each edge that has no partner yet with the next one in its line.
fn pair_off(edit partners: Partners, seats: [Seat], line_count: Size, line_of: fn(Seat) -> u32) {
  var waiting = List<u32?>.filled(line_count, none)
  for seat in seats {
    if partners[seat.edge] is not none { continue }
    line = line_of(seat)
    if waiting[line] is some(earlier) {
      partners[earlier] = seat.edge
      partners[seat.edge] = earlier
      waiting[line] = none
    } else {
      waiting[line] = seat.edge
    }
  }
}

// Makes every edge even in the ring that goes through `start`, by adding and taking away `change`
// in turn. Inner and outer partners alternate too, so the ring closes on an opposite change.
fn round_ring(edit tickets: [Int], inner: Partners, outer: Partners, start: Size, change: Int) {
  var edge = start
  while is_odd(tickets[edge]) {
    partner = inner[edge] else never
    tickets[edge] += change
    tickets[partner] -= change
    edge = outer[partner] else never
  }
}
