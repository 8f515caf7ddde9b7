// Divides the budget into a chance for each edge.
//
// Chances are whole numbers of tickets, so that they add up to the budget exactly, and so that a
// draw can honor them exactly.

import math { ExactSum }
import ./graphs { max_size }

// The tickets of an edge that's sure to be kept. The public claims write these numbers out, and
// definitions.stet says why.
pub const certain = 1 << ticket_bits
pub const ticket_bits = 32

// Smaller shares count as this one, so that edges of weight 0 split what the others can't use.
const least_share = 1e-200

pub fn chance_of(tickets: Int) -> F64 {
  claim if 1 <= tickets <= certain { 0.0 < result <= 1.0 }
  claim if tickets == certain { result == 1.0 }
  claim identical(result, F64(tickets) / 4294967296.0)

  F64(tickets) / F64(certain)
}

// Every required edge needs a place, and the others need one more between them to have any chance.
pub fn least_budget(is_required: [Bool]) -> Size {
  min(is_required.count(flag => flag) + 1, is_required.size)
}

// Returns each edge's tickets. A required edge is certain. Any other gets one ticket, and then more
// in proportion to its share, until it's certain too.
pub fn allot(shares: [F64], is_required: [Bool], budget: Size) -> List<Int> {
  require shares.size == is_required.size, shares.size <= max_size
  proved require least_budget(is_required) <= budget <= shares.size

  claim never panics
  claim terminates
  claim result.size == shares.size and result.sum() == budget * certain
  claim every count in result { 1 <= count <= certain }
  claim every index, count in result {
    if is_required[index] { count == certain }
  }

  var tickets = is_required.map(flag => if flag { certain } else { 1 })
  var left = budget * certain - tickets.sum()
  rate = tickets_per_share(shares, is_required, left)
  wanted = shares.map(share => (rate * max(share, least_share)).to_int_clamped(0, certain))
  hand_out(edit tickets, edit left, index => wanted[index])

  // Rounding down leaves less than a ticket for each edge, and almost always one round uses them
  // up.
  hand_out(edit tickets, edit left, _ => 1)
  hand_out(edit tickets, edit left, _ => certain)
  proof none_is_spare(tickets, left, budget)
  tickets
}

// Returns the rate at which the edges that aren't required would take `spare` more tickets.
fn tickets_per_share(shares: [F64], is_required: [Bool], spare: Int) -> F64 {
  proved require shares.size == is_required.size,
    shares.size <= max_size,
    0 <= spare <= max_size * certain

  claim never panics

  var open = List<F64>()
  for index, share in shares {
    if not is_required[index] { open.push(max(share, least_share)) }
  }

  // Each pass supposes that the larger shares are certain, and the rest aren't. A wrong guess
  // overstates what's taken and so understates the rate, which makes the highest rate the true one.
  open.sort_by_int(share => Int(share.bits()))

  // The total has to be exact. An error in the rate is repeated for every edge, and the first or
  // last few edges would be left to make up for all of it.
  var rate = 0.0, total_share = ExactSum.new()
  for index, share in open {
    total_share.add(share)
    larger_count = open.size - index - 1
    for_the_rest = spare - larger_count * (certain - 1)
    if for_the_rest > 0 { rate = max(rate, F64(for_the_rest) / total_share.value()) }
  }

  rate
}

// Gives each edge in turn the tickets that it wants, as far as it has room and any are left.
fn hand_out(edit tickets: [Int], edit left: Int, wanted: fn(Size) -> Int) {
  proved require left >= 0, every count in tickets { 0 <= count <= certain }
  proved require every index in 0..tickets.size { wanted(index) >= 0 }

  claim left >= 0 and tickets.sum() + left == (old tickets).sum() + old left
  claim every index, count in tickets { (old tickets)[index] <= count <= certain }
  claim left == 0
    or every index, count in tickets { count == min((old tickets)[index] + wanted(index), certain) }

  for index in 0..tickets.size {
    extra = min(wanted(index), min(certain - tickets[index], left))
    tickets[index] += extra
    left -= extra
  }
}

// Tickets can only be left if every edge is certain, and the budget doesn't have more than that.
proof fn none_is_spare(tickets: [Int], left: Int, budget: Int) {
  require left >= 0, tickets.sum() + left == budget * certain, budget <= tickets.size
  require left == 0 or every count in tickets { count == certain }

  claim left == 0
}
