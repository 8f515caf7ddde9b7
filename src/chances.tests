import ./plain { plain_chances }

fn chances_for(shares: [F64], is_required: [Bool], budget: Size) -> List<F64> {
  allot(shares, is_required, budget).map(tickets => (F64(tickets) / F64(certain)).round_to(6))
}

test "chances follow the shares, up to certainty" {
  expect chances_for([], [], 0) == []
  expect chances_for([0.1, 0.1, 0.2], [false, false, false], 1) == [0.25, 0.25, 0.5]
  expect chances_for([0.1, 0.1, 0.3], [true, false, false], 2) == [1.0, 0.25, 0.75]
  expect chances_for([0.01, 1.0, 0.03], [false, false, false], 2) == [0.25, 1.0, 0.75]
  expect chances_for([0.0, 0.5, 0.0], [false, false, false], 2) == [0.5, 1.0, 0.5]
  expect chances_for([0.0, 1e-9, 1.0], [false, false, false], 3) == [1.0, 1.0, 1.0]
}

test least_budget {
  []                   => 0
  [true, true]         => 2
  [false]              => 1
  [true, false, false] => 2
}

type Halvings = Int where 0 <= it <= 12
type Edges = List<(Halvings, Bool)> where it.size <= 20

test "tickets use up any budget, and follow the plain version's chances" (edges: Edges) {
  shares = edges.map(((halvings, _)) => 0.9 / F64(1 << halvings))
  is_required = edges.map(((_, flag)) => flag)
  for budget in least_budget(is_required)..=edges.size {
    tickets = allot(shares, is_required, budget)
    expect tickets.sum() == budget * certain
    for index, chance in plain_chances(shares, is_required, budget) {
      expect 1 <= tickets[index] <= certain
      expect not is_required[index] or tickets[index] == certain
      expect (F64(tickets[index]) - chance * F64(certain)).abs() <= F64(edges.size + 2)
    }
  }
}

test "what rounding leaves over is spread out" {
  tickets = allot(List.filled(30_000, 0.1), List.filled(30_000, false), 7)
  expect tickets.all(count => (count - 7 * certain / 30_000) is 0..=1)
}

type CrowdSize = Int where 50_000 <= it <= 100_000
type Parts = Int where 1 <= it <= 3

test "in a crowd of edges, each gets its exact part of the budget, wherever it's listed" (
  crowd_size: CrowdSize,
  pattern: [Parts; 3],
) {
  parts = List.filled_by(crowd_size, index => Int(pattern[index % 3]))
  part_count = parts.sum()

  // The first and last edges have shares so large that they should be certain.
  shares = [0.5] + parts.map(count => F64(count) / F64(part_count)) + [0.5]

  // A slightly wrong rate shows most where a part is just below or above a whole number of tickets.
  places = List
    .filled_by(crowd_size / 4, index => crowd_size / 16 + index)
    .sorted_by(count => (count * certain - crowd_size) % part_count)

  for count in [places[0], places[places.size - 1]] {
    tickets = allot(shares, List.filled(shares.size, false), count + 2)
    expect tickets[0] == certain and tickets[crowd_size + 1] == certain
    for index, held in tickets[1..=crowd_size] {
      rounded_down = 1 + (count * certain - crowd_size) * parts[index] / part_count
      expect (held - rounded_down).abs() <= 1
    }
  }
}
