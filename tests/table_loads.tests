import detours { CrowdRow, GoalPlan, Network, TripRow, TripTable }
import random { Rng }
import ./maps { Demand, Node, Town, grid, rows_of, town_size, village }
import ./model

// The loads, and then the generator's next number.
fn outcome(network: Network, rows: [TripRow], tolerance: F64, seed: Int) -> (List<Int>, u64) {
  var rng = random.new(seed)
  loads = TripTable.new(network, rows, tolerance).loads(edit rng)
  (loads, rng.next())
}

fn village_loads(rows: [(Int, Int, Int)], tolerance: F64, seed: Int) -> List<Int> {
  outcome(village(), rows_of(rows), tolerance, seed).0
}

test "travelers may pass through another row's start or goal" (seed: Int) {
  others: List<(Int, Int, Int)> = [(3, 0, 10), (1, 2, 4), (2, 2, 9), (5, 3, 0)]
  rows = [(0, 3, 10)] + others
  loads = village_loads(rows, 10.0, seed)
  expect loads == [7, 11, 7, 3, 14, 0] or loads == [8, 12, 6, 2, 14, 0]
  expect village_loads(rows.reversed(), 10.0, seed) == loads
  expect village_loads([(0, 3, 6), (0, 3, 4)] + others, 10.0, seed) == loads
}

test "a thousand lone travelers are pooled before they're rounded" (seed: Int) {
  rows = List.filled(1000, (0, 3, 1))
  expect village_loads(rows, 10.0, seed)[0] is 731 | 732
  expect village_loads(rows, F64.infinity(), seed)[0] == 500
  study = TripTable.new(village(), rows_of(rows), F64.infinity())
  expect study.average_costs.all(average => average == 45.0)
}

test "nobody is lost from the largest table" (seed: Int) {
  most = Int.max_value()
  expect village_loads([(0, 3, most - 1), (1, 3, 1)], 0.0, seed) == [most - 1, most, 0, 0, 0, 0]
  expect village_loads([(4, 3, most - 1), (4, 1, 1)], 0.0, seed) == [most, most - 1, 0, 0, 0, most]
}

test "an empty table loads nothing" {
  expect village_loads([], 10.0, 1) == List.filled(6, 0)
  expect outcome(Network.new(0, []), [], 10.0, 1).0.is_empty()
}

fn loads_for(rows: [TripRow], edit rng: Rng) -> List<Int> {
  TripTable.new(village(), rows, 10.0).loads(edit rng)
}

test "a refused table leaves the generator as it was" {
  var rng = random.new(1), untouched = random.new(1)
  rows = rows_of([(0, 5, 1), (0, 3, 1), (0, 4, 2)])
  expect loads_for(rows, edit rng) fails :unreachable([0, 2])
  expect rng.next() == untouched.next()
}

test "a table's loads are the sum of a crowd's for each goal" (
  town: Town,
  demand: Demand,
  seed: Int,
) {
  rows = town.rows(demand)
  var rng = random.new(seed), sums = List.filled(town.links().size, 0)
  for goal in 0..town_size {
    crowd = rows
      .filter(row => row.goal == goal)
      .map(row => CrowdRow { start: row.start, travelers: row.travelers })
    plan = GoalPlan.new(town.network(), goal, town.tolerance())
    for link, load in plan.loads(crowd, edit rng) { sums[link] += load }
  }

  loads = outcome(town.network(), rows, town.tolerance(), seed).0
  expect loads == sums
  expect model.surpluses(town_size, town.links(), loads) == model.due_surpluses(town_size, rows)
}

test "the loads don't change when rows are reordered, split or padded with empty ones" (
  town: Town,
  demand: Demand,
  nobody: List<(Node, Node)>,
  seed: Int,
) {
  rows = town.rows(demand)
  var rng = random.new(seed), changed = rows_of(nobody.map(((start, goal)) => (start, goal, 0)))
  for row in rows {
    moved = rng.between(0, row.travelers)
    changed.push(TripRow { ..row, travelers: moved })
    changed.push(TripRow { ..row, travelers: row.travelers - moved })
  }

  rng.shuffle(edit changed)
  expect outcome(town.network(), changed, town.tolerance(), seed)
    == outcome(town.network(), rows, town.tolerance(), seed)
}

test "even a small table's loads average to its expected traffic" {
  rows = rows_of([(0, 8, 1), (1, 8, 2), (8, 0, 1), (6, 2, 3), (4, 2, 1)])
  study = TripTable.new(grid(3, 1), rows, 1.0)
  var rng = random.new(1), totals = List.filled(study.expected_traffic.size, 0)
  for _ in 0..10_000 {
    for link, load in study.loads(edit rng) { totals[link] += load }
  }

  for link, expected in study.expected_traffic {
    expect (F64(totals[link]) / 10_000.0).is_near(expected, 0.03)
  }
}
