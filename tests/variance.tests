// How much loads vary from one seed to the next.

import detours { CrowdRow, GoalPlan, Network, Plan, TripRow, TripTable }
import random
import ./compare { is_within_variance }
import ./maps { Node, Town, network_of, rows_of, town_size }
import ./model

const seeds = 10_000

// Links 0 and 1 are streets from nodes 1 and 2 to node 3. The rest are doors from node 0, which
// open on the two streets by turns.
fn stadium(doors: Size, second_street: Int) -> Network {
  network_of(
    4,
    [(1, 3, 20), (2, 3, second_street)] + List.filled_by(doors, i => (0, 1 + i % 2, 20)),
  )
}

type Planner = trip | goal | table

// The loads for each seed, from node 0 to node 3.
fn crowds(planner: Planner, map: Network, travelers: Int) -> List<List<Int>> {
  plan = Plan.new(map, 0, 3, 10.0)
  gate = GoalPlan.new(map, 3, 10.0)
  study = TripTable.new(map, rows_of([(0, 3, travelers)]), 10.0)
  List.filled_by(seeds, seed => {
    var rng = random.new(seed)
    match planner {
      :trip => plan.loads(travelers, edit rng)
      :goal => gate.loads([CrowdRow { start: 0, travelers }], edit rng)
      :table => study.loads(edit rng)
    }
  })
}

// Sampling moves the average by about 1% of the deviation, and the deviation by less.
fn expect_first_street(samples: [List<Int>], average: F64, deviation: F64) {
  var sum = 0.0, squares = 0.0
  for loads in samples {
    sum += F64(loads[0])
    squares += (F64(loads[0]) - average).powi(2)
  }

  expect (sum / F64(seeds)).is_near(average, 0.04 * deviation)
  expect (squares / F64(seeds)).sqrt() <= 1.03 * deviation
}

test "doors that open on two streets by turns don't send a whole crowd down one" {
  samples = crowds(each(Planner.all), stadium(100, 30), 50)
  expect_first_street(samples, average: 36.55, deviation: 3.14)
  expect samples.all(loads => loads[2..].all(load => load is 0 | 1))
}

test "doors that open by turns on two streets of equal cost don't bunch a crowd" {
  planner = each(Planner.all)
  samples = crowds(planner, stadium(100, 20), 150)
  expect_first_street(samples, average: 75.0, deviation: 6.12)
  expect samples.all(loads => loads[2..].all(load => load is 1 | 2))
  expect_first_street(crowds(planner, stadium(20, 20), 10), average: 5.0, deviation: 1.58)
}

type Copies = Int where 1 <= it <= 20
type Party = Int where 1 <= it <= 40

fn expect_no_more_variance(map: Network, rows: [TripRow], tolerance: F64, seed: Int) {
  study = TripTable.new(map, rows, tolerance)
  var rng = random.new(seed), squares = List.filled(map.links.size, 0.0)
  for _ in 0..300 {
    for link, load in study.loads(edit rng) {
      squares[link] += (F64(load) - study.expected_traffic[link]).powi(2)
    }
  }

  for link, variance in model.lone_variances(map.links, rows, tolerance) {
    expect is_within_variance(squares[link], 300, variance)
  }
}

// One node's links are listed over and over, so that many shares lead to the same links further on.
test "no link's load varies more than it would if each traveler drew a route alone" (
  town: Town,
  hub: Node,
  copies: Copies,
  party: Party,
  others: (Node, Party),
  seed: Int,
) {
  set_time_limit(120s)
  doors = town.links().filter(link => link.from == hub)
  map = Network.new(town_size, town.links() + List.filled(copies, doors).flat_map(same => same))
  for goal in 0..town_size {
    rows = town.rows([(hub, goal, :many(party)), (others.0, goal, :many(others.1))])
    expect_no_more_variance(map, rows, town.tolerance(), seed)
  }
}
