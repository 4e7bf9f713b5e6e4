import detours { CrowdRow, GoalPlan, Travelers, TripRow }
import random
import ./compare { is_plausible, is_same_traffic }
import ./maps { Demand, Node, Town, town_size, village }
import ./model

// Each row is written as (start, travelers).
fn crowd_of(rows: [(Int, Int)]) -> List<CrowdRow> {
  rows.map(((start, travelers)) => CrowdRow { start, travelers })
}

fn rows_to(goal: Node, town: Town, demand: Demand) -> List<TripRow> {
  town.rows(demand.map(((start, _, count)) => (start, goal, count)))
}

fn without_goals(rows: [TripRow]) -> List<CrowdRow> {
  crowd_of(rows.map(row => (row.start, row.travelers)))
}

test "a crowd from three starts is pooled where it meets" {
  plan = GoalPlan.new(village(), 3, 10.0)
  crowd = crowd_of([(0, 100), (4, 50), (2, 7)])
  expect plan.expected_traffic(crowd).map(traffic => traffic.to_fixed(3))
    == ["109.659", "109.659", "40.341", "47.341", "0.000", "50.000"]

  var rounded_up = 0
  for seed in 0..10_000 {
    var rng = random.new(seed)
    loads = plan.loads(crowd, edit rng)
    expect loads == [110, 110, 40, 47, 0, 50] or loads == [109, 109, 41, 48, 0, 50]
    if loads[0] == 110 { rounded_up += 1 }
  }

  expect is_plausible(rounded_up, 10_000, 0.659)
}

test "a crowd's expected traffic is the sum of its rows'" (town: Town, goal: Node, demand: Demand) {
  rows = rows_to(goal, town, demand)
  found = GoalPlan.new(town.network(), goal, town.tolerance()).expected_traffic(without_goals(rows))
  expect found.size == town.links().size
  for link, expected in model.traffic(town.links(), rows, town.tolerance()) {
    expect is_same_traffic(found[link], expected)
  }
}

test "everyone reaches the goal, and all who pass a node are shared out together" (
  town: Town,
  goal: Node,
  demand: Demand,
  seed: Int,
) {
  var rng = random.new(seed)
  links = town.links()
  rows = rows_to(goal, town, demand)
  loads = GoalPlan.new(town.network(), goal, town.tolerance()).loads(without_goals(rows), edit rng)
  expect model.surpluses(town_size, links, loads) == model.due_surpluses(town_size, rows)

  var leaving = List.filled(town_size, 0)
  for number, link in links { leaving[link.from] += loads[number] }

  for number, link in links {
    chance = model.chance_of(number, model.ways(links, link.from, goal, town.tolerance()))
    passing = F64(leaving[link.from])
    if chance == 0.0 { expect loads[number] == 0 }
    expect F64(loads[number]).is_near(chance * passing, 1.0 + passing * 1e-12)
  }
}

test "a crowd from one start gets the loads of a plan for that trip" (
  town: Town,
  travelers: Travelers,
  seed: Int,
) {
  for trip in town.trips() {
    var one = random.new(seed), other = random.new(seed)
    plan = GoalPlan.new(town.network(), trip.goal, town.tolerance())
    expect plan.loads(crowd_of([(trip.start, travelers)]), edit one)
      == trip.plan.loads(travelers, edit other)
  }
}

test "an empty crowd loads nothing, and nor does one that's at the goal or has no travelers" {
  plan = GoalPlan.new(village(), 3, 10.0)
  var rng = random.new(1)
  crowd = each(crowd_of([]), crowd_of([(3, Int.max_value()), (5, 0), (0, 0)]))
  expect plan.expected_traffic(crowd) == List.filled(6, 0.0)
  expect plan.loads(crowd, edit rng) == List.filled(6, 0)
}

test "a bad crowd is refused as a table is, and leaves the generator alone" {
  plan = GoalPlan.new(village(), 0, 10.0)
  var rng = random.new(1), untouched = random.new(1)
  stranded = crowd_of([(5, 1), (1, 1), (5, 0), (5, 2)])
  expect plan.expected_traffic(stranded) fails :unreachable([0, 3])
  expect plan.loads(stranded, edit rng) fails :unreachable([0, 3])

  missing = stranded + crowd_of([(6, -1)])
  expect plan.expected_traffic(missing) fails :bad_row(4, :bad_start)
  expect plan.loads(missing, edit rng) fails :bad_row(4, :bad_start)
  expect plan.loads(stranded + crowd_of([(1, -1)]), edit rng) fails :bad_row(4, :negative_count)

  too_many = stranded + crowd_of([(0, Int.max_value() - 3)])
  expect plan.loads(too_many, edit rng) fails :bad_row(4, :total_too_high)
  expect rng.next() == untouched.next()
}
