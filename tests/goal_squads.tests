import detours { GoalPlan, Plan }
import random
import ./maps { Few, Town, city_of_ties, network_of, three_ways }

fn expect_same_squads(plan: GoalPlan, single: Plan, count: Int, seed: Int) {
  var one = random.new(seed), other = random.new(seed)
  expect plan.draw_distinct(single.start, count, edit one)
    == single.draw_distinct(count, edit other)
  expect one.next() == other.next()
}

test "a goal's plan gives a squad different routes from any start" (seed: Int) {
  plan = GoalPlan.new(three_ways(), 3, 10.0)
  var rng = random.new(seed)
  by_cost = plan.draw_distinct(4, 3, edit rng).sorted_by(route => route.cost)
  expect by_cost.map(route => route.links) == [[5, 0, 1], [5, 2, 3], [5, 4]]
  expect by_cost.map(route => route.cost) == [50, 60, 70]
  expect_same_squads(plan, Plan.new(three_ways(), 4, 3, 10.0), 3, seed)

  [only] = plan.draw_distinct(3, 1, edit rng) else panic("there's one route")
  expect only.links.is_empty() and only.probability == 1.0
}

test "a goal's plan gives a squad a far dearer bridge, unless there's no tolerance" (seed: Int) {
  bridges = network_of(2, [(0, 1, 1000), (0, 1, 2100)])
  count = each(2, 3)
  var rng = random.new(seed)
  expect GoalPlan.new(bridges, 1, 25.0).draw_distinct(0, count, edit rng).map(route => route.links)
    == [[0], [1]]
  expect GoalPlan.new(bridges, 1, 0.0).draw_distinct(0, count, edit rng).map(route => route.links)
    == [[0]]
}

test "the start is checked before the count, and no refusal draws a number" {
  plan = GoalPlan.new(three_ways(), 3, 10.0)
  var rng = random.new(1), untouched = random.new(1)
  expect plan.draw_distinct(0, 0, edit rng).is_empty()
  expect plan.draw_distinct(0, -1, edit rng) fails :negative_count

  count = each(0, -1, 2)
  expect plan.draw_distinct(5, count, edit rng) fails :unreachable
  expect plan.draw_distinct(each(6, -1), count, edit rng) fails :bad_start
  expect rng.next() == untouched.next()
}

test "a goal's plan gives the same squad as a trip's plan" (town: Town, count: Few, seed: Int) {
  for trip in town.trips() {
    plan = GoalPlan.new(town.network(), trip.goal, town.tolerance())
    expect_same_squads(plan, trip.plan, count, seed)
  }
}

test "a goal's plan gives the same squad as a trip's plan, from every corner of a city" {
  city = city_of_ties()
  goal = each(0, 100)
  tolerance = each(0.0, 0.7, F64.infinity())
  plan = GoalPlan.new(city, goal, tolerance)
  for start in 0..city.node_count {
    expect_same_squads(plan, Plan.new(city, start, goal, tolerance), 20, start)
  }
}
