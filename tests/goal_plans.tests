import detours { GoalPlan, Link, Network, Plan, Route }
import random
import ./compare { has_same_digits }
import ./maps { Node, Town, city_of_ties, double_chain, town_size, village }
import ./model

test "one plan has the routes from every start" {
  plan = GoalPlan.new(village(), 3, 10.0)
  expect plan.least_cost(4) == 50 and plan.average_cost(4).to_fixed(3) == "52.689"
  expect plan.route_along(4, [5, 0, 1])?.probability.to_fixed(3) == "0.731"
  expect plan.route_along(4, [5, 2, 3])?.probability.to_fixed(3) == "0.269"
  expect plan.route_along(2, [3])?.probability == 1.0
  expect plan.route_along(1, [1, 4, 0, 1]) is none

  var rng = random.new(1)
  expect plan.draw(2, edit rng).links == [3]
  expect plan.draw(3, edit rng)
    == Route { nodes: [3], links: [], cost: 0, probability: 1.0, log_probability: 0.0 }
}

test "a goal's plan refuses a missing goal, and then a bad tolerance" {
  tolerance = each(-1.0, -1e-300, F64.nan())
  expect GoalPlan.new(village(), each(-1, 6, Int.min_value()), tolerance) fails :bad_goal
  expect GoalPlan.new(village(), 3, tolerance) fails :bad_tolerance
}

test "a start that's missing or cut off is reported before any draw, and others still work" {
  plan = GoalPlan.new(village(), 3, 10.0)
  var rng = random.new(1), untouched = random.new(1)
  missing = each(6, -1, Int.max_value(), Int.min_value())
  expect plan.least_cost(missing) fails :bad_start
  expect plan.average_cost(missing) fails :bad_start
  expect plan.draw(missing, edit rng) fails :bad_start
  expect plan.route_along(missing, []) fails :bad_start

  expect plan.least_cost(5) fails :unreachable
  expect plan.average_cost(5) fails :unreachable
  expect plan.draw(5, edit rng) fails :unreachable
  expect plan.route_along(5, [1]) fails :unreachable

  expect rng.next() == untouched.next()
  expect plan.draw(1, edit rng).links == [1]
}

test "each start has the model's least cost, or is unreachable" (town: Town, goal: Node) {
  plan = GoalPlan.new(town.network(), goal, town.tolerance())
  distances = model.distances(town.links(), goal)
  for start in 0..town_size {
    if distances.get(start) is some(least) {
      expect plan.least_cost(start) == least
    } else {
      expect plan.least_cost(start) fails :unreachable
    }
  }
}

test "each start has the model's average cost, which is never below its least" (town: Town) {
  for trip in town.trips() {
    average = GoalPlan.new(town.network(), trip.goal, town.tolerance()).average_cost(trip.start)
    expect has_same_digits(average, model.average_cost(trip.ways))
    expect average >= F64(trip.plan.least_cost)
    if town.tolerance() == 0.0 { expect average == F64(trip.plan.least_cost) }
  }
}

// Each pair of lanes costs 1 and 4, and the choices between them are independent.
test "an average cost doesn't need the routes to be listed" {
  length = 20_000
  lanes = double_chain(length).links
  road = List.filled_by(lanes.size, i => Link { ..lanes[i], cost: 1 + 3 * (i % 2) })
  plan = GoalPlan.new(Network.new(length + 1, road), length, 2.0)
  start = each(0, 777, length - 1)
  per_fork = 1.0 + 3.0 / (1.0 + 1.5.exp())
  expect has_same_digits(plan.average_cost(start), F64(length - start) * per_fork)
}

type LinkNumber = Int where -1 <= it < 12
type Steps = List<LinkNumber> where it.size <= 3

test "each start has exactly the routes of a plan for that trip" (town: Town, path: Steps) {
  for trip in town.trips() {
    plan = GoalPlan.new(town.network(), trip.goal, town.tolerance())
    expect plan.route_along(trip.start, path) == trip.plan.route_along(path)
    for way in trip.ways {
      expect plan.route_along(trip.start, way.links) == trip.plan.route_along(way.links)
    }
  }
}

fn expect_same_draws(plan: GoalPlan, single: Plan, seed: Int) {
  var one = random.new(seed), other = random.new(seed)
  for _ in 0..5 {
    expect plan.draw(single.start, edit one) == single.draw(edit other)
  }

  expect one.next() == other.next()
}

test "a goal's plan draws the same routes as a trip's plan" (town: Town, seed: Int) {
  for trip in town.trips() {
    expect_same_draws(GoalPlan.new(town.network(), trip.goal, town.tolerance()), trip.plan, seed)
  }
}

test "a goal's plan draws the same routes as a trip's plan, from every corner of a city" {
  city = city_of_ties()
  goal = each(0, 100)
  tolerance = each(0.0, 0.7, F64.infinity())
  plan = GoalPlan.new(city, goal, tolerance)
  for start in 0..city.node_count {
    expect_same_draws(plan, Plan.new(city, start, goal, tolerance), start)
  }
}
