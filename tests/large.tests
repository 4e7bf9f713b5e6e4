import detours { GoalPlan, Link, Network, Plan, TripRow, TripTable }
import random
import ./compare { has_same_digits, is_plausible }
import ./maps { chain, double_chain, grid }

// The routes are the ways to order 599 steps right and 599 down, and there are some 10^359.
test "a grid of 600 by 600 agrees with the binomial formula" {
  set_time_limit(120s)
  plan = Plan.new(grid(600, 0xffff_ffff), 0, 600 * 600 - 1, 1.0)
  var rng = random.new(1)
  route = plan.draw(edit rng)
  expect route.cost == 1198 * 0xffff_ffff
  expect route.log_probability.is_near(2.0 * 600.0.ln_gamma() - 1199.0.ln_gamma(), 1e-9)

  // Link 0 is the first step right, and link 2 is a second one after it.
  chances = plan.link_chances()
  expect chances[0].is_near(0.5, 1e-12) and chances[2].is_near(0.5 * 598.0 / 1197.0, 1e-12)
}

test "a route may have 200,000 links" {
  length = 200_000
  plan = Plan.new(chain(length), 0, length, 1.0)
  var rng = random.new(1)
  route = plan.draw(edit rng)
  expect route.cost == length and route.probability == 1.0
  expect plan.loads(3, edit rng) == List.filled(length, 3)
}

test "a node may have 200,000 links" {
  lanes = 200_000
  plan = Plan.new(Network.new(2, List.filled(lanes, Link { from: 0, to: 1, cost: 1 })), 0, 1, 1.0)
  var rng = random.new(1)
  expect plan.draw(edit rng).probability.is_near(1.0 / F64(lanes), 1e-18)
  expect plan.loads(2 * lanes, edit rng) == List.filled(lanes, 2)
}

test "rounding doesn't build up over 200,000 links of unequal weight" {
  lanes = List.filled(200_000, Link { from: 0, to: 1, cost: 2 })
  plan = Plan.new(Network.new(2, [Link { from: 0, to: 1, cost: 1 }] + lanes), 0, 1, 1.0)
  expect has_same_digits(plan.link_chances()[0], 1.0 / (1.0 + 200_000.0 * (-1.0).exp()))
}

// If any of these calls looked at the whole road, the test would take hours.
test "a start that's near the goal costs little, however large the network" {
  length = 200_000
  plan = GoalPlan.new(chain(length), length, 1.0)
  var rng = random.new(1)
  for far_start in 0..length {
    expect plan.least_cost(far_start) == length - far_start
    expect plan.average_cost(far_start) == F64(length - far_start)
    expect plan.draw(length - 1, edit rng) == plan.route_along(length - 1, [length - 1])
  }
}

test "a table may have 200,000 starts for one goal" {
  length = 200_000
  rows = List.filled_by(length, start => TripRow { start, goal: length, travelers: 1 })
  study = TripTable.new(chain(length), rows, 1.0)
  var rng = random.new(1)
  expect study.loads(edit rng) == List.filled_by(length, link => link + 1)
  expect study.expected_traffic == List.filled_by(length, link => F64(link + 1))
}

// If each route took a look at all the lanes, the test would take many minutes.
test "a squad may take every one of 200,000 lanes" {
  set_time_limit(120s)
  lanes = 200_000
  plan = Plan.new(Network.new(2, List.filled(lanes, Link { from: 0, to: 1, cost: 1 })), 0, 1, 1.0)
  var rng = random.new(1)
  routes = plan.draw_distinct(Int.max_value(), edit rng)
  expect routes.map(route => route.links[0]).sorted() == List.filled_by(lanes, lane => lane)
}

test "at a tiny tolerance, a squad takes 200,000 lanes cheapest first" {
  set_time_limit(120s)
  lanes = List.filled_by(200_000, i => Link { from: 0, to: 1, cost: 1 + i * 7919 % 200_000 })
  var rng = random.new(1)
  routes = Plan.new(Network.new(2, lanes), 0, 1, 1e-9).draw_distinct(Int.max_value(), edit rng)
  expect routes.map(route => route.cost) == List.filled_by(lanes.size, i => 1 + i)
}

// All the routes are equally likely, so the second takes the first one's lane half the time.
test "a squad's routes are independent where each probability is too small for a float" {
  plan = Plan.new(double_chain(2000), 0, 2000, 1.0)
  var rng = random.new(1), same_first_lane = 0, same_last_lane = 0
  for _ in 0..1000 {
    [one, other] = plan.draw_distinct(2, edit rng) else panic("there are 2^2000 routes")
    expect one.links != other.links and other.probability == 0.0
    if one.links[0] == other.links[0] { same_first_lane += 1 }
    if one.links[1999] == other.links[1999] { same_last_lane += 1 }
  }

  expect is_plausible(same_first_lane, 1000, 0.5)
  expect is_plausible(same_last_lane, 1000, 0.5)
}
