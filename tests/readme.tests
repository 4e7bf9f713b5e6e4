import detours { CrowdRow, GoalPlan, Plan, TripTable }
import random
import ./maps { network_of, rows_of }

// The examples share one town and one generator.
test "the README's examples give what they say" {
  town = network_of(4, [(0, 1, 20), (1, 3, 20), (0, 2, 25), (2, 3, 25)])
  plan = Plan.new(town, start: 0, goal: 3, tolerance: 10.0)
  var rng = random.new(1)
  route = plan.draw(edit rng)
  expect route.nodes == [0, 1, 3] and route.cost == 40
  expect route.probability.to_fixed(2) == "0.73" and plan.link_chances()[2].to_fixed(2) == "0.27"
  expect plan.loads(100, edit rng) == [73, 73, 27, 27]

  gate = GoalPlan.new(town, goal: 3, tolerance: 10.0)
  expect gate.least_cost(0) == 40 and gate.average_cost(0).to_fixed(1) == "42.7"
  expect gate.draw(2, edit rng).nodes == [2, 3]
  expect gate.route_along(0, [2, 3]) is some(detour) and detour.probability.to_fixed(2) == "0.27"
  crowd = [CrowdRow { start: 0, travelers: 100 }, CrowdRow { start: 2, travelers: 7 }]
  expect gate.expected_traffic(crowd)[3].to_fixed(1) == "33.9"
  expect gate.loads(crowd, edit rng) == [73, 73, 27, 34]

  study = TripTable.new(town, rows_of([(0, 3, 100), (0, 1, 20), (3, 0, 0)]), tolerance: 10.0)
  expect study.expected_traffic[0].to_fixed(1) == "93.1"
  expect study.loads(edit rng) == [93, 73, 27, 27]
  expect study.least_costs == [40, 20, none] and study.average_costs[0]?.to_fixed(1) == "42.7"
  expect TripTable.new(town, rows_of([(0, 9, 1)]), 10.0) fails :bad_row(0, :bad_goal)

  expect plan.draw_distinct(2, edit rng).map(way => way.nodes) == [[0, 1, 3], [0, 2, 3]]
  expect gate.draw_distinct(start: 0, count: 4, edit rng).size == 2
}
