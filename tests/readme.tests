import detours { Plan }
import random
import sim
import tasks
import ./maps { diamond, network_of }

test "the README's example gives what it says" {
  town = network_of(4, [(0, 1, 20), (1, 3, 20), (0, 2, 25), (2, 3, 25)])
  plan = Plan.new(town, start: 0, goal: 3, tolerance: 10.0)
  var rng = random.new(1)
  route = plan.draw(edit rng)
  expect route.nodes == [0, 1, 3] and route.cost == 40
  expect route.probability.to_fixed(2) == "0.73" and plan.link_chances()[2].to_fixed(2) == "0.27"
  expect plan.loads(100, edit rng) == [73, 73, 27, 27]
}

test "a negative number of travelers panics, and gets no answer" {
  plan = Plan.new(diamond(), 0, 3, 1.0)
  travelers = each(-1, Int.min_value())
  sim.allow_panics(2)
  expect tasks.isolated(() => plan.expected_traffic(travelers)) fails tasks.StopReport { .. }
  expect tasks.isolated(() => {
    var rng = random.new(1)
    plan.loads(travelers, edit rng)
  }) fails tasks.StopReport { .. }
}
