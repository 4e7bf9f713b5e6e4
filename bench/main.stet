// Times each call on a grid of a million nodes and four million links, from corner to corner.

import detours { CrowdRow, GoalPlan, Network, Plan }
import math
import random { Rng }
import ../test/streets { square_of_streets }

const side = 1000

// Prints how long it has been since the last lap, and starts the next.
fn lap(edit began: MonotonicTime, what: Str) {
  Console.print("{(Clock.monotonic() - began).ms()} ms: {what}")
  began = Clock.monotonic()
}

fn main() {
  var rng = random.new(1)
  links = square_of_streets(side, () => rng.between(100, 130))

  var began = Clock.monotonic()
  city = Network.new(side * side, links)
  lap(edit began, "a network of {city.links.size} links")

  time_one_trip(city, edit rng)
  time_every_start(city, edit rng)
}

fn time_one_trip(city: Network, edit rng: Rng) {
  var began = Clock.monotonic()
  plan = Plan.new(city, 0, side * side - 1, 50.0)
  lap(edit began, "a plan whose least cost is {plan.least_cost}")

  var steps = 0
  for _ in 0..1000 { steps += plan.draw(edit rng).links.size }
  lap(edit began, "1000 routes, of {steps / 1000} links on average")

  squad = plan.draw_distinct(1000, edit rng)
  lap(edit began, "{squad.size} different routes")

  chances = plan.link_chances()
  lap(edit began, "link chances, which add up to {math.sum(chances).to_fixed(6)}")

  loads = plan.loads(1_000_000_000, edit rng)
  lap(edit began, "loads for a billion travelers, on {loads.count(load => load > 0)} links")
}

fn time_every_start(city: Network, edit rng: Rng) {
  crowd = List.filled_by(side * side, start => CrowdRow { start, travelers: 1000 })

  var began = Clock.monotonic()
  plan = GoalPlan.new(city, side * side - 1, 50.0)
  lap(edit began, "a goal's plan, where the far corner's average cost is {plan.average_cost(0)}")

  traffic = plan.expected_traffic(crowd)
  lap(edit began, "expected traffic from every node, which adds up to {math.sum(traffic)}")

  loads = plan.loads(crowd, edit rng)
  lap(edit began, "loads from every node, which add up to {loads.sum()}")
}
