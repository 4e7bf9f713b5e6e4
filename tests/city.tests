// A city has too many routes for the model to list, so these tests hold a plan's answers against
// each other.

import detours { Link, Network, Plan }
import random { Rng }
import ./compare { has_same_digits, is_plausible }
import ./maps { grid }

const side = 20
const corners = side * side

type Corner = Int where 0 <= it < corners

// Costs are in centimeters, and a street costs from 50 to 150 meters, differently each way.
fn city_plan(start: Corner, goal: Corner, edit rng: Rng) -> Plan {
  streets = grid(side, 1).links.map(link => Link { ..link, cost: rng.between(5000, 15_000) })
  Plan.new(Network.new(corners, streets), start, goal, each(500.0, 2000.0, 50_000.0))
}

test "a route's probability is the product of its chances at each corner" (
  start: Corner,
  goal: Corner,
  seed: Int,
) {
  set_time_limit(120s)
  var rng = random.new(seed)
  plan = city_plan(start, goal, edit rng)
  chances = plan.link_chances()
  var leaving = List.filled(corners, 0.0)
  for number, link in plan.links { leaving[link.from] += chances[number] }

  if start != goal { expect leaving[start].is_near(1.0, 1e-12) }
  for _ in 0..10 {
    route = plan.draw(edit rng)
    var product = 1.0
    for at, number in route.links { product *= chances[number] / leaving[route.nodes[at]] }

    expect has_same_digits(route.probability, product)
  }
}

test "draws and loads both use each link as often as its chance says" {
  set_time_limit(120s)
  (start, goal) = each((corners - 1, 0), (side + 3, corners - 2 * side))
  var rng = random.new(1), counts = Map<Int, Int>()
  plan = city_plan(start, goal, edit rng)
  for _ in 0..10_000 {
    for number in plan.draw(edit rng).links { counts.increment(number) }
  }

  crowd = 1_000_000_000_000
  loads = plan.loads(crowd, edit rng)
  for number, chance in plan.link_chances() {
    expect is_plausible(counts.get(number) else 0, 10_000, chance)
    expect F64(loads[number]).is_near(chance * F64(crowd), F64(plan.links.size))
  }
}
