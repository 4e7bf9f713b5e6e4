// A long highway with several lanes has a vast number of routes, so it shows whether rounding
// builds up from one fork to the next.

import detours { Link, Network, Plan }
import math
import random
import ./compare { has_same_digits }
import ./maps { Blocks, Percent }

// A row of `length` forks, each with a lane of each of these costs.
data Stretch { lanes: List<Blocks>, length: Int }

// Two highways from node 0 to node 1, which begin with links 0 and 1. They have the same stretches
// in opposite orders, so each route on one has a twin of the same cost on the other.
fn twin_highways(stretches: [Stretch]) -> Network {
  length = stretches.sum(stretch => stretch.length)
  var links: List<Link> = [
    Link { from: 0, to: 2, cost: 1 },
    Link { from: 0, to: length + 3, cost: 1 },
  ]
  add_highway(edit links, 2, stretches)
  add_highway(edit links, length + 3, stretches.reversed())
  Network.new(2 * length + 4, links)
}

fn add_highway(edit links: List<Link>, first: Int, stretches: [Stretch]) {
  var from = first
  for stretch in stretches {
    for _ in 0..stretch.length {
      for cost in stretch.lanes { links.push(Link { from, to: from + 1, cost }) }
      from += 1
    }
  }

  links.push(Link { from, to: 1, cost: 1 })
}

test "twin highways of 100,000 forks each get half of a crowd" {
  set_time_limit(120s)
  narrow = Stretch { lanes: [1, 1], length: 50_000 }
  wide = Stretch { lanes: [1, 1, 1], length: 50_000 }
  plan = Plan.new(twin_highways([narrow, wide]), 0, 1, 1.0)
  var rng = random.new(1)
  expect (plan.loads(1_000_000_000, edit rng)[0] - 500_000_000).abs() <= 1
  expect has_same_digits(plan.link_chances()[0], 0.5)
}

type Lanes = List<Blocks> where 1 <= it.size <= 4
type Length = Int where 1 <= it <= 3000
type Layout = List<(Lanes, Length)> where 1 <= it.size <= 4

// The choices along a highway are independent, so a formula gives the answers at any length.
test "each fork adds only a few roundings of error, however many routes lie beyond it" (
  layout: Layout,
  percent: Percent,
  seed: Int,
) {
  set_time_limit(120s)
  stretches = layout.map(((lanes, length)) => Stretch { lanes, length })
  tolerance = F64(percent) / 10.0
  plan = Plan.new(twin_highways(stretches), 0, 1, tolerance)
  rounding = 8.0 * F64.epsilon() * F64(stretches.sum(stretch => stretch.length))
  expect plan.link_chances()[0].is_near(0.5, rounding)

  var log_total = 2.0.ln()
  for stretch in stretches {
    least = stretch.lanes.min() else panic("a stretch has a lane")
    total = math.sum(stretch.lanes.map(cost => (F64(least - cost) / tolerance).exp()))
    log_total += F64(stretch.length) * total.ln()
  }

  var rng = random.new(seed)
  route = plan.draw(edit rng)
  expected = F64(plan.least_cost - route.cost) / tolerance - log_total
  expect route.log_probability.is_near(expected, rounding + 4.0 * F64.epsilon() * expected.abs())
}
