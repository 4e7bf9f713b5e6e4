// Sends a squad of 500 across a grid of 100 by 100 corners, and through a node with 100,000 links.
// It prints how long that takes, and fails if it's slow or large, or an answer is wrong.

import detours { Link, Network, Plan }
import random
import tasks
import ./streets { grid }

const corners = 100 * 100
const lanes = 100_000

fn check_squad(name: Str, plan: Plan) {
  began = Clock.monotonic()
  routes = tasks.isolated(limits: tasks.Limits { memory: 50 << 20 }, () => {
    var rng = random.new(1)
    plan.draw_distinct(500, edit rng)
  })

  taken = Clock.monotonic() - began
  Console.print("{taken.ms()} ms: {routes.size} routes through {name}")
  if Set.of(routes.map(route => route.links)).size != 500 { panic("500 routes should differ") }
  if routes.any(route => plan.route_along(route.links) != route) { panic("a route is wrong") }
  if taken > 1s { panic("the squad should take under a second") }
}

fn main() {
  var rng = random.new(1)
  streets = grid(100, edit rng)
  exits = List.filled(lanes, Link { from: corners - 1, to: corners, cost: 100 })
  check_squad("equal lanes", Plan.new(Network.new(corners + 1, streets + exits), 0, corners, 25.0))
}
