// Sends a squad of 100 across a city of 300 by 300 corners. It prints how long that takes, and
// panics if it's slow or an answer is wrong.

import detours { Network, Plan }
import random
import ./streets { city, corners }

fn check_squad(streets: Network, tolerance: F64) {
  plan = Plan.new(streets, 0, corners - 1, tolerance)
  var rng = random.new(1)
  began = Clock.monotonic()
  routes = plan.draw_distinct(100, edit rng)
  taken = Clock.monotonic() - began
  Console.print("{taken.ms()} ms: {routes.size} routes at a tolerance of {tolerance}")

  if routes.size != 100 { panic("the squad should get 100 routes") }
  if Set.of(routes.map(route => route.links)).size != 100 { panic("two routes are the same") }
  if routes.any(route => plan.route_along(route.links) != route) { panic("a route is wrong") }
  if taken > 500ms { panic("the squad should take well under a second") }
}

fn main() {
  var rng = random.new(1)
  streets = city(edit rng)
  check_squad(streets, 25.0)

  // Here a few routes have nearly all the probability, so most single draws would be repeats.
  check_squad(streets, 0.5)
}
