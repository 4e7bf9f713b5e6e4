// The check that the scripts make of a squad.

import detours { Plan }
import random
import tasks

// Prints how long the squad takes. It fails if that's over the limit, if the call needs more than
// 50 MB, or if an answer is wrong.
pub fn check_squad(name: Str, plan: Plan, count: Int, limit: Duration) {
  began = Clock.monotonic()
  routes = tasks.isolated(limits: tasks.Limits { memory: 50 << 20 }, () => {
    var rng = random.new(1)
    plan.draw_distinct(count, edit rng)
  })

  taken = Clock.monotonic() - began
  Console.print("{taken.ms()} ms: {routes.size} routes {name}")
  if routes.size != count { panic("the squad should get {count} routes") }
  if Set.of(routes.map(route => route.links)).size != count { panic("two routes are the same") }
  if routes.any(route => plan.route_along(route.links) != route) { panic("a route is wrong") }
  if taken > limit { panic("the squad should take under {limit}") }
}
