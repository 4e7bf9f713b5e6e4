// Sends a squad of 100 across a city of 300 by 300 corners. It prints how long that takes, and
// fails if it's slow or large, or an answer is wrong.

import detours { Plan }
import random
import ./squad_check { check_squad }
import ./streets { city, corners }

fn main() {
  var rng = random.new(1)
  streets = city(edit rng)

  // At the second, a few routes have nearly all the probability, so most single draws would repeat.
  for tolerance in [25.0, 0.5] {
    plan = Plan.new(streets, 0, corners - 1, tolerance)
    check_squad("at a tolerance of {tolerance}", plan, 100, limit: 500ms)
  }
}
