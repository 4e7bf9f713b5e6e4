// Grids of streets, for the scripts, the tests and the benchmark.

import detours { Link, Network }
import random { Rng }

const city_side = 300
pub const corners = city_side * city_side

// The scripts' city, which has 300 by 300 corners.
pub fn city(edit rng: Rng) -> Network { Network.new(corners, uneven_streets(city_side, edit rng)) }

pub fn uneven_streets(side: Int, edit rng: Rng) -> List<Link> {
  square_of_streets(side, () => rng.between(60, 180))
}

// The corner at (x, y) is node y * side + x. A street joins each two neighbors, and has a link each
// way, at the same cost.
pub fn square_of_streets(side: Int, next_cost: fn() -> Int) -> List<Link> {
  var links = List<Link>()
  for node in 0..side * side {
    if node % side > 0 { add_street(edit links, node - 1, node, next_cost()) }
    if node >= side { add_street(edit links, node - side, node, next_cost()) }
  }

  links
}

fn add_street(edit links: List<Link>, a: Int, b: Int, cost: Int) {
  links.push(Link { from: a, to: b, cost })
  links.push(Link { from: b, to: a, cost })
}
