// The scripts' city, which has 300 by 300 corners, and two-way streets that cost from 60 to 180.

import detours { Link, Network }
import random { Rng }

const city_side = 300
pub const corners = city_side * city_side

pub fn city(edit rng: Rng) -> Network { Network.new(corners, grid(city_side, edit rng)) }

pub fn grid(side: Int, edit rng: Rng) -> List<Link> {
  var links = List<Link>()
  for node in 0..side * side {
    if node % side > 0 { add_street(edit links, node - 1, node, rng.between(60, 180)) }
    if node >= side {
      add_street(edit links, node - side, node, rng.between(60, 180))
    }
  }

  links
}

fn add_street(edit links: List<Link>, a: Int, b: Int, cost: Int) {
  links.push(Link { from: a, to: b, cost })
  links.push(Link { from: b, to: a, cost })
}
