// Sends a squad of 500 across a grid of 100 by 100 corners, and through a node with 100,000 links.
// It prints how long that takes, and fails if it's slow or large, or an answer is wrong.

import detours { Link, Network, Plan }
import random
import ./squad_check { check_squad }
import ./streets { uneven_streets }

const corners = 100 * 100
const lanes = 100_000

// What the hub's links cost. A shortcut that suits one of these may stall on another.
type Spread = equal | varied | rising | one_cheap

fn Spread.cost(self, lane: Int) -> Int {
  match self {
    :equal => 100
    :varied => 100 + lane * 7919 % 200
    :rising => 100 + lane
    :one_cheap => if lane == lanes / 3 { 100 } else { 10_000 }
  }
}

// The hub is the grid's far corner, and its links go straight to the goal.
fn parallel(streets: [Link], spread: Spread, tolerance: F64) -> Plan {
  exits = List.filled_by(lanes, i => Link { from: corners - 1, to: corners, cost: spread.cost(i) })
  Plan.new(Network.new(corners + 1, streets + exits), 0, corners, tolerance)
}

// Each of the hub's links goes to a node of its own, and another link goes on from there.
fn spokes(streets: [Link], spread: Spread, tolerance: F64) -> Plan {
  var links = copy streets
  for lane in 0..lanes {
    links.push(Link { from: corners - 1, to: corners + 1 + lane, cost: spread.cost(lane) })
    links.push(Link { from: corners + 1 + lane, to: corners, cost: 1 })
  }

  Plan.new(Network.new(corners + 1 + lanes, links), 0, corners, tolerance)
}

fn check_hubs(streets: [Link], tolerance: F64) {
  for spread in Spread.all {
    name = "{spread.name} links, at a tolerance of {tolerance}"
    check_squad("through parallel {name}", parallel(streets, spread, tolerance), 500, limit: 1s)
    check_squad("through spreading {name}", spokes(streets, spread, tolerance), 500, limit: 1s)
  }
}

fn main() {
  var rng = random.new(1)
  streets = uneven_streets(100, edit rng)
  check_hubs(streets, 25.0)
  check_hubs(streets, 1e-9)

  // With no tolerance, it takes a grid of ties to have 500 routes.
  check_hubs(streets.map(link => Link { ..link, cost: 100 }), 0.0)
}
