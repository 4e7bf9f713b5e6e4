// Draws random routes between two nodes, favoring cheap ones by an adjustable amount.

pub module

import ./src/network { distances_to }
import ./src/paths { cost_of, leads, no_path_is_a_shortcut }

pub type Link = network.Link
pub type Network = network.Network
pub type NetworkError = network.NetworkError

pub type PlanError = bad_start | bad_goal | bad_tolerance | unreachable

PlanError is Shown {
  fn text(self) -> Text {
    match self {
      :bad_start => "the start isn't a node of the network"
      :bad_goal => "the goal isn't a node of the network"
      :bad_tolerance => "the tolerance has to be 0 or more"
      :unreachable => "the goal can't be reached from the start"
    }
  }
}

// The ways from one node to another, and how likely each is.
pub type Plan {
  pub readonly links: Frozen<List<Link>>,
  pub readonly start: Size,
  pub readonly goal: Size,
  pub readonly tolerance: F64,
  pub readonly least_cost: Int,
}

// The tolerance is a cost: each `tolerance` of extra cost makes a route e (about 2.7) times less
// likely. At 0 only the cheapest routes are drawn, and at infinity all are equally likely.
pub fn Plan.new(map: Network, start: Int, goal: Int, tolerance: F64) -> Plan fails PlanError {
  claim if map.has_node(start) and map.has_node(goal) and tolerance >= 0.0 {
    succeeds or fails :unreachable
  } else {
    fails :bad_start or fails :bad_goal or fails :bad_tolerance
  }

  claim if fails :unreachable {
    every path: List<Int> { not leads(map.links, path, start, goal) }
  }

  claim if succeeds {
    result.links == map.links and result.start == start and result.goal == goal
  }

  claim if succeeds {
    every path: List<Int> {
      if leads(map.links, path, start, goal) { result.least_cost <= cost_of(map.links, path) }
    }
  }

  if not map.has_node(start) { fail :bad_start }
  if not map.has_node(goal) { fail :bad_goal }
  if tolerance.is_nan() or tolerance < 0.0 { fail :bad_tolerance }

  distances = distances_to(map, goal)
  prove every path: List<Int> {
    if leads(map.links, path, start, goal) {
      distances[start] is some(least) and least <= cost_of(map.links, path)
    }
  } by {
    no_path_is_a_shortcut(map.links, distances, path, start, goal)
  }

  least_cost = distances[start] else fail :unreachable
  Plan { links: map.links, start, goal, tolerance, least_cost }
}
