// Draws random routes between two nodes, favoring cheap ones by an adjustable amount.
//
// Make a `Network`, and then a `Plan` for one trip, a `GoalPlan` for every start that shares a
// goal, or a `TripTable` for a whole table of trips. Each has a file in src/. This one has the
// types that they share.

pub module

part src/plan, src/goal_plan, src/trip_table
part src/routing, src/squad, src/open_links, src/crowd
part src/lemmas/goals, src/lemmas/loads, src/lemmas/turns

import random { Rng }
import ./src/amount { Amount }
import ./src/distance { distance_of, distance_or_zero }
import ./src/eligible { detour_of, is_way_on, leads_closer }
import ./src/fork { Fork, base_log_unit }
import ./src/menu { Menu }
import ./src/network {
  Distance, are_least_costs, distances_to, is_cheapest_way_on, max_cost, max_count,
}
import ./src/node_order { is_nearest_first, nodes_on_the_way }
import ./src/paths {
  agree, cost_of, distance_is_least_cost, ends_nearer, is_least_cost, leads, no_path_is_a_shortcut,
}
import ./src/race { Race }
import ./src/rows {
  are_good_rows, can_be_served, check_reachable, check_rows, explains, gather, is_gathered,
  numbers_by_goal, one_goals_rows_are_good, rows_with_goal, starting_at, travelers_in,
}
import ./src/weights {
  is_in_range, keeps_every_way_on, log_weight_of_detour, longer_detour_weighs_no_more,
  takes_no_detour, weigh,
}

pub type Link = network.Link
pub type Network = network.Network
pub type NetworkError = network.NetworkError
pub type TripRow = rows.TripRow
pub type RowFault = rows.RowFault
pub type TableError = rows.TableError

pub type Travelers = Int where it >= 0

pub type PlanError = bad_start | bad_goal | bad_tolerance | unreachable

PlanError is Shown {
  fn text(self) -> Text {
    match self {
      :bad_start => "the start isn't a node of the network"
      :bad_goal => "the goal isn't a node of the network"
      :bad_tolerance => "the tolerance has to be 0 or more"
      :unreachable => "the goal can't be reached from the start"
    }
  }
}

pub type CountError = negative_count

CountError is Shown {
  fn text(self) -> Text { "the count of routes has to be 0 or more" }
}

// Link `links[i]` goes from `nodes[i]` to `nodes[i + 1]`. Among very many routes, a probability may
// be too small for a float and come out as 0, so its natural logarithm is given too.
pub data Route {
  nodes: List<Int>,
  links: List<Int>,
  cost: Int,
  probability: F64,
  log_probability: F64,
}
