import detours { Network, Plan, PlanError }
import ./maps { Node, Road, Scale, links_of, network_of, town_size }
import ./model

test "a plan has the least cost, or says that the goal is unreachable" (
  roads: List<Road>,
  scale: Scale,
  start: Node,
  goal: Node,
) {
  links = links_of(roads, scale)
  town = Network.new(town_size, links)
  if model.distances(links, goal).get(start) is some(least) {
    expect Plan.new(town, start, goal, 1.0).least_cost == least
  } else {
    expect Plan.new(town, start, goal, 1.0) fails :unreachable
  }
}

test "a link can't be taken backward" {
  street = network_of(2, [(0, 1, 5)])
  expect Plan.new(street, 0, 1, 1.0).least_cost == 5
  expect Plan.new(street, 1, 0, 1.0) fails :unreachable
}

test "the endpoints have to be nodes" {
  street = network_of(2, [(0, 1, 5)])
  node = each(-1, 2, Int.min_value())
  expect Plan.new(street, node, node, -1.0) fails :bad_start
  expect Plan.new(street, 0, node, -1.0) fails :bad_goal
}

test "the tolerance can't be negative or NaN" {
  tolerance = each(-1e-300, -F64.infinity(), F64.nan())
  expect Plan.new(network_of(2, []), 0, 1, tolerance) fails :bad_tolerance
}

test "the largest costs add up exactly" {
  most = 0xffff_ffff
  expect Plan.new(network_of(3, [(0, 1, most), (1, 2, most)]), 0, 2, 1.0).least_cost == 2 * most
}

test "each refusal says what's wrong" {
  expect PlanError.all.map(error => "{error}") == [
    "the start isn't a node of the network",
    "the goal isn't a node of the network",
    "the tolerance has to be 0 or more",
    "the goal can't be reached from the start",
  ]
}
