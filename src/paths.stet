// What the claims mean by a path, which is a list of link numbers, and by its cost.

import ./network {
  Link, are_achieved, are_least_costs, is_cheapest_way_on, is_no_shortcut, max_cost,
}

// Each link of the path starts where the one before it ended.
pub spec fn leads(links: [Link], path: [Int], from: Int, to: Int) -> Bool {
  last = path.last() else return from == to
  0 <= last < links.size
    and links[last].to == to
    and leads(links, path[..path.size - 1], from, links[last].from)
}

pub spec fn cost_of(links: [Link], path: [Int]) -> Int {
  path.sum(number => links.get(number)?.cost else 0)
}

// Both paths have this many links at least, and those are the same.
pub spec fn agree(a: [Int], b: [Int], steps: Int) -> Bool {
  steps <= a.size and steps <= b.size and every i in 0..steps { a[i] == b[i] }
}

// A path of any length, which a `List<Int>` isn't.
spec data Walk { path: List<Int> }

spec fn has_path_of_cost(links: [Link], from: Int, to: Int, cost: Int) -> Bool {
  any walk: Walk {
    leads(links, walk.path, from, to) and cost_of(links, walk.path) == cost
  }
}

// Some path has this cost and no path costs less. If the cost is none, there's no path at all.
pub spec fn is_least_cost(links: [Link], from: Int, to: Int, cost: Int?) -> Bool {
  (if cost is some(least) { has_path_of_cost(links, from, to, least) }) and every walk: Walk {
    if leads(links, walk.path, from, to) {
      cost is some(least) and least <= cost_of(links, walk.path)
    }
  }
}

// The least cost to the goal is lower from the link's end than from its start.
pub spec fn ends_nearer(links: [Link], link: Link, goal: Int) -> Bool {
  any here: Int {
    is_least_cost(links, link.from, goal, here)
      and any there: Int { is_least_cost(links, link.to, goal, there) and there < here }
  }
}

pub proof fn distance_is_least_cost(links: [Link], distances: [Int?], goal: Int, node: Int) {
  require are_least_costs(links, distances, goal)
  require every link in links { link.is_valid(distances.size) }
  claim if 0 <= node < distances.size { is_least_cost(links, node, goal, distances[node]) }

  if not (0 <= node < distances.size) { return }
  distance_has_a_path(links, distances, goal, node)
  prove every walk: Walk {
    if leads(links, walk.path, node, goal) {
      distances[node] is some(least) and least <= cost_of(links, walk.path)
    }
  } by {
    no_path_is_a_shortcut(links, distances, walk.path, node, goal)
  }
}

// If no single link beats the distances, then no path does.
pub proof fn no_path_is_a_shortcut(
  links: [Link],
  distances: [Int?],
  path: [Int],
  from: Int,
  to: Int,
) {
  require every link in links { is_no_shortcut(link, distances) }
  require 0 <= from < distances.size and 0 <= to < distances.size
  claim if leads(links, path, from, to) and distances[to] is some(rest) {
    distances[from] is some(least) and least <= cost_of(links, path) + rest
  }

  if leads(links, path, from, to) and path.last() is some(last) {
    no_path_is_a_shortcut(links, distances, path[..path.size - 1], from, links[last].from)
  }
}

// Some path from the node to the goal costs exactly the node's distance.
proof fn distance_has_a_path(links: [Link], distances: [Int?], goal: Int, node: Int) {
  require are_achieved(links, distances, goal), 0 <= node < distances.size
  require every link in links { link.is_valid(distances.size) }
  claim if distances[node] is some(least) { has_path_of_cost(links, node, goal, least) }
  decreases count_nearer(distances, distances[node] else 0)

  if cheapest_way_on(links, distances, node) is some(number) {
    link = links[number]
    distance_has_a_path(links, distances, goal, link.to)
    prove every rest: Walk {
      if leads(links, rest.path, link.to, goal) {
        has_path_of_cost(links, node, goal, link.cost + cost_of(links, rest.path))
      }
    } by {
      link_goes_in_front(links, number, rest.path, goal)
      path_is_one(links, [number] + rest.path, node, goal)  // This is the promised path.
    }
  }
}

proof fn link_goes_in_front(links: [Link], number: Int, path: [Int], to: Int) {
  require 0 <= number < links.size, leads(links, path, links[number].to, to)
  claim leads(links, [number] + path, links[number].from, to)

  if path.last() is some(last) {
    link_goes_in_front(links, number, path[..path.size - 1], links[last].from)
  }
}

// Names the path that `has_path_of_cost` asks for.
proof fn path_is_one(links: [Link], path: [Int], from: Int, to: Int) {
  require leads(links, path, from, to)
  claim has_path_of_cost(links, from, to, cost_of(links, path))
}

// Each link of a cheapest path leads to a nearer node, so it has no more links than there are
// nearer nodes. That's why a distance fits its type.
pub proof fn distance_is_in_range(links: [Link], distances: [Int?], goal: Int, node: Int) {
  require are_achieved(links, distances, goal), 0 <= node < distances.size
  require every link in links { link.is_valid(distances.size) }
  claim if distances[node] is some(least) {
    0 <= least <= count_nearer(distances, least) * max_cost
      and count_nearer(distances, least) < distances.size
  }

  decreases count_nearer(distances, distances[node] else 0)

  if cheapest_way_on(links, distances, node) is some(number) {
    distance_is_in_range(links, distances, goal, links[number].to)
  }
}

spec fn cheapest_way_on(links: [Link], distances: [Int?], node: Int) -> Int? {
  links.find_where(link => link.from == node and is_cheapest_way_on(link, distances))
}

spec fn count_nearer(distances: [Int?], limit: Int) -> Int {
  distances.count(distance => distance is some(cost) and cost < limit)
}
