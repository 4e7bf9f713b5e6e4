// A slow, plain reading of the spec, which calls nothing of the package's.

import detours { Link, TableError, TripRow }

// The least cost from each node that can reach the goal.
pub fn distances(links: [Link], goal: Int) -> Map<Int, Int> {
  var least = Map.of_pairs([(goal, 0)])
  for _ in links {
    for link in links {
      rest = least.get(link.to) else continue
      cost = link.cost + rest
      least[link.from] = min(cost, least.get(link.from) else cost)
    }
  }

  least
}

pub data Way { links: List<Int>, cost: Int, probability: F64, log_probability: F64 }

// Lists every route whose links all lead closer to the goal, and shares the probability among them.
pub fn ways(links: [Link], start: Int, goal: Int, tolerance: F64) -> List<Way> {
  paths = paths_from(links, distances(links, goal), start, goal)
  costs = paths.map(path => path.sum(number => links[number].cost))
  least = costs.min() else return []

  // A tolerance of -0 means the same as 0.
  exponents =
    costs.map(cost => if cost == least { 0.0 } else { F64(least - cost) / tolerance.abs() })
  var total = 0.0
  for exponent in exponents { total += exponent.exp() }

  List.filled_by(paths.size, i => Way {
    links: paths[i],
    cost: costs[i],
    probability: exponents[i].exp() / total,
    log_probability: exponents[i] - total.ln(),
  })
}

fn paths_from(links: [Link], least: Map<Int, Int>, node: Int, goal: Int) -> List<List<Int>> {
  if node == goal { return [[]] }
  var paths = List<List<Int>>()
  for number, link in links {
    if link.from == node
        and least.get(link.to) is some(there)
        and least.get(node) is some(here)
        and there < here {
      for rest in paths_from(links, least, link.to, goal) { paths.push([number] + rest) }
    }
  }

  paths
}

// The routes that a squad may be given.
pub fn for_a_squad(routes: [Way], tolerance: F64) -> List<Way> {
  routes.filter(way => tolerance > 0.0 or routes.all(other => way.cost <= other.cost))
}

// The chance that a squad's next route is this one, among those that it may still be given. It goes
// by their costs, since their probabilities may be too small for a float.
pub fn chance_among(way: Way, left: [Way], tolerance: F64) -> F64 {
  var total = 0.0
  for other in left {
    total += if other.cost == way.cost {
      1.0
    } else {
      (F64(way.cost - other.cost) / tolerance).exp()
    }
  }

  1.0 / total
}

// The total probability of the routes that use a link.
pub fn chance_of(link: Int, routes: [Way]) -> F64 {
  var chance = 0.0
  for way in routes {
    if way.links.has(link) { chance += way.probability }
  }

  chance
}

// Each route's cost, weighted by its probability.
pub fn average_cost(routes: [Way]) -> F64 {
  var average = 0.0
  for way in routes { average += way.probability * F64(way.cost) }

  average
}

// The sum of what each row would put on each link alone.
pub fn traffic(links: [Link], rows: [TripRow], tolerance: F64) -> List<F64> {
  var totals = List.filled(links.size, 0.0)
  for row in rows {
    routes = ways(links, row.start, row.goal, tolerance)
    for link in 0..links.size { totals[link] += F64(row.travelers) * chance_of(link, routes) }
  }

  totals
}

// The variance of each link's load, if each traveler draws a route alone.
pub fn lone_variances(links: [Link], rows: [TripRow], tolerance: F64) -> List<F64> {
  var totals = List.filled(links.size, 0.0)
  for row in rows {
    routes = ways(links, row.start, row.goal, tolerance)
    for link in 0..links.size {
      chance = chance_of(link, routes)
      totals[link] += F64(row.travelers) * chance * (1.0 - chance).abs()
    }
  }

  totals
}

// Why a table with a good tolerance is refused, if it is.
pub fn refusal(node_count: Int, links: [Link], rows: [TripRow]) -> TableError? {
  var total: i128 = 0
  for number, row in rows {
    total += row.travelers
    if row.start < 0 or row.start >= node_count { return :bad_row(number, :bad_start) }
    if row.goal < 0 or row.goal >= node_count { return :bad_row(number, :bad_goal) }
    if row.travelers < 0 { return :bad_row(number, :negative_count) }
    if total > Int.max_value() { return :bad_row(number, :total_too_high) }
  }

  var stranded = List<Int>()
  for number, row in rows {
    if row.travelers > 0 and not distances(links, row.goal).has(row.start) { stranded.push(number) }
  }

  if stranded.is_empty() { none } else { :unreachable(stranded) }
}

// Arrivals less departures, at each node.
pub fn surpluses(node_count: Size, links: [Link], loads: [Int]) -> List<Int> {
  var surplus = List.filled(node_count, 0)
  for number, link in links {
    surplus[link.from] -= loads[number]
    surplus[link.to] += loads[number]
  }

  surplus
}

// What those should be, if everyone goes from their own start to their own goal.
pub fn due_surpluses(node_count: Size, rows: [TripRow]) -> List<Int> {
  var surplus = List.filled(node_count, 0)
  for row in rows {
    surplus[row.start] -= row.travelers
    surplus[row.goal] += row.travelers
  }

  surplus
}
