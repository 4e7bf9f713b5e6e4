// The forks on the way to one goal, and the routes through them. Nothing here depends on where a
// trip starts, apart from how far out the forks have been weighed.

part of detours

type Routing {
  links: Frozen<List<Link>>,
  goal: Size,
  tolerance: F64,
  distances: List<Distance?>,
  forks: List<Fork>,
  order: List<Size>,  // The nodes that have branches, nearest to the goal first.
}
  claim @forks.size == @distances.size and @goal < @forks.size
  claim @forks.size <= max_count and @links.size <= max_count
  claim every link in @links { link.is_valid(@forks.size) }
  claim are_least_costs(@links, @distances, @goal)
  claim is_nearest_first(@distances, @order) and @order.all_distinct(node => node)
  claim every node in @order {
    node < @forks.size and node != @goal and not @forks[node].is_end()
  }
  claim every node, fork in @forks { fork.is_end() or @order.has(node) }

  // There's a way on from the end of every branch, until the goal.
  claim every node, fork in @forks {
    every branch in fork.branches {
      is_way_on(@links, @distances, node, branch.link)
        and @forks[@links[branch.link].to].is_end() == (@links[branch.link].to == @goal)
    }
  }

  claim @tolerance >= 0.0 and every fork in @forks { is_in_range(fork) }

  // Wherever a route may go, no link that leads closer is left out, or kept twice.
  claim every node, fork in @forks {
    fork.is_end() or keeps_every_way_on(@links, @distances, node, fork)
  }

  // With no tolerance, a link that makes a detour is kept, but can't be drawn.
  claim if @tolerance == 0.0 {
    every fork in @forks { takes_no_detour(@links, @distances, fork) }
  }

// NaN isn't one, since it fails every comparison.
fn is_tolerance(tolerance: F64) -> Bool { tolerance >= 0.0 }

// Weighs the forks that a route from the start might come to, or all of them if there's no start.
fn Routing.new(
  map: Network,
  take distances: List<Distance?>,
  start: Size?,
  goal: Size,
  tolerance: F64,
) -> Routing {
  proved require distances.size == map.node_count and are_least_costs(map.links, distances, goal)
  proved require tolerance >= 0.0
  claim never panics
  claim result.links == map.links and result.distances == old distances
  claim result.goal == goal and identical(result.tolerance, tolerance)
  claim every node, distance in result.distances {
    if distance is not none and (start is none or start == node) { result.serves(node) }
  }

  order = nodes_on_the_way(distances, start, goal)
  forks = weigh(map.links, distances, order, tolerance)
  Routing { links: map.links, goal, tolerance, distances, forks, order }
}

// Searches the network, and weighs all of it.
fn Routing.for_every_start(map: Network, goal: Size, tolerance: F64) -> Routing {
  proved require goal < map.node_count and tolerance >= 0.0
  claim never panics
  claim result.links == map.links and result.forks.size == map.node_count
  claim result.goal == goal and identical(result.tolerance, tolerance)
  claim every node, distance in result.distances { distance is none or result.serves(node) }

  Routing.new(map, distances_to(map, goal), none, goal, tolerance)
}

// The node is the goal, or there's a way on from it.
spec fn Routing.serves(self, node: Int) -> Bool {
  0 <= node < @forks.size
    and @distances[node] is not none
    and @forks[node].is_end() == (node == @goal)
}

fn Routing.draw(self, start: Size, edit rng: Rng) -> Route {
  proved require @serves(start)
  claim terminates
  claim never panics
  claim @is_sound(start, result) and @can_draw(start, result.links)
  claim if @tolerance == 0.0 { @distances[start] == result.cost }

  @draw_rest(start, [], edit rng)
}

// Draws one of the routes that begin with these links.
fn Routing.draw_rest(self, start: Size, take path: List<Int>, edit rng: Rng) -> Route {
  proved require @serves(start) and @is_eligible_so_far(start, path)
  claim terminates
  claim never panics
  claim @is_sound(start, result) and result.links.size < max_count
  claim agree(result.links, old path, (old path).size)
  claim if (old path).is_empty() { @can_draw(start, result.links) }
  claim if @tolerance == 0.0 and @has_no_detour(old path) { @distances[start] == result.cost }

  proof @beginning_is_a_path(start, path)
  var node: Int = if path.last() is some(last) { @links[last].to } else { start }
  while node != @goal {
    invariant @is_eligible_so_far(start, path) and node == @node_after(start, path, path.size)
    invariant agree(path, old path, (old path).size) and @serves(node)
    invariant leads(@links, path, start, node)
    invariant if (old path).is_empty() {
      every number in path { @may_take(number) }
    }

    invariant if @tolerance == 0.0 and @has_no_detour(old path) {
      cost_of(@links, path) + distance_or_zero(@distances, node)
        == distance_or_zero(@distances, start)
    }

    decreases distance_or_zero(@distances, node)

    number = @forks[node].pick(edit rng).link
    path.push(number)
    node = @links[number].to
  }

  @describe(start, path)
}

fn Routing.route_along(self, start: Size, path: [Int]) -> Route? {
  proved require @serves(start)
  claim never panics
  claim (result is not none) == @is_eligible(start, path)
  claim if result is some(route) { route.links == path and @is_true_to_its_links(start, route) }

  var node: Int = start
  for at, number in path {
    invariant node == @node_after(start, path, at)
    invariant every i in 0..at {
      is_way_on(@links, @distances, @node_after(start, path, i), path[i])
    }

    link = try @links.get(number)
    if link.from != node or not leads_closer(link, @distances) { return none }
    node = link.to
  }

  if node == @goal { @describe(start, copy path) } else { none }
}

// For each node, what its routes cost above the least, on average. Averaging just the detours keeps
// rounding from touching the rest of the cost.
fn Routing.average_detours(self) -> List<F64> {
  claim never panics
  claim result.size == @forks.size

  var averages = List.filled(@forks.size, 0.0)
  for node in @order {
    for branch in @forks[node].branches {
      link = @links[branch.link]
      averages[node] += branch.chance * (F64(detour_of(link, @distances)) + averages[link.to])
    }
  }

  averages
}

// Takes what `average_detours` gave. Returns none if the start can't reach the goal.
fn Routing.average_cost(self, start: Size, average_detours: [F64]) -> F64? {
  require start < @distances.size, start < average_detours.size

  F64(try @distances[start]) + average_detours[start]
}

fn Routing.describe(self, start: Size, take path: List<Int>) -> Route {
  proved require @serves(start) and @is_eligible(start, path)
  claim result.links == old path
    and @is_true_to_its_links(start, result)
    and never_revisits(result.nodes)
  claim result.links.size < max_count

  var nodes: List<Int> = [start], cost = 0
  for at, number in path {
    invariant nodes.size == at + 1
      and every i, node in nodes { node == @node_after(start, path, i) }

    // Each node is nearer to the goal than all those before it, so it can't be one of them.
    invariant every i in 0..at {
      distance_or_zero(@distances, nodes[i]) > distance_or_zero(@distances, nodes[at])
    }

    invariant 0 <= cost <= at * max_cost

    // The cost can't overflow, as a route has no more nodes than the network does.
    proof pigeonhole_in_range(nodes, node => node, 0, @forks.size)

    nodes.push(@links[number].to)
    cost += @links[number].cost
  }

  proof pigeonhole_in_range(nodes, node => node, 0, @forks.size)
  log_probability = @log_probability_at(start, cost)
  Route { nodes, links: path, cost, probability: log_probability.exp(), log_probability }
}

// This is worked out from the cost, and not from the chance of each step, so that routes of equal
// cost don't differ even by rounding.
fn Routing.log_probability_at(self, start: Size, cost: Int) -> F64 {
  log_weight_of_detour(cost - distance_of(@distances, start), @tolerance)
    - @forks[start].log_weight_in(base_log_unit)
}

proof fn Routing.dearer_is_no_likelier(self, start: Size, cheap: Int, dear: Int) {
  require @serves(start), distance_or_zero(@distances, start) <= cheap <= dear <= Int.max_value()
  claim @log_probability_at(start, dear) <= @log_probability_at(start, cheap) <= 0.0

  least = distance_or_zero(@distances, start)
  longer_detour_weighs_no_more(cheap - least, dear - least, @tolerance)
}

proof fn Routing.beginning_is_a_path(self, start: Size, path: [Int]) {
  require @serves(start), @is_eligible_so_far(start, path)

  spec end = @node_after(start, path, path.size)
  claim @serves(end) and leads(@links, path, start, end)

  spec detour =
    cost_of(@links, path) + distance_or_zero(@distances, end) - distance_or_zero(@distances, start)
  claim detour >= 0
  claim (detour == 0) == @has_no_detour(path)

  if path.size > 0 { @beginning_is_a_path(start, path[..path.size - 1]) }
}

// Each link leaves the node that the path has got to, and leads closer to the goal.
spec fn Routing.is_eligible_so_far(self, start: Size, path: [Int]) -> Bool {
  every i, number in path {
    is_way_on(@links, @distances, @node_after(start, path, i), number)
  }
}

spec fn Routing.is_eligible(self, start: Size, path: [Int]) -> Bool {
  @is_eligible_so_far(start, path) and @node_after(start, path, path.size) == @goal
}

// Each link also holds some tickets at its fork, so a single draw may give this route.
spec fn Routing.can_draw(self, start: Size, path: [Int]) -> Bool {
  @is_eligible(start, path) and every number in path { @may_take(number) }
}

spec fn Routing.may_take(self, number: Int) -> Bool {
  0 <= number < @links.size and @forks[@links[number].from].may_take_link(number)
}

// Each link is the first of a cheapest path from the node that it leaves.
spec fn Routing.has_no_detour(self, path: [Int]) -> Bool {
  every number in path {
    0 <= number < @links.size and is_cheapest_way_on(@links[number], @distances)
  }
}

spec fn Routing.node_after(self, start: Size, path: [Int], steps: Int) -> Int {
  if path.get(steps - 1) is some(number) and @links.get(number) is some(link) {
    link.to
  } else {
    start
  }
}

// What's promised of every route that's drawn, alone or for a squad.
spec fn Routing.is_sound(self, start: Size, route: Route) -> Bool {
  @is_eligible(start, route.links)
    and @is_true_to_its_links(start, route)
    and leads(@links, route.links, start, @goal)
    and never_revisits(route.nodes)
}

// The route's nodes and cost are those of its links, and its probability depends only on its cost.
spec fn Routing.is_true_to_its_links(self, start: Size, route: Route) -> Bool {
  @serves(start)
    and route.nodes.size == route.links.size + 1
    and (every i, node in route.nodes { node == @node_after(start, route.links, i) })
    and route.cost == cost_of(@links, route.links)
    and identical(route.log_probability, @log_probability_at(start, route.cost))
    and identical(route.probability, route.log_probability.exp())
}

pub spec fn never_revisits(nodes: [Int]) -> Bool {
  every later in 0..nodes.size {
    every earlier in 0..later { nodes[earlier] != nodes[later] }
  }
}
