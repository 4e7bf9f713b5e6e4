// A plan for one trip, from one start to one goal.

part of detours

// The ways from one node to another, and how likely each is.
pub type Plan {
  pub readonly links: Frozen<List<Link>>,
  pub readonly start: Size,
  pub readonly goal: Size,
  pub readonly tolerance: F64,
  pub readonly least_cost: Int,
  routing: Routing,
}
  claim @links == @routing.links and @goal == @routing.goal
  claim identical(@tolerance, @routing.tolerance)
  claim @routing.serves(@start) and @routing.distances[@start] == @least_cost

// The tolerance is a cost: each `tolerance` of extra cost makes a route e (about 2.7) times less
// likely. At 0 only the cheapest routes are drawn, and at infinity all are equally likely.
pub fn Plan.new(map: Network, start: Int, goal: Int, tolerance: F64) -> Plan fails PlanError {
  claim terminates
  claim never panics
  claim if 0 <= start < map.node_count and 0 <= goal < map.node_count and tolerance >= 0.0 {
    succeeds or fails :unreachable
  } else {
    fails :bad_start or fails :bad_goal or fails :bad_tolerance
  }

  // The first thing that's wrong is the one reported.
  claim (fails :bad_start) == not (0 <= start < map.node_count)
  claim (fails :bad_goal) == (0 <= start < map.node_count and not (0 <= goal < map.node_count))

  claim if fails :unreachable { is_least_cost(map.links, start, goal, none) }
  claim if succeeds { is_least_cost(map.links, start, goal, result.least_cost) }
  claim if succeeds {
    result.links == map.links
      and result.start == start
      and result.goal == goal
      and identical(result.tolerance, tolerance)
  }

  if not map.has_node(start) { fail :bad_start }
  if not map.has_node(goal) { fail :bad_goal }
  if not is_tolerance(tolerance) { fail :bad_tolerance }

  distances = distances_to(map, goal)
  proof distance_is_least_cost(map.links, distances, goal, start)
  least_cost = distances[start] else fail :unreachable
  routing = Routing.new(map, distances, start, goal, tolerance)
  Plan { links: map.links, start, goal, tolerance, least_cost, routing }
}

// Draws a route. Each eligible route comes up with the probability that it carries.
pub fn Plan.draw(self, edit rng: Rng) -> Route {
  claim terminates
  claim never panics
  claim @is_eligible(result.links) and @is_true_to_its_links(result) and @can_draw(result.links)
  claim leads(@links, result.links, @start, @goal) and never_revisits(result.nodes)
  claim if @tolerance == 0.0 { result.cost == @least_cost }

  @routing.draw(@start, edit rng)
}

// Draws routes that all differ in their links. The first is the one that `draw` would give, and
// each later one is drawn from those that are left, in proportion to their probabilities. The list
// is shorter than the count only if it has every eligible route, or at a tolerance of 0, every
// cheapest one.
pub fn Plan.draw_distinct(self, count: Int, edit rng: Rng) -> List<Route> fails CountError {
  claim terminates
  claim never panics
  claim fails == (count < 0)
  claim if count <= 0 { identical(rng, old rng) }
  claim if succeeds { result.size <= count and all_differ(result) }
  claim if succeeds and result.first() is some(first) { @can_draw(first.links) }
  claim if succeeds {
    every route in result {
      @is_eligible(route.links)
        and @is_true_to_its_links(route)
        and leads(@links, route.links, @start, @goal)
        and never_revisits(route.nodes)
        and if @tolerance == 0.0 { route.cost == @least_cost }
    }
  }

  claim if succeeds and result.size < count {
    every path: List<Int> {
      if @suits_a_squad(path) { is_listed(result, path) }
    }
  }

  @routing.draw_distinct(@start, count, edit rng)
}

// Returns the route that takes these links, to see how likely it is. Returns none if they don't go
// from the start to the goal, or if one of them doesn't lead closer to the goal.
pub fn Plan.route_along(self, path: [Int]) -> Route? {
  claim terminates
  claim never panics
  claim (result is not none) == @is_eligible(path)
  claim if result is some(route) { route.links == path and @is_true_to_its_links(route) }

  @routing.route_along(@start, path)
}

// For each link, the chance that a drawn route uses it.
pub fn Plan.link_chances(self) -> List<F64> {
  claim terminates
  claim never panics
  claim @are_chances(result)

  var visits = List.filled(@routing.forks.size, 0.0)
  visits[@start] = 1.0
  @routing.spread(visits, everyone: 1.0)
}

// For each link, how many of the travelers use it on average.
pub fn Plan.expected_traffic(self, travelers: Travelers) -> List<F64> {
  claim terminates
  claim never panics
  claim result.size == @links.size
  claim every number, traffic in result {
    0.0 <= traffic <= F64(travelers)
      and (traffic == 0.0 or leads_closer(@links[number], @routing.distances))
  }

  @link_chances().map(chance => chance * F64(travelers))
}

// For each link, a whole number of travelers that averages to its expected traffic. At each node,
// those who arrive are shared among the links by their chances, and each share is rounded up or
// down. Each link is visited at most once, however large the crowd.
pub fn Plan.loads(self, travelers: Travelers, edit rng: Rng) -> List<Int> {
  claim terminates
  claim never panics
  claim @only_loads_eligible_links(result) and every load in result { load <= travelers }
  claim every node in 0..@routing.forks.size {
    only_at(@start, node, travelers) + arrivals(@links, result, node)
      == departures(@links, result, node) + only_at(@goal, node, travelers)
  }

  var waiting = List.filled(@routing.forks.size, 0)
  waiting[@start] = travelers
  @routing.loads(waiting, edit rng)
}

// No eligible route is lost: each of its links is a branch of the fork that it leaves.
pub proof fn every_eligible_route_is_kept(plan: Plan, path: [Int]) {
  require plan.is_eligible(path)
  claim every at, number in path {
    plan.routing.forks[plan.routing.node_after(plan.start, path, at)].has_link(number)
  }
}

// A cheaper route never carries a lower log probability, even after rounding, and none is above 0.
pub proof fn cheaper_is_never_less_likely(plan: Plan, cheap: Route, dear: Route) {
  require leads(plan.links, cheap.links, plan.start, plan.goal)
  require plan.is_true_to_its_links(cheap), plan.is_true_to_its_links(dear), cheap.cost <= dear.cost
  claim dear.log_probability <= cheap.log_probability <= 0.0

  no_path_is_a_shortcut(plan.links, plan.routing.distances, cheap.links, plan.start, plan.goal)
  plan.routing.dearer_is_no_likelier(plan.start, cheap.cost, dear.cost)
}

pub spec fn Plan.is_eligible(self, path: [Int]) -> Bool { @routing.is_eligible(@start, path) }

// The route is eligible, and each of its links has a share of the lottery at its node.
pub spec fn Plan.can_draw(self, path: [Int]) -> Bool { @routing.can_draw(@start, path) }

pub spec fn Plan.suits_a_squad(self, path: [Int]) -> Bool { @routing.suits_a_squad(@start, path) }

pub spec fn Plan.is_true_to_its_links(self, route: Route) -> Bool {
  @routing.is_true_to_its_links(@start, route)
}

// Each is from 0 to 1, so none is NaN, and only a link that leads closer has any chance.
pub spec fn Plan.are_chances(self, chances: [F64]) -> Bool { @routing.is_traffic(chances, 1.0) }

pub spec fn Plan.only_loads_eligible_links(self, loads: [Int]) -> Bool {
  only_loads_closer(@links, @routing.distances, loads)
}
