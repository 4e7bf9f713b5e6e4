// One plan that serves every start, for travelers who share a goal.

part of detours

// Some travelers who start at the same node. A row's number is its index in the crowd.
pub data CrowdRow { start: Int, travelers: Int }

// The ways to one node from all the others, and how likely each is.
pub type GoalPlan {
  pub readonly links: Frozen<List<Link>>,
  pub readonly node_count: Size,
  pub readonly goal: Size,
  pub readonly tolerance: F64,
  routing: Routing,
  average_detours: List<F64>,
}
  claim @links == @routing.links and @node_count == @routing.forks.size and @goal == @routing.goal
  claim identical(@tolerance, @routing.tolerance) and @average_detours.size == @node_count
  claim every node, distance in @routing.distances { distance is none or @routing.serves(node) }

// The tolerance means what it does in `Plan.new`. Only this call searches the network.
pub fn GoalPlan.new(map: Network, goal: Int, tolerance: F64) -> GoalPlan fails PlanError {
  claim terminates
  claim never panics
  claim succeeds == (0 <= goal < map.node_count and tolerance >= 0.0)
  claim (fails :bad_goal) == not (0 <= goal < map.node_count)
  claim succeeds or fails :bad_goal or fails :bad_tolerance
  claim if succeeds {
    result.links == map.links
      and result.node_count == map.node_count
      and result.goal == goal
      and identical(result.tolerance, tolerance)
  }

  if not map.has_node(goal) { fail :bad_goal }
  if not is_tolerance(tolerance) { fail :bad_tolerance }

  routing = Routing.for_every_start(map, goal, tolerance)
  average_detours = routing.average_detours()
  GoalPlan {
    links: map.links,
    node_count: map.node_count,
    goal,
    tolerance,
    routing,
    average_detours,
  }
}

// The cost of a cheapest route. Like each call that takes a start, this fails with `:bad_start` if
// the start is missing, and with `:unreachable` if no path leads from it to the goal.
pub fn GoalPlan.least_cost(self, start: Int) -> Int fails PlanError {
  claim terminates
  claim never panics
  claim succeeds == @serves(start)
  claim succeeds or fails :bad_start or fails :unreachable
  claim (fails :bad_start) == not (0 <= start < @node_count)
  claim if succeeds { is_least_cost(@links, start, @goal, result) }
  claim if fails :unreachable { is_least_cost(@links, start, @goal, none) }

  proof distance_is_least_cost(@links, @routing.distances, @goal, start)
  distance_of(@routing.distances, @checked(start))
}

// Each route's cost, weighted by its probability.
pub fn GoalPlan.average_cost(self, start: Int) -> F64 fails PlanError {
  claim terminates
  claim never panics
  claim succeeds == @serves(start)
  claim if fails error { @least_cost(start) fails error }

  @routing.average_cost(@checked(start), @average_detours) else panic("the start was checked")
}

// Draws the route that a plan for this one trip would draw.
pub fn GoalPlan.draw(self, start: Int, edit rng: Rng) -> Route fails PlanError {
  claim terminates
  claim never panics
  claim succeeds == @serves(start)
  claim if fails error { @least_cost(start) fails error }
  claim if fails { identical(rng, old rng) }
  claim if succeeds {
    @is_eligible(start, result.links)
      and @can_draw(start, result.links)
      and @is_true_to_its_links(start, result)
      and leads(@links, result.links, start, @goal)
      and never_revisits(result.nodes)
  }

  claim if succeeds and @tolerance == 0.0 { result.cost == @least_cost(start) }

  @routing.draw(@checked(start), edit rng)
}

// Draws the different routes that a plan for this one trip would. The start is checked before the
// count.
pub fn GoalPlan.draw_distinct(self, start: Int, count: Int, edit rng: Rng) -> List<Route>
    fails PlanError | CountError {
  claim terminates
  claim never panics
  claim succeeds == (@serves(start) and count >= 0)
  claim (fails :bad_start) == not (0 <= start < @node_count)
  claim (fails :unreachable) == (0 <= start < @node_count and not @serves(start))
  claim (fails :negative_count) == (@serves(start) and count < 0)
  claim if fails or count == 0 { identical(rng, old rng) }
  claim if succeeds { result.size <= count and all_differ(result) }
  claim if succeeds and result.first() is some(first) { @can_draw(start, first.links) }
  claim if succeeds {
    every route in result {
      @is_eligible(start, route.links)
        and @is_true_to_its_links(start, route)
        and leads(@links, route.links, start, @goal)
        and never_revisits(route.nodes)
        and if @tolerance == 0.0 { route.cost == @least_cost(start) }
    }
  }

  claim if succeeds and result.size < count {
    every path: List<Int> {
      if @suits_a_squad(start, path) { is_listed(result, path) }
    }
  }

  @routing.draw_distinct(@checked(start), count, edit rng)
}

// Returns the route that takes these links, or none if they aren't an eligible one from the start.
pub fn GoalPlan.route_along(self, start: Int, path: [Int]) -> Route? fails PlanError {
  claim terminates
  claim never panics
  claim succeeds == @serves(start)
  claim if fails error { @least_cost(start) fails error }
  claim if succeeds { (result is not none) == @is_eligible(start, path) }
  claim if succeeds and result is some(route) {
    route.links == path and @is_true_to_its_links(start, route)
  }

  @routing.route_along(@checked(start), path)
}

// For each link, how many of the crowd use it on average. A bad crowd is refused as a table is.
pub fn GoalPlan.expected_traffic(self, crowd: [CrowdRow]) -> List<F64> fails TableError {
  claim terminates
  claim never panics
  claim succeeds == can_be_served(@links, @node_count, @trips_of(crowd))
  claim if fails error { explains(error, @links, @node_count, @trips_of(crowd)) }
  claim if succeeds {
    @routing.is_traffic(result, F64(travelers_in(@trips_of(crowd))))
  }

  @routing.expected_traffic(@check_and_gather(crowd))
}

// For each link, a whole number of travelers that averages to its expected traffic. Those who meet
// at a node are pooled before their shares are rounded, wherever they started.
pub fn GoalPlan.loads(self, crowd: [CrowdRow], edit rng: Rng) -> List<Int> fails TableError {
  claim terminates
  claim never panics
  claim succeeds == can_be_served(@links, @node_count, @trips_of(crowd))
  claim if fails error { explains(error, @links, @node_count, @trips_of(crowd)) }
  claim if fails { identical(rng, old rng) }
  claim if succeeds {
    carries(@links, @node_count, @trips_of(crowd), @goal, result)
  }

  @routing.loads(@check_and_gather(crowd), edit rng)
}

// Checks the crowd, and returns how many of it start at each node.
fn GoalPlan.check_and_gather(self, crowd: [CrowdRow]) -> List<Int> fails TableError {
  claim never panics
  claim succeeds == can_be_served(@links, @node_count, @trips_of(crowd))
  claim if fails error { explains(error, @links, @node_count, @trips_of(crowd)) }
  claim if succeeds { is_gathered(@node_count, @trips_of(crowd), result) }
  claim if succeeds {
    every node, count in result { count == 0 or @serves(node) }
  }

  trips = @trips_of(crowd)
  check_rows(@node_count, trips)
  least_costs: List<Int?> = trips.map(trip => @routing.distances[trip.start])
  prove every number, trip in trips {
    is_least_cost(@links, trip.start, trip.goal, least_costs[number])
  } by {
    distance_is_least_cost(@links, @routing.distances, @goal, trip.start)
  }

  check_reachable(@links, trips, least_costs)
  gather(@node_count, trips)
}

fn GoalPlan.trips_of(self, crowd: [CrowdRow]) -> List<TripRow> {
  crowd.map(row => TripRow { start: row.start, goal: @goal, travelers: row.travelers })
}

fn GoalPlan.checked(self, start: Int) -> Size fails PlanError {
  claim succeeds == @serves(start)
  claim if succeeds { result == start }
  claim succeeds or fails :bad_start or fails :unreachable
  claim (fails :bad_start) == not (0 <= start < @node_count)

  if not (0 <= start < @node_count) { fail :bad_start }
  if @routing.distances[start] is none { fail :unreachable }
  start
}

// From its start, a trip's plan has the same least cost and eligible routes as its goal's plan.
// - That their probabilities and draws are the same is only tested.
pub proof fn goal_plan_has_the_same_routes(many: GoalPlan, one: Plan, path: [Int]) {
  require many.links == one.links, many.goal == one.goal, one.start < many.node_count
  claim many.serves(one.start) and many.least_cost(one.start) == one.least_cost
  claim many.is_eligible(one.start, path) == one.is_eligible(path)

  distances_agree(many.routing, one.routing, one.start)
  prove every link in one.links {
    leads_closer(link, many.routing.distances) == leads_closer(link, one.routing.distances)
  } by {
    distances_agree(many.routing, one.routing, link.from)
    distances_agree(many.routing, one.routing, link.to)
  }
}

// The start is a node that can reach the goal.
pub spec fn GoalPlan.serves(self, start: Int) -> Bool { @routing.serves(start) }

pub spec fn GoalPlan.is_eligible(self, start: Int, path: [Int]) -> Bool {
  @serves(start) and @routing.is_eligible(start, path)
}

pub spec fn GoalPlan.can_draw(self, start: Int, path: [Int]) -> Bool {
  @serves(start) and @routing.can_draw(start, path)
}

pub spec fn GoalPlan.suits_a_squad(self, start: Int, path: [Int]) -> Bool {
  @serves(start) and @routing.suits_a_squad(start, path)
}

pub spec fn GoalPlan.is_true_to_its_links(self, start: Int, route: Route) -> Bool {
  @serves(start) and @routing.is_true_to_its_links(start, route)
}
