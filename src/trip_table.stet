// A whole table of trips. Its rows are served a goal at a time, and each goal's routing is dropped
// before the next is made, so that memory doesn't grow with the number of goals.

part of detours

// The costs are by row, and are none for a row of no travelers that can't reach its goal. The
// expected traffic is by link.
pub type TripTable {
  pub readonly network: Network,
  pub readonly rows: List<TripRow>,
  pub readonly tolerance: F64,
  pub readonly least_costs: List<Int?>,
  pub readonly average_costs: List<F64?>,
  pub readonly expected_traffic: List<F64>,
}
  claim @tolerance >= 0.0 and can_be_served(@network.links, @network.node_count, @rows)
  claim @least_costs.size == @rows.size and @average_costs.size == @rows.size
  claim every number, row in @rows {
    is_least_cost(@network.links, row.start, row.goal, @least_costs[number])
      and (@average_costs[number] is none) == (@least_costs[number] is none)
  }

  claim @expected_traffic.size == @network.links.size
  claim every traffic in @expected_traffic { traffic >= 0.0 }

// Checks the table, and works out all but its loads. This searches the network once for each
// different goal.
pub fn TripTable.new(map: Network, trips: [TripRow], tolerance: F64) -> TripTable fails TableError {
  claim terminates
  claim never panics
  claim succeeds == (tolerance >= 0.0 and can_be_served(map.links, map.node_count, trips))
  claim (fails :bad_tolerance) == not (tolerance >= 0.0)
  claim if tolerance >= 0.0 and fails error { explains(error, map.links, map.node_count, trips) }
  claim if succeeds {
    identical(result.network, map)
      and result.rows == trips
      and identical(result.tolerance, tolerance)
  }

  if not is_tolerance(tolerance) { fail :bad_tolerance }
  check_rows(map.node_count, trips)

  var least_costs = List<Int?>.filled(trips.size, none)
  var average_costs = List<F64?>.filled(trips.size, none)
  var expected_traffic = List.filled(map.links.size, 0.0)
  for goal, numbers in numbers_by_goal(map.node_count, trips) {
    invariant every number, trip in trips {
      (average_costs[number] is none) == (least_costs[number] is none)
        and if trip.goal < goal {
          is_least_cost(map.links, trip.start, trip.goal, least_costs[number])
        }
    }

    if numbers.is_empty() { continue }
    routing = Routing.for_every_start(map, goal, tolerance)
    routing.fill_in_costs(trips, numbers, edit least_costs, edit average_costs)

    proof one_goals_rows_are_good(map.node_count, trips, goal)
    routing.add_traffic(numbers.map(number => trips[number]), edit expected_traffic)
  }

  check_reachable(map.links, trips, least_costs)
  TripTable { network: map, rows: trips, tolerance, least_costs, average_costs, expected_traffic }
}

// Sets both costs of the rows with these numbers, which all have this goal.
fn Routing.fill_in_costs(
  self,
  trips: [TripRow],
  numbers: [Size],
  edit least_costs: List<Int?>,
  edit average_costs: List<F64?>,
) {
  proved require least_costs.size == trips.size and average_costs.size == trips.size
  proved require are_good_rows(@forks.size, trips)
  proved require every number in numbers { number < trips.size and trips[number].goal == @goal }
  claim never panics
  claim least_costs.size == trips.size and average_costs.size == trips.size
  claim every number in numbers {
    is_least_cost(@links, trips[number].start, @goal, least_costs[number])
      and (average_costs[number] is none) == (least_costs[number] is none)
  } by {
    distance_is_least_cost(@links, @distances, @goal, trips[number].start)
  }

  claim every number, trip in trips {
    trip.goal == @goal
      or (least_costs[number] == (old least_costs)[number]
        and identical(average_costs[number], (old average_costs)[number]))
  }

  average_detours = @average_detours()
  for at, number in numbers {
    // This keeps the search short.
    invariant every done in 0..at {
      least_costs[numbers[done]] == @distances[trips[numbers[done]].start]
        and (average_costs[numbers[done]] is none) == (least_costs[numbers[done]] is none)
    }

    start = trips[number].start
    least_costs[number] = @distances[start]
    average_costs[number] = @average_cost(start, average_detours)
  }
}

// Adds the expected traffic of these rows, which all have this goal, to each link's total.
fn Routing.add_traffic(self, trips: [TripRow], edit totals: List<F64>) {
  proved require are_good_rows(@forks.size, trips)
  proved require totals.size == @links.size and every total in totals { total >= 0.0 }
  claim never panics
  claim totals.size == @links.size and every total in totals { total >= 0.0 }

  for link, traffic in @expected_traffic(gather(@forks.size, trips)) { totals[link] += traffic }
}

// For each link, a whole number of travelers that averages to its expected traffic. Those with the
// same goal who meet at a node are pooled before their shares are rounded. This searches the
// network again for each different goal.
pub fn TripTable.loads(self, edit rng: Rng) -> List<Int> {
  claim terminates
  claim never panics
  claim is_sum_over_goals(@network, @rows, result)

  // The goals go in the order of their nodes, so the order of the rows can't change what's drawn.
  var loads = List.filled(@network.links.size, 0)
  spec var sets = List<List<Int>>()  // These are the sets that the claim speaks of.
  for goal, numbers in numbers_by_goal(@network.node_count, @rows) {
    invariant sets.size == goal and loads.size == @network.links.size
    invariant are_sets_of(@network, @rows, sets, loads)
    invariant every load in loads { 0 <= load <= travelers_of_earlier_goals(@rows, goal) }

    proof goals_add_up(@rows, goal)
    if numbers.is_empty() {
      proof nobody_needs_no_loads(@network.links, @network.node_count, goal)
      spec sets += [List.filled(loads.size, 0)]
      continue
    }

    more = @loads_toward(goal, numbers.map(number => @rows[number]), edit rng)
    add_to_totals(edit loads, more)
    spec sets += [more]
  }

  loads
}

fn TripTable.loads_toward(self, goal: Size, trips: [TripRow], edit rng: Rng) -> List<Int> {
  proved require goal < @network.node_count and trips == rows_with_goal(@rows, goal)
  claim never panics
  claim carries(@network.links, @network.node_count, trips, goal, result)

  routing = Routing.for_every_start(@network, goal, @tolerance)
  prove every trip in trips { trip.travelers == 0 or routing.serves(trip.start) } by {
    distance_is_least_cost(@network.links, routing.distances, goal, trip.start)
  }

  routing.loads(gather(@network.node_count, trips), edit rng)
}

fn add_to_totals(edit totals: List<Int>, loads: [Int]) {
  proved require loads.size == totals.size
  proved require every link, load in loads { load >= 0 and totals[link] + load <= Int.max_value() }
  claim never panics
  claim totals.size == loads.size
    and every link, total in totals { total == (old totals)[link] + loads[link] }

  for link, load in loads { totals[link] += load }
}

// The loads are the sum of one set for each goal, which carries just the rows that have that goal.
spec fn is_sum_over_goals(map: Network, trips: [TripRow], loads: [Int]) -> Bool {
  loads.size == map.links.size and any sets: List<List<Int>> {
    sets.size == map.node_count and are_sets_of(map, trips, sets, loads)
  }
}

spec fn are_sets_of(map: Network, trips: [TripRow], sets: [List<Int>], loads: [Int]) -> Bool {
  sets.size <= map.node_count
    and (every goal, set in sets {
      carries(map.links, map.node_count, rows_with_goal(trips, goal), goal, set)
    })
    and every link, load in loads { load == sets.sum(set => set.get(link) else 0) }
}
