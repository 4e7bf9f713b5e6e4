// Why plans for the same goal agree, and why the loads for a table's goals can be added up.

part of detours

proof fn distances_agree(a: Routing, b: Routing, node: Int) {
  require a.links == b.links, a.goal == b.goal
  require 0 <= node < a.distances.size, node < b.distances.size
  claim a.distances[node] == b.distances[node]

  distance_is_least_cost(a.links, a.distances, a.goal, node)
  distance_is_least_cost(b.links, b.distances, b.goal, node)
}

// A table serves its goals in the order of their nodes.
spec fn travelers_of_earlier_goals(trips: [TripRow], goal: Int) -> Int {
  trips.sum(trip => if trip.goal < goal { trip.travelers } else { 0 })
}

proof fn goals_add_up(trips: [TripRow], goal: Int) {
  require every trip in trips { trip.travelers >= 0 }
  claim travelers_of_earlier_goals(trips, goal + 1)
    == travelers_of_earlier_goals(trips, goal) + travelers_in(rows_with_goal(trips, goal))
  claim 0
    <= travelers_of_earlier_goals(trips, goal)
    <= travelers_of_earlier_goals(trips, goal + 1)
    <= travelers_in(trips)
}

proof fn nobody_needs_no_loads(links: [Link], node_count: Int, goal: Int) {
  claim carries(links, node_count, [], goal, List.filled(links.size, 0))
}
