// Why the loads for a table's goals can be added up.

part of detours

// The travelers for the goals before this one.
spec fn bound_below(trips: [TripRow], goal: Int) -> Int {
  trips.sum(trip => if trip.goal < goal { trip.travelers } else { 0 })
}

proof fn goals_add_up(trips: [TripRow], goal: Int) {
  require every trip in trips { trip.travelers >= 0 }
  claim bound_below(trips, goal + 1)
    == bound_below(trips, goal) + travelers_in(bound_for(trips, goal))
  claim 0 <= bound_below(trips, goal) <= bound_below(trips, goal + 1) <= travelers_in(trips)
}

proof fn nobody_needs_no_loads(links: [Link], node_count: Int, goal: Int) {
  claim carries(links, node_count, [], goal, List.filled(links.size, 0))
}

// Names the sets that `is_sum_over_goals` asks for.
proof fn sets_are_named(map: Network, trips: [TripRow], sets: [List<Int>], loads: [Int]) {
  require loads.size == map.links.size, sets.size == map.node_count
  require are_sets_of(map, trips, sets, loads)
  claim is_sum_over_goals(map, trips, loads)

  spec named = LoadSets { by_goal: sets }
  prove are_sets_of(map, trips, named.by_goal, loads)
}
