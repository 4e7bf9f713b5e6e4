// What one seed gives today. These fail if a change draws other random numbers, or uses them in
// another order, even though the odds are still right.

import detours { Network, Plan, TripTable }
import random
import ./maps { lanes_costing, network_of, rows_of }

// Node 0 is a hub, with nine lanes to node 1 and a link straight to node 2.
fn hub_town() -> Network {
  lanes = lanes_costing([14, 11, 17, 10, 16, 12, 15, 13, 10])
  network_of(3, lanes + [(1, 2, 5), (1, 2, 7), (0, 2, 19)])
}

test "seed 7 gives the squad that it gave before" {
  var rng = random.new(7)
  expect Plan.new(hub_town(), 0, 2, 4.0).draw_distinct(6, edit rng).map(route => route.links)
    == [[7, 9], [11], [0, 10], [7, 10], [0, 9], [5, 9]]
}

test "seed 7 gives a trip the loads that it gave before" {
  var rng = random.new(7)
  expect Plan.new(hub_town(), 0, 2, 4.0).loads(25, edit rng)
    == [2, 4, 1, 5, 1, 2, 1, 3, 5, 15, 9, 1]
}

test "seed 7 gives a table the loads that it gave before, twice over" {
  study = TripTable.new(hub_town(), rows_of([(0, 2, 25), (0, 1, 4), (1, 2, 3)]), 4.0)
  var rng = random.new(7)
  expect study.loads(edit rng) == [3, 4, 1, 6, 1, 3, 1, 3, 6, 17, 10, 1]
  expect study.loads(edit rng) == [1, 5, 1, 6, 2, 3, 1, 3, 6, 17, 10, 1]
}
