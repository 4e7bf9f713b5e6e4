import detours { Link, Network, Plan, Travelers }
import ./compare { has_same_digits }
import ./maps { Town, diamond, double_chain, network_of }
import ./model

test "a link's chance is the total probability of the routes that use it" (town: Town) {
  for trip in town.trips() {
    chances = trip.plan.link_chances()
    expect chances.size == town.links().size
    for link, chance in chances {
      expected = model.chance_of(link, trip.ways)
      expect 0.0 <= chance <= 1.0 and chance.is_near(expected, 1e-12)
      expect has_same_digits(chance, expected)
    }
  }
}

test "expected traffic is the model's, for any crowd" (town: Town, travelers: Travelers) {
  crowd = F64(travelers)
  for trip in town.trips() {
    traffic = trip.plan.expected_traffic(travelers)
    expect traffic.size == town.links().size
    for link, expected in traffic {
      expect expected.is_near(crowd * model.chance_of(link, trip.ways), crowd * 1e-12)
    }
  }
}

test "expected traffic is each link's share of the crowd" {
  plan = Plan.new(diamond(), 0, 3, 0.0)
  expect plan.expected_traffic(7) == [3.5, 3.5, 3.5, 3.5, 0.0, 0.0]
  expect plan.expected_traffic(0) == List.filled(6, 0.0)
}

test "chances don't need the routes to be listed" {
  chances = Plan.new(double_chain(2000), 0, 2000, 1.0).link_chances()
  expect chances == List.filled(4000, 0.5)
}

test "rounding never takes the chance of the only bridge past 1" {
  lanes = each(1..40)
  approach = List.filled(lanes, Link { from: 0, to: 1, cost: 1 })
  town = Network.new(3, approach + [Link { from: 1, to: 2, cost: 1 }])
  expect 1.0 - 1e-14 <= Plan.new(town, 0, 2, 1.0).link_chances()[lanes] <= 1.0
}

test "a trip from the goal uses no link" {
  expect Plan.new(network_of(2, [(0, 1, 1), (1, 0, 1)]), 0, 0, 1.0).link_chances() == [0.0, 0.0]
}
