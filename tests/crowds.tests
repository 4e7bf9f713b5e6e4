import detours { Link, Plan, Travelers }
import random
import ./maps { Town, diamond, grid, network_of, town_size }
import ./model

// Arrivals less departures, at each node.
fn surpluses(node_count: Size, links: [Link], loads: [Int]) -> List<Int> {
  var surplus = List.filled(node_count, 0)
  for number, link in links {
    surplus[link.from] -= loads[number]
    surplus[link.to] += loads[number]
  }

  surplus
}

test "everyone leaves the start and reaches the goal" (
  town: Town,
  travelers: Travelers,
  seed: Int,
) {
  var rng = random.new(seed)
  for trip in town.trips() {
    var expected = List.filled(town_size, 0)
    expected[trip.start] -= travelers
    expected[trip.goal] += travelers
    expect surpluses(town_size, town.links(), trip.plan.loads(travelers, edit rng)) == expected
  }
}

test "each load is near the model's expected traffic" (town: Town, travelers: u32, seed: Int) {
  var rng = random.new(seed)
  for trip in town.trips() {
    // Rounding misplaces less than one traveler on each link of any route.
    rounded_links = Set.of(trip.ways.flat_map(way => way.links)).size
    for link, load in trip.plan.loads(travelers, edit rng) {
      chance = model.chance_of(link, trip.ways)
      if chance == 0.0 { expect load == 0 }
      expect F64(load).is_near(chance * F64(travelers), F64(rounded_links))
    }
  }
}

test "even a small crowd's loads average to the expected traffic" {
  travelers = each(1, 3)
  plan = Plan.new(grid(3, 1), 0, 8, 1.0)
  var rng = random.new(1), totals = List.filled(plan.links.size, 0)
  for _ in 0..10_000 {
    for link, load in plan.loads(travelers, edit rng) { totals[link] += load }
  }

  for link, expected in plan.expected_traffic(travelers) {
    expect (F64(totals[link]) / 10_000.0).is_near(expected, 0.03)
  }
}

test "a crowd that divides evenly is divided exactly" (seed: Int) {
  var rng = random.new(seed)
  expect Plan.new(diamond(), 0, 3, 0.0).loads(100, edit rng) == [50, 50, 50, 50, 0, 0]
}

test "nobody is lost from the largest crowd" {
  var rng = random.new(1)
  everyone = Int.max_value()
  plan = Plan.new(grid(10, 1), 0, 99, 1.0)
  surplus = surpluses(100, plan.links, plan.loads(everyone, edit rng))
  expect surplus == [-everyone] + List.filled(98, 0) + [everyone]
}

test "no link is loaded by an empty crowd, or by one that starts at the goal" {
  var rng = random.new(1)
  street = network_of(2, [(0, 1, 1), (1, 0, 1)])
  expect Plan.new(street, 0, 1, 1.0).loads(0, edit rng) == [0, 0]
  expect Plan.new(street, 0, 0, 1.0).loads(9, edit rng) == [0, 0]
}
