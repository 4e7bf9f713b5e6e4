import detours { Plan, Travelers }
import random
import sim
import tasks
import ./compare { is_plausible }
import ./maps { Town, diamond, grid, lanes_costing, network_of, town_size }
import ./model { surpluses }

test "everyone leaves the start and reaches the goal" (
  town: Town,
  travelers: Travelers,
  seed: Int,
) {
  var rng = random.new(seed)
  for trip in town.trips() {
    var expected = List.filled(town_size, 0)
    expected[trip.start] -= travelers
    expected[trip.goal] += travelers
    expect surpluses(town_size, town.links(), trip.plan.loads(travelers, edit rng)) == expected
  }
}

test "each load is near the model's expected traffic" (town: Town, travelers: u32, seed: Int) {
  var rng = random.new(seed)
  for trip in town.trips() {
    // Rounding misplaces less than one traveler on each link of any route.
    rounded_links = Set.of(trip.ways.flat_map(way => way.links)).size
    for link, load in trip.plan.loads(travelers, edit rng) {
      chance = model.chance_of(link, trip.ways)
      if chance == 0.0 { expect load == 0 }
      expect F64(load).is_near(chance * F64(travelers), F64(rounded_links))
    }
  }
}

test "even a small crowd's loads average to the expected traffic" {
  travelers = each(1, 3)
  plan = Plan.new(grid(3, 1), 0, 8, 1.0)
  var rng = random.new(1), totals = List.filled(plan.links.size, 0)
  for _ in 0..10_000 {
    for link, load in plan.loads(travelers, edit rng) { totals[link] += load }
  }

  for link, expected in plan.expected_traffic(travelers) {
    expect (F64(totals[link]) / 10_000.0).is_near(expected, 0.03)
  }
}

test "a share of far less than one traveler is rounded up as often as it should be" {
  rare = each(0..3)
  travelers = each(1, 10)
  lanes = List.filled_by(3, link => (1, 0, if link == rare { 6 } else { 1 }))
  plan = Plan.new(network_of(2, lanes), 1, 0, 1.0)
  var rng = random.new(1), total = 0
  for _ in 0..100_000 { total += plan.loads(travelers, edit rng)[rare] }

  expect is_plausible(total, 100_000, F64(travelers) / (1.0 + 2.0 * 5.0.exp()))
}

// The chances go from 2e-9 to below the smallest that can be drawn.
test "a very rare link gets its share of a crowd that's large enough" {
  detour = each(20..=45)
  plan = Plan.new(network_of(2, [(1, 0, 1), (1, 0, 1 + detour)]), 1, 0, 1.0)
  var rng = random.new(1)
  crowd = 1 << 60
  expected = F64(crowd) / (1.0 + F64(detour).exp())

  // Rounding the load accounts for one traveler, and rounding the chance to 2^-62 for a quarter.
  expect F64(plan.loads(crowd, edit rng)[1]).is_near(expected, 1.25)
}

test "a link that's too rare to be drawn has expected traffic, but never a load" (seed: Int) {
  plan = Plan.new(network_of(2, lanes_costing([1000, 2100])), 0, 1, 25.0)
  var rng = random.new(seed)
  everyone = Int.max_value()
  expect plan.expected_traffic(everyone)[1].to_fixed(3) == "0.718"
  expect plan.loads(everyone, edit rng) == [everyone, 0]
}

test "a crowd that divides evenly is divided exactly" (seed: Int) {
  var rng = random.new(seed)
  expect Plan.new(diamond(), 0, 3, 0.0).loads(100, edit rng) == [50, 50, 50, 50, 0, 0]
}

test "nobody is lost from the largest crowd" {
  var rng = random.new(1)
  everyone = Int.max_value()
  plan = Plan.new(grid(10, 1), 0, 99, 1.0)
  surplus = surpluses(100, plan.links, plan.loads(everyone, edit rng))
  expect surplus == [-everyone] + List.filled(98, 0) + [everyone]
}

test "no link is loaded by an empty crowd, or by one that starts at the goal" {
  var rng = random.new(1)
  street = network_of(2, [(0, 1, 1), (1, 0, 1)])
  expect Plan.new(street, 0, 1, 1.0).loads(0, edit rng) == [0, 0]
  expect Plan.new(street, 0, 0, 1.0).loads(9, edit rng) == [0, 0]
}

test "a negative number of travelers panics, and gets no answer" {
  plan = Plan.new(diamond(), 0, 3, 1.0)
  travelers = each(-1, Int.min_value())
  sim.allow_panics(2)
  expect tasks.isolated(() => plan.expected_traffic(travelers)) fails tasks.StopReport { .. }
  expect tasks.isolated(() => {
    var rng = random.new(1)
    plan.loads(travelers, edit rng)
  }) fails tasks.StopReport { .. }
}
