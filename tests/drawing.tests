import detours { Plan }
import random
import ./compare { is_plausible }
import ./maps { Town, diamond, double_chain, grid, network_of }

// How many times each path came up.
fn tally(plan: Plan, draws: Int, seed: Int) -> Map<List<Int>, Int> {
  var rng = random.new(seed), counts = Map<List<Int>, Int>()
  for _ in 0..draws { counts.increment(plan.draw(edit rng).links) }

  counts
}

test "a drawn route is one of the model's, and visits no node twice" (town: Town, seed: Int) {
  var rng = random.new(seed)
  links = town.links()
  for trip in town.trips() {
    route = trip.plan.draw(edit rng)
    way = trip.ways.first_where(way => way.links == route.links) else panic("it isn't eligible")
    expect route.nodes == [trip.start] + way.links.map(number => links[number].to)
    expect Set.of(route.nodes).size == route.nodes.size
    expect route.cost == way.cost and route.probability.is_near(way.probability, 1e-12)
    expect way.probability > 0.0
  }
}

test "routes come up as often as the model says" (town: Town, seed: Int) {
  set_time_limit(120s)
  for trip in town.trips() {
    counts = tally(trip.plan, 2000, seed)
    for way in trip.ways {
      expect is_plausible(counts.get(way.links) else 0, 2000, way.probability)
    }
  }
}

// A fair coin at each corner would send an eighth of the draws along each of two edges.
test "the 20 shortest ways across a grid come up equally often" {
  counts = tally(Plan.new(grid(4, 1), 0, 15, each(0.0, 1.0)), 40_000, 1)
  expect counts.size == 20 and counts.all((_, count) => is_plausible(count, 40_000, 0.05))
}

test "a rare route comes up as often as it should, wherever its link is in the list" {
  rare = each(0..3)
  lanes = List.filled_by(3, link => (1, 0, if link == rare { 8 } else { 1 }))
  counts = tally(Plan.new(network_of(2, lanes), 1, 0, 1.0), 400_000, 1)
  expect is_plausible(counts.get([rare]) else 0, 400_000, 1.0 / (1.0 + 2.0 * 7.0.exp()))
}

test "with no tolerance, a detour is never drawn" {
  counts = tally(Plan.new(diamond(), 0, 3, 0.0), 1000, 1)
  expect counts.keys().sorted() == [[0, 1], [2, 3]]
}

test "a seed repeats its routes" {
  plan = Plan.new(double_chain(2000), 0, 2000, 1.0)
  var one = random.new(7), other = random.new(7)
  first = plan.draw(edit one)
  expect first == plan.draw(edit other) and first != plan.draw(edit one)
}

test "a trip from the goal draws the empty route" {
  var rng = random.new(1)
  route = Plan.new(network_of(1, [(0, 0, 1)]), 0, 0, 1.0).draw(edit rng)
  expect route.nodes == [0] and route.links.is_empty() and route.probability == 1.0
}
