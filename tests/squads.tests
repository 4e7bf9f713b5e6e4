import detours { CountError, Link, Network, Plan, Route }
import random
import ./compare { is_plausible }
import ./maps { Town, diamond, double_chain, grid, lanes_costing, network_of, three_ways }
import ./model

const seeds = 20_000

fn squad(plan: Plan, count: Int, seed: Int) -> List<Route> {
  var rng = random.new(seed)
  plan.draw_distinct(count, edit rng)
}

// How many seeds gave each list, going by the first link of each route.
fn tally(plan: Plan, count: Int) -> Map<List<Int>, Int> {
  var counts = Map<List<Int>, Int>()
  for seed in 0..seeds {
    counts.increment(squad(plan, count, seed).map(route => route.links[0]))
  }

  counts
}

test "a squad begins with a single draw, and a higher count only adds to it" (seed: Int) {
  plan = Plan.new(three_ways(), 0, 3, 10.0)
  var one = random.new(seed), other = random.new(seed)
  expect plan.draw_distinct(1, edit one) == [plan.draw(edit other)]
  expect one.next() == other.next()

  routes = squad(plan, 3, seed)
  expect routes[..2] == squad(plan, 2, seed) and routes[..1] == squad(plan, 1, seed)
  by_cost = routes.sorted_by(route => route.cost)
  expect by_cost.map(route => route.links) == [[0, 1], [2, 3], [4]]
  expect by_cost.map(route => route.cost) == [40, 50, 60]
  expect by_cost.map(route => route.probability.to_fixed(3)) == ["0.665", "0.245", "0.090"]
}

test "the second route is drawn from those that are left" {
  counts = tally(Plan.new(three_ways(), 0, 3, 10.0), 2)
  (a, b, c) = (0, 2, 4)
  shares = [
    (a, b, 0.486),
    (a, c, 0.179),
    (b, a, 0.216),
    (b, c, 0.029),
    (c, a, 0.066),
    (c, b, 0.024),
  ]
  expect counts.size == 6
  for (first, second, share) in shares {
    expect is_plausible(counts[[first, second]], seeds, share)
  }
}

test "with endless tolerance, every order is equally likely" {
  counts = tally(Plan.new(three_ways(), 0, 3, F64.infinity()), 2)
  expect counts.size == 6 and counts.all((_, count) => is_plausible(count, seeds, 1.0 / 6.0))
}

test "parallel links make different routes" {
  plan = Plan.new(network_of(2, [(0, 1, 5), (0, 1, 5)]), 0, 1, 0.0)
  expect squad(plan, 2, 1).map(route => route.probability) == [0.5, 0.5]
  counts = tally(plan, 2)
  expect counts.keys().sorted() == [[0, 1], [1, 0]] and is_plausible(counts[[0, 1]], seeds, 0.5)
}

test "a count of 0 gives no routes, a negative one is refused, and neither draws a number" {
  plan = Plan.new(three_ways(), 0, 3, 10.0)
  var rng = random.new(1), untouched = random.new(1)
  expect plan.draw_distinct(0, edit rng).is_empty()
  expect plan.draw_distinct(each(-1, Int.min_value()), edit rng) fails :negative_count
  expect rng.next() == untouched.next()
  expect "{CountError.negative_count}" == "the count of routes has to be 0 or more"
}

test "if the count is more than there are routes, each is given once" (seed: Int) {
  count = each(33, Int.max_value())
  routes = squad(Plan.new(double_chain(5), 0, 5, 1.0), count, seed)
  expect routes.size == 32 and Set.of(routes.map(route => route.links)).size == 32
  expect squad(Plan.new(three_ways(), 3, 3, 10.0), count, seed).map(route => route.nodes) == [[3]]
}

test "with no tolerance, a squad only gets the cheapest routes" (seed: Int) {
  routes = squad(Plan.new(diamond(), 0, 3, each(0.0, -0.0)), 3, seed)
  expect routes.map(route => route.links).sorted() == [[0, 1], [2, 3]]
}

// The chances of the dearer lanes are e^-42 and e^-44, and 2^-62 is about e^-43.
test "a squad goes on to a link that's too rare for a single draw" {
  counts = tally(Plan.new(network_of(2, [(0, 1, 45), (0, 1, 1), (0, 1, 43)]), 0, 1, 1.0), 3)
  expect counts.keys().sorted() == [[1, 0, 2], [1, 2, 0]]
  expect is_plausible(counts[[1, 0, 2]], seeds, 1.0 / (1.0 + 2.0.exp()))
}

test "one long detour has its due chance against two short ones" {
  (cost, share) = each((245, 0.9933), (250, 0.5))
  map = network_of(3, [(0, 1, 100), (1, 2, 100), (0, 1, 125), (1, 2, 125), (0, 2, cost)])
  plan = Plan.new(map, 0, 2, 1.0)
  var early_detour_first = 0, long_detour_first = 0
  for seed in 0..seeds {
    paths = squad(plan, 6, seed).map(route => route.links)
    expect paths.size == 5 and paths[0] == [0, 1]
    expect paths[1..3].sorted() == [[0, 3], [2, 1]] and paths[3..].sorted() == [[2, 3], [4]]
    if paths[1] == [2, 1] { early_detour_first += 1 }
    if paths[3] == [4] { long_detour_first += 1 }
  }

  expect is_plausible(early_detour_first, seeds, 0.5)
  expect is_plausible(long_detour_first, seeds, share)
}

test "a far dearer bridge is the second route, unless there's no tolerance" (seed: Int) {
  bridges = network_of(2, [(0, 1, 1000), (0, 1, 2100)])
  count = each(2, 3)
  routes = squad(Plan.new(bridges, 0, 1, 25.0), count, seed)
  expect routes.map(route => route.links) == [[0], [1]]
  expect routes[1].probability.is_near(7.78e-20, 1e-22) and routes[1].log_probability == -44.0
  expect squad(Plan.new(bridges, 0, 1, 0.0), count, seed).map(route => route.links) == [[0]]
}

test "routes whose probability is too small for a float come cheapest first" (seed: Int) {
  routes = squad(Plan.new(three_ways(), 0, 3, each(0.1, 0.001, 5e-324)), 4, seed)
  expect routes.map(route => route.cost) == [40, 50, 60]
  expect squad(Plan.new(three_ways(), 0, 3, 0.001), 4, seed)
      .map(route => (route.probability, route.log_probability))
    == [(1.0, 0.0), (0.0, -10_000.0), (0.0, -20_000.0)]
}

test "links that lead no closer get no route and no chance, at either end of the tolerances" (
  seed: Int,
) {
  map = Network.new(
    4,
    diamond().links.value + [Link { from: 1, to: 1, cost: 1 }, Link { from: 3, to: 0, cost: 1 }],
  )

  aimless = Plan.new(map, 0, 3, F64.infinity())
  expect squad(aimless, 10, seed).map(route => route.links).sorted() == [[0, 1], [2, 3], [4]]
  expect aimless.link_chances()[..5].all(chance => chance.to_fixed(3) == "0.333")
  expect aimless.link_chances()[5..] == [0.0, 0.0, 0.0]

  strict = Plan.new(map, 0, 3, 0.0)
  expect squad(strict, 10, seed).map(route => route.links).sorted() == [[0, 1], [2, 3]]
  dear = strict.route_along([4]) else panic("it's eligible")
  expect dear.cost == 6 and dear.probability == 0.0 and dear.log_probability == -F64.infinity()
}

test "a squad gets a route whose log probability is minus infinity" (seed: Int) {
  routes = squad(Plan.new(network_of(2, lanes_costing([1000, 2100])), 0, 1, 5e-324), 2, seed)
  expect routes.map(route => route.links) == [[0], [1]]
  expect routes[1].probability == 0.0 and routes[1].log_probability == -F64.infinity()
}

// The links that a squad of 20 takes, from among lanes with these costs.
fn lanes_taken(costs: [Int], tolerance: F64, seed: Int) -> List<Int> {
  plan = Plan.new(network_of(2, lanes_costing(costs)), 0, 1, tolerance)
  squad(plan, 20, seed).map(route => route.links[0])
}

// A node with more than eight ways on is a hub.
test "lanes come cheapest first at a tiny tolerance, whether or not they make a hub" (seed: Int) {
  eight: List<Int> = [14, 11, 17, 10, 16, 12, 15, 13]
  expect lanes_taken(eight, 0.001, seed) == [3, 1, 5, 7, 0, 6, 4, 2]
  expect lanes_taken(eight, 0.0, seed) == [3]

  taken = lanes_taken(eight + [10], 0.001, seed)
  expect taken[..2].sorted() == [3, 8] and taken[2..] == [1, 5, 7, 0, 6, 4, 2]
  expect lanes_taken(eight + [10], 0.0, seed).sorted() == [3, 8]
}

// Links 1 and 2 hold just 2 tickets and 1 in a single draw's lottery, but their odds are e to 1.
test "rare routes keep their odds once the likely one is listed" {
  counts = tally(Plan.new(network_of(2, [(0, 1, 1), (0, 1, 420), (0, 1, 430)]), 0, 1, 10.0), 2)
  expect counts.keys().sorted() == [[0, 1], [0, 2]]
  expect is_plausible(counts[[0, 2]], seeds, 1.0 / (1.0 + 1.0.exp()))
}

test "a full list has each of the model's routes once, as a single draw gives it" (
  town: Town,
  seed: Int,
) {
  for trip in town.trips() {
    routes = squad(trip.plan, Int.max_value(), seed)
    expect routes.map(route => route.links).sorted()
      == model.for_a_squad(trip.ways, town.tolerance()).map(way => way.links).sorted()
    for route in routes { expect route == trip.plan.route_along(route.links) }
  }
}

test "every count gives the beginning of one list" (town: Town, seed: Int) {
  for trip in town.trips() {
    routes = squad(trip.plan, Int.max_value(), seed)
    var rng = random.new(seed)
    expect routes[0] == trip.plan.draw(edit rng)
    for count in 0..=routes.size + 1 {
      expect squad(trip.plan, count, seed) == routes.first_items(count)
    }
  }
}

// Groups the lists by their first few routes, and holds what comes next in each against the model.
fn expect_fair_lists(plan: Plan, ways: [model.Way], count: Int, lists: Int, seed: Int) {
  var rng = random.new(seed), next_after = Map<List<List<Int>>, Map<List<Int>, Int>>()
  for _ in 0..lists {
    paths = plan.draw_distinct(count, edit rng).map(route => route.links)
    expect paths.size == min(count, ways.size)
    for at, path in paths { next_after.get_or_insert(paths[..at], Map()).increment(path) }
  }

  for listed, counts in next_after {
    left = ways.filter(way => not listed.has(way.links))
    draws = counts.values().sum()
    for way in left {
      chance = model.chance_among(way, left, plan.tolerance)
      expect is_plausible(counts.get(way.links) else 0, draws, chance)
    }
  }
}

test "a squad's routes have the model's odds" (town: Town, seed: Int) {
  set_time_limit(120s)
  for trip in town.trips() {
    if trip.ways.size > 1 {
      expect_fair_lists(trip.plan, model.for_a_squad(trip.ways, town.tolerance()), 4, 1000, seed)
    }
  }
}

// Routes across a grid part and meet again, and may share a detour before they part.
test "a squad's routes have the model's odds across a grid, down to the last route" {
  set_time_limit(120s)
  var rng = random.new(1)
  streets = grid(3, 1).links.map(link => Link { ..link, cost: rng.between(10, 19) })
  tolerance = each(0.01, 1.0, 5.0, F64.infinity())
  ways = model.ways(streets, 0, 8, tolerance)
  expect ways.size == 6
  expect_fair_lists(Plan.new(Network.new(9, streets), 0, 8, tolerance), ways, 6, 100_000, 1)
}

// After the direct link come six routes that share a vast detour. Added to that in a float, their
// small differences would be lost, and so would whatever breaks their ties.
test "a squad's routes have the model's odds behind the longest detour, at tiny tolerances" {
  set_time_limit(120s)
  lanes = [(0, 1, 0xffff_ffff), (0, 1, 0xffff_ffff), (1, 2, 1), (1, 2, 1), (1, 2, 2)]
  map = network_of(3, [(0, 2, 2)] + lanes)
  tolerance = each(1.0, 1e-3, 1e-7, 1e-20, 1e-300, 5e-324)
  ways = model.ways(map.links, 0, 2, tolerance)
  expect ways.size == 7
  expect_fair_lists(Plan.new(map, 0, 2, tolerance), ways, 7, 20_000, 1)
}

// Node 1 has 14 ways on, which are listed among the other nodes' links.
test "a squad's routes have the model's odds through a hub" {
  set_time_limit(120s)
  var rng = random.new(each(1..4))
  var links: List<(Int, Int, Int)> = [(0, 1, 9), (0, 1, 9), (0, 1, 11)]
  for _ in 0..7 {
    links.push((1, 2, rng.between(5, 7)))
    links.push((1, 3, rng.between(10, 12)))
  }

  links.extend([(2, 3, 5), (2, 3, 6)])
  rng.shuffle(edit links)
  map = network_of(4, links)
  tolerance = each(0.0, 1e-20, 0.7, F64.infinity())
  ways = model.ways(map.links, 0, 3, tolerance)
  expect ways.size == 63
  plan = Plan.new(map, 0, 3, tolerance)
  expect_fair_lists(plan, model.for_a_squad(ways, tolerance), 3, 30_000, 1)
  expect_fair_places(plan, model.for_a_squad(ways, tolerance))
}

// Deep in a list, no two beginnings are alike. So for each route, this adds up the chances that the
// model gave it at every place, until it was drawn. On average, that comes to 1.
fn expect_fair_places(plan: Plan, ways: [model.Way]) {
  lists = 400
  var rng = random.new(1), chances = Map<List<Int>, F64>()
  for _ in 0..lists {
    var left = copy ways
    for route in plan.draw_distinct(Int.max_value(), edit rng) {
      for way in left {
        chances.get_or_insert(way.links, 0.0) += model.chance_among(way, left, plan.tolerance)
      }

      left.retain(way => way.links != route.links)
    }

    expect left.is_empty()
  }

  // Each list's sum has a variance of at most 1.
  for _, chance in chances { expect chance.is_near(F64(lists), 6.0 * F64(lists).sqrt()) }
}
