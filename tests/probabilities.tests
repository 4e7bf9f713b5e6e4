import detours { Plan, Route }
import ./compare { has_same_digits, is_same_logarithm }
import ./maps { Town, diamond, double_chain, network_of }

fn route(plan: Plan, path: [Int]) -> Route { plan.route_along(path) else panic("it's eligible") }

// The probabilities of the diamond's two cheap routes and its dear one.
fn diamond_odds(tolerance: F64) -> List<F64> {
  plan = Plan.new(diamond(), 0, 3, tolerance)
  [route(plan, [0, 1]).probability, route(plan, [2, 3]).probability, route(plan, [4]).probability]
}

test "each route has the model's cost and probability" (town: Town) {
  for trip in town.trips() {
    for way in trip.ways {
      found = route(trip.plan, way.links)
      expect found.cost == way.cost and found.probability.is_near(way.probability, 1e-12)
      expect has_same_digits(found.probability, way.probability)
      expect is_same_logarithm(found.log_probability, way.log_probability)
    }
  }
}

test "routes of equal cost are equally likely, and a cheaper one is never less so" (town: Town) {
  for trip in town.trips() {
    routes = trip.ways.map(way => route(trip.plan, way.links))
    for a in routes {
      for b in routes {
        if a.cost <= b.cost {
          expect a.probability >= b.probability and a.log_probability >= b.log_probability
        }
      }
    }
  }
}

test "a detour of one tolerance makes a route e times less likely" {
  odds = diamond_odds(2.0)
  expect odds[0] == odds[1] and (odds[0] / odds[2]).is_near(2.718281828459045, 1e-12)
}

// The two lanes from node 1 to node 0 differ by `detour`, which is `exponent` tolerances.
test "the odds against a detour follow the formula, at any size of detour and tolerance" {
  detour = each(1, 7, 1001, 250_000, (1 << 24) + 1, 0xffff_fffe)
  exponent = each(1e-290, 1e-9, 0.01, 0.5, 1.0, 4.0, 50.0, 600.0, 1e6, 1e15, 1e300)
  plan = Plan.new(network_of(2, [(1, 0, 1), (1, 0, 1 + detour)]), 1, 0, F64(detour) / exponent)
  odds = (-exponent).exp()
  expect is_same_logarithm(route(plan, [1]).log_probability, -exponent - odds.log1p())
  expect has_same_digits(route(plan, [0]).probability, 1.0 / (1.0 + odds))
  expect has_same_digits(plan.link_chances()[1], odds / (1.0 + odds))
}

test "detours add up along a route, past what one link can cost" {
  most = 0xffff_ffff
  town = network_of(3, [(2, 1, 1), (2, 1, most), (1, 0, 1), (1, 0, most)])
  plan = Plan.new(town, 2, 0, F64(most - 1))
  expect (route(plan, [0, 2]).log_probability - route(plan, [1, 3]).log_probability).is_near(
    2.0,
    1e-12,
  )
}

test "with no tolerance, the cheapest routes share all the probability" {
  expect diamond_odds(each(0.0, -0.0, 5e-324)) == [0.5, 0.5, 0.0]
}

test "with endless tolerance, every eligible route is equally likely" {
  for odds in diamond_odds(each(F64.infinity(), F64.max_value())) {
    expect odds.is_near(1.0 / 3.0, 1e-15)
  }
}

test "links that aren't an eligible route have no probability" {
  plan = Plan.new(diamond(), 0, 3, 2.0)
  expect route(plan, [2, 3]).nodes == [0, 2, 3]
  paths: List<List<Int>> = [[], [0], [1], [0, 3], [0, 5, 3], [4, 4], [6], [-1]]
  for path in paths { expect plan.route_along(path) is none }
}

test "from the goal itself, the only route is the empty one" {
  plan = Plan.new(network_of(2, [(0, 1, 1), (1, 0, 1), (0, 0, 1)]), 0, 0, 1.0)
  expect route(plan, [])
    == Route { nodes: [0], links: [], cost: 0, probability: 1.0, log_probability: 0.0 }
  expect plan.route_along([0, 1]) is none and plan.route_along([2]) is none
}

test "there may be more routes than a float can count" {
  plan = Plan.new(double_chain(2000), 0, 2000, 1.0)
  found = route(plan, List.filled_by(2000, i => 2 * i))
  expect found.probability == 0.0 and found.log_probability.is_near(-2000.0 * 2.0.ln(), 1e-9)
}
