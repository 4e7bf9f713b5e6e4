// Networks for the tests to plan on.

import detours { Link, Network, Plan, TripRow }
import random
import ../test/streets { square_of_streets }
import ./model

// With so few nodes and costs, generated links often meet and their routes often tie.
pub const town_size = 6

pub type Node = Int where 0 <= it < town_size
pub type Blocks = Int where 1 <= it <= 4
pub type Extra = Int where 0 <= it <= 3

// The extra isn't scaled, so two dear routes may differ by very little.
pub data Cost { blocks: Blocks, extra: Extra }
pub data Road { from: Node, to: Node, cost: Cost, is_two_way: Bool }

fn Cost.at(self, scale: Scale) -> Int { @blocks * scale.block + @extra }

pub fn links_of(roads: [Road], scale: Scale) -> List<Link> {
  var links = List<Link>()
  for road in roads {
    cost = road.cost.at(scale)
    links.push(Link { from: road.from, to: road.to, cost })
    if road.is_two_way { links.push(Link { from: road.to, to: road.from, cost }) }
  }

  links
}

// Each link is written as (from, to, cost).
pub fn network_of(node_count: Int, links: [(Int, Int, Int)]) -> Network {
  Network.new(node_count, links.map(((from, to, cost)) => Link { from, to, cost }))
}

// Links 0 and 1 go by node 1 and cost 4, as do links 2 and 3 by node 2. Link 4 goes straight to
// node 3 and costs 6. Link 5 crosses from node 1 to node 2, which is no closer.
pub fn diamond() -> Network {
  network_of(4, [(0, 1, 2), (1, 3, 2), (0, 2, 2), (2, 3, 2), (0, 3, 6), (1, 2, 1)])
}

// Each row is written as (start, goal, travelers).
pub fn rows_of(rows: [(Int, Int, Int)]) -> List<TripRow> {
  rows.map(((start, goal, travelers)) => TripRow { start, goal, travelers })
}

// From node 0 to node 3, links 0 and 1 cost 40, and links 2 and 3 cost 50. Link 4 is the one given.
// Link 5 comes in from node 4, which nothing leads to. Node 5 has no links.
fn village_with(link: (Int, Int, Int)) -> Network {
  network_of(6, [(0, 1, 20), (1, 3, 20), (0, 2, 25), (2, 3, 25), link, (4, 0, 10)])
}

// Link 4 goes back from node 3 to node 0.
pub fn village() -> Network { village_with((3, 0, 30)) }

// Link 4 is a third way from node 0 to node 3, which costs 60.
pub fn three_ways() -> Network { village_with((0, 3, 60)) }

// Links from node 0 to node 1, with these costs.
pub fn lanes_costing(costs: [Int]) -> List<(Int, Int, Int)> { costs.map(cost => (0, 1, cost)) }

// A row of nodes, each joined to the next by one link that costs 1.
pub fn chain(length: Size) -> Network {
  Network.new(length + 1, List.filled_by(length, i => Link { from: i, to: i + 1, cost: 1 }))
}

// A row of nodes, each joined to the next by two links that cost 1. It has 2^length routes.
pub fn double_chain(length: Size) -> Network {
  Network.new(length + 1, List.filled_by(2 * length, i => Link {
    from: i / 2,
    to: i / 2 + 1,
    cost: 1,
  }))
}

// What a block costs. At the largest, a road of 4 blocks and 3 more is the dearest link allowed.
pub table Scale | block: Int {
  blocks        | 1
  meters        | 100
  centimeters   | 10_000
  largest       | 0x3fff_ffff
}

pub type Percent = Int where 1 <= it <= 400
pub type Tolerance = F64 where it >= 0.0

// Only a tolerance that's near the size of the detours spreads the chances out.
pub type Mood = strict | of_a_block(Percent) | of_one(Percent) | exactly(Tolerance) | aimless

// A one-way main road goes through every node in turn, so that there's always a long trip to make.
pub data Town { main_road: [Cost; 5], roads: List<Road>, scale: Scale, mood: Mood }
  where roads.size <= 16

pub fn Town.tolerance(self) -> F64 {
  match @mood {
    :strict => 0.0
    :of_a_block(percent) => F64(percent * @scale.block) / 100.0
    :of_one(percent) => F64(percent) / 100.0
    :exactly(tolerance) => tolerance
    :aimless => F64.infinity()
  }
}

pub fn Town.network(self) -> Network { Network.new(town_size, @links()) }

pub fn Town.links(self) -> List<Link> {
  main_road = List.filled_by(town_size - 1, i => {
    Link { from: i, to: i + 1, cost: @main_road[i].at(@scale) }
  })

  links_of(@roads, @scale) + main_road
}

// Small counts show the rounding, and 8 of the largest still fit in one table.
pub type Few = Int where 0 <= it <= 9
pub type Many = Int where 0 <= it < 1 << 60
pub type Count = few(Few) | many(Many)

pub fn Count.travelers(self) -> Int {
  match self {
    :few(count) => count
    :many(count) => count
  }
}

pub type Demand = List<(Node, Node, Count)> where it.size <= 8

// The demand as rows that the town can serve: one that can't reach its goal has no travelers.
pub fn Town.rows(self, demand: [(Node, Node, Count)]) -> List<TripRow> {
  demand.map(((start, goal, count)) => {
    can_reach = model.distances(@links(), goal).has(start)
    TripRow { start, goal, travelers: if can_reach { count.travelers() } else { 0 } }
  })
}

// A plan, beside the routes that the model lists for it.
pub data Trip { start: Int, goal: Int, plan: Plan, ways: List<model.Way> }

// The trips from every node to every node that the model can reach from it.
pub fn Town.trips(self) -> List<Trip> {
  links = @links()
  network = @network()
  var trips = List<Trip>()
  for start in 0..town_size {
    for goal in 0..town_size {
      ways = model.ways(links, start, goal, @tolerance())
      if ways.is_empty() { continue }
      trips.push(Trip { start, goal, plan: Plan.new(network, start, goal, @tolerance()), ways })
    }
  }

  trips
}

// A square of streets that all cost the same.
pub fn grid(side: Size, cost: Int) -> Network {
  Network.new(side * side, square_of_streets(side, () => cost))
}

// A city of 15 by 15 corners. With so few costs, many corners are equally far from any goal.
pub fn city_of_ties() -> Network {
  var rng = random.new(1)
  streets = grid(15, 1)
  Network.new(streets.node_count, streets.links.map(link => Link {
    ..link,
    cost: rng.between(1, 3),
  }))
}
