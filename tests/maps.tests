// Networks for the tests to plan on.

import detours { Link, Network }

// With so few nodes and costs, generated links often meet and their routes often tie.
pub const town_size = 6

pub type Node = Int where 0 <= it < town_size
pub type Cost = Int where 1 <= it <= 4
pub data Road { from: Node, to: Node, cost: Cost, is_two_way: Bool }

pub fn links_of(roads: [Road]) -> List<Link> {
  var links = List<Link>()
  for road in roads {
    links.push(Link { from: road.from, to: road.to, cost: road.cost })
    if road.is_two_way {
      links.push(Link { from: road.to, to: road.from, cost: road.cost })
    }
  }

  links
}

// Each link is written as (from, to, cost).
pub fn network_of(node_count: Int, links: [(Int, Int, Int)]) -> Network {
  Network.new(node_count, links.map(((from, to, cost)) => Link { from, to, cost }))
}
