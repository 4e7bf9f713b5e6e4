// The backward pass, which sums the routes' weights from the goal out to the start.
//
// A route's weight is e^(-detour / tolerance), where its detour is what it costs above the least.
// That's the product of its links' weights, since a route's detour is the sum of theirs.

import ./fork { Exit, Fork }
import ./network { Distance, Link }

// This is the rule for which links a route may use.
pub fn leads_closer(link: Link, distances: [Distance?]) -> Bool {
  distances[link.from] is some(here) and distances[link.to] is some(there) and there < here
}

pub fn log_weight_of(detour: Int, tolerance: F64) -> F64 {
  // The quotient would be NaN at 0 / 0, and have the wrong sign for a tolerance of -0.
  if detour == 0 {
    0.0
  } else if tolerance == 0.0 {
    -F64.infinity()
  } else {
    -F64(detour) / tolerance
  }
}

// The nodes that a route from the start might leave, nearest to the goal first. The start is last.
pub fn nodes_on_the_way(distances: [Distance?], start: Size) -> List<Size> {
  limit = distance_of(distances, start)
  var nodes = List<Size>()
  for node, distance in distances {
    if distance is some(rest) and 0 < rest and (rest < limit or node == start) { nodes.push(node) }
  }

  nodes.sort_by_int(node => distance_of(distances, node))
  nodes
}

// Returns a fork for each node. One that isn't in `order` has no branches.
pub fn weigh(links: [Link], distances: [Distance?], order: [Size], tolerance: F64) -> List<Fork> {
  var closer = List.filled(distances.size, List<Size>())
  for number, link in links {
    if leads_closer(link, distances) { closer[link.from].push(number) }
  }

  var forks = List.filled(distances.size, Fork.end())
  for node in order {
    exits = closer[node].map(number => {
      link = links[number]
      detour = link.cost + distance_of(distances, link.to) - distance_of(distances, node)
      Exit {
        link: number,
        log_weight: log_weight_of(detour, tolerance) + forks[link.to].log_weight,
      }
    })

    forks[node] = Fork.new(exits)
  }

  forks
}

fn distance_of(distances: [Distance?], node: Int) -> Distance {
  distances[node] else panic("only nodes that can reach the goal are weighed")
}
