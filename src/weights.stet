// The backward pass, which sums the routes' weights from the goal out to the start.
//
// A route's weight is e^(-detour / tolerance), where its detour is what it costs above the least.
// That's the product of its links' weights, since a route's detour is the sum of theirs.

import ./fork { Exit, Fork }
import ./network { Distance, Link }

// This is the rule for which links a route may use.
pub fn leads_closer(link: Link, distances: [Distance?]) -> Bool {
  claim result
    == (reaches_goal(distances, link.from)
      and reaches_goal(distances, link.to)
      and rank(distances, link.to) < rank(distances, link.from))

  distances.get(link.from) is some(some(here))
    and distances.get(link.to) is some(some(there))
    and there < here
}

pub fn log_weight_of(detour: Int, tolerance: F64) -> F64 {
  // The quotient would be NaN at 0 / 0, and have the wrong sign for a tolerance of -0.
  if detour == 0 { return 0.0 }
  if tolerance == 0.0 { -F64.infinity() } else { -F64(detour) / tolerance }
}

// Whether a route from the start might have to choose a link at this node.
pub fn is_on_the_way(distances: [Distance?], start: Size, goal: Size, node: Size) -> Bool {
  require start < distances.size, node < distances.size

  node != goal
    and distances[node] is some(rest)
    and distances[start] is some(whole)
    and (node == start or rest < whole)
}

// Those nodes, nearest to the goal first.
pub fn nodes_on_the_way(distances: [Distance?], start: Size, goal: Size) -> List<Size> {
  require start < distances.size
  claim every node in result {
    node < distances.size and is_on_the_way(distances, start, goal, node)
  }

  claim every node in 0..distances.size {
    if is_on_the_way(distances, start, goal, node) { result.has(node) }
  }

  claim is_nearest_first(distances, result) and result.all_distinct(node => node)

  var nodes = List<Size>()
  for node in 0..distances.size {
    if is_on_the_way(distances, start, goal, node) { nodes.push(node) }
  }

  nodes.sort_by_int(node => distance_of(distances, node))
  nodes
}

pub spec fn is_nearest_first(distances: [Distance?], nodes: [Size]) -> Bool {
  every later in 0..nodes.size {
    every earlier in 0..later {
      rank(distances, nodes[earlier]) <= rank(distances, nodes[later])
    }
  }
}

spec fn reaches_goal(distances: [Distance?], node: Int) -> Bool {
  0 <= node < distances.size and distances[node] is not none
}

// A node's distance from the goal, as a plain number that claims can compare.
pub spec fn rank(distances: [Distance?], node: Int) -> Int {
  if distances.get(node) is some(some(distance)) { distance } else { 0 }
}

// Returns a fork for each node. One that isn't in `order` has no branches.
pub fn weigh(links: [Link], distances: [Distance?], order: [Size], tolerance: F64) -> List<Fork> {
  claim result.size == distances.size
  claim every node, fork in result { fork.is_end() != order.has(node) }
  claim every node, fork in result {
    every branch in fork.branches { is_way_on(links, distances, node, branch.link) }
  }

  claim every node, fork in result {
    fork.is_end() or keeps_every_way_on(links, distances, node, fork)
  }

  ways_on = ways_on_from_each_node(links, distances)
  var forks = List.filled(distances.size, Fork.end())
  for node in order {
    exits = ways_on[node].map(number => {
      link = links[number]
      detour = link.cost + distance_of(distances, link.to) - distance_of(distances, node)
      Exit {
        link: number,
        log_weight: log_weight_of(detour, tolerance) + forks[link.to].log_weight,
      }
    })

    forks[node] = Fork.new(exits)
  }

  forks
}

// The link with this number leaves the node, and leads closer to the goal.
pub spec fn is_way_on(links: [Link], distances: [Distance?], node: Int, number: Int) -> Bool {
  0 <= number < links.size and links[number].from == node and leads_closer(links[number], distances)
}

// The fork has a branch for each way on from the node. Its branches are in the order of their
// links, so none of them is counted twice.
pub spec fn keeps_every_way_on(
  links: [Link],
  distances: [Distance?],
  node: Int,
  fork: Fork,
) -> Bool {
  (every number in 0..links.size {
    if is_way_on(links, distances, node, number) { fork.has_link(number) }
  })
    and every later in 0..fork.branches.size {
      every earlier in 0..later { fork.branches[earlier].link < fork.branches[later].link }
    }
}

fn ways_on_from_each_node(links: [Link], distances: [Distance?]) -> List<List<Size>> {
  claim result.size == distances.size
  claim every node, numbers in result {
    every number in numbers { is_way_on(links, distances, node, number) }
  }

  claim every number, link in links {
    if leads_closer(link, distances) { result[link.from].has(number) }
  }

  claim every numbers in result {
    every later in 0..numbers.size {
      every earlier in 0..later { numbers[earlier] < numbers[later] }
    }
  }

  var ways_on = List.filled(distances.size, List<Size>())
  for number, link in links {
    if leads_closer(link, distances) { ways_on[link.from].push(number) }
  }

  ways_on
}

fn distance_of(distances: [Distance?], node: Int) -> Distance {
  distances[node] else panic("only nodes that can reach the goal are weighed")
}
