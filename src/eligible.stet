// Which links a route may use, and what each adds to its cost.

import ./distance { distance_of, distance_or_zero, reaches_goal }
import ./network { Distance, Link, is_cheapest_way_on, is_no_shortcut }

// This is the rule: a route is eligible if each of its links leads closer to the goal.
pub fn leads_closer(link: Link, distances: [Distance?]) -> Bool {
  claim result
    == (reaches_goal(distances, link.from)
      and reaches_goal(distances, link.to)
      and distance_or_zero(distances, link.to) < distance_or_zero(distances, link.from))

  distances.get(link.from) is some(some(here))
    and distances.get(link.to) is some(some(there))
    and there < here
}

// The link with this number leaves the node, and leads closer to the goal.
pub spec fn is_way_on(links: [Link], distances: [Distance?], node: Int, number: Int) -> Bool {
  0 <= number < links.size and links[number].from == node and leads_closer(links[number], distances)
}

pub fn ways_on_from_each_node(links: [Link], distances: [Distance?]) -> List<List<Size>> {
  claim result.size == distances.size
  claim every node, numbers in result {
    every number in numbers { is_way_on(links, distances, node, number) }
  }

  claim every number, link in links {
    if leads_closer(link, distances) { result[link.from].has(number) }
  }

  claim every numbers in result { numbers.size <= links.size }
  claim every numbers in result {
    every later in 0..numbers.size {
      every earlier in 0..later { numbers[earlier] < numbers[later] }
    }
  }

  var ways_on = List.filled(distances.size, List<Size>())
  for number, link in links {
    if leads_closer(link, distances) { ways_on[link.from].push(number) }
  }

  ways_on
}

// What taking this link adds to the least that a route can cost.
pub fn detour_of(link: Link, distances: [Distance?]) -> Int {
  proved require link.is_valid(distances.size)
    and is_no_shortcut(link, distances)
    and leads_closer(link, distances)
  claim never panics
  claim result >= 0 and (result == 0) == is_cheapest_way_on(link, distances)

  link.cost + distance_of(distances, link.to) - distance_of(distances, link.from)
}
