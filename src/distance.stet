// Reads a node's distance, which is its least cost to the goal, from the list of all of them.

import ./network { Distance }

pub fn distance_of(distances: [Distance?], node: Int) -> Distance {
  distances[node] else panic("only nodes that can reach the goal are weighed")
}

pub spec fn reaches_goal(distances: [Distance?], node: Int) -> Bool {
  0 <= node < distances.size and distances[node] is not none
}

// Claims use this one, since it gives a number for any node, even one that can't reach the goal.
pub spec fn distance_or_zero(distances: [Distance?], node: Int) -> Int {
  if distances.get(node) is some(some(distance)) { distance } else { 0 }
}
