// The nodes that have to be weighed, in an order where each comes after all that it leads on to.

import ./distance { distance_of, distance_or_zero }
import ./network { Distance }

// Whether a route from the start might have to choose a link at this node. If no start is given, a
// route may begin anywhere.
fn is_on_the_way(distances: [Distance?], start: Size?, goal: Size, node: Size) -> Bool {
  require node < distances.size

  rest = distances[node] else return false
  if node == goal { return false }
  first = start else return true
  node == first or (distances.get(first) is some(some(whole)) and rest < whole)
}

// Those nodes, nearest to the goal first.
pub fn nodes_on_the_way(distances: [Distance?], start: Size?, goal: Size) -> List<Size> {
  claim never panics
  claim every node in result {
    node < distances.size and is_on_the_way(distances, start, goal, node)
  }

  claim every node in 0..distances.size {
    if is_on_the_way(distances, start, goal, node) { result.has(node) }
  }

  claim result.size <= distances.size
  claim is_nearest_first(distances, result) and result.all_distinct(node => node)

  var nodes = List<Size>()
  for node in 0..distances.size {
    if is_on_the_way(distances, start, goal, node) { nodes.push(node) }
  }

  prove every node in nodes { node < distances.size and distances[node] is not none }
  nodes.sort_by_int(node => distance_of(distances, node))
  nodes
}

pub spec fn is_nearest_first(distances: [Distance?], nodes: [Size]) -> Bool {
  every later in 0..nodes.size {
    every earlier in 0..later {
      distance_or_zero(distances, nodes[earlier]) <= distance_or_zero(distances, nodes[later])
    }
  }
}
