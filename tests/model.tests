// A slow, plain reading of the spec, which calls nothing of the package's.

import detours { Link }

// The least cost from each node that can reach the goal.
pub fn distances(links: [Link], goal: Int) -> Map<Int, Int> {
  var least = Map.of_pairs([(goal, 0)])
  for _ in links {
    for link in links {
      rest = least.get(link.to) else continue
      cost = link.cost + rest
      least[link.from] = min(cost, least.get(link.from) else cost)
    }
  }

  least
}
