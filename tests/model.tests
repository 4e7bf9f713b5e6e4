// A slow, plain reading of the spec, which calls nothing of the package's.

import detours { Link }

// The least cost from each node that can reach the goal.
pub fn distances(links: [Link], goal: Int) -> Map<Int, Int> {
  var least = Map.of_pairs([(goal, 0)])
  for _ in links {
    for link in links {
      rest = least.get(link.to) else continue
      cost = link.cost + rest
      least[link.from] = min(cost, least.get(link.from) else cost)
    }
  }

  least
}

pub data Way { links: List<Int>, cost: Int, probability: F64 }

// Lists every route whose links all lead closer to the goal, and shares the probability among them.
pub fn ways(links: [Link], start: Int, goal: Int, tolerance: F64) -> List<Way> {
  var found = paths_from(links, distances(links, goal), start, goal).map(path => {
    Way { links: path, cost: path.sum(number => links[number].cost), probability: 0.0 }
  })

  least = found.map(way => way.cost).min() else return []
  var total = 0.0
  for edit way in found {
    way.probability = if way.cost == least {
      1.0
    } else {
      (F64(least - way.cost) / tolerance).exp()
    }

    total += way.probability
  }

  for edit way in found { way.probability /= total }

  found
}

fn paths_from(links: [Link], least: Map<Int, Int>, node: Int, goal: Int) -> List<List<Int>> {
  if node == goal { return [[]] }
  var paths = List<List<Int>>()
  for number, link in links {
    if link.from == node
        and least.get(link.to) is some(there)
        and least.get(node) is some(here)
        and there < here {
      for rest in paths_from(links, least, link.to, goal) { paths.push([number] + rest) }
    }
  }

  paths
}

// The total probability of the routes that use a link.
pub fn chance_of(link: Int, routes: [Way]) -> F64 {
  var chance = 0.0
  for way in routes {
    if way.links.has(link) { chance += way.probability }
  }

  chance
}
