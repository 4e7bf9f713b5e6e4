// What the claims mean by a path, which is a list of link numbers, and by its cost.

import ./network { Distance, Link, is_no_shortcut }

// Each link of the path starts where the one before it ended.
pub spec fn leads(links: [Link], path: [Int], from: Int, to: Int) -> Bool {
  last = path.last() else return from == to
  0 <= last < links.size
    and links[last].to == to
    and leads(links, path[..path.size - 1], from, links[last].from)
}

pub spec fn cost_of(links: [Link], path: [Int]) -> Int {
  path.sum(number => links.get(number)?.cost else 0)
}

// If no single link beats the distances, then no path does.
pub proof fn no_path_is_a_shortcut(
  links: [Link],
  distances: [Distance?],
  path: [Int],
  from: Int,
  to: Int,
) {
  require every link in links { is_no_shortcut(link, distances) }
  require 0 <= from < distances.size and 0 <= to < distances.size
  claim if leads(links, path, from, to) and distances[to] is some(rest) {
    distances[from] is some(least) and least <= cost_of(links, path) + rest
  }

  if leads(links, path, from, to) and path.last() is some(last) {
    no_path_is_a_shortcut(links, distances, path[..path.size - 1], from, links[last].from)
  }
}
