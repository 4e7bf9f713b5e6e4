// A checked graph with positive costs, and each node's distance from a goal.

import graph
import ./paths { distance_is_in_range }

// A one-way link. Its number is its index in the list that the network was built from.
pub data Link { from: Int, to: Int, cost: Int }

// The graph package sets both limits. They keep the cost of any route within an Int.
pub const max_count = 1 << 30
pub const max_cost = 0xffff_ffff

// The claims below share these constants with the code, so this ties them to what's documented.
claim max_count == 1_073_741_824 and max_cost == 4_294_967_295

// A cheapest route has fewer links than the network has nodes.
pub type Distance = Int where 0 <= it <= (max_count - 1) * max_cost

pub type NetworkError = bad_size | bad_end(Int) | bad_cost(Int)

pub NetworkError is Shown {
  fn text(self) -> Text {
    match self {
      :bad_size => "a network has from 0 to {max_count} nodes, and at most as many links"
      :bad_end(link) => "link {link} starts or ends at a node that isn't in the network"
      :bad_cost(link) => "link {link} needs a cost from 1 to {max_cost}"
    }
  }
}

// The links are frozen so that each plan can share them.
pub type Network {
  pub readonly node_count: Size,
  pub readonly links: Frozen<List<Link>>,
  backward: graph.Network,  // Every link is reversed, since the search starts at the goal.
  costs: List<u32>,
}
  claim @node_count <= max_count and @links.size <= max_count
  claim every link in @links { link.is_valid(@node_count) }
  claim identical(some(@backward), reverse_links(@node_count, @links))
  claim @backward.graph.node_count == @node_count and @backward.edge_count == @links.size
  claim @costs.size == @links.size and every i, link in @links { @costs[i] == link.cost }

pub spec fn Link.is_valid(self, node_count: Int) -> Bool {
  @has_ends_among(node_count) and 1 <= @cost <= max_cost
}

spec fn Link.has_ends_among(self, node_count: Int) -> Bool {
  0 <= @from < node_count and 0 <= @to < node_count
}

// Nodes are numbered from 0. Loops and parallel links are allowed.
pub fn Network.new(node_count: Int, take links: List<Link>) -> Network fails NetworkError {
  claim terminates
  claim never panics
  claim succeeds
    == (0 <= node_count <= max_count
      and (old links).size <= max_count
      and every link in old links { link.is_valid(node_count) })
  claim if succeeds {
    result.node_count == node_count and result.links.value == old links
  }

  // The first link that's wrong is the one reported, and its cost is only blamed if its ends are
  // good.
  spec first_bad = (old links).find_where(link => not link.is_valid(node_count))
  claim (fails :bad_size) == not (0 <= node_count <= max_count and (old links).size <= max_count)
  claim if fails :bad_end(number) {
    first_bad == number and not (old links)[number].has_ends_among(node_count)
  }

  claim if fails :bad_cost(number) {
    first_bad == number and (old links)[number].has_ends_among(node_count)
  }

  if not (0 <= node_count <= max_count) or links.size > max_count { fail :bad_size }
  for number, link in links {
    if not (0 <= link.from < node_count and 0 <= link.to < node_count) { fail :bad_end(number) }
    if not (1 <= link.cost <= max_cost) { fail :bad_cost(number) }
  }

  backward = reverse_links(node_count, links) else panic("the links were checked")
  costs = links.map(link => u32(link.cost))
  Network { node_count, links: Frozen.of(links), backward, costs }
}

pub fn Network.has_node(self, node: Int) -> Bool { 0 <= node < @node_count }

fn reverse_links(node_count: Size, links: [Link]) -> graph.Network? {
  graph.Network.from_edges(node_count, links.map(link => (link.to, link.from)))
}

// The least cost from each node to the goal, or none where the goal can't be reached.
pub fn distances_to(network: Network, goal: Size) -> List<Distance?> {
  require goal < network.node_count
  claim terminates
  claim never panics
  claim result.size == network.node_count and are_least_costs(network.links, result, goal)

  // allow(slow-guard): it only loops over the one goal.
  tree = network.backward.shortest_paths([goal], network.costs)

  // These steps restate the graph package's claims about its edges as facts about our links.
  spec edges = network.links.map(link => (link.to, link.from))
  spec found = range_list(0, network.node_count).map(node => cost_found(tree, node))
  prove every i, link in network.links { edges[i].0 == link.to and edges[i].1 == link.from }
  prove every i, link in network.links { network.backward.has_numbered_edge(link.to, link.from, i) }
  prove every node in 0..found.size {
    if node != goal and found[node] is not none {
      any i in 0..network.links.size {
        edges[i].1 == node and tree.cost_spec(node) == tree.cost_spec(edges[i].0) + network.costs[i]
      }
    }
  }

  prove are_achieved(network.links, found, goal)

  // This is also why no real cost is mistaken for the package's "infinity".
  prove every node in 0..found.size {
    if found[node] is some(least) { 0 <= least <= (max_count - 1) * max_cost }
  } by {
    distance_is_in_range(network.links, found, goal, node)
  }

  var distances = List<Distance?>()
  for node in 0..network.node_count {
    invariant distances.size == node
    invariant every done in 0..node { distances[done] == tree.cost(done) }

    prove found[node] == tree.cost(node)
    distances.push(tree.cost(node))
  }

  distances
}

spec fn cost_found(tree: graph.ShortestPaths, node: Int) -> Int? {
  if tree.has_path(node) { tree.cost_spec(node) } else { none }
}

// The goal is at 0, no link beats a node's distance, and some link achieves it. As costs are
// positive, only the true least costs meet all three conditions.
pub spec fn are_least_costs(links: [Link], distances: [Int?], goal: Int) -> Bool {
  are_achieved(links, distances, goal) and every link in links { is_no_shortcut(link, distances) }
}

pub spec fn are_achieved(links: [Link], distances: [Int?], goal: Int) -> Bool {
  0 <= goal < distances.size and distances[goal] == 0 and every node in 0..distances.size {
    node == goal
      or distances[node] is none
      or any link in links { link.from == node and is_cheapest_way_on(link, distances) }
  }
}

// Taking this link doesn't reach the goal for less than the distance of the node that it leaves.
pub spec fn is_no_shortcut(link: Link, distances: [Int?]) -> Bool {
  0 <= link.from < distances.size
    and 0 <= link.to < distances.size
    and if distances[link.to] is some(rest) {
      distances[link.from] is some(least) and least <= link.cost + rest
    }
}

pub spec fn is_cheapest_way_on(link: Link, distances: [Int?]) -> Bool {
  distances.get(link.from) is some(some(least))
    and distances.get(link.to) is some(some(rest))
    and least == link.cost + rest
}
