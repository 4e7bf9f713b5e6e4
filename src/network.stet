// A checked graph with positive costs.

// A one-way link. Its number is its index in the list that the network was built from.
pub data Link { from: Int, to: Int, cost: Int }

// The graph package sets both limits. They keep the cost of any route within an Int.
const max_count = 1 << 30
const max_cost = 0xffff_ffff

pub type NetworkError = bad_size | bad_end(Int) | bad_cost(Int)

pub NetworkError is Shown {
  fn text(self) -> Text {
    match self {
      :bad_size => "a network has from 0 to {max_count} nodes, and at most as many links"
      :bad_end(link) => "link {link} starts or ends at a node that isn't in the network"
      :bad_cost(link) => "link {link} needs a cost from 1 to {max_cost}"
    }
  }
}

// The links are frozen so that each plan can share them.
pub type Network { pub readonly node_count: Size, pub readonly links: Frozen<List<Link>> }
  claim every link in @links { link.is_valid(@node_count) }

pub spec fn Link.is_valid(self, node_count: Int) -> Bool {
  0 <= @from < node_count and 0 <= @to < node_count and 1 <= @cost <= max_cost
}

// Nodes are numbered from 0. Loops and parallel links are allowed.
pub fn Network.new(node_count: Int, take links: List<Link>) -> Network fails NetworkError {
  claim succeeds
    == (0 <= node_count <= max_count
      and (old links).size <= max_count
      and every link in old links { link.is_valid(node_count) })
  claim if succeeds {
    result.node_count == node_count and result.links.value == old links
  }

  if not (0 <= node_count <= max_count) or links.size > max_count { fail :bad_size }
  for number, link in links {
    if not (0 <= link.from < node_count and 0 <= link.to < node_count) { fail :bad_end(number) }
    if not (1 <= link.cost <= max_cost) { fail :bad_cost(number) }
  }

  Network { node_count, links: Frozen.of(links) }
}
