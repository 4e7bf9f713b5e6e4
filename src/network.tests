fn link(from: Int, to: Int, cost: Int) -> Link { Link { from, to, cost } }

test "a network keeps its links in order, with loops and parallel links" {
  links: List<Link> = [link(1, 0, max_cost), link(1, 1, 1), link(1, 0, 2)]
  network = Network.new(2, links)
  expect network.node_count == 2 and network.links.value == links
  expect Network.new(0, []) succeeds
}

test "a link has to join two of the network's nodes" {
  node = each(-1, 2, Int.max_value())
  expect Network.new(2, [link(0, 1, 1), link(node, 1, 1)]) fails :bad_end(1)
  expect Network.new(2, [link(0, node, 1), link(0, 1, 0)]) fails :bad_end(0)
}

test "a cost has to be positive, and fit in 32 bits" {
  cost = each(0, -1, max_cost + 1)
  expect Network.new(2, [link(0, 1, 1), link(0, 1, cost)]) fails :bad_cost(1)
}

test "the number of nodes is checked" {
  expect Network.new(each(-1, max_count + 1), []) fails :bad_size
}

test "a network's size is checked first, and then its links in order" {
  free_first: List<Link> = [link(0, 1, 0), link(0, 2, 5)]
  stray_second: List<Link> = [link(0, 1, 5), link(0, 2, 0)]
  expect Network.new(2, free_first) fails :bad_cost(0)
  expect Network.new(2, stray_second) fails :bad_end(1)
  expect Network.new(-1, each(free_first, stray_second)) fails :bad_size
}

test "a refusal names the link and the limit" {
  expect "{NetworkError.bad_cost(3)}" == "link 3 needs a cost from 1 to 4294967295"
  expect "{NetworkError.bad_end(3)}" == "link 3 starts or ends at a node that isn't in the network"
  expect "{NetworkError.bad_size}".contains("1073741824 nodes")
}
