// The choice that a traveler has at one node.
//
// Weights are kept as logarithms, since they count routes, and a grid of 600 by 600 already has
// more of those than a float can hold.

// A link out of the node, and the total weight of the routes that go on by it.
pub data Exit { link: Size, log_weight: F64 }

// A link out of the node, and the chance that someone who is there takes it.
pub data Branch { link: Size, chance: F64 }

// The weight is the total for all the routes from this node to the goal.
pub type Fork { pub readonly branches: List<Branch>, pub readonly log_weight: F64 }

// The goal's fork. The only route from there is the empty one, whose weight is 1.
pub fn Fork.end() -> Fork {
  claim result.branches.is_empty()

  Fork { branches: [], log_weight: 0.0 }
}

// Gives each exit a chance in proportion to its weight. At least one weight has to be above 0.
pub fn Fork.new(exits: [Exit]) -> Fork {
  claim result.branches.size == exits.size
  claim every i, branch in result.branches { branch.link == exits[i].link }

  // Dividing by the heaviest leaves weights from 0 to 1, whose total is at least 1.
  var heaviest = -F64.infinity()
  for exit in exits { heaviest = max(heaviest, exit.log_weight) }

  var branches =
    exits.map(exit => Branch { link: exit.link, chance: (exit.log_weight - heaviest).exp() })
  var total = 0.0
  for branch in branches { total += branch.chance }
  for edit branch in branches { branch.chance /= total }

  Fork { branches, log_weight: heaviest + total.ln() }
}
