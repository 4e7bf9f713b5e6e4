// The backward pass, which sums the routes' weights from the goal out to the start.
//
// A route's weight is e^(-detour / tolerance), where its detour is what it costs above the least.
// That's the product of its links' weights, since a route's detour is the sum of theirs.

part lemmas/limits

import ./eligible { detour_of, is_way_on, leads_closer, ways_on_from_each_node }
import ./fork { Exit, Fork, base_log_unit, heaviest_of, max_log_weight }
import ./logarithms { max_log_total }
import ./network { Distance, Link, are_least_costs, is_cheapest_way_on, is_no_shortcut, max_count }

pub fn log_weight_of_detour(detour: Int, tolerance: F64) -> F64 {
  claim if detour == 0 { result == 0.0 }
  claim if detour > 0 and tolerance == 0.0 { result == -F64.infinity() }
  claim if detour > 0 and tolerance > 0.0 { result == -F64(detour) / tolerance }
  claim if detour >= 0 and tolerance >= 0.0 { result <= 0.0 }

  // The quotient would be NaN at 0 / 0, and have the wrong sign for a tolerance of -0.
  if detour == 0 { return 0.0 }
  if tolerance == 0.0 { -F64.infinity() } else { -F64(detour) / tolerance }
}

pub proof fn longer_detour_weighs_no_more(short: Int, long: Int, tolerance: F64) {
  require 0 <= short <= long <= Int.max_value(), tolerance >= 0.0
  claim log_weight_of_detour(long, tolerance) <= log_weight_of_detour(short, tolerance)

  if short > 0 and tolerance > 0.0 { dividing_keeps_order(-F64(long), -F64(short), tolerance) }
}

// Returns a fork for each node. One that isn't in `order` has no branches.
pub fn weigh(links: [Link], distances: [Distance?], order: [Size], tolerance: F64) -> List<Fork> {
  proved require links.size <= max_count and order.size <= max_count and tolerance >= 0.0
  proved require every link in links {
    link.is_valid(distances.size) and is_no_shortcut(link, distances)
  }

  proved require every node in order {
    node < distances.size
      and any link in links { link.from == node and is_cheapest_way_on(link, distances) }
  }

  claim never panics
  claim result.size == distances.size
  claim every fork in result { is_in_range(fork) }
  claim every node, fork in result { fork.is_end() != order.has(node) }
  claim every node, fork in result {
    every branch in fork.branches { is_way_on(links, distances, node, branch.link) }
  }

  claim every node, fork in result {
    fork.is_end() or keeps_every_way_on(links, distances, node, fork)
  }

  claim if tolerance == 0.0 {
    every fork in result { takes_no_detour(links, distances, fork) }
  }

  ways_on = ways_on_from_each_node(links, distances)
  var forks = List.filled(distances.size, Fork.end())
  for at, node in order {
    invariant every fork in forks { is_in_range(fork) and fork.log_unit <= log_unit_limit(at) }

    // These two keep the search short.
    invariant every other, fork in forks { fork.is_end() != order[..at].has(other) }
    invariant every other, fork in forks {
      fork.is_end() or keeps_every_way_on(links, distances, other, fork)
    }

    proof limit_leaves_room(at)
    forks[node] = fork_among(Ways { numbers: ways_on[node], links, distances, forks, tolerance })
  }

  forks
}

// The numbers of the links that lead on from one node, and what it takes to weigh them.
type Ways { numbers: [Size], links: [Link], distances: [Distance?], forks: [Fork], tolerance: F64 }
  claim @numbers.size <= max_count and @forks.size == @distances.size and @tolerance >= 0.0
  claim every link in @links {
    link.is_valid(@distances.size) and is_no_shortcut(link, @distances)
  }
  claim every number in @numbers {
    number < @links.size and leads_closer(@links[number], @distances)
  }

  claim any number in @numbers { is_cheapest_way_on(@links[number], @distances) }
  claim every fork in @forks { is_in_range(fork) and fork.log_unit <= max_log_unit }

// The choice among these links, given the forks that they lead to.
fn fork_among(ways: Ways) -> Fork {
  claim never panics
  claim result.branches.size == ways.numbers.size
  claim every i, branch in result.branches { branch.link == ways.numbers[i] }
  claim if ways.tolerance == 0.0 { takes_no_detour(ways.links, ways.distances, result) }
  claim is_in_range(result)
  claim any fork in ways.forks { result.log_unit <= fork.log_unit + max_unit_step }

  // A first, rough weighing finds a unit that's near the heaviest exit.
  rough = ways.exits_in(base_log_unit)
  proof rough_exits_are_in_range(ways, rough)
  heaviest = heaviest_of(rough)
  log_unit = heaviest.floor()

  exits = ways.exits_in(log_unit)
  proof exits_are_near_their_unit(ways, rough, exits, heaviest)
  fork = Fork.new(exits, log_unit)
  proof fork_is_in_range(exits, fork)
  fork
}

// An exit's weight is that of its link, times that of the fork that it leads to.
fn Ways.exits_in(self, log_unit: F64) -> List<Exit> {
  @numbers.map(number => {
    link = @links[number]
    onward = @forks[link.to].log_weight_in(log_unit)
    log_weight = log_weight_of_detour(detour_of(link, @distances), @tolerance) + onward
    Exit { link: number, log_weight }
  })
}

// The fork's weight is near its unit, so it's finely rounded. And its routes weigh at least as much
// as the cheapest of them, whose weight is 1.
pub spec fn is_in_range(fork: Fork) -> Bool {
  -1.0 <= fork.log_weight <= max_log_total + 2.0
    and fork.log_unit >= 0.0
    and fork.log_weight_in(base_log_unit) >= 0.0
}

// The fork has a branch for each way on from the node. Its branches are in the order of their
// links, so none of them is counted twice.
pub spec fn keeps_every_way_on(
  links: [Link],
  distances: [Distance?],
  node: Int,
  fork: Fork,
) -> Bool {
  (every number in 0..links.size {
    if is_way_on(links, distances, node, number) { fork.has_link(number) }
  })
    and every later in 0..fork.branches.size {
      every earlier in 0..later { fork.branches[earlier].link < fork.branches[later].link }
    }
}

// Each branch that can be drawn is the first link of a cheapest path.
pub spec fn takes_no_detour(links: [Link], distances: [Distance?], fork: Fork) -> Bool {
  every i, branch in fork.branches {
    if fork.may_take(i) {
      branch.link < links.size and is_cheapest_way_on(links[branch.link], distances)
    }
  }
}
