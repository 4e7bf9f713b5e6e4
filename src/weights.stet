// The backward pass, which sums the routes' weights from the goal out to the start.
//
// A route's weight is e^(-detour / tolerance), where its detour is what it costs above the least.
// That's the product of its links' weights, since a route's detour is the sum of theirs.

part lemmas/limits

import ./eligible { detour_of, is_way_on, leads_closer, ways_on_from_each_node }
import ./fork { Exit, Fork, base_log_unit, heaviest_of, max_log_weight }
import ./logarithms { max_log_total }
import ./network { Distance, Link, are_least_costs, is_cheapest_way_on, is_no_shortcut, max_count }

pub fn log_weight_of_detour(detour: Int, tolerance: F64) -> F64 {
  claim if detour == 0 { result == 0.0 }
  claim if detour > 0 and tolerance == 0.0 { result == -F64.infinity() }
  claim if detour > 0 and tolerance > 0.0 { result == -F64(detour) / tolerance }
  claim if detour >= 0 and tolerance >= 0.0 { result <= 0.0 }

  // The quotient would be NaN at 0 / 0, and have the wrong sign for a tolerance of -0.
  if detour == 0 { return 0.0 }
  if tolerance == 0.0 { -F64.infinity() } else { -F64(detour) / tolerance }
}

pub proof fn longer_detour_weighs_no_more(short: Int, long: Int, tolerance: F64) {
  require 0 <= short <= long <= Int.max_value(), tolerance >= 0.0
  claim log_weight_of_detour(long, tolerance) <= log_weight_of_detour(short, tolerance)

  if short > 0 and tolerance > 0.0 { dividing_keeps_order(-F64(long), -F64(short), tolerance) }
}

// Returns a fork for each node. One that isn't in `order` has no branches.
pub fn weigh(links: [Link], distances: [Distance?], order: [Size], tolerance: F64) -> List<Fork> {
  proved require links.size <= max_count and order.size <= max_count and tolerance >= 0.0
  proved require every link in links {
    link.is_valid(distances.size) and is_no_shortcut(link, distances)
  }

  proved require every node in order {
    node < distances.size
      and any link in links { link.from == node and is_cheapest_way_on(link, distances) }
  }

  claim never panics
  claim result.size == distances.size
  claim every fork in result { is_in_range(fork) }
  claim every node, fork in result { fork.is_end() != order.has(node) }
  claim every node, fork in result {
    every branch in fork.branches { is_way_on(links, distances, node, branch.link) }
  }

  claim every node, fork in result {
    fork.is_end() or keeps_every_way_on(links, distances, node, fork)
  }

  claim if tolerance == 0.0 {
    every fork in result { takes_no_detour(links, distances, fork) }
  }

  ways_on = ways_on_from_each_node(links, distances)
  var forks = List.filled(distances.size, Fork.end())
  for at, node in order {
    invariant every fork in forks { is_in_range(fork) and fork.log_unit <= log_unit_limit(at) }

    proof limit_leaves_room(at)
    forks[node] = fork_among(ways_on[node], links, distances, forks, tolerance)
  }

  forks
}

// The choice among these links, given the forks that they lead to.
fn fork_among(
  numbers: [Size],
  links: [Link],
  distances: [Distance?],
  forks: [Fork],
  tolerance: F64,
) -> Fork {
  proved require numbers.size <= max_count and forks.size == distances.size and tolerance >= 0.0
  proved require every link in links {
    link.is_valid(distances.size) and is_no_shortcut(link, distances)
  }

  proved require every number in numbers {
    number < links.size and leads_closer(links[number], distances)
  }

  proved require any number in numbers { is_cheapest_way_on(links[number], distances) }
  proved require every fork in forks { is_in_range(fork) and fork.log_unit <= max_log_unit }
  claim never panics
  claim result.branches.size == numbers.size
  claim every i, branch in result.branches { branch.link == numbers[i] }
  claim if tolerance == 0.0 { takes_no_detour(links, distances, result) }
  claim is_in_range(result)
  claim any fork in forks { result.log_unit <= fork.log_unit + max_unit_step }

  // A first, rough weighing finds a unit that's near the heaviest exit.
  rough = exits_among(numbers, links, distances, forks, tolerance, base_log_unit)
  prove every i, exit in rough {
    exit.log_weight <= forks[links[numbers[i]].to].log_unit + max_unit_step
      and exit.log_weight <= max_log_weight
      and if is_cheapest_way_on(links[numbers[i]], distances) { exit.log_weight >= 0.0 }
  } by {
    rough_weight_is_in_range(
      log_weight_of_detour(detour_of(links[numbers[i]], distances), tolerance),
      forks[links[numbers[i]].to],
    )
  }

  heaviest = heaviest_of(rough)
  prove 0.0 <= heaviest <= max_log_weight

  // The unit keeps this bound, which is far quicker to find here than at the end.
  prove any next in forks { heaviest <= next.log_unit + max_unit_step }
  log_unit = heaviest.floor()
  proof floor_is_near(heaviest)
  exits = exits_among(numbers, links, distances, forks, tolerance, log_unit)
  prove every i, exit in exits {
    exit.log_weight <= 1.5 and if rough[i].log_weight == heaviest { exit.log_weight >= -0.5 }
  } by {
    weight_is_near_its_unit(
      log_weight_of_detour(detour_of(links[numbers[i]], distances), tolerance),
      forks[links[numbers[i]].to],
      log_unit,
    )
  }

  prove every i, number in numbers {
    if tolerance == 0.0 and not is_cheapest_way_on(links[number], distances) {
      exits[i].log_weight == -F64.infinity()
    }
  }

  prove every i, number in numbers {
    if log_unit == 0.0 and is_cheapest_way_on(links[number], distances) {
      exits[i].log_weight >= 0.0
    }
  } by {
    // Without this step, the search is long enough that it might fail in a user's program.
    cheapest_weighs_at_least_one(
      log_weight_of_detour(detour_of(links[numbers[i]], distances), tolerance),
      forks[links[numbers[i]].to],
      log_unit,
    )
  }

  // These steps keep the search for the last two claims short.
  fork = Fork.new(exits, log_unit)
  prove every exit in exits { exit.log_weight + max_log_total <= max_log_total + 1.5 } by {
    adding_keeps_the_limit(exit.log_weight)
  }

  prove -0.5 <= fork.log_weight <= max_log_total + 1.5
  prove if log_unit == 0.0 { fork.log_weight >= 0.0 }
  proof near_its_unit_is_in_range(fork)
  fork
}

fn exits_among(
  numbers: [Size],
  links: [Link],
  distances: [Distance?],
  forks: [Fork],
  tolerance: F64,
  log_unit: F64,
) -> List<Exit> {
  proved require every link in links {
    link.is_valid(distances.size) and is_no_shortcut(link, distances)
  }

  proved require every number in numbers {
    number < links.size and leads_closer(links[number], distances)
  }

  numbers.map(number => {
    link = links[number]
    onward = forks[link.to].log_weight_in(log_unit)
    Exit {
      link: number,
      log_weight: log_weight_of_detour(detour_of(link, distances), tolerance) + onward,
    }
  })
}

// The fork's weight is near its unit, so it's finely rounded. And its routes weigh at least as much
// as the cheapest of them, whose weight is 1.
pub spec fn is_in_range(fork: Fork) -> Bool {
  -1.0 <= fork.log_weight <= max_log_total + 2.0
    and fork.log_unit >= 0.0
    and fork.log_weight_in(base_log_unit) >= 0.0
}

// The fork has a branch for each way on from the node. Its branches are in the order of their
// links, so none of them is counted twice.
pub spec fn keeps_every_way_on(
  links: [Link],
  distances: [Distance?],
  node: Int,
  fork: Fork,
) -> Bool {
  (every number in 0..links.size {
    if is_way_on(links, distances, node, number) { fork.has_link(number) }
  })
    and every later in 0..fork.branches.size {
      every earlier in 0..later { fork.branches[earlier].link < fork.branches[later].link }
    }
}

// Each branch that can be drawn is the first link of a cheapest path.
pub spec fn takes_no_detour(links: [Link], distances: [Distance?], fork: Fork) -> Bool {
  every i, branch in fork.branches {
    if fork.may_take(i) {
      branch.link < links.size and is_cheapest_way_on(links[branch.link], distances)
    }
  }
}
