// Moves a crowd to its goal, and keeps count of it. `loads` has how many travelers have taken
// each link, and `waiting` has how many are standing at each node.

part of detours

// How much of the crowd takes each link on average, given how much of it begins at each node.
fn Routing.spread(self, take visits: List<F64>, everyone: F64) -> List<F64> {
  proved require visits.size == @forks.size and every sum in visits { sum >= 0.0 }
  proved require 0.0 <= everyone <= F64(Int.max_value())
  claim never panics
  claim @is_traffic(result, everyone)

  var traffic = List.filled(@links.size, 0.0)
  for node in reverse @order {
    invariant @is_traffic(traffic, everyone)
      and visits.size == @forks.size
      and every sum in visits { sum >= 0.0 }

    // Where all the routes meet again, rounding can take their sum just past the whole crowd.
    visit = min(visits[node], everyone)
    for branch in @forks[node].branches {
      invariant @is_traffic(traffic, everyone)
        and visits.size == @forks.size
        and every sum in visits { sum >= 0.0 }

      traffic[branch.link] = visit * branch.chance
      visits[@links[branch.link].to] += traffic[branch.link]
    }
  }

  traffic
}

fn Routing.expected_traffic(self, waiting: [Int]) -> List<F64> {
  proved require waiting.size == @forks.size and waiting.sum() <= Int.max_value()
  proved require every count in waiting { count >= 0 }
  claim never panics
  claim @is_traffic(result, F64(waiting.sum()))

  @spread(waiting.map(count => F64(count)), everyone: F64(waiting.sum()))
}

// Takes everyone who is waiting to the goal. A number is only drawn at a node where someone is, so
// the loads don't depend on how far out the forks have been weighed.
fn Routing.loads(self, take waiting: List<Int>, edit rng: Rng) -> List<Int> {
  proved require waiting.size == @forks.size and waiting.sum() <= Int.max_value()
  proved require every node, count in waiting { count == 0 or (count > 0 and @serves(node)) }
  claim never panics

  spec travelers = (old waiting).sum()
  claim only_loads_closer(@links, @distances, result) and every load in result { load <= travelers }
  claim every number, load in result { load == 0 or ends_nearer(@links, @links[number], @goal) }
  claim every node, count in old waiting {
    count + arrivals(@links, result, node)
      == departures(@links, result, node) + only_at(@goal, node, travelers)
  }

  // The farthest node goes first, so that nobody arrives at a node after it has been emptied.
  var loads = List.filled(@links.size, 0)
  for at, node in reverse @order {
    invariant @are_counts(loads, waiting) and waiting.sum() == travelers
    invariant every other, count in old waiting { @began_at(other, loads, waiting) == count }
    invariant every other, count in waiting {
      count == 0 or other == @goal or @order[..at].has(other)
    }

    // Each link is loaded once, so no load is larger than the crowd.
    invariant every number, load in loads {
      load == 0 or (load <= travelers and @order[at..].has(@links[number].from))
    }

    if waiting[node] > 0 { @send_on(node, edit loads, edit waiting, edit rng) }
  }

  prove every other, count in waiting { other == @goal or count == 0 }
  prove every number, load in loads { load == 0 or ends_nearer(@links, @links[number], @goal) } by {
    distance_is_least_cost(@links, @distances, @goal, @links[number].from)
    distance_is_least_cost(@links, @distances, @goal, @links[number].to)
  }

  loads
}

// Moves everyone who is waiting at the node one link closer to the goal.
fn Routing.send_on(
  self,
  node: Size,
  edit loads: List<Int>,
  edit waiting: List<Int>,
  edit rng: Rng,
) {
  proved require node < @forks.size
    and not @forks[node].is_end()
    and @are_counts(loads, waiting)
    and every branch in @forks[node].branches { loads[branch.link] == 0 }
  proved require waiting.sum() <= Int.max_value()
  claim never panics
  claim @are_counts(loads, waiting) and waiting.sum() == (old waiting).sum()
  claim every other in 0..@forks.size {
    @began_at(other, loads, waiting) == @began_at(other, old loads, old waiting)
  }

  claim waiting[node] == 0 and @only_changed_ahead_of(node, old waiting, waiting)
  claim @only_loaded_from(node, (old waiting)[node], old loads, loads)

  shares = @forks[node].split(waiting[node], edit rng)
  for i, branch in @forks[node].branches {
    invariant @are_counts(loads, waiting) and waiting.sum() == (old waiting).sum()
    invariant every other in 0..@forks.size {
      @began_at(other, loads, waiting) == @began_at(other, old loads, old waiting)
    }

    invariant waiting[node] == shares[i..].sum()
      and @only_changed_ahead_of(node, old waiting, waiting)
    invariant every later in i..shares.size { loads[@forks[node].branches[later].link] == 0 }

    load_link(@links, edit loads, branch.link, shares[i])
    waiting[node] -= shares[i]
    prove waiting[@links[branch.link].to] <= waiting.sum()
    waiting[@links[branch.link].to] += shares[i]
  }
}

// Gives a link its load. The claims say what that does to the counts at each node.
fn load_link(links: [Link], edit loads: List<Int>, number: Size, count: Int) {
  proved require loads.size == links.size and number < links.size and loads[number] == 0
  claim never panics
  claim loads == (old loads).with_item_at(number, (old loads)[number] + count)
  claim every node: Int {
    arrivals(links, loads, node)
      == arrivals(links, old loads, node) + only_at(links[number].to, node, count)
  } by {
    one_load_changes_one_term(links, old loads, loads, number, node)  // A user's release needs it.
  }

  claim every node: Int {
    departures(links, loads, node)
      == departures(links, old loads, node) + only_at(links[number].from, node, count)
  } by {
    one_load_changes_one_term(links, old loads, loads, number, node)  // A user's release needs it.
  }

  loads[number] += count
}

// Each is from 0 to the whole crowd, so none is NaN, and only a link that leads closer has any.
spec fn Routing.is_traffic(self, traffic: [F64], everyone: F64) -> Bool {
  traffic.size == @links.size and every number, amount in traffic {
    amount == 0.0 or (0.0 < amount <= everyone and leads_closer(@links[number], @distances))
  }
}

// The loads take the rows' travelers from their starts to the goal, by links that lead closer to
// it, and lose or invent nobody at any node.
spec fn carries(links: [Link], node_count: Int, trips: [TripRow], goal: Int, loads: [Int]) -> Bool {
  loads.size == links.size
    and (every number, load in loads {
      0 <= load <= travelers_in(trips) and (load == 0 or ends_nearer(links, links[number], goal))
    })
    and every node in 0..node_count {
      starting_at(trips, node) + arrivals(links, loads, node)
        == departures(links, loads, node) + only_at(goal, node, travelers_in(trips))
    }
}

pub spec fn arrivals(links: [Link], loads: [Int], node: Int) -> Int {
  range_list(0, links.size).sum(i => if links.get(i)?.to == node { loads.get(i) else 0 } else { 0 })
}

pub spec fn departures(links: [Link], loads: [Int], node: Int) -> Int {
  range_list(0, links.size)
    .sum(i => if links.get(i)?.from == node { loads.get(i) else 0 } else { 0 })
}

// How many travelers are at the node, if they're all at `place`.
pub spec fn only_at(place: Int, node: Int, travelers: Int) -> Int {
  if node == place { travelers } else { 0 }
}

spec fn only_loads_closer(links: [Link], distances: [Distance?], loads: [Int]) -> Bool {
  loads.size == links.size and every number, load in loads {
    load == 0 or (load > 0 and leads_closer(links[number], distances))
  }
}

spec fn Routing.are_counts(self, loads: [Int], waiting: [Int]) -> Bool {
  only_loads_closer(@links, @distances, loads)
    and waiting.size == @forks.size
    and every count in waiting { count >= 0 }
}

// Those who began at a node are the ones who are there or have left, less those who arrived.
spec fn Routing.began_at(self, node: Int, loads: [Int], waiting: [Int]) -> Int {
  (waiting.get(node) else 0) + departures(@links, loads, node) - arrivals(@links, loads, node)
}

spec fn Routing.only_changed_ahead_of(self, node: Int, before: [Int], after: [Int]) -> Bool {
  before.size == after.size and every other, count in after {
    other == node
      or count == before[other]
      or (distance_or_zero(@distances, other) < distance_or_zero(@distances, node)
        and (other == @goal or @order.has(other)))
  }
}

spec fn Routing.only_loaded_from(self, node: Int, most: Int, before: [Int], after: [Int]) -> Bool {
  before.size == @links.size and after.size == @links.size and every number, load in after {
    load == before[number] or (@links[number].from == node and load <= most)
  }
}
