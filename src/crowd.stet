// Moves a crowd through a plan, and keeps count of it. `loads` has how many travelers have taken
// each link, and `waiting` has how many are standing at each node.

part of detours

// Moves everyone who is waiting at the node one link closer to the goal.
fn Plan.send_on(self, node: Size, edit loads: List<Int>, edit waiting: List<Int>, edit rng: Rng) {
  proved require node < @forks.size
    and not @forks[node].is_end()
    and @is_accounted_for(loads, waiting)
    and every branch in @forks[node].branches { loads[branch.link] == 0 }
  proved require waiting.sum() <= Int.max_value()
  claim never panics
  claim @is_accounted_for(loads, waiting) and waiting.sum() == (old waiting).sum()
  claim waiting[node] == 0 and @only_changed_ahead_of(node, old waiting, waiting)
  claim @only_loaded_from(node, (old waiting)[node], old loads, loads)

  shares = @forks[node].split(waiting[node], edit rng)
  for i, branch in @forks[node].branches {
    invariant @is_accounted_for(loads, waiting) and waiting.sum() == (old waiting).sum()
    invariant waiting[node] == shares[i..].sum()
      and @only_changed_ahead_of(node, old waiting, waiting)
    invariant every later in i..shares.size { loads[@forks[node].branches[later].link] == 0 }

    add_load(@links, edit loads, branch.link, shares[i])
    waiting[node] -= shares[i]
    prove waiting[@links[branch.link].to] <= waiting.sum()
    waiting[@links[branch.link].to] += shares[i]
  }
}

fn add_load(links: [Link], edit loads: List<Int>, number: Size, count: Int) {
  proved require loads.size == links.size and number < links.size and loads[number] == 0
  claim never panics
  claim loads == (old loads).with_item_at(number, (old loads)[number] + count)
  claim every node: Int {
    arrivals(links, loads, node)
      == arrivals(links, old loads, node) + only_at(links[number].to, node, count)
  }

  claim every node: Int {
    departures(links, loads, node)
      == departures(links, old loads, node) + only_at(links[number].from, node, count)
  }

  loads[number] += count
}

// Those who are waiting at a node are the ones who began or arrived there, and haven't left.
spec fn Plan.is_accounted_for(self, loads: [Int], waiting: [Int]) -> Bool {
  waiting.size == @forks.size
    and @only_loads_eligible_links(loads)
    and every node, count in waiting {
      count >= 0
        and count
          == only_at(@start, node, waiting.sum())
            + arrivals(@links, loads, node)
            - departures(@links, loads, node)
    }
}

spec fn Plan.only_changed_ahead_of(self, node: Int, before: [Int], after: [Int]) -> Bool {
  before.size == after.size and every other, count in after {
    other == node
      or count == before[other]
      or (rank(@distances, other) < rank(@distances, node)
        and (other == @goal or @order.has(other)))
  }
}

spec fn Plan.only_loaded_from(self, node: Int, most: Int, before: [Int], after: [Int]) -> Bool {
  before.size == @links.size and after.size == @links.size and every number, load in after {
    load == before[number] or (@links[number].from == node and load <= most)
  }
}
