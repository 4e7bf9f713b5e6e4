// The links are numbered from 0.
fn fork_of(log_weights: [F64]) -> Fork {
  require log_weights.all(log_weight => log_weight <= max_log_weight)
  require log_weights.any(log_weight => log_weight >= -max_log_weight)

  exits = List.filled_by(log_weights.size, link => Exit { link, log_weight: log_weights[link] })
  Fork.new(exits, log_unit: 0.0)
}

test "chances follow the weights, however large or small those are" {
  scale = each(0.0, 5000.0, -5000.0)
  fork = fork_of([scale, scale + 3.0.ln()])
  expect fork.branches[0].chance.is_near(0.25, 1e-12)
  expect fork.branches[1].chance.is_near(0.75, 1e-12)
  expect fork.log_weight.is_near(scale + 4.0.ln(), 1e-11)
}

test "an exit with no weight has no chance" {
  fork = fork_of([-F64.infinity(), 2.0])
  expect fork.branches.map(branch => branch.chance) == [0.0, 1.0]
  expect fork.log_weight == 2.0
}

test "each ticket has one holder, and a branch with no chance holds none" {
  never_taken = -F64.infinity()
  fork = fork_of([never_taken, 0.0, never_taken, 0.0, never_taken])
  half = 1 << 61
  expect fork.ticket_count() == 2 * half
  expect [0, half - 1, half, 2 * half - 1].map(ticket => fork.holder_of(ticket).link)
    == [1, 1, 3, 3]
}

type Tickets = List<u8> where 1 <= it.size <= 5 and it.any(count => count > 0)

test "over all offsets, a branch gets its exact share, and is never a whole traveler off" (
  tickets: Tickets,
  travelers: u16,
) {
  var branches = List<Branch>(), total = 0
  for link, count in tickets {
    total += count
    branches.push(Branch { link, chance: 0.0, tickets_end: total })
  }

  fork = Fork { branches, log_unit: 0.0, log_weight: 0.0 }
  splits = List.filled_by(total, offset => fork.split_from(travelers, offset))
  for i, count in tickets {
    exact = Int(travelers) * count
    expect splits.sum(shares => shares[i]) == exact
    expect splits.all(shares => (shares[i] * total - exact).abs() < total)
  }
}
