// The links are numbered from 0.
fn fork_of(log_weights: [F64]) -> Fork {
  require log_weights.all(log_weight => log_weight <= max_log_weight)
  require log_weights.any(log_weight => log_weight >= -max_log_weight)

  exits = List.filled_by(log_weights.size, link => Exit { link, log_weight: log_weights[link] })
  Fork.new(exits, log_unit: 0.0)
}

test "chances follow the weights, however large or small those are" {
  scale = each(0.0, 5000.0, -5000.0)
  fork = fork_of([scale, scale + 3.0.ln()])
  expect fork.branches[0].chance.is_near(0.25, 1e-12)
  expect fork.branches[1].chance.is_near(0.75, 1e-12)
  expect fork.log_weight.is_near(scale + 4.0.ln(), 1e-11)
}

test "an exit with no weight has no chance" {
  fork = fork_of([-F64.infinity(), 2.0])
  expect fork.branches.map(branch => branch.chance) == [0.0, 1.0]
  expect fork.log_weight == 2.0
}

test "each ticket has one holder, and a branch with no chance holds none" {
  never_taken = -F64.infinity()
  fork = fork_of([never_taken, 0.0, never_taken, 0.0, never_taken])
  half = 1 << 61
  expect fork.ticket_count() == 2 * half
  expect [0, half - 1, half, 2 * half - 1].map(ticket => fork.holder_of(ticket).link)
    == [1, 1, 3, 3]
}

type Tickets = List<u8> where 1 <= it.size <= 5 and it.any(count => count > 0)

fn fork_holding(tickets: Tickets) -> Fork {
  var branches = List<Branch>(), total = 0
  for link, count in tickets {
    total += count
    branches.push(Branch { link, chance: 0.0, tickets_end: total })
  }

  Fork { branches, log_unit: 0.0, log_weight: 0.0 }
}

// A split, and its exact chance.
data Outcome { shares: List<Int>, ways: i128, out_of: i128 }

// Gives every sequence of answers to a split's draws, of which there are fewer than its branches.
fn outcomes(fork: Fork, travelers: Int) -> List<Outcome> {
  var all = List<Outcome>()
  for answers in 0..1 << fork.branches.size {
    var unused = answers, ways: i128 = 1, out_of: i128 = 1
    shares = fork.split_by(travelers, odds => {
      answer = unused % 2 == 1
      unused /= 2
      ways *= if answer { odds.ways } else { odds.out_of - odds.ways }
      out_of *= odds.out_of
      answer
    })

    if unused == 0 { all.push(Outcome { shares, ways, out_of }) }
  }

  expect all.all(outcome => outcome.out_of == all.sum(other => other.ways))
  all
}

test "over all outcomes, a branch gets its exact share, and is never a whole traveler off" (
  tickets: Tickets,
  travelers: u16,
) {
  fork = fork_holding(tickets)
  total = fork.ticket_count()
  splits = outcomes(fork, travelers)
  for i, count in tickets {
    exact = Int(travelers) * count
    expect splits.sum(split => split.shares[i] * split.ways) * total == splits[0].out_of * exact
    expect splits.all(split => (split.shares[i] * total - exact).abs() < total)
  }
}

// A branch's score stands for the chance that those who take it use some link further on. Separate
// draws only come near the limit for a few travelers.
test "however the branches are scored, a split's total varies no more than separate draws'" (
  tickets: Tickets,
  scores: [u8; 5],
) {
  travelers = each(0..12)
  fork = fork_holding(tickets)
  total = fork.ticket_count()
  var sum: i128 = 0, squares: i128 = 0
  for i, count in tickets {
    sum += Int(count) * scores[i]
    squares += Int(count) * scores[i] * scores[i]
  }

  // Both variances are multiplied by the square of the total, which keeps them whole.
  separate = travelers * (squares * total - sum * sum)
  splits = outcomes(fork, travelers)
  var spread: i128 = 0
  for split in splits {
    score = List.filled_by(tickets.size, i => split.shares[i] * scores[i]).sum()
    error = score * total - travelers * sum
    spread += split.ways * error * error
  }

  expect spread <= separate * splits[0].out_of
}
