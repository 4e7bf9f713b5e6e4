// Why each branch gets the tickets that it's due, and why they all fit in an Int.

part of fork

// These are the branches for the first few exits. The heaviest has some tickets, and one with no
// weight has none.
spec fn are_dealt(branches: [Branch], exits: [Exit], weights: [F64]) -> Bool {
  branches.size <= exits.size and branches.size <= weights.size and every i, branch in branches {
    branch.link == exits[i].link
      and 0.0 <= branch.chance <= 1.0
      and tickets_start(branches, i) >= 0
      and is_due(branch.tickets_end - tickets_start(branches, i), branch.chance)
      and (if weights[i] == 0.0 { branch.tickets_end == tickets_start(branches, i) })
      and if weights[i] == 1.0 { tickets_start(branches, branches.size) > 0 }
  }
}

// The first few branches' tickets are within rounding of their chances, so they can't overflow.
spec fn keeps_pace(tickets: Int, weights: [F64], count: Int, total: F64) -> Bool {
  0 <= tickets <= Int.max_value()
    and 0 <= count <= max_count
    and F64(tickets) / tickets_for_certainty
      <= sum_up_to(weights, count) / total + F64(count) * 1e-12
}

proof fn next_tickets_keep_pace(dealt: Int, weights: [F64], at: Int, total: F64) {
  require is_total_of(weights, total), 0 <= at < weights.size, keeps_pace(dealt, weights, at, total)

  spec chance = weights[at] / total
  claim 0.0 <= chance <= 1.0 and if weights[at] == 1.0 { chance >= 1e-10 }
  claim keeps_pace(dealt + tickets_for(chance), weights, at + 1, total)

  sum_grows(weights, at, weights.size)
  sum_grows(weights, at + 1, weights.size)
  heaviest_has_a_chance(weights[at], total)  // This keeps the search short.
  stays_within_rounding(dealt, tickets_for(chance), sum_up_to(weights, at), weights[at], total, at)
}

proof fn heaviest_has_a_chance(weight: F64, total: F64) {
  require 1.0 <= total <= max_total
  claim if weight == 1.0 { weight / total >= 1e-10 }
}

// One more branch adds less than 1e-12 to the error in the tickets, and there are at most 2^30.
proof fn stays_within_rounding(
  dealt: Int,
  tickets: Int,
  sum: F64,
  weight: F64,
  total: F64,
  count: Int,
) {
  require 0 <= count < max_count, 0 <= dealt <= Int.max_value(), 0 <= tickets <= 1 << 62
  require 0.0 <= weight <= 1.0,
    1.0 <= total <= max_total,
    0.0 <= sum <= total,
    sum + weight <= total
  require F64(tickets) <= weight / total * tickets_for_certainty
  require F64(dealt) / tickets_for_certainty <= sum / total + F64(count) * 1e-12
  claim dealt + tickets <= Int.max_value()
  claim F64(dealt + tickets) / tickets_for_certainty
    <= (sum + weight) / total + F64(count + 1) * 1e-12
}
