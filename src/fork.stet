// The choice that a traveler has at one node.
//
// Weights are kept as logarithms, since they count routes, and a grid of 600 by 600 already has
// more of those than a float can hold. A large logarithm has few digits after its point, and would
// lose some more at every fork of a long route. So each fork measures its weights in a unit of its
// own. The unit's logarithm is a whole number, which is exact, and what's left to round is small.
//
// Choices are made by a lottery with whole tickets, which the branches hold in proportion to their
// chances. Every ticket belongs to a branch, so rounding can't leave a traveler with nowhere to go.

part lemmas/tickets, lemmas/totals

import random { Rng }
import ./logarithms { log_of_total, max_log_total, max_total, weight_from_log }
import ./network { max_count }

// A fork has about this many tickets, which leaves room in an Int for rounding.
const tickets_for_certainty = F64(1 << 62)

// No network comes near this. It only tells the proofs that nothing overflows.
pub const max_log_weight = 1e12

// The unit that all the forks share, in which a cheapest route weighs 1.
pub const base_log_unit = 0.0

// A link out of the node, and the total weight of the routes that go on by it.
pub data Exit { link: Size, log_weight: F64 }

// A link out of the node, and the chance that someone who is there takes it. Its tickets begin
// where those of the branch before it end.
pub data Branch { link: Size, chance: F64, tickets_end: Int }

data Odds { ways: Int, out_of: Int } where 0 < ways < out_of

// The weight is the total for all the routes from this node to the goal, in the fork's unit.
pub type Fork {
  pub readonly branches: List<Branch>,
  pub readonly log_unit: F64,
  pub readonly log_weight: F64,
}
  claim @branches.is_empty() or @branches[@branches.size - 1].tickets_end > 0
  claim every i, branch in @branches { 0 <= tickets_start(@branches, i) <= branch.tickets_end }
  claim every branch in @branches { 0.0 <= branch.chance <= 1.0 }

spec fn tickets_start(branches: [Branch], at: Int) -> Int {
  branches.get(at - 1)?.tickets_end else 0
}

// The goal's fork. The only route from there is the empty one, whose weight is 1.
pub fn Fork.end() -> Fork {
  claim result.is_end()

  Fork { branches: [], log_unit: base_log_unit, log_weight: 0.0 }
}

pub fn Fork.is_end(self) -> Bool { @branches.is_empty() }

// The fork's weight in another unit. The units are subtracted first, since that's exact.
pub fn Fork.log_weight_in(self, log_unit: F64) -> F64 { (@log_unit - log_unit) + @log_weight }

pub spec fn Fork.has_link(self, number: Int) -> Bool {
  any branch in @branches { branch.link == number }
}

// The branch at this position holds some tickets, so it can be drawn.
pub spec fn Fork.may_take(self, at: Int) -> Bool {
  0 <= at < @branches.size and tickets_start(@branches, at) < @branches[at].tickets_end
}

pub spec fn Fork.may_take_link(self, number: Int) -> Bool {
  any i, branch in @branches { branch.link == number and @may_take(i) }
}

// Gives each exit a chance in proportion to its weight. The weights are in the given unit, and at
// least one has to be above 0.
pub fn Fork.new(exits: [Exit], log_unit: F64) -> Fork {
  require not exits.is_empty()
  proved require exits.size <= max_count
  proved require every exit in exits { exit.log_weight <= max_log_weight }
  proved require any exit in exits { exit.log_weight >= -max_log_weight }
  claim never panics
  claim result.branches.size == exits.size and identical(result.log_unit, log_unit)
  claim every i, branch in result.branches { branch.link == exits[i].link }
  claim every i, exit in exits {
    if exit.log_weight == -F64.infinity() { not result.may_take(i) }
  }

  // What's drawn and loaded goes by the chances that are reported.
  claim every i, branch in result.branches {
    is_due(branch.tickets_end - tickets_start(result.branches, i), branch.chance)
  }

  claim every exit in exits { exit.log_weight <= result.log_weight }
  claim any exit in exits { result.log_weight <= exit.log_weight + max_log_total }

  // Dividing by the heaviest leaves weights from 0 to 1, whose total is at least 1.
  heaviest = heaviest_of(exits)
  weights = weights_relative_to(heaviest, exits)
  total = total_of(weights)
  branches = deal_tickets(exits, weights, total)
  log_total = log_of_total(total)

  proof total_is_near_the_heaviest(exits, heaviest, log_total)  // This keeps the search short.
  Fork { branches, log_unit, log_weight: heaviest + log_total }
}

pub fn heaviest_of(exits: [Exit]) -> F64 {
  proved require every exit in exits { not exit.log_weight.is_nan() }
  claim every exit in exits { exit.log_weight <= result }
  claim exits.is_empty() or any exit in exits { exit.log_weight == result }

  var heaviest = -F64.infinity()
  for at, exit in exits {
    // No exit so far is heavier, and one of them is as heavy.
    invariant every done in 0..at { exits[done].log_weight <= heaviest }
    invariant if at == 0 {
      heaviest == -F64.infinity()
    } else {
      any done in 0..at { exits[done].log_weight == heaviest }
    }

    heaviest = max(heaviest, exit.log_weight)
  }

  heaviest
}

fn weights_relative_to(heaviest: F64, exits: [Exit]) -> List<F64> {
  proved require -max_log_weight <= heaviest <= max_log_weight
  proved require every exit in exits { exit.log_weight <= heaviest }
  claim result.size == exits.size and every weight in result { 0.0 <= weight <= 1.0 }
  claim every i, exit in exits {
    if exit.log_weight == heaviest { result[i] == 1.0 }
  }

  claim every i, exit in exits {
    if exit.log_weight == -F64.infinity() { result[i] == 0.0 }
  } by {
    nothing_stays_nothing(exit.log_weight, heaviest)  // This keeps the search short.
  }

  exits.map(exit => weight_from_log(exit.log_weight - heaviest))
}

// This is a plain loop because the prover can follow its rounding, which it can't for `math.sum`.
fn total_of(weights: [F64]) -> F64 {
  proved require weights.size <= max_count and every weight in weights { 0.0 <= weight <= 1.0 }
  claim identical(result, sum_up_to(weights, weights.size))
  claim 0.0 <= result <= max_total and every weight in weights { weight <= result }

  var total = 0.0
  for at, weight in weights {
    // Each weight adds at most 1, and rounding adds far less than a half.
    invariant 0.0 <= total <= F64(at) * 1.5

    total += weight
  }

  total
}

// Makes a branch for each exit, whose chance is its weight's share of the total.
fn deal_tickets(exits: [Exit], weights: [F64], total: F64) -> List<Branch> {
  proved require weights.size == exits.size and is_total_of(weights, total)
  claim never panics
  claim result.size == exits.size and are_dealt(result, exits, weights)

  var branches = List<Branch>(), tickets_end = 0
  branches.reserve(exits.size)
  for i, exit in exits {
    invariant branches.size == i and are_dealt(branches, exits, weights)
    invariant tickets_end == tickets_start(branches, i)
      and keeps_pace(tickets_end, weights, i, total)

    proof next_tickets_keep_pace(tickets_end, weights, i, total)
    chance = weights[i] / total
    tickets_end += tickets_for(chance)
    branches.push(Branch { link: exit.link, chance, tickets_end })
  }

  branches
}

fn tickets_for(chance: F64) -> Int {
  proved require 0.0 <= chance <= 1.0
  claim never panics
  claim is_due(result, chance)
  claim if chance == 0.0 { result == 0 }
  claim if chance >= 1e-10 { result > 0 }

  (chance * tickets_for_certainty).to_int(low: 0) else panic("a chance is from 0 to 1")
}

// The tickets are the chance's share, rounded down. The margin is for this formula's own rounding.
spec fn is_due(tickets: Int, chance: F64) -> Bool {
  0 <= tickets <= 1 << 62
    and F64(tickets) <= chance * tickets_for_certainty <= (F64(tickets) + 1.0) * (1.0 + 1e-15)
}

// Chooses a branch for one traveler.
pub fn Fork.pick(self, edit rng: Rng) -> Branch {
  require not @is_end()
  claim any i, branch in @branches { branch.link == result.link and @may_take(i) }

  @holder_of(rng.below(@ticket_count()))
}

// Returns how many of the travelers take each branch. That's the branch's exact share, rounded up
// or down at random so that it's right on average.
pub fn Fork.split(self, travelers: Int, edit rng: Rng) -> List<Int> {
  require not @is_end(), travelers >= 0
  claim never panics
  claim result.size == @branches.size and result.sum() == travelers
  claim every share in result { share >= 0 }
  claim every i, share in result { @is_fair_share(i, share, travelers) }

  @split_by(travelers, odds => rng.below(odds.out_of) < odds.ways)
}

// Rounds each share down, and settles the fractions that are left two at a time, each pair by a
// draw of its own. This is the pivotal method. However the branches are grouped further on, it
// never varies more than separate draws would (Chauvet, 2017). One draw for all the branches could
// round up all those that lead the same way.
//
// `happens` makes each draw. It's a parameter so that the tests can go through every outcome, with
// its exact chance, which they couldn't with a generator.
fn Fork.split_by(self, travelers: Int, happens: fn(Odds) -> Bool) -> List<Int> {
  require not @is_end(), travelers >= 0
  claim never panics
  claim result.size == @branches.size and result.sum() == travelers
  claim every share in result { share >= 0 }
  claim every i, share in result { @is_fair_share(i, share, travelers) }

  // Fractions are parts of `whole`. Only the holder's is still unsettled, and that's `held`.
  whole = @ticket_count()
  var shares = List<Int>(), holder = 0, held = 0
  for i in 0..@branches.size {
    invariant shares.size == i and 0 <= held < whole
    invariant shares.sum() * whole + held == travelers * tickets_start(@branches, i)
    invariant every done, share in shares { share >= 0 and @is_fair_share(done, share, travelers) }
    invariant held == 0
      or (0 <= holder < i and @is_fair_share(holder, shares[holder] + 1, travelers))

    due = i128(travelers) * @tickets_of(i)
    shares.push(Int(due / whole))
    fraction = Int(due % whole)
    if fraction == 0 { continue }

    lacking = whole - fraction
    if held < lacking {
      // The two fractions don't make a traveler, so one branch takes both.
      if held == 0 or happens(Odds { ways: fraction, out_of: held + fraction }) { holder = i }
      held += fraction
    } else {
      // One branch is rounded up, and the other holds the rest.
      prove shares.sum() < travelers
      if happens(Odds { ways: whole - held, out_of: whole - held + lacking }) {
        shares[i] += 1
      } else {
        shares[holder] += 1
        holder = i
      }

      held -= lacking
    }
  }

  shares
}

// The share is less than one traveler from the branch's exact share, going by its tickets.
spec fn Fork.is_fair_share(self, at: Int, share: Int, travelers: Int) -> Bool {
  tickets = tickets_start(@branches, at + 1) - tickets_start(@branches, at)
  whole = tickets_start(@branches, @branches.size)
  -whole < share * whole - travelers * tickets < whole
}

fn Fork.holder_of(self, ticket: Int) -> Branch {
  require not @is_end(), 0 <= ticket < @ticket_count()
  claim any i, branch in @branches {
    branch.link == result.link and tickets_start(@branches, i) <= ticket < branch.tickets_end
  }

  @branches[@branches.partition_point(branch => branch.tickets_end <= ticket)]
}

fn Fork.tickets_of(self, at: Size) -> Int {
  require at < @branches.size

  @branches[at].tickets_end - if at == 0 { 0 } else { @branches[at - 1].tickets_end }
}

fn Fork.ticket_count(self) -> Int {
  require not @is_end()

  @branches[@branches.size - 1].tickets_end
}
