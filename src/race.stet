// Draws entries one at a time by their weights, and lets new ones join between draws.
//
// Each entry waits for a random time, which is exponentially distributed with its weight as the
// rate. The first to finish is then each entry in proportion to its weight. Such a wait has no
// memory, so that's also true of the next, however long each entry has waited so far.
//
// There's no total to subtract a winner's weight from, so an entry isn't lost to rounding beside a
// far heavier one. Weights and times are amounts at the race's tolerance.

import random { Rng }
import ./amount { Amount }

pub type Race<Entry: Owned> { tolerance: F64, runners: Heap<Runner<Entry>>, now: Amount? }

type Runner<Entry: Owned> { entry: Entry, finish: Amount }

// Those that haven't been drawn yet, in no particular order.
pub spec fn Race.entries(self) -> [Entry] { @runners.items().map(runner => runner.entry) }

pub fn Race.new(tolerance: F64) -> Race<Entry> {
  claim result.entries().size == 0

  Race { tolerance, runners: Heap(), now: none }
}

pub fn Race.enter(edit self, take entry: Entry, weight: Amount, edit rng: Rng) {
  claim is_permutation(@entries(), (old self).entries() + [old entry])

  tolerance = @tolerance
  wait = Amount { cost: -weight.cost, log_factor: unit_wait(edit rng).ln() - weight.log_factor }
  finish = if @now is some(now) { now.plus(wait, tolerance) } else { wait }
  @runners.push(Runner { entry, finish }, (a, b) => finishes_before(a, b, tolerance))
}

// Removes and returns one entry, or none if they've all been drawn.
pub fn Race.next(edit self) -> Entry? {
  claim (result is none) == ((old self).entries().size == 0)
  claim if result is some(entry) { is_permutation(@entries() + [entry], (old self).entries()) }

  tolerance = @tolerance
  winner = try @runners.pop((a, b) => finishes_before(a, b, tolerance))
  @now = winner.finish
  winner.entry
}

fn finishes_before<Entry: Owned>(a: Runner<Entry>, b: Runner<Entry>, tolerance: F64) -> Bool {
  a.finish.log_over(b.finish, tolerance) < 0.0
}

// A wait at a rate of 1. The fraction is never 0 or 1, so the wait's logarithm is finite.
fn unit_wait(edit rng: Rng) -> F64 {
  steps = 1 << 53
  -(F64(rng.between(1, steps - 1)) / F64(steps)).ln()
}
