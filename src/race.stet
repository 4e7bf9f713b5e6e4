// Draws entries one at a time by their weights, and lets new ones join between draws.
//
// Each entry waits for a random time, which is exponentially distributed with its weight as the
// rate. The first to finish is then each entry in proportion to its weight. Such a wait has no
// memory, so that's also true of the next, however long each entry has waited so far.
//
// There's no total to subtract a winner's weight from, so an entry isn't lost to rounding beside a
// far heavier one. Weights and times are kept as logarithms, since they may not fit in a float.

import random { Rng }

pub type Race<Entry: Owned> { runners: Heap<Runner<Entry>>, log_now: F64 }

type Runner<Entry: Owned> { entry: Entry, log_finish: F64 }

// Those that haven't been drawn yet, in no particular order.
pub spec fn Race.entries(self) -> [Entry] { @runners.items().map(runner => runner.entry) }

pub fn Race.new() -> Race<Entry> {
  claim result.entries().size == 0

  Race { runners: Heap(), log_now: -F64.infinity() }
}

// The weight's logarithm has to be finite.
pub fn Race.enter(edit self, take entry: Entry, log_weight: F64, edit rng: Rng) {
  claim is_permutation(@entries(), (old self).entries() + [old entry])

  log_wait = unit_wait(edit rng).ln() - log_weight
  @runners.push(Runner { entry, log_finish: log_of_sum(@log_now, log_wait) }, finishes_before)
}

// Removes and returns one entry, or none if they've all been drawn.
pub fn Race.next(edit self) -> Entry? {
  claim (result is none) == ((old self).entries().size == 0)
  claim if result is some(entry) { is_permutation(@entries() + [entry], (old self).entries()) }

  winner = try @runners.pop(finishes_before)
  @log_now = winner.log_finish
  winner.entry
}

fn finishes_before<Entry: Owned>(a: Runner<Entry>, b: Runner<Entry>) -> Bool {
  a.log_finish < b.log_finish
}

// A wait at a rate of 1. The fraction is never 0 or 1, so the wait's logarithm is finite.
fn unit_wait(edit rng: Rng) -> F64 {
  steps = 1 << 53
  -(F64(rng.between(1, steps - 1)) / F64(steps)).ln()
}

fn log_of_sum(log_a: F64, log_b: F64) -> F64 {
  max(log_a, log_b) + (-(log_a - log_b).abs()).exp().log1p()
}
