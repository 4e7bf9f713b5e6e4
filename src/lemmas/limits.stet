// Why the logarithms of the weights stay finite, and keep their order when they're rounded.

part of weights

// A fork's unit is no more than the weight of a fork that it leads to. The rest is for rounding.
const max_unit_step = max_log_total + 3.0
const max_log_unit = max_log_weight / 2.0

spec fn log_unit_limit(steps: Int) -> F64 {
  if 0 <= steps <= max_count { F64(steps) * (max_unit_step + 1.0) } else { 0.0 }
}

proof fn limit_leaves_room(steps: Int) {
  require 0 <= steps < max_count
  claim log_unit_limit(steps) <= max_log_unit
  claim log_unit_limit(steps) <= log_unit_limit(steps + 1)
  claim every x: F64 {
    if 0.0 <= x <= log_unit_limit(steps) { x + max_unit_step <= log_unit_limit(steps + 1) }
  }
}

// The log weight of a way's own link, and the fork that it leads to.
spec fn Ways.step(self, at: Int) -> F64 {
  log_weight_of_detour(detour_of(@links[@numbers[at]], @distances), @tolerance)
}

spec fn Ways.next(self, at: Int) -> Fork { @forks[@links[@numbers[at]].to] }

spec fn Ways.is_cheapest(self, at: Int) -> Bool {
  is_cheapest_way_on(@links[@numbers[at]], @distances)
}

spec fn Ways.are_exits_in(self, log_unit: F64, exits: [Exit]) -> Bool {
  exits.size == @numbers.size and every i, exit in exits {
    identical(exit.log_weight, @step(i) + @next(i).log_weight_in(log_unit))
  }
}

proof fn rough_exits_are_in_range(ways: Ways, rough: [Exit]) {
  require ways.are_exits_in(base_log_unit, rough)
  claim every i, exit in rough {
    exit.log_weight <= ways.next(i).log_unit + max_unit_step
      and exit.log_weight <= max_log_weight
      and if ways.is_cheapest(i) { exit.log_weight >= 0.0 }
  } by {
    rough_weight_is_in_range(ways.step(i), ways.next(i))
  }
}

proof fn exits_are_near_their_unit(ways: Ways, rough: [Exit], exits: [Exit], heaviest: F64) {
  require ways.are_exits_in(base_log_unit, rough), ways.are_exits_in(heaviest.floor(), exits)
  require every exit in rough { exit.log_weight <= heaviest }
  require any exit in rough { exit.log_weight == heaviest }

  spec log_unit = heaviest.floor()
  claim log_unit <= heaviest and (log_unit == 0.0 or log_unit >= 1.0)
  claim any next in ways.forks { heaviest <= next.log_unit + max_unit_step }
  claim every exit in exits { exit.log_weight <= 1.5 }
  claim any exit in exits { exit.log_weight >= -0.5 }
  claim if log_unit == 0.0 {
    any exit in exits { exit.log_weight >= 0.0 }
  }

  claim every i, exit in exits {
    if ways.tolerance == 0.0 and not ways.is_cheapest(i) { exit.log_weight == -F64.infinity() }
  }

  rough_exits_are_in_range(ways, rough)
  prove 0.0 <= heaviest <= max_log_weight
  floor_is_near(heaviest)
  prove every i, exit in exits {
    exit.log_weight <= 1.5 and if rough[i].log_weight == heaviest { exit.log_weight >= -0.5 }
  } by {
    weight_is_near_its_unit(ways.step(i), ways.next(i), log_unit)
  }

  prove every i, exit in exits {
    if log_unit == 0.0 and ways.is_cheapest(i) { exit.log_weight >= 0.0 }
  } by {
    // Without this step, the search is long enough that it might fail in a user's program.
    cheapest_weighs_at_least_one(ways.step(i), ways.next(i), log_unit)
  }
}

proof fn fork_is_in_range(exits: [Exit], fork: Fork) {
  require every exit in exits {
    exit.log_weight <= 1.5 and exit.log_weight <= fork.log_weight
  }

  require any exit in exits { fork.log_weight <= exit.log_weight + max_log_total }
  require any exit in exits { exit.log_weight >= -0.5 }
  require fork.log_unit >= 1.0
    or (fork.log_unit == 0.0 and any exit in exits { exit.log_weight >= 0.0 })
  claim is_in_range(fork)

  // This keeps the search short.
  prove every exit in exits { exit.log_weight + max_log_total <= max_log_total + 1.5 }
}

// In these three, `step` is the log weight of a link, and `next` is the fork that it leads to.
proof fn rough_weight_is_in_range(step: F64, next: Fork) {
  require step <= 0.0, is_in_range(next), next.log_unit <= max_log_unit
  claim step + next.log_weight_in(base_log_unit) <= next.log_unit + max_unit_step <= max_log_weight

  prove step + next.log_weight_in(base_log_unit) <= next.log_weight_in(base_log_unit)
}

proof fn weight_is_near_its_unit(step: F64, next: Fork, log_unit: F64) {
  require step <= 0.0, is_in_range(next), next.log_unit <= max_log_unit
  require 0.0 <= log_unit <= max_log_weight

  spec rough = step + next.log_weight_in(base_log_unit)
  claim if rough <= log_unit + 1.0 { step + next.log_weight_in(log_unit) <= 1.5 } by {
    cases step < -1e13
  }

  claim if rough >= log_unit { step + next.log_weight_in(log_unit) >= -0.5 } by {
    cases step < -1e13
  }
}

proof fn cheapest_weighs_at_least_one(step: F64, next: Fork, log_unit: F64) {
  require is_in_range(next)
  claim if step == 0.0 and log_unit == 0.0 { step + next.log_weight_in(log_unit) >= 0.0 }
}

proof fn floor_is_near(x: F64) {
  require 0.0 <= x <= max_log_weight
  claim x.floor() <= x <= x.floor() + 1.0
  claim x.floor() == 0.0 or x.floor() >= 1.0
}

proof fn dividing_keeps_order(low: F64, high: F64, divisor: F64) {
  require -1e19 <= low <= high <= -1.0, divisor > 0.0
  claim low / divisor <= high / divisor
}
