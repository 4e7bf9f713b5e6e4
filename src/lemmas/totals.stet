// Why a fork's weights add up as they should, whatever the rounding.

part of fork

// The sum of the first few weights, rounded at each step as `total_of` rounds it.
spec fn sum_up_to(weights: [F64], count: Int) -> F64 {
  if 0 < count <= weights.size { sum_up_to(weights, count - 1) + weights[count - 1] } else { 0.0 }
}

spec fn is_total_of(weights: [F64], total: F64) -> Bool {
  weights.size <= max_count
    and (every weight in weights { 0.0 <= weight <= 1.0 })
    and identical(total, sum_up_to(weights, weights.size))
    and 1.0 <= total <= max_total
}

proof fn sum_grows(weights: [F64], few: Int, many: Int) {
  require every weight in weights { 0.0 <= weight <= 1.0 }
  require 0 <= few <= many <= weights.size
  claim 0.0 <= sum_up_to(weights, few) <= sum_up_to(weights, many)
}

proof fn nothing_stays_nothing(log_weight: F64, heaviest: F64) {
  require heaviest >= -max_log_weight
  claim if log_weight == -F64.infinity() { log_weight - heaviest == -F64.infinity() }
}

proof fn total_is_near_the_heaviest(exits: [Exit], heaviest: F64, log_total: F64) {
  require every exit in exits { exit.log_weight <= heaviest }
  require -max_log_weight <= heaviest <= max_log_weight, 0.0 <= log_total <= max_log_total
  claim every exit in exits {
    exit.log_weight <= heaviest + log_total
      and if exit.log_weight == heaviest { heaviest + log_total <= exit.log_weight + max_log_total }
  } by {
    total_is_near_one_exit(exit.log_weight, heaviest, log_total)  // This keeps the search short.
  }
}

proof fn total_is_near_one_exit(log_weight: F64, heaviest: F64, log_total: F64) {
  require log_weight <= heaviest, -max_log_weight <= heaviest <= max_log_weight
  require 0.0 <= log_total <= max_log_total
  claim log_weight <= heaviest + log_total
  claim if log_weight == heaviest { heaviest + log_total <= log_weight + max_log_total } by {
    // Equal floats may differ in the sign of a zero, which makes no difference to this sum.
    prove heaviest + max_log_total == log_weight + max_log_total
  }
}
