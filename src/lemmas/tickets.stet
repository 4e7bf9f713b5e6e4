// Why a fork's tickets fit in an Int, whatever the rounding.

part of fork

// The sum of the first few weights, rounded at each step as `total_of` rounds it.
spec fn sum_up_to(weights: [F64], count: Int) -> F64 {
  if 0 < count <= weights.size { sum_up_to(weights, count - 1) + weights[count - 1] } else { 0.0 }
}

proof fn sum_grows(weights: [F64], few: Int, many: Int) {
  require every weight in weights { 0.0 <= weight <= 1.0 }
  require 0 <= few <= many <= weights.size
  claim 0.0 <= sum_up_to(weights, few) <= sum_up_to(weights, many)
}

proof fn nothing_stays_nothing(log_weight: F64, heaviest: F64) {
  require heaviest >= -max_log_weight
  claim if log_weight == -F64.infinity() { log_weight - heaviest == -F64.infinity() }
}

proof fn heaviest_has_a_chance(weight: F64, total: F64) {
  require 1.0 <= total <= max_total
  claim if weight == 1.0 { weight / total >= 1e-10 }
}

proof fn total_is_near_the_heaviest(log_weight: F64, heaviest: F64, log_total: F64) {
  require log_weight <= heaviest, -max_log_weight <= heaviest <= max_log_weight
  require 0.0 <= log_total <= max_log_total
  claim log_weight <= heaviest + log_total
  claim if log_weight == heaviest { heaviest + log_total <= log_weight + max_log_total } by {
    // Equal floats may differ in the sign of a zero, which makes no difference to this sum.
    prove heaviest + max_log_total == log_weight + max_log_total
  }
}

// One more branch adds less than 1e-12 to the error in the tickets, and there are at most 2^30.
proof fn stays_within_rounding(
  held: Int,
  tickets: Int,
  sum: F64,
  weight: F64,
  total: F64,
  count: Int,
) {
  require 0 <= count < max_count, 0 <= held <= Int.max_value(), 0 <= tickets <= 1 << 62
  require 0.0 <= weight <= 1.0,
    1.0 <= total <= max_total,
    0.0 <= sum <= total,
    sum + weight <= total
  require F64(tickets) <= weight / total * tickets_for_certainty
  require F64(held) / tickets_for_certainty <= sum / total + F64(count) * 1e-12
  claim held + tickets <= Int.max_value()
  claim F64(held + tickets) / tickets_for_certainty
    <= (sum + weight) / total + F64(count + 1) * 1e-12
}
