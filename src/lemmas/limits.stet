// Why the logarithms of the weights stay finite, and keep their order when they're rounded.

part of weights

// Each fork adds at most `max_log_total` to the heaviest before it. The rest is for rounding.
spec fn log_weight_limit(steps: Int) -> F64 {
  if 0 <= steps <= max_count { F64(steps) * (max_log_total + 1.0) } else { 0.0 }
}

proof fn limit_leaves_room(steps: Int) {
  require 0 <= steps < max_count
  claim log_weight_limit(steps) <= max_log_weight
  claim log_weight_limit(steps) <= log_weight_limit(steps + 1)
  claim every x: F64 {
    if 0.0 <= x <= log_weight_limit(steps) { x + max_log_total <= log_weight_limit(steps + 1) }
  }
}

proof fn adding_keeps_order(low: F64, high: F64) {
  require low <= high
  claim low + max_log_total <= high + max_log_total
}

proof fn dividing_keeps_order(low: F64, high: F64, divisor: F64) {
  require -1e19 <= low <= high <= -1.0, divisor > 0.0
  claim low / divisor <= high / divisor
}
