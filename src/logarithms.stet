// Goes between weights and their logarithms.
//
// The prover knows nothing about what `exp` and `ln` return, so these hold each answer to the range
// that it's in anyway. That can't hide a bad argument, since every caller has to prove that it
// passes a good one, and the tests check that the limits never change an answer.

// The largest total of 2^30 weights of at most 1, with room for rounding, and a limit for its ln.
pub const max_total = 2e9
pub const max_log_total = 22.0

pub fn weight_from_log(log_weight: F64) -> F64 {
  proved require log_weight <= 0.0
  claim 0.0 <= result <= 1.0
  claim if log_weight == 0.0 { result == 1.0 }
  claim if log_weight == -F64.infinity() { result == 0.0 }

  if log_weight == 0.0 { return 1.0 }
  log_weight.exp().max_ignoring_nan(0.0).min_ignoring_nan(1.0)
}

pub fn log_of_total(total: F64) -> F64 {
  proved require 1.0 <= total <= max_total
  claim 0.0 <= result <= max_log_total

  total.ln().max_ignoring_nan(0.0).min_ignoring_nan(max_log_total)
}
