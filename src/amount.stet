// Positive numbers that may be far too large or small for a float, or even for a float's logarithm.
//
// A long detour at a tiny tolerance has so large a logarithm that whatever else was added to it
// would be lost to rounding. So the cost is kept apart, as a whole number, and only the difference
// of two costs is ever divided by the tolerance.

import ./weights { log_weight_of_detour }

// Any route's cost is in this range, and any difference of two such costs fits in an Int.
pub type Cost = Int where -(1 << 62) < it < 1 << 62

// This stands for e^(log_factor - cost / tolerance). The factor's logarithm has to be finite.
pub data Amount { cost: Cost, log_factor: F64 }

pub fn Amount.plus(self, other: Amount, tolerance: F64) -> Amount {
  claim result.cost == min(@cost, other.cost)

  cost = min(@cost, other.cost)
  (a, b) = (@log_factor_at(cost, tolerance), other.log_factor_at(cost, tolerance))
  Amount { cost, log_factor: max(a, b) + (-(a - b).abs()).exp().log1p() }
}

// The logarithm of this amount divided by the other. It may be infinite, but is never NaN.
pub fn Amount.log_over(self, other: Amount, tolerance: F64) -> F64 {
  cost = min(@cost, other.cost)
  @log_factor_at(cost, tolerance) - other.log_factor_at(cost, tolerance)
}

// The factor that the same amount would have with a lower cost.
fn Amount.log_factor_at(self, cost: Cost, tolerance: F64) -> F64 {
  @log_factor + log_weight_of_detour(@cost - cost, tolerance)
}
