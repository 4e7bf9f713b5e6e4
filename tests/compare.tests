// How near a float or a sampled count has to be to what's expected.

// Whether a chance has the model's first 10 digits, however small it is. Below 1e-300, floats begin
// to run out of digits.
pub fn has_same_digits(found: F64, expected: F64) -> Bool {
  found.is_near(expected, expected * 1e-10 + 1e-300)
}

// The same for traffic, where a crowd of up to 1e19 multiplies those last digits.
pub fn is_same_traffic(found: F64, expected: F64) -> Bool {
  found.is_near(expected, expected * 1e-10 + 1e-281)
}

// The same for a logarithm, which may be huge, or minus infinity.
pub fn is_same_logarithm(found: F64, expected: F64) -> Bool {
  if not expected.is_finite() { return found == expected }
  found.is_near(expected, 1e-12 * max(expected.abs(), 1.0))
}

// By Bernstein's inequality, a fair count is further out than this less than once in 10^10 tries.
pub fn is_plausible(count: Int, draws: Int, probability: F64) -> Bool {
  mean = F64(draws) * probability
  F64(count).is_near(mean, 7.0 * (mean * (1.0 - probability)).sqrt() + 16.0)
}

// Whether counts whose squared errors have this sum could have no more than this variance. The
// margin is the one above, for a square of a binomial count.
pub fn is_within_variance(squares: F64, draws: Int, variance: F64) -> Bool {
  spread = (F64(draws) * (2.0 * variance * variance + variance)).sqrt()
  squares <= F64(draws) * variance + 7.0 * spread + 16.0
}
