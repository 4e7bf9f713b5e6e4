type LogWeight = F64 where it <= 0.0
type Total = F64 where 1.0 <= it <= max_total

test "the limits never change a weight" (log_weight: LogWeight) {
  expect weight_from_log(log_weight) == log_weight.exp()
}

test "the limits never change a logarithm" (total: Total) {
  expect log_of_total(total) == total.ln()
}

test "the limits change no weight or logarithm at the ends of their ranges" {
  log_weight = each(0.0, -0.0, -5e-324, -1e-16, -708.0, -745.0, -746.0, -F64.infinity())
  expect weight_from_log(log_weight) == log_weight.exp()
  total = each(1.0, 1.0 + F64.epsilon(), max_total)
  expect log_of_total(total) == total.ln()
}
