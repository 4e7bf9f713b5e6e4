type Small = Int where -40 <= it <= 40

fn value_of(amount: Amount, tolerance: F64) -> F64 {
  (amount.log_factor - F64(amount.cost) / tolerance).exp()
}

test "amounts add and divide as the numbers that they stand for" (parts: [Small; 4]) {
  tolerance = each(0.5, 7.0, F64.infinity())
  a = Amount { cost: parts[0], log_factor: F64(parts[1]) }
  b = Amount { cost: parts[2], log_factor: F64(parts[3]) }
  (x, y) = (value_of(a, tolerance), value_of(b, tolerance))
  expect value_of(a.plus(b, tolerance), tolerance).is_near(x + y, (x + y) * 1e-12)
  expect a.log_over(b, tolerance).is_near((x / y).ln(), 1e-12)
}

test "a cost that two amounts share takes nothing from their precision" (cost: Cost) {
  tolerance = each(1.0, 1e-20, 5e-324, 0.0)
  one = Amount { cost, log_factor: 0.0 }
  expect one.plus(one, tolerance).log_over(one, tolerance).is_near(2.0.ln(), 1e-15)
}

test "at the tiniest tolerance, the cheaper amount is all that counts" {
  cheap = Amount { cost: 7, log_factor: 0.0 }
  dear = Amount { cost: 8, log_factor: 1e9 }
  expect dear.plus(cheap, 5e-324) == cheap
  expect cheap.log_over(dear, 5e-324) == F64.infinity()
}
