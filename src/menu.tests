type Gap = Int where 1 <= it <= 3
type Extra = Int where 0 <= it <= 200
type Items = List<(Gap, Extra, u8)> where it.size <= 24

// The weights differ by up to e^200, so a light run would be lost beside a heavy link.
test "every run's weight is the sum of its links'" (items: Items) {
  var links = List<Size>(), end = 0
  for (gap, _, _) in items {
    end += gap
    links.push(end - 1)
  }

  weights = items.map(((_, cost, factor)) => Amount { cost, log_factor: F64(factor) / 100.0 })
  menu = Menu.new(links, weights, 1.0)
  for low in 0..=end {
    var sum = 0.0
    for high in low..=end {
      total = menu.weight_between(low, high)
      found = total.map(amount => (amount.log_factor - F64(amount.cost)).exp()) else 0.0
      expect found.is_near(sum, sum * 1e-12)
      if links.find(high) is some(i) { sum += (weights[i].log_factor - F64(weights[i].cost)).exp() }
    }
  }
}
