// Some links out of one node, and the total weight of any run of them, found in logarithmic time.
//
// The totals are kept in a binary tree, and are only ever added. Taking a heavy link's weight off a
// total would leave nothing of the light ones but rounding errors.

import ./amount { Amount }
import ./network { max_cost }

// The second half of `totals` has the links' weights. In the first, item i is the sum of items 2i
// and 2i + 1, and item 0 isn't used.
pub type Menu { pub readonly links: List<Size>, tolerance: F64, totals: List<Amount> }
  claim is_rising(@links) and @totals.size == 2 * @links.size
  claim every total in @totals { 0 <= total.cost <= max_cost }

pub spec fn is_rising(links: [Size]) -> Bool {
  every later in 0..links.size {
    every earlier in 0..later { links[earlier] < links[later] }
  }
}

pub fn Menu.new(take links: List<Size>, weights: [Amount], tolerance: F64) -> Menu {
  proved require is_rising(links) and weights.size == links.size
  proved require every weight in weights { 0 <= weight.cost <= max_cost }
  claim result.links == old links

  var totals = weights + weights
  for i in reverse 1..links.size { totals[i] = totals[2 * i].plus(totals[2 * i + 1], tolerance) }

  Menu { links, tolerance, totals }
}

// The total for the links whose numbers are in `low..high`, or none if there are no such links.
pub fn Menu.weight_between(self, low: Int, high: Int) -> Amount? {
  claim terminates
  claim never panics
  claim (result is not none) == any link in @links { low <= link < high }
  claim if result is some(total) { 0 <= total.cost <= max_cost }

  var from = @links.size + @links.partition_point(link => link < low)
  var to = @links.size + @links.partition_point(link => link < high)
  if from >= to { return none }

  var total = @totals[from]
  from += 1
  while from < to {
    decreases to

    if from % 2 == 1 { total = total.plus(@totals[from], @tolerance) }
    if to % 2 == 1 { total = total.plus(@totals[to - 1], @tolerance) }
    from = (from + 1) / 2
    to /= 2
  }

  total
}
