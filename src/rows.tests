fn row(start: Int, goal: Int, travelers: Int) -> TripRow { TripRow { start, goal, travelers } }

test "a row's start is checked first, then its goal, and then its count" {
  good = row(0, 1, 1)
  missing = each(-1, 2, Int.min_value(), Int.max_value())
  negative = each(-1, Int.min_value())
  expect check_rows(2, [good, row(missing, missing, negative)]) fails :bad_row(1, :bad_start)
  expect check_rows(2, [good, row(0, missing, negative)]) fails :bad_row(1, :bad_goal)
  expect check_rows(2, [row(0, 1, negative), row(missing, 1, 1)]) fails :bad_row(0, :negative_count)
  expect check_rows(2, [row(missing, 1, 0)]) fails :bad_row(0, :bad_start)
}

test "the total may be 2^63 - 1, and no more" {
  full: List<TripRow> = [row(0, 1, Int.max_value() - 1), row(1, 1, 1), row(0, 1, 0)]
  expect check_rows(2, full) succeeds
  expect check_rows(2, full + [row(0, 0, 1), row(0, 0, -1)]) fails :bad_row(3, :total_too_high)
  expect check_rows(2, full + [row(0, 2, 1)]) fails :bad_row(3, :bad_goal)
}

test "a refusal names the rows and the fault" {
  expect RowFault.all.map(fault => "{TableError.bad_row(3, fault)}") == [
    "row 3's start isn't a node of the network",
    "row 3's goal isn't a node of the network",
    "row 3 has a negative number of travelers",
    "row 3 takes the total past 9223372036854775807 travelers",
  ]

  expect "{TableError.unreachable([0, 2])}"
    == "the travelers in rows [0, 2] can't reach their goals"
  expect "{TableError.bad_tolerance}" == "the tolerance has to be 0 or more"
}
