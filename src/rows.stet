// The rows of a table of trips, and why a table may be refused.

import ./network { Link }
import ./paths { is_least_cost }

// Some travelers who make the same trip. A row's number is its index in the table.
pub data TripRow { start: Int, goal: Int, travelers: Int }

pub type RowFault = bad_start | bad_goal | negative_count | total_too_high

// `unreachable` has the number of each row whose travelers can't reach their goal, in order.
pub type TableError = bad_tolerance | bad_row(Int, RowFault) | unreachable(List<Int>)

pub TableError is Shown {
  fn text(self) -> Text {
    match self {
      :bad_tolerance => "the tolerance has to be 0 or more"
      :bad_row(row, :bad_start) => "row {row}'s start isn't a node of the network"
      :bad_row(row, :bad_goal) => "row {row}'s goal isn't a node of the network"
      :bad_row(row, :negative_count) => "row {row} has a negative number of travelers"
      :bad_row(row, :total_too_high) => "row {row} takes the total past {Int.max_value()} travelers"
      :unreachable(rows) => "the travelers in rows {rows} can't reach their goals"
    }
  }
}

// Refuses the first row that's wrong, which takes no search.
pub fn check_rows(node_count: Size, rows: [TripRow]) fails TableError {
  claim never panics
  claim succeeds == are_good_rows(node_count, rows)
  claim succeeds or fails :bad_row(_, _)
  claim if fails :bad_row(number, fault) { is_first_fault(node_count, rows, number, fault) }

  var total = 0
  for number, row in rows {
    if not (0 <= row.start < node_count) { fail :bad_row(number, :bad_start) }
    if not (0 <= row.goal < node_count) { fail :bad_row(number, :bad_goal) }
    if row.travelers < 0 { fail :bad_row(number, :negative_count) }
    total = total.checked_add(row.travelers) else fail :bad_row(number, :total_too_high)
  }
}

// Refuses all the rows that have travelers but no least cost.
pub fn check_reachable(links: [Link], rows: [TripRow], least_costs: [Int?]) fails TableError {
  proved require least_costs.size == rows.size
  proved require every number, row in rows {
    is_least_cost(links, row.start, row.goal, least_costs[number])
  }

  claim never panics
  claim succeeds == every row in rows { not is_stranded(links, row) }
  claim succeeds
    == every number, row in rows { row.travelers <= 0 or least_costs[number] is not none }
  claim succeeds or fails :unreachable(_)
  claim if fails :unreachable(numbers) { lists_the_stranded(links, rows, numbers) }

  var stranded = List<Int>()
  for number, row in rows {
    if row.travelers > 0 and least_costs[number] is none { stranded.push(number) }
  }

  if not stranded.is_empty() { fail :unreachable(stranded) }
}

// For each node, the numbers of the rows whose goal it is.
pub fn numbers_by_goal(node_count: Size, rows: [TripRow]) -> List<List<Size>> {
  proved require are_good_rows(node_count, rows)
  claim never panics
  claim result.size == node_count
  claim every goal, numbers in result {
    every number in numbers { number < rows.size and rows[number].goal == goal }
  }

  claim every number, row in rows { result[row.goal].has(number) }
  claim every goal, numbers in result {
    numbers.map(number => rows[number]) == rows_with_goal(rows, goal)
  }

  var by_goal = List.filled(node_count, List<Size>())
  for number, row in rows { by_goal[row.goal].push(number) }

  by_goal
}

// How many of the rows' travelers start at each node. Loads are worked out from this alone, so they
// don't depend on how the travelers were divided into rows.
pub fn gather(node_count: Size, rows: [TripRow]) -> List<Int> {
  proved require are_good_rows(node_count, rows)
  claim never panics
  claim is_gathered(node_count, rows, result)
  claim every node, count in result {
    count == 0 or any row in rows { row.start == node and row.travelers > 0 }
  }

  var waiting = List.filled(node_count, 0)
  for row in rows { waiting[row.start] += row.travelers }

  waiting
}

pub spec fn rows_with_goal(rows: [TripRow], goal: Int) -> [TripRow] {
  rows.filter(row => row.goal == goal)
}

pub spec fn travelers_in(rows: [TripRow]) -> Int { rows.sum(row => row.travelers) }

pub spec fn starting_at(rows: [TripRow], node: Int) -> Int {
  rows.sum(row => if row.start == node { row.travelers } else { 0 })
}

pub spec fn is_gathered(node_count: Int, rows: [TripRow], waiting: [Int]) -> Bool {
  waiting.size == node_count
    and waiting.sum() == travelers_in(rows)
    and every node, count in waiting { count == starting_at(rows, node) and count >= 0 }
}

pub proof fn one_goals_rows_are_good(node_count: Int, rows: [TripRow], goal: Int) {
  require are_good_rows(node_count, rows)
  claim are_good_rows(node_count, rows_with_goal(rows, goal))
}

pub spec fn are_good_rows(node_count: Int, rows: [TripRow]) -> Bool {
  travelers_in(rows) < 1 << 63 and every row in rows {
    0 <= row.start < node_count and 0 <= row.goal < node_count and row.travelers >= 0
  }
}

// The rows are good, and all their travelers can reach their goals.
pub spec fn can_be_served(links: [Link], node_count: Int, rows: [TripRow]) -> Bool {
  are_good_rows(node_count, rows) and every row in rows { not is_stranded(links, row) }
}

// The error says truly what's wrong with the rows, and nothing that comes before it is wrong.
pub spec fn explains(error: TableError, links: [Link], node_count: Int, rows: [TripRow]) -> Bool {
  match error {
    :bad_tolerance => false
    :bad_row(number, fault) => is_first_fault(node_count, rows, number, fault)
    :unreachable(numbers) =>
      are_good_rows(node_count, rows) and lists_the_stranded(links, rows, numbers)
  }
}

spec fn is_first_fault(node_count: Int, rows: [TripRow], number: Int, fault: RowFault) -> Bool {
  row = rows.get(number) else return false
  has_start = 0 <= row.start < node_count
  has_goal = 0 <= row.goal < node_count
  are_good_rows(node_count, rows[..number]) and match fault {
    :bad_start => not has_start
    :bad_goal => has_start and not has_goal
    :negative_count => has_start and has_goal and row.travelers < 0
    :total_too_high =>
      has_start and has_goal and travelers_in(rows[..number]) + row.travelers >= 1 << 63
  }
}

pub spec fn is_stranded(links: [Link], row: TripRow) -> Bool {
  row.travelers > 0 and is_least_cost(links, row.start, row.goal, none)
}

// There's at least one such row, and the list has the number of each, in order, and nothing else.
spec fn lists_the_stranded(links: [Link], rows: [TripRow], numbers: [Int]) -> Bool {
  numbers.size > 0
    and (every number, row in rows { numbers.has(number) == is_stranded(links, row) })
    and every later, number in numbers {
      0 <= number < rows.size and every earlier in 0..later { numbers[earlier] < number }
    }
}
