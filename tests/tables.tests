import detours { Network, TableError, TripRow, TripTable }
import ./compare { has_same_digits, is_same_traffic }
import ./maps { Count, Demand, Node, Town, rows_of, three_ways, town_size, village }
import ./model

test "a table gives each link's expected traffic, and each row's costs" {
  rows = rows_of([(0, 3, 10), (3, 0, 10), (1, 2, 4), (2, 2, 9), (5, 3, 0)])
  study = TripTable.new(village(), rows, 10.0)
  expect study.expected_traffic.map(traffic => traffic.to_fixed(3))
    == ["7.311", "11.311", "6.689", "2.689", "14.000", "0.000"]
  expect study.least_costs == [40, 30, 75, 0, none]
  expect study.average_costs.map(cost => cost?.to_fixed(3) else "none")
    == ["42.689", "30.000", "75.000", "0.000", "none"]
}

test "a row of no travelers has its costs, but adds no traffic" {
  rows = rows_of([(0, 3, 5), (4, 3, 0), (5, 3, 0), (4, 1, 0), (5, 5, 3)])
  study = TripTable.new(three_ways(), rows, F64.infinity())
  expect study.least_costs == [40, 50, none, 30, 0]
  expect study.average_costs.map(cost => cost?.to_fixed(3) else "none")
    == ["50.000", "60.000", "none", "30.000", "0.000"]
  expect study.expected_traffic.map(traffic => traffic.to_fixed(3))
    == ["1.667", "1.667", "1.667", "1.667", "1.667", "0.000"]
}

test "a table's traffic and costs are the model's" (town: Town, demand: Demand) {
  links = town.links()
  rows = town.rows(demand)
  study = TripTable.new(town.network(), rows, town.tolerance())
  expect study.expected_traffic.size == links.size
  for link, expected in model.traffic(links, rows, town.tolerance()) {
    expect is_same_traffic(study.expected_traffic[link], expected)
  }

  for number, row in rows {
    ways = model.ways(links, row.start, row.goal, town.tolerance())
    expect study.least_costs[number] == ways.map(way => way.cost).min()
    if study.average_costs[number] is some(average) {
      expect not ways.is_empty() and has_same_digits(average, model.average_cost(ways))
    } else {
      expect ways.is_empty()
    }
  }
}

test "an empty table gives zeros" {
  study = TripTable.new(village(), [], 10.0)
  expect study.expected_traffic == List.filled(6, 0.0)
  expect study.least_costs.is_empty() and study.average_costs.is_empty()
  expect TripTable.new(Network.new(0, []), [], 10.0).expected_traffic.is_empty()
}

test "a bad tolerance is reported first, then a bad row, and then every unreachable one" {
  stranded = rows_of([(0, 5, 1), (0, 3, 1), (0, 4, 2)])
  negative = stranded + rows_of([(0, 3, -1)])
  missing = stranded + rows_of([(6, 7, -1)])
  expect TripTable.new(village(), stranded, 10.0) fails :unreachable([0, 2])
  expect TripTable.new(village(), negative, 10.0) fails :bad_row(3, :negative_count)
  expect TripTable.new(village(), missing, 10.0) fails :bad_row(3, :bad_start)

  rows = each(stranded, negative, missing, rows_of([]))
  expect TripTable.new(village(), rows, each(-1.0, F64.nan())) fails :bad_tolerance
}

test "travelers who are already at their goal count toward the total" {
  rows = rows_of([(0, 3, Int.max_value() - 1), (1, 3, 1), (2, 2, 1)])
  expect TripTable.new(village(), rows, 0.0) fails :bad_row(2, :total_too_high)
}

fn refusal(town: Town, rows: [TripRow]) -> TableError? {
  network = town.network()
  _ = TripTable.new(network, rows, town.tolerance()) catch error { return error }
  none
}

// Most of these rows are good, so that a table often gets as far as its later checks.
type Entry = good(Node, Node, Count) | huge(Node, Node) | wild(Int, Int, Int)

test "any table is accepted or refused as the model says" (town: Town, entries: List<Entry>) {
  rows = rows_of(entries.map(entry => match entry {
    :good(start, goal, count) => (start, goal, count.travelers())
    :huge(start, goal) => (start, goal, 1 << 62)
    :wild(start, goal, travelers) => (start, goal, travelers)
  }))

  expect refusal(town, rows) == model.refusal(town_size, town.links(), rows)
}

test "every row that can't reach its goal is listed" (town: Town, demand: Demand) {
  rows = rows_of(demand.map(((start, goal, count)) => (start, goal, count.travelers())))
  expect refusal(town, rows) == model.refusal(town_size, town.links(), rows)
}
