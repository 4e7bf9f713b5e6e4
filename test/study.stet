// Runs a traffic study at its real size: 200 zones in a city of 300 by 300 corners, with 5
// travelers from each zone to each. It prints how long each call takes, and panics if an answer is
// wrong.

import detours { TripRow, TripTable }
import math
import random
import ./streets { city, corners }

fn check_costs(study: TripTable) {
  links = study.network.links
  by_link =
    math.sum(List.filled_by(links.size, i => study.expected_traffic[i] * F64(links[i].cost)))
  by_row = math.sum(List.filled_by(study.rows.size, i => {
    F64(study.rows[i].travelers) * (study.average_costs[i] else panic("every zone can be reached"))
  }))

  Console.print("The cost is {by_link} by links, and {by_row} by rows.")
  if not by_link.is_near(by_row, by_row * 1e-10) { panic("the costs differ") }
}

fn check_loads(study: TripTable, loads: [Int]) {
  var surplus = List.filled(corners, 0)
  for number, link in study.network.links {
    surplus[link.from] -= loads[number]
    surplus[link.to] += loads[number]
  }

  if surplus.any(count => count != 0) { panic("a corner's arrivals and departures differ") }

  // Loads of 0 would balance too. Rounding errors go both ways, so they mostly cancel in a total.
  expected = math.sum(study.expected_traffic)
  if not F64(loads.sum()).is_near(expected, expected * 1e-3) { panic("the loads are too far off") }
}

fn main() {
  var rng = random.new(1)
  streets = city(edit rng)
  zones = rng.sample(List.filled_by(corners, node => node), 200)
  rows = zones.flat_map(start => zones.map(goal => TripRow { start, goal, travelers: 5 }))

  began = Clock.monotonic()
  study = TripTable.new(streets, rows, 25.0)
  planned = Clock.monotonic()
  loads = study.loads(edit rng)
  ended = Clock.monotonic()
  Console.print("{(planned - began).ms()} ms: a table of {rows.size} rows")
  Console.print("{(ended - planned).ms()} ms: its loads")

  check_costs(study)
  check_loads(study, loads)

  // A search for each row would take 17 minutes. This leaves room for a slow or busy machine.
  if ended - began > 3m { panic("the study should take seconds") }
}
