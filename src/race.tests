import random
import ../tests/compare { is_plausible }

const races = 20_000

// Each entry is its index.
fn race_of(log_weights: [F64], edit rng: Rng) -> Race<Int> {
  var race = Race<Int>.new(tolerance: 1.0)
  for entry, log_weight in log_weights {
    race.enter(entry, Amount { cost: 0, log_factor: log_weight }, edit rng)
  }

  race
}

fn finishers(take race: Race<Int>) -> List<Int> {
  var order = List<Int>()
  while race.next() is some(entry) { order.push(entry) }

  order
}

test "each draw follows the weights that are left, however large or small those are" {
  scale = each(0.0, 5000.0, -5000.0)
  var rng = random.new(1), counts = Map<List<Int>, Int>()
  for _ in 0..races {
    counts.increment(finishers(race_of([1.0, 2.0, 3.0].map(w => scale + w.ln()), edit rng)))
  }

  expect counts.size == 6
  for order, count in counts {
    expect order.sorted() == [0, 1, 2]
    (first, second) = (F64(order[0] + 1), F64(order[1] + 1))
    expect is_plausible(count, races, first / 6.0 * second / (6.0 - first))
  }
}

test "an entry that joins late has just the chance of its weight" {
  var rng = random.new(1), wins = 0
  for _ in 0..races {
    var race = race_of([0.0, 0.0, 0.0], edit rng)
    _ = race.next()
    _ = race.next()
    race.enter(3, Amount { cost: 0, log_factor: 2.0.ln() }, edit rng)
    if race.next() == 3 { wins += 1 }
  }

  expect is_plausible(wins, races, 2.0 / 3.0)
}

test "light entries keep their odds once a far heavier one is gone" {
  var rng = random.new(1), counts = Map<List<Int>, Int>()
  for _ in 0..races {
    counts.increment(finishers(race_of([-900.0, 0.0, -900.0 + 3.0.ln()], edit rng)))
  }

  expect counts.keys().sorted() == [[1, 0, 2], [1, 2, 0]]
  expect is_plausible(counts[[1, 0, 2]], races, 0.25)
}
