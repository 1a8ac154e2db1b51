import random

// Returns the positions at which a search would stop.
fn IndexedColumn.stops(self, right: Text) -> List<Size> {
  var stops = List<Size>(), at = @next_to_try(right, 0)
  while at < @column.size() {
    stops.push(at)
    at = @next_to_try(right, at)
  }

  stops
}

test "no position that meets the right side is skipped" (seed: Int) {
  sign = each(Sign.all)
  choices: List<Text?> = [none, "none", "-3", "2", "02", "9", "10"]
  var rng = random.new(seed), indexed = IndexedColumn.new(sign), values: List<Text?> = [none]
  for _ in 0..rng.below(30) {
    value = choices[rng.below(choices.size)]
    for _ in 0..[1, 1, 15, 70][rng.below(4)] {
      indexed.push(value)
      values.push(value)
    }
  }

  for right in choices.filter_map(choice => choice) {
    stops = Set.of(indexed.stops(right))
    for at, value in values {
      if value is some(left) and sign.holds(left, right) { expect stops.has(at) }
    }
  }
}

test "one value in a long column is found in few stops" {
  (sign, usual, rare): (Sign, Text, Text) = each(
    (Sign.equal, "4", "5"),
    (:unequal, "5", "05"),
    (:less, "5", "4"),
    (:at_most, "10", "5"),
    (:greater, "5", "10"),
    (:at_least, "4", "5"),
  )
  var indexed = IndexedColumn.new(sign)
  for at in 1..100_000 {
    indexed.push(if at == 70_001 { rare } else { usual })
  }

  stops = indexed.stops("5")
  expect stops.has(70_001) and stops.size < 100
}
