import ./readings { Value }

fn reported(values: [Value]) -> List<Reading> { values.map(value => Reading { name: "x", value }) }

test "a leak is negative, and water from nowhere is positive" {
  error = each(-4, 0, 1)
  var budget = Budget.new(Map.of_pairs([("soil", 500), ("snow", 90)]))
  budget.add_step(
    100,
    reported([:store(460 + error), :store(87), :gain(7), :loss(30), :water(120), :level(2.0)]),
    60,
  )
  expect budget.unexplained() == error
}

test "sums are exact past 63 bits" {
  most = Int.max_value()
  var budget = Budget.new(Map.of_pairs([("deep", most), ("ice", most)]))
  flows: List<Value> = [:gain(most), :loss(most), :water(most), :water(most)]
  for _ in 0..3 {
    budget.add_step(2 * i128(most), reported(flows + [:store(most), :store(most - 1)]), 60)
  }

  expect budget.opening == 2 * i128(most) and budget.sent == 6 * i128(most)
  expect budget.unexplained() == -1
}

test "it last balanced at the end of the latest step that left nothing unexplained" {
  var budget = Budget.new(Map.of_pairs([("soil", 5)])), times = List<Seconds>()
  for index, held in [4, 5, 6, 5, 3] {
    budget.add_step(0, reported([:store(held)]), 10 * (index + 1))
    times.push(budget.balanced_at)
  }

  expect times == [0, 20, 20, 40, 40]
}
