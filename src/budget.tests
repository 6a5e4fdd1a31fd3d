import ./readings { Value }

fn reported(values: [Value]) -> List<Reading> { values.map(value => Reading { name: "x", value }) }

test "a leak is negative, and water from nowhere is positive" {
  error = each(-4, 0, 1)
  var budget = Budget.new(Map.of_pairs([("soil", 500), ("snow", 90)]))
  budget.add_step(100, reported([
    :store(460 + error),
    :store(87),
    :gain(7),
    :loss(30),
    :water(120),
    :level(2.0),
  ]))
  expect budget.unexplained() == error
}

test "sums are exact past 63 bits" {
  most = Int.max_value()
  var budget = Budget.new(Map.of_pairs([("deep", most), ("ice", most)]))
  flows: List<Value> = [:gain(most), :loss(most), :water(most), :water(most)]
  for _ in 0..3 {
    budget.add_step(2 * i128(most), reported(flows + [:store(most), :store(most - 1)]))
  }

  expect budget.opening == 2 * i128(most) and budget.sent == 6 * i128(most)
  expect budget.unexplained() == -1
}
