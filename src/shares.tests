expect divide(0, 100, [3, 1]) == [75, 25] and divide(0, 80, [50, 30, 20]) == [40, 24, 16]
expect divide(5, 9, [7]) == [9] and divide(5, 0, [3, 1]) == [0, 0]

// What each receiver has been given, after steps that sent these amounts.
fn parts_after(amounts: [Amount], weights: [Weight]) -> List<i128> {
  var parts = List.filled(weights.size, i128(0))
  for amount in amounts {
    for index, more in divide(parts.sum(), amount, weights) { parts[index] += more }
  }

  parts
}

test "a drizzle of single units is shared too" {
  expect parts_after(List.filled(400, Amount(1)), [3, 1]) == [300, 100]
  expect parts_after(List.filled(21, Amount(1)), [1, 2, 3, 4, 5, 6]) == [1, 2, 3, 4, 5, 6]
}

test "the largest amounts and shares don't overflow" {
  most = i128(Int.max_value())
  expect parts_after(List.filled(2000, Amount(most)), [1_000_000, 999_000, 1000])
    == [most * 1000, most * 999, most]
}

// Giving the odd units to the largest remainders would make these 4, 4, 2 and then 5, 5, 1.
test "a receiver never has to give a unit back" {
  expect parts_after([10], [6, 6, 2]) == [4, 5, 1] and divide(10, 1, [6, 6, 2]) == [1, 0, 0]
}

type Weights = List<Weight> where 1 <= it.size <= 16

test "the parts add up, follow the shares, and don't depend on the steps" (
  amounts: List<u32>,
  weights: Weights,
) {
  total = amounts.sum()
  parts = parts_after(amounts.map(amount => Amount(amount)), weights)
  expect parts.sum() == total and parts == parts_after([total], weights)

  slack = if weights.size <= 4 { 1 } else { 2 }
  for index, weight in weights {
    expect (parts[index] * weights.sum() - i128(total) * weight).abs() < slack * weights.sum()
  }
}
