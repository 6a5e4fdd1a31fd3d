fn outputs() -> List<Output> {
  [
    Output { name: "rain", kind: :water, min: 10.0, max: 1000.0 },
    Output { name: "heat", kind: :level, min: -2.0, max: 35.0 },
  ]
}

fn reply(rain: Str, heat: Str) -> Values { Map.of_pairs([("heat", heat), ("rain", rain)]) }

test "plausible values are read, in the order of the outputs" {
  expect check(outputs(), reply("1000", "-2"), 3600) == [
    Reading { name: "rain", value: :water(1000) },
    Reading { name: "heat", value: :level(-2.0) },
  ]
  expect check(outputs(), reply("10", "3.5e1"), 3600)[1].value == :level(35.0)
}

test "an impossible level is rejected" {
  heat = each("35.001", "-2.1", "NaN", "nan", "inf", "-Infinity", "1e999", "", "*****")
  expect check(outputs(), reply("500", heat), 3600) fails Rejection.impossible(
    "heat",
    _,
    "a number from -2 to 35",
  )
}

test "impossible water is rejected" {
  rain = each("1001", "9", "-5", "12.5", "NaN", "99999999999999999999")
  expect check(outputs(), reply(rain, "20"), 3600) fails Rejection.impossible(
    "rain",
    _,
    "a whole number from 10 to 1000",
  )
}

test "the range of water follows the step, and is rounded outward" {
  expect check(outputs(), reply("501", "20"), 1800) fails Rejection.impossible(
    _,
    _,
    "a whole number from 5 to 500",
  )
  expect check(outputs(), reply("2", "20"), 1) fails Rejection.impossible(
    _,
    _,
    "a whole number from 0 to 1",
  )
}

test "a reply has the declared outputs and no others" {
  only_heat: Values = Map.of_pairs([("heat", "20")])
  expect check(outputs(), only_heat, 60) fails Rejection.missing("rain")
  expect check_levels(outputs(), only_heat).size == 1
  expect check_levels(outputs(), reply("1", "20")) fails Rejection.undeclared("rain")
}

test "a level keeps every digit when it's passed on" (level: F64) {
  if level.is_finite() { expect "{Value.level(level)}".to_float() == level }
}
