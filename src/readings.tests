import ./quantities { Bound }

fn bound(text: Str) -> Bound {
  Bound { written: json.Number.of(text) else never, nearest: text.to_float() else never }
}

fn output(name: season.Name, kind: Kind, min: Str, max: Str) -> Output {
  Output { name, kind, min: bound(min), max: bound(max) }
}

fn outputs() -> List<Output> {
  [output("rain", :water, "10", "1000"), output("heat", :level, "-2", "35")]
}

fn reply(rain: Str, heat: Str) -> Values { Map.of_pairs([("heat", heat), ("rain", rain)]) }

fn lake() -> List<Output> { [output("lake", :store, "10", "9e18")] }

fn holding(amount: Str) -> Values { Map.of_pairs([("lake", amount)]) }

test "plausible values are read, in the order of the outputs" {
  expect check(outputs(), reply("1000", "-2"), 3600) == [
    Reading { name: "rain", value: :water(1000) },
    Reading { name: "heat", value: :level(-2.0) },
  ]
  expect check(outputs(), reply("10", "3.5e1"), 3600)[1].value == :level(35.0)
}

test "a reply has the declared outputs and no others" {
  only_heat: Values = Map.of_pairs([("heat", "20")])
  expect check(outputs(), only_heat, 60) fails Rejection.missing("rain")
  expect check_snapshot(outputs(), only_heat).levels.size == 1
  expect check_snapshot(outputs(), reply("1", "20")) fails Rejection.undeclared("rain")
}

test "an impossible level is rejected" {
  heat = each("35.001", "-2.1", "NaN", "nan", "inf", "-Infinity", "1e999", "", "*****")
  expect check(outputs(), reply("500", heat), 3600) fails Rejection.impossible(
    "heat",
    _,
    "a number from -2 to 35",
  )
}

test "a level keeps every digit when it's passed on" (level: F64) {
  if level.is_finite() { expect "{Value.level(level)}".to_float() == level }
}

test "impossible water is rejected" {
  rain = each("1001", "9", "-5", "12.5", "NaN", "99999999999999999999")
  expect check(outputs(), reply(rain, "20"), 3600) fails Rejection.impossible(
    "rain",
    _,
    "a whole number from 10 to 1000",
  )
}

test "the range of water follows the step, and is rounded outward" {
  expect check(outputs(), reply("501", "20"), 1800) fails Rejection.impossible(
    _,
    _,
    "a whole number from 5 to 500",
  )
  expect check(outputs(), reply("2", "20"), 1) fails Rejection.impossible(
    _,
    _,
    "a whole number from 0 to 1",
  )
}

test "a gain or a loss is read and checked as water is" {
  (kind, expected): (Kind, Value) = each((:gain, :gain(500)), (:loss, :loss(500)))
  flow = [output("lake", kind, "10", "1000")]
  expect check(flow, holding("500"), 1800)[0].value == expected
  expect check(flow, holding(each("501", "4", "12.5")), 1800) fails Rejection.impossible(
    "lake",
    _,
    "a whole number from 5 to 500",
  )
  expect check_snapshot(flow, holding("0")) fails Rejection.undeclared("lake")
}

test "a store keeps every unit, and has the same range in any step" {
  amount = each(10, 6_000_000_000_000_000_001, 9_000_000_000_000_000_000)
  expect check(lake(), holding("{amount}"), each(1, 3600, 86_400))[0].value == :store(amount)
  expect check_snapshot(lake(), holding("{amount}")).stores["lake"] == amount
}

test "an impossible store is rejected, with or without a step" {
  values = holding(
    each("9", "-5", "12.5", "12.0", "1e3", "NaN", "", "9100000000000000000", "9000000000000000001")
  )
  expect check(lake(), values, 60) fails Rejection.impossible(
    "lake",
    _,
    "a whole number from 10 to 9000000000000000000",
  )
  expect check_snapshot(lake(), values) fails Rejection.impossible("lake", _, _)
  expect check_snapshot(lake(), Values()) fails Rejection.missing("lake")
}

test "a store's range is exact, however large it is" (drawn: Amount) {
  edge = each(drawn, 1 << 53, (1 << 53) + 1, 6_000_000_000_000_000_001, Int.max_value())
  fixed = [output("lake", :store, "{edge}", "{edge}")]
  expect check(fixed, holding("{edge}"), 60)[0].value == :store(edge)
  expect check(fixed, holding("{i128(edge) + each(-1, 1)}"), 60) fails Rejection.impossible(
    _, _, expected,
  ) and expected == "a whole number from {edge} to {edge}"
}
