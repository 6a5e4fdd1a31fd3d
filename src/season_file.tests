const example: [u8] = embed "../examples/monsoon.json"

// Returns why the example is refused once `old_text` has been replaced.
fn refusal(old_text: Str, new_text: Str) -> Text {
  _ = parse(example.replace(old_text, new_text)) catch e { return e.reason }
  "accepted"
}

fn with_tolerance(text: Str) -> Season {
  source = example.replace(`"vapor", "kind": "level"`, `"vapor", "kind": "store"`)
  parse(source.replace(`"step": "25m"`, "\"tolerance\": {text}, \"step\": \"25m\""))
}

const to_river = `"to": "river"`

fn with_share(text: Str) -> Season {
  parse(example.replace(to_river, "{to_river}, \"share\": {text}"))
}

test "the example is read" {
  plan = parse(example)
  expect plan.length.seconds == 122 * 86_400 and plan.retries == 3
  expect plan.models.map(model => model.step.seconds) == [1500, 10_800, 86_400]
  expect plan.models[0].memory.bytes == 256 << 20 and plan.models[0].timeout.duration == 10s
}

test "a damaged file is read or refused" (position: u16, byte: u8) {
  var source = copy example
  source[Int(position) % source.size] = byte
  _ = parse(source) catch _ { return }
}

test "names are plain and unambiguous" {
  warmth = `{ "from": "ocean", "field": "sea_temperature", "to": "atmosphere" }`
  expect refusal(warmth, "{warmth},{warmth}") == "atmosphere has two inputs named sea_temperature"
  expect refusal(`"name": "ocean"`, `"name": "river"`) == "two models are named river"
  expect refusal("vapor", "rain") == "atmosphere has two outputs named rain"
  expect refusal("ocean", "../ocean").contains("must be lower-case letters")
}

test "times fit the window" {
  expect refusal(`"3h"`, `"2d"`) == "the step of river is longer than the window"
  expect refusal(`"3h"`, `"0s"`).contains("must be a time of whole seconds")
  expect refusal(`"10m"`, `"4h"`).contains("min_step is longer than step")
  expect refusal(`"122d"`, `"36h"`).contains("length isn't a whole number of windows")
  expect refusal(`"10d"`, `"36h"`).contains("checkpoint_every isn't a whole number of windows")
}

test "each model's steps can make up a window" {
  expect refusal(`"1m"`, `"25m"`)
    == "atmosphere can't divide a window of 1d into steps from its min_step of 25m to its step of 25m"
  expect refusal(`"1m"`, `"1490s"`).contains("min_step of 24m50s")
  expect refusal(`"1m"`, `"1489s"`) == "accepted" and refusal(`"10m"`, `"3h"`) == "accepted"
}

test "ranges and limits make sense" {
  expect refusal(`"max": 35`, `"max": 15`).contains("min is above max")
  expect refusal(`"min": 0, "max": 2e9`, `"min": -1, "max": 2e9`)
    .contains("water can't be negative")
  expect refusal(`"max": 35`, each(`"max": "35"`, `"max": "NaN"`, `"max": 1e999`, `"max": null`))
    .contains("must be a number")
  expect refusal("256M", "0").contains("must be a size")
  expect refusal("10s", "0s").contains("must be a time")
  expect refusal("retries", "retrys") == "line 5: the name at column 3 isn't allowed here"
}

test "the min of a store, a gain or a loss can't be negative" {
  kind = each("store", "gain", "loss")
  expect refusal(`"level", "min": 0, "max": 90`, "\"{kind}\", \"min\": -0.5, \"max\": 90")
    == "atmosphere.vapor is a {kind}, so its min can't be negative"
}

test "only a model with a store has a gain or a loss" {
  kind = each("gain", "loss")
  vapor = `"level", "min": 0, "max": 90 }`
  flow = vapor.replace("level", kind)
  expect refusal(vapor, flow) == "atmosphere.vapor is a {kind}, but atmosphere has no store"
  expect refusal(vapor, flow + `, { "name": "cloud", "kind": "store", "min": 0, "max": 9 }`)
    == "accepted"
}

test "a tolerance is a whole number, and isn't negative" {
  (text, units): (Str, i128) = each(
    ("0", 0),
    ("1e6", 1_000_000),
    ("9007199254740993.0", 9_007_199_254_740_993),
    ("100000000000000000001", 100_000_000_000_000_000_001),
  )
  expect with_tolerance(text).models[0].tolerance?.units == units
  expect with_tolerance("-1") fails Invalid {
    reason: "the tolerance of atmosphere can't be negative",
  }

  for wrong in ["1.5", `"3"`, "null", "true"] { expect with_tolerance(wrong) fails Invalid { .. } }
}

test "only a model with a store has a tolerance, even of 0" {
  expect refusal(`"step": "25m"`, "\"tolerance\": {each(0, 3)}, \"step\": \"25m\"")
    == "atmosphere has a tolerance, but no store"
}

test "exchanges name models and outputs that exist" {
  expect refusal(`"to": "river"`, `"to": "lake"`) == "no model is named lake"
  expect refusal(`"to": "ocean"`, `"to": "river"`) == "river sends runoff to itself"
  expect refusal(`"field": "sea_temperature"`, `"field": "salt"`)
    == "ocean has no output named salt"
}

test "a store may be given to another model, but a gain or a loss may not" {
  kind = each("gain", "loss")
  warmth = `"level", "min": 20, "max": 35 }`
  ice = `, { "name": "ice", "kind": "store", "min": 0, "max": 9 }`
  expect refusal(warmth, warmth.replace("level", "store")) == "accepted"
  expect refusal(warmth, warmth.replace("level", kind) + ice)
    == "ocean.sea_temperature is a {kind}, so it can't go to a model"
}

test "water goes to exactly one model, unless each of its exchanges has a share" {
  rain = `{ "from": "atmosphere", "field": "rain", "to": "river" },`
  expect refusal(rain, "") == "atmosphere.rain is water, so it must go to one model, not 0"

  several = "atmosphere.rain is water, so it must go to one model, not 2, unless each has a share"
  expect refusal(rain, rain + rain.replace("river", "ocean")) == several

  shared = rain.replace(" }", `, "share": 3 }`)
  expect refusal(rain, shared + rain.replace("river", "ocean")) == several
  expect refusal(rain, rain + shared.replace("river", "ocean")) == several
  expect refusal(rain, shared + shared.replace("river", "ocean")) == "accepted"
  expect refusal(rain, shared + shared) == "river has two inputs named rain"
}

test "a share is a whole number from 1 to 1000000" {
  (text, weight) = each(("1", 1), ("3.0", 3), ("1e6", 1_000_000), ("1000000", 1_000_000))
  expect with_share(text).exchanges[0].share?.weight == weight
}

test "any other share is refused" {
  numbers = ["0", "-1", "1000001", "1.5", "0.4", "1.0000000000000000001", "1e30", "1e999"]
  for text in numbers[..] + [`"3"`, "null", "true", "[3]", `{"weight": 3}`] {
    expect with_share(text) fails Invalid { reason } and reason.contains("share")
  }
}

test "only water has a share" {
  warmth = `"field": "sea_temperature"`
  expect refusal(warmth, "{warmth}, \"share\": 1")
    == "ocean.sea_temperature is a level, so it can't have a share"
  expect refusal(warmth, `"field": "fresh_water", "share": 1`)
    == "ocean.fresh_water is a store, so it can't have a share"
}
