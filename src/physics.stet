// Three toy models of a basin of a million square kilometers. Water is in cubic meters.
import json { Json }
import math { pi, tau }
import ./protocol { Values }
import ./times { Length, Seconds, day, hour }
import ./water { Amount }

pub type Part = atmosphere | river | ocean

pub type State =
  | atmosphere(vapor: F64)  // In millimeters, if it all fell as rain.
  | river(storage: Amount)
  | ocean(sea_temperature: F64, fresh_water: Amount)  // All the rain and runoff it has had.

pub State is Json

pub data BadInput { reason: Text }

const water_per_millimeter = 1e9

pub fn State.new(part: Part) -> State {
  match part {
    :atmosphere => :atmosphere(45.0)
    :river => :river(0)
    :ocean => :ocean(29.0, 0)
  }
}

pub fn State.levels_and_stores(self) -> Values {
  match self {
    :atmosphere(vapor) => Map.of_pairs([("vapor", "{vapor}")])
    :river(storage) => Map.of_pairs([("storage", "{storage}")])
    :ocean(warmth, fresh) =>
      Map.of_pairs([("sea_temperature", "{warmth}"), ("fresh_water", "{fresh}")])
  }
}

// Returns all of the step's outputs.
pub fn State.step(edit self, time: Seconds, length: Length, inputs: Values) -> Values {
  var outputs = Values()
  match copy self {
    :atmosphere(vapor) => {
      warmth = input(inputs, "sea_temperature").to_float()
        else fail BadInput { reason: "sea_temperature isn't a number" }
      inflow = 0.6 * monsoon(time) * (0.1 * (warmth - 28.0)).exp() * F64(length) / F64(hour)
      fallen = max(vapor + inflow - 45.0, 0.0) * drained(length, 12 * hour)
      rain = (fallen * water_per_millimeter).to_int() else fail BadInput { reason: "the sea boils" }
      self = :atmosphere(vapor + inflow - fallen)
      outputs["rain"] = "{rain}"
    }
    :river(storage) => {
      held = add_water(storage, inputs, "rain")
      runoff = (F64(held) * drained(length, 6 * day)).to_int_clamped(0, held)
      self = :river(held - runoff)
      outputs["runoff"] = "{runoff}"
    }
    :ocean(warmth, fresh) => {
      // It needs rain, runoff or both.
      var total = fresh
      if inputs.has("rain") { total = add_water(total, inputs, "rain") }
      if inputs.has("runoff") or not inputs.has("rain") {
        total = add_water(total, inputs, "runoff")
      }

      // The wind cools the sea, and a lid of fresh water keeps the heat in.
      lid = F64(total - fresh) / water_per_millimeter / (F64(length) / F64(hour))
      settled = 30.0 - 4.0 * monsoon(time) + lid
      self = :ocean(warmth + (settled - warmth) * drained(length, 15 * day), total)
    }
  }

  for name, value in @levels_and_stores() { outputs[name] = value }
  outputs
}

// Loses half of the water that it holds.
pub fn State.leak(edit self) {
  self = match self {
    :atmosphere(vapor) => :atmosphere(vapor / 2.0)
    :river(storage) => :river(storage / 2)
    :ocean(warmth, fresh) => :ocean(warmth, fresh / 2)
  }
}

// The wind's strength from 0 to 1. It peaks in the middle of 122 days, with a break every 30.
fn monsoon(time: Seconds) -> F64 {
  days = F64(time) / F64(day)
  (0.15 + 0.85 * (pi * days / 122.0).sin().abs()) * (0.7 + 0.3 * (tau * days / 30.0).sin())
}

// The share of a reservoir that leaves in one step, if its contents stay for `stay` on average.
fn drained(length: Length, stay: Length) -> F64 { 1.0 - (-F64(length) / F64(stay)).exp() }

fn input(inputs: Values, name: Str) -> Text {
  inputs.get(name) else fail BadInput { reason: "I need an input named {name}" }
}

fn add_water(held: Amount, inputs: Values, name: Str) -> Amount {
  amount = input(inputs, name).parse_digits(10)
    else fail BadInput { reason: "{name} isn't an amount" }
  held.checked_add(amount) else fail BadInput { reason: "I can't hold that much {name}" }
}
