// Checks the values that a model reports against their plausible ranges.
import json
import ./protocol { Values }
import ./season { Kind, Output }
import ./times { Length }
import ./water { Amount }

pub type Value = water(Amount) | gain(Amount) | loss(Amount) | store(Amount) | level(F64)
pub data Reading { name: Text, value: Value }

pub Value is Shown {
  fn text(self) -> Text {
    match self {
      :water(amount) | :gain(amount) | :loss(amount) | :store(amount) => "{amount}"
      :level(level) => "{level}"
    }
  }
}

pub spec fn Value.kind(self) -> Kind {
  match self {
    :water(_) => :water
    :gain(_) => :gain
    :loss(_) => :loss
    :store(_) => :store
    :level(_) => :level
  }
}

// The sum of the readings of one kind of water.
pub spec fn total(readings: [Reading], kind: Kind) -> Int {
  readings.sum(reading => match reading.value {
    :water(amount) | :gain(amount) | :loss(amount) | :store(amount)
      if reading.value.kind() == kind => amount
    else => 0
  })
}

// The amount of one output of water.
pub spec fn water(readings: [Reading], field: Text) -> Int {
  reading = readings.first_where(each => each.name == field) else return 0
  if reading.value is :water(amount) { amount } else { 0 }
}

pub type Levels = Map<Text, F64>
pub type Stores = Map<Text, Amount>

// What a model reports of an instant.
pub data Snapshot { levels: Levels, stores: Stores }

pub type Rejection =
  | missing(name: Text)
  | undeclared(name: Text)
  | impossible(name: Text, value: Text, expected: Text)

// There's a reading of the right kind for each output, in order.
pub spec fn are_for(outputs: [Output], readings: [Reading]) -> Bool {
  readings.size == outputs.size and every index, output in outputs {
    readings[index].name == output.name and readings[index].value.kind() == output.kind
  }
}

// Each reading is the number that `reply` gave for its output, and is plausible in a step this
// long.
pub spec fn are_checked(
  outputs: [Output],
  reply: Values,
  length: Length,
  readings: [Reading],
) -> Bool {
  are_for(outputs, readings) and every index, output in outputs {
    reply.get(output.name) is some(text)
      and is_written_as(readings[index].value, text)
      and is_plausible(output, readings[index].value, length)
  }
}

spec fn is_written_as(value: Value, text: Str) -> Bool {
  match value {
    :level(level) => text.to_float() == level
    :water(amount) | :gain(amount) | :loss(amount) | :store(amount) => text.to_int() == amount
  }
}

// Returns a reading for each output, from a reply to a step of this length.
pub fn check(outputs: [Output], values: Values, length: Length) -> List<Reading> {
  claim if succeeds { are_checked(outputs, values, length, result) }

  declared = Set.of(outputs.map(output => Text(output.name)))
  for name, _ in values {
    if not declared.has(name) { fail Rejection.undeclared(name) }
  }

  outputs.map(output => {
    text = values.get(output.name) else fail Rejection.missing(output.name)
    value = plausible_value(output, text, length)
      else fail Rejection.impossible(output.name, text, expectation(output, length))
    Reading { name: output.name, value }
  })
}

// The same for a reply that covers no time, and so has no flows.
pub fn check_snapshot(outputs: [Output], values: Values) -> Snapshot {
  claim if succeeds {
    gives_levels(outputs, values, result.levels) and gives_stores(outputs, values, result.stores)
  }

  wanted = outputs.filter(output => not output.kind.is_flow)
  var levels = Levels(), stores = Stores()
  for index, Reading { name, value } in check(wanted, values, 1) {
    invariant gives_levels(wanted[..index], values, levels)
    invariant gives_stores(wanted[..index], values, stores)

    if value is :level(level) { levels[name] = level }
    if value is :store(amount) { stores[name] = amount }
  }

  Snapshot { levels, stores }
}

// For each output that's a level, `reply` gave the value in `levels`, and that's in range.
pub spec fn gives_levels(outputs: [Output], reply: Values, levels: Levels) -> Bool {
  every output in outputs {
    if output.kind is :level {
      levels.get(output.name) is some(level)
        and reply.get(output.name)?.to_float() == level
        and output.min.nearest <= level <= output.max.nearest
    }
  }
}

// The same for each store.
pub spec fn gives_stores(outputs: [Output], reply: Values, stores: Stores) -> Bool {
  every output in outputs {
    if output.kind is :store {
      stores.get(output.name) is some(amount)
        and reply.get(output.name)?.to_int() == amount
        and can_hold(output, amount)
    }
  }
}

spec fn is_plausible(output: Output, value: Value, length: Length) -> Bool {
  value.kind() == output.kind and match value {
    :level(level) => output.min.nearest <= level <= output.max.nearest
    :store(amount) => can_hold(output, amount)
    :water(amount) | :gain(amount) | :loss(amount) =>
      least_water(output, length) <= F64(amount) <= most_water(output, length)
  }
}

fn plausible_value(output: Output, text: Str, length: Length) -> Value? {
  claim if result is some(value) {
    is_written_as(value, text) and is_plausible(output, value, length)
  }

  // No plausible value is turned away.
  claim every value: Value {
    if is_written_as(value, text) and is_plausible(output, value, length) { result is not none }
  }

  match output.kind {
    :level => {
      level = try text.to_float()
      if output.min.nearest <= level <= output.max.nearest { :level(level) } else { none }
    }
    :store => {
      amount = try Amount.of(try text.to_int())
      if can_hold(output, amount) { :store(amount) } else { none }
    }
    :water => :water(try plausible_flow(output, text, length))
    :gain => :gain(try plausible_flow(output, text, length))
    :loss => :loss(try plausible_flow(output, text, length))
  }
}

fn plausible_flow(output: Output, text: Str, length: Length) -> Amount? {
  amount = try Amount.of(try text.to_int())
  fits = least_water(output, length) <= F64(amount) <= most_water(output, length)
  if fits { amount } else { none }
}

fn can_hold(store: Output, amount: Amount) -> Bool {
  exact = json.Number.from_int(amount)
  exact.compare(store.min.written) is some(0 | 1)
    and exact.compare(store.max.written) is some(-1 | 0)
}

// These two round outward, since a model can only send whole units, however short its step.
fn least_water(output: Output, length: Length) -> F64 {
  (output.min.nearest * F64(length) / F64(times.hour)).floor()
}

fn most_water(output: Output, length: Length) -> F64 {
  (output.max.nearest * F64(length) / F64(times.hour)).ceil()
}

fn expectation(output: Output, length: Length) -> Text {
  match output.kind {
    :level => "a number from {output.min.nearest} to {output.max.nearest}"
    :store => "a whole number from {output.min} to {output.max}"
    :water | :gain | :loss =>
      "a whole number from {least_water(output, length)} to {most_water(output, length)}"
  }
}
