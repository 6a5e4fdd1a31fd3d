import ./helpers { new_world, short_season }
import ./times { day }

// The river's runoff is shared by the atmosphere, which is earlier in the list, and the ocean.
fn delta(up: Int, down: Int) -> Season {
  runoff = `{ "from": "river", "field": "runoff", "to": "ocean"`
  shared = "{runoff}, \"share\": {down} }, {runoff.replace("ocean", "atmosphere")}, \"share\": {up}"
  short_season([(runoff, shared)])
}

// A step of the river's that takes the whole first day.
fn flow(edit world: World, plan: Season, amount: Amount) {
  world.stores["river"] = Stores()
  outputs = [
    Reading { name: "runoff", value: :water(amount) },
    Reading { name: "storage", value: :store(0) },
  ]
  world.accept_outputs(routing.wire_all(plan)[1], 0, day, outputs)
}

// The water that the atmosphere and the ocean are given by `end`.
fn drawn_by(edit world: World, plan: Season, end: Seconds) -> (i128, i128) {
  levels: Map<Text, Values> = Map.of_pairs([("ocean", Map.of_pairs([("sea_temperature", "29")]))])
  wirings = routing.wire_all(plan)
  up = world.draw_inputs(wirings[0], end, levels).1
  (up, world.draw_inputs(wirings[2], end, levels).1)
}

test "each receiver gets its part, and only an earlier one waits a window" {
  plan = delta(up: 1, down: 3)
  var world = new_world(plan)
  flow(edit world, plan, 100)
  expect drawn_by(edit world, plan, day) == (0, 75)
  expect drawn_by(edit world, plan, 2 * day) == (25, 0)
}

test "the exchanges' order doesn't decide who gets an odd unit" {
  var plan = delta(up: 1, down: 1)
  if each(true, false) { plan.exchanges.reverse() }
  var world = new_world(plan)
  flow(edit world, plan, 5)
  expect drawn_by(edit world, plan, 2 * day) == (3, 2)
}
