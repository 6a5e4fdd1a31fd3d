// What the coupler holds between the models. A checkpoint saves it along with their own states.
import json { Json }
import ./protocol { Values }
import ./readings { Reading }
import ./season { Model, Season }
import ./times { Length, Seconds }
import ./water { Channel }

pub type Levels = Map<Text, F64>

// - `time` is the start of the window that the models are in.
// - `levels` has each model's latest, by its name.
// - `channels` has the water of each exchange, by a name such as atmosphere.rain.
pub data World { time: Seconds, levels: Map<Text, Levels>, channels: Map<Text, Channel> }

pub World is Json

pub fn World.new(plan: Season) -> World {
  var world = World { time: 0, levels: Map(), channels: Map() }
  for model in plan.models {
    world.levels[model.name] = Levels()
    for output in model.outputs {
      if output.kind is :water {
        world.channels[channel_name(model.name, output.name)] = Channel.new()
      }
    }
  }

  world
}

fn channel_name(sender: Str, field: Str) -> Text { "{sender}.{field}" }

// Returns a model's inputs for a step that ends at `end`, and takes that water from its channels.
pub fn World.draw_inputs(
  edit self,
  plan: Season,
  model: Model,
  end: Seconds,
  opening_levels: Map<Text, Levels>,
) -> Values {
  var inputs = Values()
  for exchange in plan.exchanges {
    if exchange.to != model.name { continue }
    if edit @channels.get(channel_name(exchange.from, exchange.field)) is some(channel) {
      inputs[exchange.field] = "{channel.receive(end)}"
    } else {
      inputs[exchange.field] = "{opening_levels[exchange.from][exchange.field]}"
    }
  }

  inputs
}

pub fn World.accept_outputs(
  edit self,
  plan: Season,
  model: Model,
  start: Seconds,
  length: Length,
  outputs: [Reading],
) {
  for Reading { name, value } in outputs {
    match value {
      :level(level) => @levels[model.name][name] = level
      :water(amount) => {
        arrival = start + plan.water_delay(model.name, name)
        @channels[channel_name(model.name, name)].send(arrival, arrival + length, amount)
      }
    }
  }
}
