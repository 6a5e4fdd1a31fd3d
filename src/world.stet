// What the coupler holds between the models. A checkpoint saves it along with their own states.
//
// This file makes a World and looks at it. world_steps.stet moves its water, and world_spec.stet
// has the terms that their claims use.
part world_spec, world_steps

import json { Json }
import ./budget { Budget }
import ./protocol { Values }
import ./readings { Levels, Reading, Snapshot, Stores }
import ./routing { Wiring }
import ./season { Exchange, Model, Name, Output, Season }
import ./shares
import ./times { Length, Seconds }
import ./water { Amount, Channel }

// - `time` is the start of the window that the models are in.
// - `levels` has each model's latest, by its name.
// - `channels` has the water of each exchange, by its `channel_name`.
// - `stores` is like `levels`, for just the models that have a store.
// - `budgets` has the same models, in the season's order.
pub data World {
  time: Seconds,
  levels: Map<Text, Levels>,
  channels: Map<Text, Channel>,
  stores: Map<Text, Stores> = Map(),
  budgets: Map<Text, Budget> = Map(),
}

// A manifest's checksum covers this JSON, so its shape can't change. That's why levels and stores
// are two maps, and why a season with no stores is written with no `stores` or `budgets`.
pub World is Json { omits_defaults = true }

// Returns the World before any model has started, with an empty channel for each exchange of water.
pub fn World.new(plan: Season, wirings: [Wiring]) -> World {
  proved require plan.is_consistent() and routing.are_for(plan, wirings)
  claim result.time == 0 and result.fits(plan)
  claim every exchange in plan.exchanges { result.books(exchange).due == 0 }

  var world = World { time: 0, levels: Map(), channels: Map() }
  for index, model in plan.models {
    invariant every exchange in plan.exchanges {
      (world.channel(exchange) is not none) == is_from_first(index, plan, exchange)
    }

    world.levels[model.name] = Levels()
    for position, output in model.outputs {
      invariant every exchange in plan.exchanges {
        (world.channel(exchange) is not none)
          == (is_from_first(index, plan, exchange)
            or makes_water(model.name, model.outputs[..position], exchange))
      }

      if output.kind is :water {
        world.open_channels(plan, model.name, output.name, wirings[index].routes[position])
      }
    }
  }

  world
}

// Gives an output of water a channel for each receiver.
fn World.open_channels(edit self, plan: Season, sender: Str, field: Str, routes: [Exchange]) {
  proved require plan.is_consistent() and identical(routes, routing.routes(plan, sender, field))
  claim @time == old @time
  claim every exchange in plan.exchanges {
    if exchange.from == sender and exchange.field == field {
      @channel(exchange) is not none and @books(exchange).due == 0
    } else {
      identical(@channel(exchange), (old self).channel(exchange))
    }
  }

  for index, route in routes {
    invariant every exchange in plan.exchanges {
      if exchange.from == sender and exchange.field == field {
        if routes[..index].has(exchange) {
          @channel(exchange) is not none and @books(exchange).due == 0
        }
      } else {
        identical(@channel(exchange), (old self).channel(exchange))
      }
    }

    proof channel_names_differ(plan.exchanges, route)
    @channels[channel_name(route)] = Channel.new()
  }
}

// Takes in what a model has at the start of the season.
pub fn World.start_model(edit self, model: Model, snapshot: Snapshot) {
  @levels[model.name] = snapshot.levels
  if model.has_store() {
    @stores[model.name] = snapshot.stores
    @budgets[model.name] = Budget.new(snapshot.stores)
  }
}

// A model's latest levels and stores, as they're written in a request.
pub fn World.values_of(self, model: Model) -> Values {
  var values = Values()
  for Output { name, kind, .. } in model.outputs {
    if kind is :level { values[name] = "{@levels[model.name][name]}" }
    if kind is :store { values[name] = "{@stores[model.name][name]}" }
  }

  values
}

// Whether a World that has been read from a file has this season's channels, with nothing in them
// that's due after the next window.
pub fn World.can_resume(self, plan: Season) -> Bool {
  claim if plan.is_consistent() { result == @is_between_windows(plan) }

  kinds = routing.output_kinds(plan)
  plan.exchanges.all(exchange => {
    is_water = kinds.get((exchange.from, exchange.field)) == :water
    match @channels.get(channel_name(exchange)) {
      some(channel) => is_water and channel.is_due_by(@time + plan.window.seconds)
      none => not is_water
    }
  })
}

// A name such as "sky.rain", or "sky.rain to land" if the exchange has a share. Manifests have
// these names, so they can't change.
pub fn channel_name(exchange: Exchange) -> Text {
  Exchange { from, field, to, share } = exchange
  if share is none { "{from}.{field}" } else { "{from}.{field} to {to}" }
}
