// What the coupler holds between the models. A checkpoint saves it along with their own states.
import json { Json }
import ./budget { Budget }
import ./protocol { Values }
import ./readings { Levels, Reading, Snapshot, Stores }
import ./routing { Wiring }
import ./season { Exchange, Model, Name, Output, Season }
import ./shares
import ./times { Length, Seconds }
import ./water { Amount, Channel }

// - `time` is the start of the window that the models are in.
// - `levels` has each model's latest, by its name.
// - `channels` has the water of each exchange, by its `channel_name`.
// - `stores` is like `levels`, for just the models that have a store.
// - `budgets` has the same models, in the season's order.
pub data World {
  time: Seconds,
  levels: Map<Text, Levels>,
  channels: Map<Text, Channel>,
  stores: Map<Text, Stores> = Map(),
  budgets: Map<Text, Budget> = Map(),
}

// A manifest's checksum covers this JSON, so a season with no stores is written as it always was.
pub World is Json { omits_defaults = true }

spec fn World.channel(self, exchange: Exchange) -> Channel? {
  @channels.get(channel_name(exchange))
}

// An exchange's books, which are all 0 if it carries no water.
pub spec data Books { sent: Int, received: Int, due: Int }

pub spec fn World.books(self, exchange: Exchange) -> Books {
  claim result.due >= 0 and if result.due == 0 { result.received == result.sent }

  channel = @channel(exchange) else return Books { sent: 0, received: 0, due: 0 }
  Books { sent: channel.sent, received: channel.received, due: channel.due() }
}

// All that the exchange's output has sent, to any receiver.
pub spec fn World.total_sent(self, plan: Season, exchange: Exchange) -> Int {
  routing.routes(plan, exchange.from, exchange.field).sum(each => @books(each).sent)
}

// Since `before`, the exchange's output has sent just `amount`, and the exchange has had its part.
pub spec fn World.has_shared(
  self,
  before: World,
  plan: Season,
  exchange: Exchange,
  amount: Int,
) -> Bool {
  (was, now) = (before.total_sent(plan, exchange), @total_sent(plan, exchange))
  now == was + amount
    and @books(exchange).sent - before.books(exchange).sent
      == routing.part(plan, exchange, now) - routing.part(plan, exchange, was)
}

// The exchanges that have a channel are just those that carry water.
pub spec fn World.fits(self, plan: Season) -> Bool {
  plan.is_consistent() and every exchange in plan.exchanges {
    (@channel(exchange) is not none) == plan.carries_water(exchange)
  }
}

// Between windows, all the water that's waiting is due within the next one.
pub spec fn World.is_between_windows(self, plan: Season) -> Bool {
  @fits(plan)
    and every exchange in plan.exchanges { @books(exchange).due <= @time + plan.window.seconds }
}

// Tests that of a World that has been read from a file.
pub fn World.can_resume(self, plan: Season) -> Bool {
  claim if plan.is_consistent() { result == @is_between_windows(plan) }

  kinds = routing.output_kinds(plan)
  plan.exchanges.all(exchange => {
    is_water = kinds.get((exchange.from, exchange.field)) == :water
    match @channels.get(channel_name(exchange)) {
      some(channel) => is_water and channel.is_due_by(@time + plan.window.seconds)
      none => not is_water
    }
  })
}

pub fn World.new(plan: Season, wirings: [Wiring]) -> World {
  proved require plan.is_consistent() and routing.are_for(plan, wirings)
  claim result.time == 0 and result.fits(plan)
  claim every exchange in plan.exchanges { result.books(exchange).due == 0 }

  var world = World { time: 0, levels: Map(), channels: Map() }
  for index, model in plan.models {
    invariant every exchange in plan.exchanges {
      (world.channel(exchange) is not none) == is_from_first(index, plan, exchange)
    }

    world.levels[model.name] = Levels()
    for position, output in model.outputs {
      invariant every exchange in plan.exchanges {
        (world.channel(exchange) is not none)
          == (is_from_first(index, plan, exchange)
            or makes_water(model.name, model.outputs[..position], exchange))
      }

      if output.kind is :water {
        world.open_channels(plan, model.name, output.name, wirings[index].routes[position])
      }
    }
  }

  world
}

// Gives an output of water a channel for each receiver.
fn World.open_channels(edit self, plan: Season, sender: Str, field: Str, routes: [Exchange]) {
  proved require plan.is_consistent() and identical(routes, routing.routes(plan, sender, field))
  claim @time == old @time
  claim every exchange in plan.exchanges {
    if exchange.from == sender and exchange.field == field {
      @channel(exchange) is not none and @books(exchange).due == 0
    } else {
      identical(@channel(exchange), (old self).channel(exchange))
    }
  }

  for index, route in routes {
    invariant every exchange in plan.exchanges {
      if exchange.from == sender and exchange.field == field {
        if routes[..index].has(exchange) {
          @channel(exchange) is not none and @books(exchange).due == 0
        }
      } else {
        identical(@channel(exchange), (old self).channel(exchange))
      }
    }

    proof channel_names_differ(plan.exchanges, route)
    @channels[channel_name(route)] = Channel.new()
  }
}

// Takes in what a model has at the start of the season.
pub fn World.start_model(edit self, model: Model, snapshot: Snapshot) {
  @levels[model.name] = snapshot.levels
  if model.has_store() {
    @stores[model.name] = snapshot.stores
    @budgets[model.name] = Budget.new(snapshot.stores)
  }
}

// A model's latest levels and stores, as they're written in a request.
pub fn World.values_of(self, model: Model) -> Values {
  var values = Values()
  for Output { name, kind, .. } in model.outputs {
    if kind is :level { values[name] = "{@levels[model.name][name]}" }
    if kind is :store { values[name] = "{@stores[model.name][name]}" }
  }

  values
}

// The exchange carries water from one of the first `count` models.
spec fn is_from_first(count: Int, plan: Season, exchange: Exchange) -> Bool {
  any at, model in plan.models {
    at < count and makes_water(model.name, model.outputs, exchange)
  }
}

spec fn makes_water(sender: Name, outputs: [Output], exchange: Exchange) -> Bool {
  sender == exchange.from
    and outputs.any(output => output.name == exchange.field and output.kind is :water)
}

// A name such as "sky.rain", or "sky.rain to land" if the exchange has a share.
fn channel_name(exchange: Exchange) -> Text {
  Exchange { from, field, to, share } = exchange
  if share is none { "{from}.{field}" } else { "{from}.{field} to {to}" }
}

// What the summary calls each channel. It names the receiver only if the output has several.
pub fn World.titles(self) -> Map<Text, Text> {
  var titles = Map<Text, Text>()
  for output, names in @channels.keys().group_by(name => Text(name.cut(' ').0)) {
    for name in names {
      titles[name] = if names.size > 1 { name } else { output }
    }
  }

  titles
}

// Two exchanges of water never share a channel, since a name has no dot or space in it.
proof fn channel_names_differ(exchanges: [Exchange], own: Exchange) {
  claim every exchange in exchanges {
    if channel_name(exchange) == channel_name(own) {
      exchange.from == own.from
        and exchange.field == own.field
        and (exchange.to == own.to or (exchange.share is none and own.share is none))
    }
  }
}

// The receiver is given just what the channel let go, which is all that it had if that was due.
pub spec fn is_drawn(before: Books, after: Books, end: Int, given: Text?) -> Bool {
  given is some(amount)
    and amount == signed_decimal(after.received - before.received)
    and after.sent == before.sent
    and after.due <= before.due
    and if before.due <= end { after.due == 0 }
}

// The water that an exchange has let go to this model, since the World was `before`.
pub spec fn World.drawn(
  self,
  before: World,
  plan: Season,
  model: Model,
  exchange: Exchange,
) -> Int {
  if exchange.to == model.name and plan.carries_water(exchange) {
    @books(exchange).received - before.books(exchange).received
  } else {
    0
  }
}

// Returns a model's inputs for a step that ends at `end`, and the total of those that are water. It
// takes that water from the model's channels.
pub fn World.draw_inputs(
  edit self,
  wired: Wiring,
  end: Seconds,
  opening_values: Map<Text, Values>,
) -> (Values, i128) {
  spec plan = wired.plan
  spec model = wired.model
  proved require @fits(plan)
  claim @fits(plan) and @time == old @time and identical(@levels, old @levels)
  claim every exchange in plan.exchanges {
    if exchange.to == model.name and plan.carries_water(exchange) {
      is_drawn((old self).books(exchange), @books(exchange), end, result.0.get(exchange.field))
    } else {
      @books(exchange) == (old self).books(exchange)
    }
  }

  claim every exchange in plan.exchanges { @has_shared(old self, plan, exchange, 0) }
  claim identical(@budgets, old @budgets)
  claim result.1 == plan.exchanges.sum(exchange => @drawn(old self, plan, model, exchange))

  var inputs = Values(), received: i128 = 0
  for index, exchange in wired.inputs {
    invariant every each in plan.exchanges {
      if wired.inputs[..index].has(each) and plan.carries_water(each) {
        is_drawn((old self).books(each), @books(each), end, inputs.get(each.field))
      } else {
        @books(each) == (old self).books(each)
      }
    }

    invariant received == wired.inputs[..index].sum(each => @drawn(old self, plan, model, each))

    proof routing.inputs_differ(wired)
    prove every each in wired.inputs[..index] {
      each.field != exchange.field and plan.exchanges.has(each)
    }

    spec before = self
    if @draw_water(wired, exchange, end) is some(amount) {
      inputs[exchange.field] = "{amount}"
      received += amount
    } else {
      inputs[exchange.field] = opening_values[exchange.from][exchange.field]
    }

    proof sum_same(
      wired.inputs[..index],
      each => before.drawn(old self, plan, model, each),
      each => @drawn(old self, plan, model, each),
    )
  }

  proof totals_stay(plan, old self, self)
  (inputs, received)
}

// An output's total changes only with what its own exchanges are sent.
proof fn totals_stay(plan: Season, before: World, after: World) {
  claim every exchange in plan.exchanges {
    if plan.exchanges.all(each => {
      each.from != exchange.from
        or each.field != exchange.field
        or after.books(each).sent == before.books(each).sent
    }) {
      after.total_sent(plan, exchange) == before.total_sent(plan, exchange)
    }
  }
}

// Takes what has flowed by `end` from an exchange, or returns none if it isn't water.
fn World.draw_water(edit self, wired: Wiring, exchange: Exchange, end: Seconds) -> i128? {
  spec plan = wired.plan
  proved require @fits(plan) and plan.exchanges.has(exchange)
  claim @fits(plan) and identical(self, World { ..old self, channels: @channels })
  claim (result is not none) == plan.carries_water(exchange)
  claim every each in plan.exchanges {
    if each == exchange and result is some(amount) {
      amount == @books(each).received - (old self).books(each).received
        and is_drawn((old self).books(each), @books(each), end, "{amount}")
    } else {
      @books(each) == (old self).books(each)
    }
  }

  proof channel_names_differ(plan.exchanges, exchange)
  edit channel = @channels.get(channel_name(exchange)) else return none
  channel.receive(end)
}

// The channel takes in `amount` exactly once, and it will have flowed by `due`.
spec fn is_added(before: Books, after: Books, amount: Int, due: Int) -> Bool {
  after.sent == before.sent + amount
    and after.received == before.received
    and after.due == max(before.due, due)
}

// The exchange has taken in its part of `amount`, from a step of the sender's that ended at `end`.
pub spec fn World.is_filled(
  self,
  before: World,
  plan: Season,
  exchange: Exchange,
  amount: Int,
  end: Int,
) -> Bool {
  (was, now) = (before.books(exchange), @books(exchange))
  @has_shared(before, plan, exchange, amount)
    and now.received == was.received
    and now.due == max(was.due, end + routing.delay(plan, exchange))
}

// Nothing has happened to the exchange, and its output has sent nothing.
pub spec fn World.is_idle(self, before: World, plan: Season, exchange: Exchange) -> Bool {
  @books(exchange) == before.books(exchange)
    and @total_sent(plan, exchange) == before.total_sent(plan, exchange)
}

pub fn World.accept_outputs(
  edit self,
  wired: Wiring,
  start: Seconds,
  length: Length,
  outputs: [Reading],
) {
  spec plan = wired.plan
  spec sender = wired.model.name
  proved require @fits(plan) and readings.are_for(wired.model.outputs, outputs)
  claim @fits(plan) and @time == old @time and identical(@budgets, old @budgets)
  claim every exchange in plan.exchanges {
    if exchange.from == sender and plan.carries_water(exchange) {
      @is_filled(old self, plan, exchange, readings.water(outputs, exchange.field), start + length)
    } else {
      @is_idle(old self, plan, exchange)
    }
  }

  for index, Reading { name, value } in outputs {
    invariant @fits(plan) and @time == old @time
    invariant every exchange in plan.exchanges {
      if exchange.from == sender
          and plan.carries_water(exchange)
          and outputs[..index].any(each => each.name == exchange.field) {
        amount = readings.water(outputs, exchange.field)
        @is_filled(old self, plan, exchange, amount, start + length)
      } else {
        @is_idle(old self, plan, exchange)
      }
    }

    match value {
      :level(level) => @levels[wired.model.name][name] = level
      :store(amount) => @stores[wired.model.name][name] = amount
      :gain(_) | :loss(_) => {}  // Only the budget counts these.
      :water(amount) => @send_water(wired, index, start, length, amount)
    }
  }
}

// Divides what the model's output at `position` sent in a step among its channels.
fn World.send_water(
  edit self,
  wired: Wiring,
  position: Size,
  start: Seconds,
  length: Length,
  amount: Amount,
) {
  spec plan = wired.plan
  proved require @fits(plan) and position < wired.model.outputs.size
  claim @fits(plan) and identical(self, World { ..old self, channels: @channels })
  claim every exchange in plan.exchanges {
    if exchange.from == wired.model.name and exchange.field == wired.model.outputs[position].name {
      @is_filled(old self, plan, exchange, amount, start + length)
    } else {
      @is_idle(old self, plan, exchange)
    }
  }

  routes = wired.routes[position]
  prove identical(
    routes,
    routing.routes(plan, wired.model.name, wired.model.outputs[position].name),
  )
  prove every each in routes { plan.exchanges.has(each) and each.from == wired.model.name }
  prove every at, each in routes { routes.find(each) == at }
  so_far = routes.sum(route => @channels[channel_name(route)].sent)
  prove so_far == routes.sum(route => @books(route).sent)
  parts = shares.divide(so_far, amount, routes.map(route => route.weight()))
  for index, route in routes {
    invariant @fits(plan) and identical(self, World { ..old self, channels: @channels })
    invariant every exchange in plan.exchanges {
      routes.has(exchange) or @books(exchange) == (old self).books(exchange)
    }

    invariant every at, each in routes {
      (was, now) = ((old self).books(each), @books(each))
      if at < index {
        is_added(was, now, parts[at], start + length + routing.delay(plan, each))
      } else {
        now == was
      }
    }

    @send_part(wired, route, start, length, parts[index])
  }

  prove routes.map(route => @books(route).sent - (old self).books(route).sent) == parts
  prove routes.sum(route => @books(route).sent - (old self).books(route).sent) == amount
  prove routes.sum(route => @books(route).sent) == so_far + amount
  prove every each in routes { @has_shared(old self, plan, each, amount) }
  proof totals_stay(plan, old self, self)
}

fn World.send_part(
  edit self,
  wired: Wiring,
  route: Exchange,
  start: Seconds,
  length: Length,
  amount: Amount,
) {
  spec plan = wired.plan
  proved require @fits(plan) and plan.exchanges.has(route) and route.from == wired.model.name
  claim @fits(plan) and identical(self, World { ..old self, channels: @channels })
  claim every each in plan.exchanges {
    (was, now) = ((old self).books(each), @books(each))
    if each == route {
      is_added(was, now, amount, start + length + routing.delay(plan, each))
    } else {
      now == was
    }
  }

  proof channel_names_differ(plan.exchanges, route)
  arrival = start + wired.water_delay(route)
  @channels[channel_name(route)].send(arrival, arrival + length, amount)
}
