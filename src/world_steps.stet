// What a model's step does to the World: it draws its inputs, and then its outputs are taken in.
part of world

// Returns a model's inputs for a step that ends at `end`, and the total of those that are water. It
// takes that water from the model's channels.
pub fn World.draw_inputs(
  edit self,
  wired: Wiring,
  end: Seconds,
  opening_values: Map<Text, Values>,
) -> (Values, i128) {
  spec plan = wired.plan
  spec model = wired.model
  proved require @fits(plan)
  claim @fits(plan) and @time == old @time and identical(@levels, old @levels)
  claim every exchange in plan.exchanges {
    if exchange.to == model.name and plan.carries_water(exchange) {
      is_drawn((old self).books(exchange), @books(exchange), end, result.0.get(exchange.field))
    } else {
      @books(exchange) == (old self).books(exchange)
    }
  }

  claim every exchange in plan.exchanges { @has_shared(old self, plan, exchange, 0) }
  claim identical(@budgets, old @budgets)
  claim result.1 == plan.exchanges.sum(exchange => @drawn(old self, plan, model, exchange))

  var inputs = Values(), received: i128 = 0
  for index, exchange in wired.inputs {
    invariant every each in plan.exchanges {
      if wired.inputs[..index].has(each) and plan.carries_water(each) {
        is_drawn((old self).books(each), @books(each), end, inputs.get(each.field))
      } else {
        @books(each) == (old self).books(each)
      }
    }

    invariant received == wired.inputs[..index].sum(each => @drawn(old self, plan, model, each))

    proof routing.inputs_differ(wired)
    prove every each in wired.inputs[..index] {
      each.field != exchange.field and plan.exchanges.has(each)
    }

    spec before = self
    if @draw_water(wired, exchange, end) is some(amount) {
      inputs[exchange.field] = "{amount}"
      received += amount
    } else {
      inputs[exchange.field] = opening_values[exchange.from][exchange.field]
    }

    proof sum_same(
      wired.inputs[..index],
      each => before.drawn(old self, plan, model, each),
      each => @drawn(old self, plan, model, each),
    )
  }

  proof totals_stay(plan, old self, self)
  (inputs, received)
}

// Takes what has flowed by `end` from an exchange, or returns none if it isn't water.
fn World.draw_water(edit self, wired: Wiring, exchange: Exchange, end: Seconds) -> i128? {
  spec plan = wired.plan
  proved require @fits(plan) and plan.exchanges.has(exchange)
  claim @fits(plan) and identical(self, World { ..old self, channels: @channels })
  claim (result is not none) == plan.carries_water(exchange)
  claim every each in plan.exchanges {
    if each == exchange and result is some(amount) {
      amount == @books(each).received - (old self).books(each).received
        and is_drawn((old self).books(each), @books(each), end, "{amount}")
    } else {
      @books(each) == (old self).books(each)
    }
  }

  proof channel_names_differ(plan.exchanges, exchange)
  edit channel = @channels.get(channel_name(exchange)) else return none
  channel.receive(end)
}

// Takes in a step's outputs, which have been checked, and sends its water on its way.
pub fn World.accept_outputs(
  edit self,
  wired: Wiring,
  start: Seconds,
  length: Length,
  outputs: [Reading],
) {
  spec plan = wired.plan
  spec sender = wired.model.name
  proved require @fits(plan) and readings.are_for(wired.model.outputs, outputs)
  claim @fits(plan) and @time == old @time and identical(@budgets, old @budgets)
  claim every exchange in plan.exchanges {
    if exchange.from == sender and plan.carries_water(exchange) {
      @is_filled(old self, plan, exchange, readings.water(outputs, exchange.field), start + length)
    } else {
      @is_idle(old self, plan, exchange)
    }
  }

  for index, Reading { name, value } in outputs {
    invariant @fits(plan) and @time == old @time
    invariant every exchange in plan.exchanges {
      if exchange.from == sender
          and plan.carries_water(exchange)
          and outputs[..index].any(each => each.name == exchange.field) {
        amount = readings.water(outputs, exchange.field)
        @is_filled(old self, plan, exchange, amount, start + length)
      } else {
        @is_idle(old self, plan, exchange)
      }
    }

    match value {
      :level(level) => @levels[wired.model.name][name] = level
      :store(amount) => @stores[wired.model.name][name] = amount
      :gain(_) | :loss(_) => {}  // Only the budget counts these.
      :water(amount) => @send_water(wired, index, start, length, amount)
    }
  }
}

// Divides what the model's output at `position` sent in a step among its channels.
fn World.send_water(
  edit self,
  wired: Wiring,
  position: Size,
  start: Seconds,
  length: Length,
  amount: Amount,
) {
  spec plan = wired.plan
  proved require @fits(plan) and position < wired.model.outputs.size
  claim @fits(plan) and identical(self, World { ..old self, channels: @channels })
  claim every exchange in plan.exchanges {
    if exchange.from == wired.model.name and exchange.field == wired.model.outputs[position].name {
      @is_filled(old self, plan, exchange, amount, start + length)
    } else {
      @is_idle(old self, plan, exchange)
    }
  }

  routes = wired.routes[position]
  prove identical(
    routes,
    routing.routes(plan, wired.model.name, wired.model.outputs[position].name),
  )
  prove every each in routes { plan.exchanges.has(each) and each.from == wired.model.name }
  prove every at, each in routes { routes.find(each) == at }
  so_far = routes.sum(route => @channels[channel_name(route)].sent)
  prove so_far == routes.sum(route => @books(route).sent)
  parts = shares.divide(so_far, amount, routes.map(route => route.weight()))
  for index, route in routes {
    invariant @fits(plan) and identical(self, World { ..old self, channels: @channels })
    invariant every exchange in plan.exchanges {
      routes.has(exchange) or @books(exchange) == (old self).books(exchange)
    }

    invariant every at, each in routes {
      (was, now) = ((old self).books(each), @books(each))
      if at < index {
        is_added(was, now, parts[at], start + length + routing.delay(plan, each))
      } else {
        now == was
      }
    }

    @send_part(wired, route, start, length, parts[index])
  }

  prove routes.map(route => @books(route).sent - (old self).books(route).sent) == parts
  prove routes.sum(route => @books(route).sent - (old self).books(route).sent) == amount
  prove routes.sum(route => @books(route).sent) == so_far + amount
  prove every each in routes { @has_shared(old self, plan, each, amount) }
  proof totals_stay(plan, old self, self)
}

// Puts one receiver's part in its channel.
fn World.send_part(
  edit self,
  wired: Wiring,
  route: Exchange,
  start: Seconds,
  length: Length,
  amount: Amount,
) {
  spec plan = wired.plan
  proved require @fits(plan) and plan.exchanges.has(route) and route.from == wired.model.name
  claim @fits(plan) and identical(self, World { ..old self, channels: @channels })
  claim every each in plan.exchanges {
    (was, now) = ((old self).books(each), @books(each))
    if each == route {
      is_added(was, now, amount, start + length + routing.delay(plan, each))
    } else {
      now == was
    }
  }

  proof channel_names_differ(plan.exchanges, route)
  arrival = start + wired.water_delay(route)
  @channels[channel_name(route)].send(arrival, arrival + length, amount)
}
