// What the claims mean by a World's books, and by each change to them. None of this runs.
part of world

spec fn World.channel(self, exchange: Exchange) -> Channel? {
  @channels.get(channel_name(exchange))
}

// An exchange's books, which are all 0 if it carries no water.
pub spec data Books { sent: Int, received: Int, due: Int }

pub spec fn World.books(self, exchange: Exchange) -> Books {
  claim result.due >= 0 and if result.due == 0 { result.received == result.sent }

  channel = @channel(exchange) else return Books { sent: 0, received: 0, due: 0 }
  Books { sent: channel.sent, received: channel.received, due: channel.due() }
}

// The exchanges that have a channel are just those that carry water.
pub spec fn World.fits(self, plan: Season) -> Bool {
  plan.is_consistent() and every exchange in plan.exchanges {
    (@channel(exchange) is not none) == plan.carries_water(exchange)
  }
}

// Between windows, all the water that's waiting is due within the next one.
pub spec fn World.is_between_windows(self, plan: Season) -> Bool {
  @fits(plan)
    and every exchange in plan.exchanges { @books(exchange).due <= @time + plan.window.seconds }
}

// The exchange carries water from one of the first `count` models.
spec fn is_from_first(count: Int, plan: Season, exchange: Exchange) -> Bool {
  any at, model in plan.models {
    at < count and makes_water(model.name, model.outputs, exchange)
  }
}

spec fn makes_water(sender: Name, outputs: [Output], exchange: Exchange) -> Bool {
  sender == exchange.from
    and outputs.any(output => output.name == exchange.field and output.kind is :water)
}

// The receiver is given just what the channel let go, which is all that it had if that was due.
pub spec fn is_drawn(before: Books, after: Books, end: Int, given: Text?) -> Bool {
  given is some(amount)
    and amount == signed_decimal(after.received - before.received)
    and after.sent == before.sent
    and after.due <= before.due
    and if before.due <= end { after.due == 0 }
}

// The water that an exchange has let go to this model, since the World was `before`.
pub spec fn World.drawn(
  self,
  before: World,
  plan: Season,
  model: Model,
  exchange: Exchange,
) -> Int {
  if exchange.to == model.name and plan.carries_water(exchange) {
    @books(exchange).received - before.books(exchange).received
  } else {
    0
  }
}

// All that the exchange's output has sent, to any receiver.
pub spec fn World.total_sent(self, plan: Season, exchange: Exchange) -> Int {
  routing.routes(plan, exchange.from, exchange.field).sum(each => @books(each).sent)
}

// Since `before`, the exchange's output has sent just `amount`, and the exchange has had its part.
pub spec fn World.has_shared(
  self,
  before: World,
  plan: Season,
  exchange: Exchange,
  amount: Int,
) -> Bool {
  (was, now) = (before.total_sent(plan, exchange), @total_sent(plan, exchange))
  now == was + amount
    and @books(exchange).sent - before.books(exchange).sent
      == routing.part(plan, exchange, now) - routing.part(plan, exchange, was)
}

// The channel takes in `amount` exactly once, and it will have flowed by `due`.
spec fn is_added(before: Books, after: Books, amount: Int, due: Int) -> Bool {
  after.sent == before.sent + amount
    and after.received == before.received
    and after.due == max(before.due, due)
}

// The exchange has taken in its part of `amount`, from a step of the sender's that ended at `end`.
pub spec fn World.is_filled(
  self,
  before: World,
  plan: Season,
  exchange: Exchange,
  amount: Int,
  end: Int,
) -> Bool {
  (was, now) = (before.books(exchange), @books(exchange))
  @has_shared(before, plan, exchange, amount)
    and now.received == was.received
    and now.due == max(was.due, end + routing.delay(plan, exchange))
}

// Nothing has happened to the exchange, and its output has sent nothing.
pub spec fn World.is_idle(self, before: World, plan: Season, exchange: Exchange) -> Bool {
  @books(exchange) == before.books(exchange)
    and @total_sent(plan, exchange) == before.total_sent(plan, exchange)
}

// Two exchanges of water never share a channel, since a name has no dot or space in it.
proof fn channel_names_differ(exchanges: [Exchange], own: Exchange) {
  claim every exchange in exchanges {
    if channel_name(exchange) == channel_name(own) {
      exchange.from == own.from
        and exchange.field == own.field
        and (exchange.to == own.to or (exchange.share is none and own.share is none))
    }
  }
}

// An output's total changes only with what its own exchanges are sent.
proof fn totals_stay(plan: Season, before: World, after: World) {
  claim every exchange in plan.exchanges {
    if plan.exchanges.all(each => {
      each.from != exchange.from
        or each.field != exchange.field
        or after.books(each).sent == before.books(each).sent
    }) {
      after.total_sent(plan, exchange) == before.total_sent(plan, exchange)
    }
  }
}
