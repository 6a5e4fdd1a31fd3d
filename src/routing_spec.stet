// What the claims mean by a route, a delay and a receiver's part. None of this runs.
part of routing

// The exchanges that an output goes into. They're in their receivers' order, which can't change
// from one run to the next, as their own can.
pub spec fn routes(plan: Season, sender: Str, field: Str) -> [Exchange] {
  claim every route in result {
    plan.exchanges.has(route) and route.from == sender and route.field == field
  }

  // None is left out, and none is there twice.
  claim if plan.is_consistent() {
    every each in plan.exchanges {
      if each.from == sender and each.field == field { result.has(each) }
    }
  }

  claim if plan.is_consistent() {
    every i, a in result {
      every j, b in result {
        if a.to == b.to { i == j }
      }
    }
  }

  own = plan.exchanges.filter(each => each.from == sender and each.field == field)
  proof receivers_differ(plan.models, own)
  plan.models.filter_map(model => own.first_where(each => each.to == model.name))
}

// A window if the receiver's turn comes before the sender's, and otherwise nothing.
pub spec fn delay(plan: Season, exchange: Exchange) -> Int {
  goes_back = any from, sender in plan.models {
    sender.name == exchange.from and any to in 0..from { plan.models[to].name == exchange.to }
  }

  if goes_back { plan.window.seconds } else { 0 }
}

// How much of all that an output has sent belongs to one of its exchanges.
pub spec fn part(plan: Season, exchange: Exchange, total: Int) -> Int {
  all = routes(plan, exchange.from, exchange.field)
  shares.part(total, all.map(each => each.weight()), all.find(exchange) else 0)
}

pub spec fn is_grouped_by_output(plan: Season, groups: Groups) -> Bool {
  every sender: Name {
    every field: Name {
      identical(
        group(groups, sender, field),
        plan.exchanges.filter(each => each.from == sender and each.field == field),
      )
    }
  }
}

// Each field is what the season has for one of its models.
spec fn Wiring.is_sound(self) -> Bool {
  has_its_place = any index, model in @plan.models {
    identical(model, @model) and @earlier == @plan.models[..index].map(each => each.name)
  }

  has_its_place
    and @window == @plan.window.seconds
    and identical(@inputs, @plan.exchanges.filter(each => each.to == @model.name))
    and @routes.size == @model.outputs.size
    and every at, output in @model.outputs {
      identical(@routes[at], routes(@plan, @model.name, output.name))
    }
}

pub spec fn are_for(plan: Season, wirings: [Wiring]) -> Bool {
  wirings.size == plan.models.size and every at, model in plan.models {
    identical(wirings[at].plan, plan) and identical(wirings[at].model, model)
  }
}

// Models with different names don't pick the same receiver's exchange.
proof fn receivers_differ(models: [Model], own: [Exchange]) {
  spec picked = models.filter_map(model => own.first_where(each => each.to == model.name))
  claim every route in picked { models.any(model => model.name == route.to) }
  claim if every i, a in models {
    every j, b in models { i == j or a.name != b.name }
  } {
    every i, a in picked {
      every j, b in picked { i == j or a.to != b.to }
    }
  }

  decreases models.size

  if models.size > 0 { receivers_differ(models[..models.size - 1], own) }
}

// A model is given each of its inputs once.
pub proof fn inputs_differ(wired: Wiring) {
  require wired.plan.is_consistent()
  claim every i, a in wired.inputs {
    every j, b in wired.inputs {
      if a.field == b.field { i == j }
    }
  }
}

// An exchange of water gets its share of any total, to within half a unit for each time that its
// output's receivers can be halved. One with no share gets it all.
pub proof fn part_follows_share(plan: Season, exchange: Exchange, total: Int, halvings: Int) {
  require plan.is_consistent(), plan.exchanges.has(exchange), plan.carries_water(exchange)
  require total >= 0, halvings >= 0

  spec all = routes(plan, exchange.from, exchange.field)
  claim if all.size == 1 or exchange.share is none { part(plan, exchange, total) == total }
  claim if all.size <= 1 << halvings and exchange.share is some(Share { weight }) {
    whole = all.sum(each => each.share?.weight else 0)
    shares.is_near(part(plan, exchange, total), total, weight, whole, halvings)
  }

  (weights, index) = (all.map(each => each.weight()), all.find(exchange) else 0)
  prove index < all.size and all[index] == exchange
  prove plan.has_receivers(exchange.from, exchange.field)
  prove if exchange.share is none and all.size > 1 { all[0].to == all[1].to }
  if all.size <= 1 << halvings and exchange.share is not none {
    prove every each in all { each.share is not none }
    shares.part_is_near(total, weights, index, halvings)
  }
}
