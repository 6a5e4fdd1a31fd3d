// The researcher's description of a season: its models, their exchanges and their plausible ranges.
import json { Json }
import ./quantities { Bound, Memory, Share, Span, Timeout, Tolerance }
import ./shares { Weight }
import ./times { Length, Seconds }

// A name goes into file names, messages and CSV cells, and needs no quoting in any of them.
pub type Name = Text where is_name(it), "must be lower-case letters, digits and underscores"

fn is_name(text: Str) -> Bool {
  not text.is_empty() and text.bytes.all(byte => byte is 'a'..='z' | '0'..='9' | '_')
}

// A flow is an amount for a whole step, and the other kinds hold at an instant.
pub table Kind | is_flow: Bool {
  water        | true   // It's handed to other models.
  gain         | true   // Water that enters the model from outside, such as glacier melt.
  loss         | true   // Water that leaves for the outside, such as evaporation.
  store        | false  // Water that the model holds, such as soil moisture.
  level        | false  // Any other number, such as a temperature.
}

// The range of a flow is an amount for each hour, so that it means the same at any step.
pub data Output { name: Name, kind: Kind, min: Bound, max: Bound }
  where min.nearest <= max.nearest, "min is above max",
    kind is not :water or min.nearest >= 0.0, "water can't be negative"

pub data Model {
  name: Name,
  command: List<Text>,
  step: Span,
  min_step: Span = Span { seconds: 1 },
  memory: Memory,
  timeout: Timeout,
  tolerance: Tolerance? = none,
  outputs: List<Output>,
}
  where command.size > 0, "the command is empty",
    min_step.seconds <= step.seconds, "min_step is longer than step"

pub Model is Json { null_is_none = false }

pub fn Model.has_store(self) -> Bool { @outputs.any(output => output.kind is :store) }

// Whether some number of steps, each from `min_step` to `step`, makes up the window.
pub fn Model.can_divide(self, window: Length) -> Bool {
  claim result == any count: Int { @can_cover(window, count) }

  (fewest, most) = (window.ceil_div(@step.seconds), window / @min_step.seconds)
  prove if fewest <= most { @can_cover(window, fewest) }
  fewest <= most
}

spec fn Model.can_cover(self, window: Int, count: Int) -> Bool {
  count * @min_step.seconds <= window <= count * @step.seconds
}

pub data Exchange { from: Name, field: Name, to: Name, share: Share? = none }

pub Exchange is Json { null_is_none = false }

// Only a lone receiver can have no share, and it gets everything whatever its weight.
pub fn Exchange.weight(self) -> Weight { @share?.weight else 1 }

// The models meet at the end of each window. Within one, they run in the order of `models`.
pub data Season {
  length: Span,
  window: Span,
  checkpoint_every: Span,
  retries: Size = 3,
  models: List<Model>,
  exchanges: List<Exchange>,
}
  where models.size > 0, "there are no models",
    length.seconds % window.seconds == 0, "length isn't a whole number of windows",
    checkpoint_every.seconds % window.seconds == 0,
    "checkpoint_every isn't a whole number of windows"

pub Season is Json

// What the rest of the coupler relies on. No name is ambiguous, each exchange joins two different
// models, each output of water goes into one exchange or into several with shares, and each model's
// steps can make up a window.
pub spec fn Season.is_consistent(self) -> Bool {
  (every index in 0..@models.size { @is_sound_model(index) })
    and every index in 0..@exchanges.size { @is_sound_exchange(index) }
}

pub spec fn Season.is_sound_model(self, index: Int) -> Bool {
  model = @models.get(index) else return false
  has_own_name = every at, other in @models { at == index or other.name != model.name }
  has_own_name and model.can_divide(@window.seconds) and every position, output in model.outputs {
    is_unique = every at, other in model.outputs { at == position or other.name != output.name }
    is_unique and if output.kind is :water { @has_receivers(model.name, output.name) }
  }
}

pub spec fn Season.has_receivers(self, sender: Name, field: Name) -> Bool {
  @exchanges.any(each => each.from == sender and each.field == field) and every i, a in @exchanges {
    every j, b in @exchanges {
      if a.from == sender and a.field == field and b.from == sender and b.field == field {
        i == j or a.share is not none
      }
    }
  }
}

pub spec fn Season.is_sound_exchange(self, index: Int) -> Bool {
  exchange = @exchanges.get(index) else return false
  exchange.from != exchange.to
    and @models.any(model => model.name == exchange.from)
    and @models.any(model => model.name == exchange.to)
    and every at, other in @exchanges {
      if other.to == exchange.to and other.field == exchange.field { at == index }
    }
}

pub spec fn Season.carries_water(self, exchange: Exchange) -> Bool {
  @models.any(model => {
    model.name == exchange.from
      and model.outputs.any(output => output.name == exchange.field and output.kind is :water)
  })
}

// The kind of each output, by its model's name and its own.
pub type Kinds = Map<(Name, Name), Kind>

pub fn Season.kinds(self) -> Kinds {
  claim if @is_consistent() {
    every each in @exchanges {
      (result.get((each.from, each.field)) == :water) == @carries_water(each)
    }
  }

  outputs =
    @models.flat_map(model => model.outputs.map(output => (model.name, output.name, output.kind)))
  Map.of(outputs, ((model, field, kind)) => ((model, field), kind))
}

// Exchanges, by the names of a model and a field.
pub type Groups = Map<(Name, Name), List<Exchange>>

pub fn Season.exchanges_by_output(self) -> Groups {
  claim @is_grouped_by_output(result)

  @exchanges.group_by(each => (each.from, each.field))
}

pub spec fn Season.is_grouped_by_output(self, groups: Groups) -> Bool {
  every sender: Name {
    every field: Name {
      identical(
        group(groups, sender, field),
        @exchanges.filter(each => each.from == sender and each.field == field),
      )
    }
  }
}

pub fn group(groups: Groups, model: Name, field: Name) -> [Exchange] {
  groups.get((model, field)) else []
}

// A window if the receiver's turn comes before the sender's, and otherwise nothing.
pub spec fn Season.delay(self, exchange: Exchange) -> Int {
  goes_back = any from, sender in @models {
    sender.name == exchange.from and any to in 0..from { @models[to].name == exchange.to }
  }

  if goes_back { @window.seconds } else { 0 }
}

// The exchanges that an output goes into. They're in their receivers' order, which can't change
// from one run to the next, as their own can. Claims use this, and the code uses a `Wiring`.
pub fn Season.routes(self, sender: Str, field: Str) -> List<Exchange> {
  claim every route in result {
    @exchanges.has(route) and route.from == sender and route.field == field
  }

  // None is left out, and none is there twice.
  claim if @is_consistent() {
    every each in @exchanges {
      if each.from == sender and each.field == field { result.has(each) }
    }
  }

  claim if @is_consistent() {
    every i, a in result {
      every j, b in result {
        if a.to == b.to { i == j }
      }
    }
  }

  own = @exchanges.filter(each => each.from == sender and each.field == field)
  @models.filter_map(model => own.first_where(each => each.to == model.name))
}

// How much of all that an output has sent belongs to one of its exchanges.
pub spec fn Season.part(self, exchange: Exchange, total: Int) -> Int {
  routes = @routes(exchange.from, exchange.field)
  shares.part(total, routes.map(each => each.weight()), routes.find(exchange) else 0)
}

// An exchange of water gets its share of any total, to within half a unit for each time that its
// output's receivers can be halved. One with no share gets it all.
pub proof fn part_follows_share(plan: Season, exchange: Exchange, total: Int, halvings: Int) {
  require plan.is_consistent(), plan.exchanges.has(exchange), plan.carries_water(exchange)
  require total >= 0, halvings >= 0

  spec routes = plan.routes(exchange.from, exchange.field)
  claim if routes.size == 1 or exchange.share is none { plan.part(exchange, total) == total }
  claim if routes.size <= 1 << halvings and exchange.share is some(Share { weight }) {
    whole = routes.sum(each => each.share?.weight else 0)
    shares.is_near(plan.part(exchange, total), total, weight, whole, halvings)
  }

  (weights, index) = (routes.map(each => each.weight()), routes.find(exchange) else 0)
  prove index < routes.size and routes[index] == exchange
  prove plan.has_receivers(exchange.from, exchange.field)
  prove if exchange.share is none and routes.size > 1 { routes[0].to == routes[1].to }
  if routes.size <= 1 << halvings and exchange.share is not none {
    prove every each in routes { each.share is not none }
    shares.part_is_near(total, weights, index, halvings)
  }
}

// Water for a model that has already had its turn arrives one window later.
pub fn Season.water_delay(self, exchange: Exchange) -> Seconds {
  proved require @is_consistent()
  claim result == @delay(exchange)

  from = @position(exchange.from) else panic("the sender is a model")
  if @models[..from].any(model => model.name == exchange.to) { @window.seconds } else { 0 }
}

fn Season.position(self, name: Str) -> Size? { @models.find_where(model => model.name == name) }
