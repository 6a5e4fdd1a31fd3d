// The researcher's description of a season: its models, their exchanges and their plausible ranges.
import json { Json }
import ./quantities { Bound, Memory, Share, Span, Timeout, Tolerance }
import ./shares { Weight }
import ./times { Length }

// A name goes into file names, messages and CSV cells, and needs no quoting in any of them.
pub type Name = Text where is_name(it), "must be lower-case letters, digits and underscores"

fn is_name(text: Str) -> Bool {
  not text.is_empty() and text.bytes.all(byte => byte is 'a'..='z' | '0'..='9' | '_')
}

// A flow is an amount for a whole step, and the other kinds hold at an instant.
pub table Kind | is_flow: Bool {
  water        | true   // It's handed to other models.
  gain         | true   // Water that enters the model from outside, such as glacier melt.
  loss         | true   // Water that leaves for the outside, such as evaporation.
  store        | false  // Water that the model holds, such as soil moisture.
  level        | false  // Any other number, such as a temperature.
}

// The range of a flow is an amount for each hour, so that it means the same at any step.
pub data Output { name: Name, kind: Kind, min: Bound, max: Bound }
  where min.nearest <= max.nearest, "min is above max",
    kind is not :water or min.nearest >= 0.0, "water can't be negative"

pub data Model {
  name: Name,
  command: List<Text>,
  step: Span,
  min_step: Span = Span { seconds: 1 },
  memory: Memory,
  timeout: Timeout,
  tolerance: Tolerance? = none,
  outputs: List<Output>,
}
  where command.size > 0, "the command is empty",
    min_step.seconds <= step.seconds, "min_step is longer than step"

pub Model is Json { null_is_none = false }

pub fn Model.has_store(self) -> Bool { @outputs.any(output => output.kind is :store) }

// Whether some number of steps, each from `min_step` to `step`, makes up the window.
pub fn Model.can_divide(self, window: Length) -> Bool {
  claim result == any count: Int { @can_cover(window, count) }

  (fewest, most) = (window.ceil_div(@step.seconds), window / @min_step.seconds)
  prove if fewest <= most { @can_cover(window, fewest) }
  fewest <= most
}

spec fn Model.can_cover(self, window: Int, count: Int) -> Bool {
  count * @min_step.seconds <= window <= count * @step.seconds
}

pub data Exchange { from: Name, field: Name, to: Name, share: Share? = none }

pub Exchange is Json { null_is_none = false }

// Only a lone receiver can have no share, and it gets everything whatever its weight.
pub fn Exchange.weight(self) -> Weight { @share?.weight else 1 }

// The models meet at the end of each window. Within one, they run in the order of `models`.
pub data Season {
  length: Span,
  window: Span,
  checkpoint_every: Span,
  retries: Size = 3,
  models: List<Model>,
  exchanges: List<Exchange>,
}
  where models.size > 0, "there are no models",
    length.seconds % window.seconds == 0, "length isn't a whole number of windows",
    checkpoint_every.seconds % window.seconds == 0,
    "checkpoint_every isn't a whole number of windows"

pub Season is Json

// What the rest of the coupler relies on. No name is ambiguous, each exchange joins two different
// models, each output of water goes into one exchange or into several with shares, and each model's
// steps can make up a window.
pub spec fn Season.is_consistent(self) -> Bool {
  (every index in 0..@models.size { @is_sound_model(index) })
    and every index in 0..@exchanges.size { @is_sound_exchange(index) }
}

pub spec fn Season.is_sound_model(self, index: Int) -> Bool {
  model = @models.get(index) else return false
  has_own_name = every at, other in @models { at == index or other.name != model.name }
  has_own_name and model.can_divide(@window.seconds) and every position, output in model.outputs {
    is_unique = every at, other in model.outputs { at == position or other.name != output.name }
    is_unique and if output.kind is :water { @has_receivers(model.name, output.name) }
  }
}

pub spec fn Season.has_receivers(self, sender: Name, field: Name) -> Bool {
  @exchanges.any(each => each.from == sender and each.field == field) and every i, a in @exchanges {
    every j, b in @exchanges {
      if a.from == sender and a.field == field and b.from == sender and b.field == field {
        i == j or a.share is not none
      }
    }
  }
}

pub spec fn Season.is_sound_exchange(self, index: Int) -> Bool {
  exchange = @exchanges.get(index) else return false
  exchange.from != exchange.to
    and @models.any(model => model.name == exchange.from)
    and @models.any(model => model.name == exchange.to)
    and every at, other in @exchanges {
      if other.to == exchange.to and other.field == exchange.field { at == index }
    }
}

pub spec fn Season.carries_water(self, exchange: Exchange) -> Bool {
  @models.any(model => {
    model.name == exchange.from
      and model.outputs.any(output => output.name == exchange.field and output.kind is :water)
  })
}
