// Reads a season's description, and refuses one that can't be run.
import json
import ./quantities { Tolerance }
import ./routing { Groups, Kinds }
import ./season { Exchange, Model, Name, Season }

pub data Invalid { reason: Text }

pub fn parse(source: [u8]) -> Season {
  claim if succeeds { result.is_consistent() }

  plan = json.decode_strict<Season>(source, accepts_non_finite: false) catch e {
    fail Invalid { reason: "{e}" }
  }

  by_output = routing.exchanges_by_output(plan)
  for model in plan.models { check_model(plan, model, by_output) }

  kinds = routing.output_kinds(plan)
  by_input = plan.exchanges.group_by(each => (each.to, each.field))
  for exchange in plan.exchanges {
    check_exchange(plan, exchange, kinds, routing.group(by_input, exchange.to, exchange.field))
  }

  plan
}

fn check_model(plan: Season, model: Model, by_output: Groups) {
  proved require routing.is_grouped_by_output(plan, by_output)
  claim if succeeds {
    every index, each in plan.models {
      if identical(each, model) { plan.is_sound_model(index) }
    }
  }

  if plan.models.count(other => other.name == model.name) > 1 {
    fail Invalid { reason: "two models are named {model.name}" }
  }

  if model.step.seconds > plan.window.seconds {
    fail Invalid { reason: "the step of {model.name} is longer than the window" }
  }

  if not model.can_divide(plan.window.seconds) {
    limits = "from its min_step of {model.min_step} to its step of {model.step}"
    fail Invalid {
      reason: "{model.name} can't divide a window of {plan.window} into steps {limits}",
    }
  }

  has_store = model.has_store()
  if model.tolerance is some(Tolerance { units }) {
    if units < 0 {
      fail Invalid { reason: "the tolerance of {model.name} can't be negative" }
    }

    if not has_store {
      fail Invalid { reason: "{model.name} has a tolerance, but no store" }
    }
  }

  by_name = model.outputs.group_by(output => output.name)
  for output in model.outputs {
    if by_name[output.name].size > 1 {
      fail Invalid { reason: "{model.name} has two outputs named {output.name}" }
    }

    if output.kind is not :level and output.min.nearest < 0.0 {
      fail Invalid {
        reason: "{model.name}.{output.name} is a {output.kind.name}, so its min can't be negative",
      }
    }

    if output.kind is :gain | :loss and not has_store {
      fail Invalid {
        reason: "{model.name}.{output.name} is a {output.kind.name}, but {model.name} has no store",
      }
    }

    if output.kind is :water { check_receivers(plan, model.name, output.name, by_output) }
  }
}

// With no receiver the water would vanish, and with several it has to be divided somehow.
fn check_receivers(plan: Season, sender: Name, field: Name, by_output: Groups) {
  proved require routing.is_grouped_by_output(plan, by_output)
  claim succeeds == plan.has_receivers(sender, field)

  own = routing.group(by_output, sender, field)
  rule = "{sender}.{field} is water, so it must go to one model, not {own.size}"
  if own.is_empty() { fail Invalid { reason: rule } }
  if own.size > 1 and own.any(each => each.share is none) {
    fail Invalid { reason: "{rule}, unless each has a share" }
  }
}

// `namesakes` are all the exchanges that give its receiver an input of that name.
fn check_exchange(plan: Season, exchange: Exchange, kinds: Kinds, namesakes: [Exchange]) {
  proved require identical(
    namesakes,
    plan.exchanges.filter(each => each.to == exchange.to and each.field == exchange.field),
  )
  claim if succeeds {
    every index, each in plan.exchanges {
      if each == exchange { plan.is_sound_exchange(index) }
    }
  }

  Exchange { from, field, to, share } = exchange
  for name in [from, to] {
    if not plan.models.any(model => model.name == name) {
      fail Invalid { reason: "no model is named {name}" }
    }
  }

  if from == to { fail Invalid { reason: "{from} sends {field} to itself" } }
  kind = kinds.get((from, field)) else fail Invalid { reason: "{from} has no output named {field}" }
  if kind is :gain | :loss {
    fail Invalid { reason: "{from}.{field} is a {kind.name}, so it can't go to a model" }
  }

  if share is not none and kind is not :water {
    fail Invalid { reason: "{from}.{field} is a {kind.name}, so it can't have a share" }
  }

  if namesakes.size > 1 { fail Invalid { reason: "{to} has two inputs named {field}" } }
}
