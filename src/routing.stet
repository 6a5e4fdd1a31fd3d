// Where each output goes, and when its water arrives. routing_spec.stet says what the answers must
// be, and this finds them without searching all the season's exchanges in each step.
part routing_spec

import ./quantities { Share }
import ./season { Exchange, Kind, Model, Name, Season }
import ./shares
import ./times { Seconds }

// One model's own exchanges. `routes` has a list for each of the model's outputs.
pub data Wiring { inputs: List<Exchange>, routes: List<List<Exchange>> }

pub fn wire_all(plan: Season) -> List<Wiring> {
  claim are_for(plan, result)

  by_output = exchanges_by_output(plan)
  plan.models.map(model => wire(plan, model, by_output))
}

fn wire(plan: Season, model: Model, by_output: Groups) -> Wiring {
  proved require is_grouped_by_output(plan, by_output)
  claim result.is_for(plan, model)

  Wiring {
    inputs: plan.exchanges.filter(each => each.to == model.name),
    routes: model.outputs.map(output => find_routes(plan, model.name, output.name, by_output)),
  }
}

fn find_routes(plan: Season, sender: Name, field: Name, by_output: Groups) -> List<Exchange> {
  proved require is_grouped_by_output(plan, by_output)
  claim identical(result, routes(plan, sender, field))

  own = group(by_output, sender, field)
  plan.models.filter_map(model => own.first_where(each => each.to == model.name))
}

// Water for a model that has already had its turn arrives one window later.
pub fn water_delay(plan: Season, exchange: Exchange) -> Seconds {
  proved require plan.is_consistent()
  claim result == delay(plan, exchange)

  from =
    plan.models.find_where(model => model.name == exchange.from) else panic("the sender is a model")
  if plan.models[..from].any(model => model.name == exchange.to) { plan.window.seconds } else { 0 }
}

// Exchanges, by the names of a model and a field.
pub type Groups = Map<(Name, Name), List<Exchange>>

pub fn exchanges_by_output(plan: Season) -> Groups {
  claim is_grouped_by_output(plan, result)

  plan.exchanges.group_by(each => (each.from, each.field))
}

pub fn group(groups: Groups, model: Name, field: Name) -> [Exchange] {
  groups.get((model, field)) else []
}

// The kind of each output, by its model's name and its own.
pub type Kinds = Map<(Name, Name), Kind>

pub fn output_kinds(plan: Season) -> Kinds {
  claim if plan.is_consistent() {
    every each in plan.exchanges {
      (result.get((each.from, each.field)) == :water) == plan.carries_water(each)
    }
  }

  outputs = plan.models.flat_map(
    model => model.outputs.map(output => (model.name, output.name, output.kind))
  )
  Map.of(outputs, ((model, field, kind)) => ((model, field), kind))
}
