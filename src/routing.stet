// Where each output goes, and when its water arrives. routing_spec.stet says what the answers must
// be, and this finds them without searching all the season's exchanges in each step.
part routing_spec

import ./quantities { Share }
import ./season { Exchange, Kind, Model, Name, Season }
import ./shares
import ./times { Length, Seconds }

// One model of a season, with its own exchanges.
// - `plan` is that season, which only claims need.
// - `routes` has a list for each of the model's outputs.
// - `earlier` has the models whose turns come before its own.
pub type Wiring {
  pub readonly plan: ProofOnly<Season>,
  pub readonly model: Model,
  pub readonly inputs: List<Exchange>,
  pub readonly routes: List<List<Exchange>>,
  earlier: List<Name>,
  window: Length,
}
  claim @is_sound()

// Returns a Wiring for each model, in their order.
pub fn wire_all(plan: Season) -> List<Wiring> {
  claim are_for(plan, result)

  by_output = exchanges_by_output(plan)
  List.filled_by(plan.models.size, index => wire(plan, index, by_output))
}

fn wire(plan: Season, index: Size, by_output: Groups) -> Wiring {
  proved require index < plan.models.size and is_grouped_by_output(plan, by_output)
  claim identical(result.plan, plan) and identical(result.model, plan.models[index])

  model = plan.models[index]
  Wiring {
    plan: proof_only(plan),
    model,
    inputs: plan.exchanges.filter(each => each.to == model.name),
    routes: model.outputs.map(output => find_routes(plan, model.name, output.name, by_output)),
    earlier: plan.models[..index].map(each => copy each.name),
    window: plan.window.seconds,
  }
}

fn find_routes(plan: Season, sender: Name, field: Name, by_output: Groups) -> List<Exchange> {
  proved require is_grouped_by_output(plan, by_output)
  claim identical(result, routes(plan, sender, field))

  own = group(by_output, sender, field)
  plan.models.filter_map(model => own.first_where(each => each.to == model.name))
}

// Water for a model that has already had its turn arrives one window later.
pub fn Wiring.water_delay(self, route: Exchange) -> Seconds {
  proved require @plan.is_consistent() and route.from == @model.name
  claim result == delay(@plan, route)

  if @earlier.has(route.to) { @window } else { 0 }
}

// Exchanges, by the names of a model and a field.
pub type Groups = Map<(Name, Name), List<Exchange>>

pub fn exchanges_by_output(plan: Season) -> Groups {
  claim is_grouped_by_output(plan, result)

  plan.exchanges.group_by(each => (each.from, each.field))
}

pub fn group(groups: Groups, model: Name, field: Name) -> [Exchange] {
  groups.get((model, field)) else []
}

// The kind of each output, by its model's name and its own.
pub type Kinds = Map<(Name, Name), Kind>

pub fn output_kinds(plan: Season) -> Kinds {
  claim if plan.is_consistent() {
    every each in plan.exchanges {
      (result.get((each.from, each.field)) == :water) == plan.carries_water(each)
    }
  }

  outputs = plan.models.flat_map(
    model => model.outputs.map(output => (model.name, output.name, output.kind))
  )
  Map.of(outputs, ((model, field, kind)) => ((model, field), kind))
}
