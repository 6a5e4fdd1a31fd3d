// Each model's own exchanges, found once so that its steps needn't search all the season's.
import ./season { Exchange, Groups, Model, Name, Season }

// `routes` has a list for each of the model's outputs.
pub data Wiring { inputs: List<Exchange>, routes: List<List<Exchange>> }

pub spec fn Wiring.is_for(self, plan: Season, model: Model) -> Bool {
  identical(@inputs, plan.exchanges.filter(each => each.to == model.name))
    and @routes.size == model.outputs.size
    and every at, output in model.outputs {
      identical(@routes[at], plan.routes(model.name, output.name))
    }
}

pub spec fn are_for(plan: Season, wirings: [Wiring]) -> Bool {
  wirings.size == plan.models.size
    and every at, model in plan.models { wirings[at].is_for(plan, model) }
}

pub fn find_all(plan: Season) -> List<Wiring> {
  claim are_for(plan, result)

  by_output = plan.exchanges_by_output()
  plan.models.map(model => find(plan, model, by_output))
}

fn find(plan: Season, model: Model, by_output: Groups) -> Wiring {
  proved require plan.is_grouped_by_output(by_output)
  claim result.is_for(plan, model)

  Wiring {
    inputs: plan.exchanges.filter(each => each.to == model.name),
    routes: model.outputs.map(output => routes(plan, model.name, output.name, by_output)),
  }
}

fn routes(plan: Season, sender: Name, field: Name, by_output: Groups) -> List<Exchange> {
  proved require plan.is_grouped_by_output(by_output)
  claim identical(result, plan.routes(sender, field))

  own = season.group(by_output, sender, field)
  plan.models.filter_map(model => own.first_where(each => each.to == model.name))
}

// A model is given each of its inputs once.
pub proof fn inputs_differ(plan: Season, model: Model, wired: Wiring) {
  require plan.is_consistent(), wired.is_for(plan, model)
  claim every i, a in wired.inputs {
    every j, b in wired.inputs {
      if a.field == b.field { i == j }
    }
  }
}
