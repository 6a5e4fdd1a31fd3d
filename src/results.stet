// The rows of results.csv.
import ./protocol { Values }
import ./readings { Reading }
import ./season { Exchange, Kind, Name, Season }
import ./times { Length, Seconds }

pub const csv_header = "start,end,model,direction,field,value\n"

// What a model was given in one step, and what it reported.
pub data Step {
  model: Name,
  start: Seconds,
  length: Length,
  inputs: Values,
  outputs: List<Reading>,
}

pub fn Step.rows(self) -> Text {
  // There's one row for each input and each output, with its value as it was given or reported.
  claim result
    == @inputs.entry_list().flat_map(input => @row("in", input.key, input.value))
      + @outputs.flat_map(output => @row("out", output.name, "{output.value}"))

  prefix = "{@start},{@start + @length},{@model}"
  var rows = ""
  for name, value in @inputs { rows.add("{prefix},in,{name},{value}\n") }
  for output in @outputs { rows.add("{prefix},out,{output.name},{output.value}\n") }
  rows
}

spec fn Step.row(self, direction: [u8], field: [u8], value: [u8]) -> [u8] {
  span = signed_decimal(@start) + "," + signed_decimal(@start + @length)
  span + "," + @model + "," + direction + "," + field + "," + value + "\n"
}

// How far the step took this model.
pub spec fn Step.length_for(self, model: Name) -> Int {
  if @model == model { @length } else { 0 }
}

// The water that the step reported for an exchange's output, before it was divided.
pub spec fn Step.water_out(self, exchange: Exchange) -> Int {
  if @model == exchange.from { readings.water(@outputs, exchange.field) } else { 0 }
}

// The water that the step was given by an exchange, as its receiver.
pub spec fn Step.water_in(self, exchange: Exchange) -> Int {
  if @model != exchange.to { return 0 }
  text = @inputs.get(exchange.field) else return 0
  parsed_int(text) else 0
}

// All the water that the step gave this model. Another model's store or level isn't any.
pub spec fn Step.received_by(self, model: Name, plan: Season) -> Int {
  if @model != model { return 0 }
  plan.exchanges.sum(exchange => if plan.carries_water(exchange) { @water_in(exchange) } else { 0 })
}

// All the water of one kind that this model reported in the step.
pub spec fn Step.reported_by(self, model: Name, kind: Kind) -> Int {
  if @model == model { readings.total(@outputs, kind) } else { 0 }
}
