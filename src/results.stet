// The rows of results.csv.
import ./protocol { Values }
import ./readings { Reading }
import ./season { Name }
import ./times { Length, Seconds }

pub const csv_header = "start,end,model,direction,field,value\n"

// What a model was given in one step, and what it reported.
pub data Step {
  model: Name,
  start: Seconds,
  length: Length,
  inputs: Values,
  outputs: List<Reading>,
}

pub fn Step.rows(self) -> Text {
  prefix = "{@start},{@start + @length},{@model}"
  var rows = ""
  for name, value in @inputs { rows.add("{prefix},in,{name},{value}\n") }
  for output in @outputs { rows.add("{prefix},out,{output.name},{output.value}\n") }
  rows
}
