// Running the example in the folder run/, for the tests of whole runs.
import io
import ./coupler { Outcome }
import ./helpers { short_season }
import ./physics { Part }
import ./run_folder { RunFolder }

// Replacements for `short_season`.
pub const six_days: List<(Str, Str)> = [(`"4d"`, `"6d"`)]
pub const daily: List<(Str, Str)> = [(`"2d"`, `"1d"`)]

// The example's steps, and half of each.
pub const halved: List<(Str, Str)> = [
  (`"5h"`, `"150m"`),
  (`"3h"`, `"90m"`),
  (`"step": "1d"`, `"step": "12h"`),
]

pub fn usual_step(part: Part) -> Size { short_season().models[Int(part)].step.seconds }

pub fn top() -> RunFolder { RunFolder.open("run") }

pub fn run_season(changes: [(Str, Str)] = []) -> Outcome {
  _lock = top().lock()
  coupler.run(top(), short_season(changes))
}

pub fn results() -> Text { io.read_text("run/results.csv") }

// Returns the results of a run with no faults, and then empties the folder.
pub fn clean_results(changes: [(Str, Str)] = []) -> Text {
  expect run_season(changes) is :finished(_)
  rows = results()
  io.remove_tree("run")
  rows
}
