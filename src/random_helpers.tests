// Writes the descriptions of generated seasons. These records are the tests' own, so that each
// season still goes through the program's reader and its refusals.
import json { Json }
import ./season { Season }
import ./season_file

// A time is written as it is in a description, such as "12s".
pub data SeasonSketch {
  length: Text,
  window: Text,
  checkpoint_every: Text,
  retries: Int,
  models: List<ModelSketch>,
  exchanges: List<ExchangeSketch> = [],
}

// The models are fakes, so nothing runs the command.
pub data ModelSketch {
  name: Text,
  step: Text,
  outputs: List<OutputSketch>,
  min_step: Text? = none,
  tolerance: Int? = none,
  timeout: Text = "1s",
  memory: Text = "1M",
  command: List<Text> = ["none"],
}

pub data OutputSketch { name: Text, kind: Text, min: Int = 0, max: Int }
pub data ExchangeSketch { from: Text, field: Text, to: Text, share: Int? = none }

SeasonSketch is Json

pub fn SeasonSketch.parse(self) -> Season { season_file.parse(json.encode(self)) }
