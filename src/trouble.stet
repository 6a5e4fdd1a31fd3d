// What went wrong in an attempt.
import json { Json }
import ./protocol { Values }
import ./readings { Rejection }
import ./times { Length, Seconds }
import ./water { Amount }

// The most of a model's own words that an account of a trouble quotes.
pub const max_quoted_bytes = 200

// `time` is where the model's own clock stood when it was asked.
pub data Trouble { attempt: Size, model: Text, time: Seconds, task: Task, cause: Cause }

pub Trouble is Json

// A step's `values_before` are the model's levels and stores as it began.
pub type Task = start | restore | step(length: Length, inputs: Values, values_before: Values) | save

// `changed` is a level that moved though no time had passed, and `store_changed` is a store that
// did. They can't be one case, since journal.json has both names, with floats in the first and in
// the second whole numbers that a float would round.
pub type Cause =
  | rejected(Rejection)
  | changed(name: Text, was: F64, now: F64)
  | store_changed(name: Text, was: Amount, now: Amount)
  | unbalanced(unexplained: i128, tolerance: i128, balanced_at: Seconds)
  | refused(reason: Text)
  | garbled(line: Text)
  | bad_save(reason: Text)
  | hung(timeout: Text)
  | exited(code: Int)
  | killed(signal: Int)
