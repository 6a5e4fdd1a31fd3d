// What went wrong in an attempt.
import json { Json }
import ./protocol { Values }
import ./readings { Rejection }
import ./times { Length, Seconds }
import ./water { Amount }

// `time` is where the model's own clock stood when it was asked.
pub data Trouble { attempt: Size, model: Text, time: Seconds, task: Task, cause: Cause }

pub Trouble is Json

pub type Task = start | restore | step(length: Length, inputs: Values, levels_before: Values) | save

pub type Cause =
  | rejected(Rejection)
  | changed(name: Text, was: F64, now: F64)  // A level moved, though no time had passed.
  | store_changed(name: Text, was: Amount, now: Amount)
  | unbalanced(unexplained: i128, tolerance: i128, balanced_at: Seconds)
  | refused(reason: Text)
  | garbled(line: Text)
  | bad_save(reason: Text)
  | hung(timeout: Text)
  | exited(code: Int)
  | killed(signal: Int)
