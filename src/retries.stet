// The retry policy: how small the steps get, when they recover, and when to give up.
import json { Json }
import ./season { Model }
import ./times { Length, Seconds }
import ./trouble { Trouble }

// The troubles that the season hasn't yet got past, in the order that they were met.
pub type Streak { pub readonly troubles: List<Trouble> = [] }

pub Streak is Json

pub fn Streak.new() -> Streak { Streak {} }

// The time of the first checkpoint that would be past the trouble.
pub spec fn past(trouble: Trouble) -> Int {
  if trouble.task is :save { trouble.time } else { trouble.time + 1 }
}

// The time of the first checkpoint that would end the streak.
pub spec fn Streak.goal(self) -> Int {
  claim result >= 0 and @troubles.all(trouble => past(trouble) <= result)
  claim result == 0 or @troubles.any(trouble => past(trouble) == result)

  @troubles.map(trouble => past(trouble)).max() else 0
}

pub fn Streak.add(edit self, trouble: Trouble) {
  claim @troubles.size == old @troubles.size + 1
  claim @goal() == max((old self).goal(), past(trouble))

  @troubles.push(trouble)
}

// Only a checkpoint beyond all the troubles ends the streak. If any new one did, a run that had to
// go back two checkpoints could circle for ever.
pub fn Streak.note_checkpoint(edit self, time: Seconds) {
  claim if (old @troubles).any(trouble => trouble.time > time) {
    @troubles.size == old @troubles.size
  }

  claim if (old @troubles).all(trouble => trouble.time < time) { @troubles.is_empty() }
  claim if time < (old self).goal() { identical(self, old self) } else { @troubles.is_empty() }

  if @troubles.all(trouble => is_behind(trouble, time)) { @troubles.clear() }
}

fn is_behind(trouble: Trouble, checkpoint: Seconds) -> Bool {
  if trouble.task is :save { trouble.time <= checkpoint } else { trouble.time < checkpoint }
}

pub fn Streak.allows_attempt(self, retries: Size) -> Bool { @troubles.size <= retries }

// Each trouble halves every model's step.
pub fn Streak.step(self, model: Model) -> Length {
  claim result == step_after(model, @troubles.size)

  var step = model.step.seconds
  for done in 0..@troubles.size {
    invariant step == step_after(model, done)

    step = max(step / 2, model.min_step.seconds)
  }

  step
}

pub spec fn step_after(model: Model, troubles: Size) -> Int {
  claim model.min_step.seconds <= result <= model.step.seconds

  if troubles == 0 { return model.step.seconds }
  max(step_after(model, troubles - 1) / 2, model.min_step.seconds)
}

// No retry repeats a step length that could still have been made smaller.
pub proof fn each_retry_is_more_careful(model: Model, troubles: Size, next: Size) {
  require next == troubles + 1
  claim step_after(model, next) < step_after(model, troubles)
    or step_after(model, next) == model.min_step.seconds
}

// Whether a retry from the same checkpoint would be pointless, after `trouble` has followed these.
// A model that gave no answer may have met a passing fault, so that takes two attempts in a row.
pub fn Streak.condemns_checkpoint(self, trouble: Trouble) -> Bool {
  if trouble.task is not :restore { return false }
  if trouble.cause is :changed(_, _, _) | :store_changed(_, _, _) | :rejected(_) | :refused(_) {
    return true
  }

  // An interrupted attempt leaves no trouble, and may have restored the checkpoint or replaced it.
  @troubles.last() is some(previous)
    and previous.attempt + 1 == trouble.attempt
    and previous.task is :restore
    and previous.time == trouble.time
}
