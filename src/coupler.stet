// Runs a season in attempts, each of which starts all the models from the last sound checkpoint.
import error
import io
import system
import tasks
import ./checkpoints { BadSave, Checkpoint, Checkpoints, Draft }
import ./explain
import ./journal { Journal }
import ./lockstep { Attempt }
import ./logs
import ./models { Interrupted, Models }
import ./retries { Streak, past, step_after }
import ./run_folder { RunFolder }
import ./scratch
import ./season { Season }
import ./signals
import ./times
import ./trouble { Trouble }

pub type Outcome = finished(summary: Text) | gave_up(report: Text)

pub data CannotLaunch { reason: Text }

type Coupler { top: RunFolder, plan: Season, checkpoints: Checkpoints, journal: Journal }
  claim @plan.is_consistent() and identical(@checkpoints.plan, @plan)

// Starts the season, or goes on with what's in `top`.
pub fn run(top: RunFolder, plan: Season) -> Outcome {
  proved require plan.is_consistent()

  top.watch(() => resume(top, plan))
}

fn resume(top: RunFolder, plan: Season) -> Outcome {
  proved require plan.is_consistent()

  // Once it has begun, even a run that's stopped mends the results that a kill left.
  var coupler = signals.defer(() => {
    journal = Journal.load(top)
    journal.save(top)
    Coupler { top: top.duplicate(), plan, checkpoints: Checkpoints.open(top, plan), journal }
  })

  top.files.remove(run_folder.report_file)
  outcome = coupler.run()
  scratch.clear(top)
  outcome
}

fn Coupler.run(edit self) -> Outcome {
  // All the models go back to the checkpoint that has just been found sound, if there is one.
  claim before Attempt.start(_, _) { last Checkpoints.latest_sound returned none }
  claim before Attempt.restore(_, _, world, folder) {
    last Checkpoints.latest_sound returned some(sound)
      and identical(world, sound.world)
      and folder == sound.models_folder
  }

  // No two attempts share a number, even across a kill, since each is saved before it's used.
  claim before Models.launch(number) {
    number == old @journal.attempts + Models.launch.calls.size + 1
      and last Journal.save(saved, _) returned _
      and saved.attempts == number
  }

  claim before Journal.save(saved, _) {
    saved.attempts >= old @journal.attempts + Models.launch.calls.size
  }

  // It tries again if and only if there are retries left.
  claim before Coupler.attempt(coupler, _) {
    coupler.journal.streak.troubles.size <= old @plan.retries
  }

  claim before Coupler.give_up(coupler) { coupler.journal.streak.troubles.size > old @plan.retries }

  loop {
    // The retries end: each failure either uses one up, or is further on than any before it.
    decreases (
      max(@plan.length.seconds - @journal.streak.goal(), 0),
      max(@plan.retries + 1 - @journal.streak.troubles.size, 0),
    )

    checkpoint = @checkpoints.latest_sound()
    if checkpoint is some(Checkpoint { world, .. }) {
      @journal.streak.note_checkpoint(world.time)
      if world.time >= @plan.length.seconds { return :finished(explain.finishing(@plan, world)) }
    }

    if not @journal.streak.allows_attempt(@plan.retries) { return :gave_up(@give_up()) }
    @journal.attempts += 1
    @journal.save(@top)
    scratch.clear(@top)
    summary = @attempt(checkpoint) catch Trouble(trouble) {
      @note(trouble)
      continue
    }

    return :finished(summary)
  }
}

fn Coupler.attempt(edit self, checkpoint: Checkpoint?) -> Text {
  proved require if checkpoint is some(sound) { sound.world.is_between_windows(@plan) }
  claim identical(@plan, old @plan)
  claim if fails Trouble(trouble) {
    is_setback(@plan, checkpoint, old @journal.streak, @journal.streak, trouble)
  }

  // The models are run once, with tags that have the number that they were launched under.
  claim before Coupler.run_to_end(coupler, _) {
    Models.launch(coupler.journal.attempts) returned :launched and not Coupler.run_to_end called
  }

  // An abandoned model is never told that the season is over.
  claim before Models.dismiss(_) { Coupler.run_to_end returned _ }

  // However the attempt ends, the models are stopped.
  claim after Models.launch(_) returned _ { Models.stop called }

  // It's only retried if they did stop.
  claim if fails Trouble(_) { last Models.stop returned :stopped }

  summary = {
    launch_models(@journal.attempts)
    @run_to_end(checkpoint)
  } catch failure {
    stop_models()
    fail failure
  }

  _ = Models.dismiss(@plan.models.map(model => model.timeout.duration).max() else never)
  stop_models()
  summary
}

// An attempt's trouble comes after its checkpoint. If it ended the streak first, the trouble is
// also beyond all of that streak's.
spec fn is_setback(
  plan: Season,
  checkpoint: Checkpoint?,
  before: Streak,
  after: Streak,
  trouble: Trouble,
) -> Bool {
  past(trouble) > (checkpoint?.world.time else 0)
    and (identical(after, before) or before.goal() < min(past(trouble), plan.length.seconds))
}

fn launch_models(attempt: Size) {
  match Models.launch(attempt) {
    :launched => {}
    :failed(reason) => fail CannotLaunch { reason }
    :folder_failed(failure) => fail failure
    :moved => fail run_folder.Moved {}
    :timed_out | :canceled | :malformed => fail Interrupted {}
  }
}

// This works after Ctrl-C too, though with less patience.
fn stop_models() {
  patience = if tasks.is_canceled() { 30s } else { forever }
  match tasks.uncanceled(patience, () => Models.stop()) {
    :stopped => {}
    :failed(reason) => fail error.other("{system.unquoted_line(reason)}")
    :timed_out | :canceled | :malformed => fail Interrupted {}
  }
}

fn Coupler.run_to_end(edit self, checkpoint: Checkpoint?) -> Text {
  proved require if checkpoint is some(sound) { sound.world.is_between_windows(@plan) }
  claim identical(@plan, old @plan)
  claim if fails Trouble(trouble) {
    is_setback(@plan, checkpoint, old @journal.streak, @journal.streak, trouble)
  }

  // The attempt's requests are numbered 1, 2, 3 and so on, so it never uses a tag twice.
  claim before models.send(_, tag, _, _) {
    tag.attempt == old @journal.attempts and tag.serial == models.send.calls.size + 1
  }

  number = @journal.attempts
  say(
    "attempt {number} starts from {times.show(@checkpoints.time())}, with steps of {@steps_text()}"
  )
  var attempt = match checkpoint {
    some(Checkpoint { world, models_folder }) =>
      Attempt.restore(@plan, number, world, models_folder)
    none => Attempt.start(@plan, number)
  }

  while attempt.world.time < @plan.length.seconds {
    invariant identical(@plan, old @plan) and attempt.world.time >= (checkpoint?.world.time else 0)
    invariant identical(@journal.streak, old @journal.streak)
      or (old @journal.streak).goal() <= attempt.world.time
    invariant attempt.number == number and attempt.requests_sent == models.send.calls.size

    @advance(edit attempt)
    say("checkpoint at {times.show(attempt.world.time)}")
    if not @journal.streak.troubles.is_empty() {
      @journal.streak.note_checkpoint(attempt.world.time)
      @journal.save(@top)
    }
  }

  explain.finishing(@plan, attempt.world)
}

// Runs to the next checkpoint, and commits it.
fn Coupler.advance(edit self, edit attempt: Attempt) {
  proved require identical(attempt.plan, @plan) and attempt.world.is_between_windows(@plan)
  proved require attempt.world.time < @plan.length.seconds
  claim identical(@plan, old @plan)
    and identical(attempt.plan, @plan)
    and identical(@journal, old @journal)
  claim if succeeds {
    attempt.world.is_between_windows(@plan) and attempt.world.time > old attempt.world.time
  }

  claim if fails Trouble(trouble) { past(trouble) > old attempt.world.time }

  // The models' steps are the retry policy's.
  claim before Attempt.run_window(_, steps, _) {
    steps == (old @plan).models.map(model => step_after(model, (old @journal).streak.troubles.size))
  }

  // No model is given a step that's shorter than its `min_step`, or longer than its `step`.
  claim before models.send(index, _, request, _) {
    if request is :step(_, length, _) {
      (old @plan).models.get(index) is some(model)
        and model.min_step.seconds <= length <= model.step.seconds
    }
  }

  // Each step's rows go into the draft, once.
  claim before Draft.record(_, rows) { last Attempt.step returned step and rows == step.rows() }
  claim before Attempt.step(_, _, _, _, _) { Draft.record.calls.size == Attempt.step.calls.size }
  claim before Checkpoints.commit(_, _, _) { Draft.record.calls.size == Attempt.step.calls.size }

  // What's committed is the draft that the models saved into, with the world that they confirmed.
  claim before Checkpoints.commit(_, draft, world) {
    last Attempt.save(saver, folder) returned _
      and folder == draft.models_folder()
      and identical(saver.world, world)
  }

  claim before Attempt.step(_, _, _, _, _) { not Attempt.save called }
  claim Draft.create.calls.size <= 1
  claim Checkpoints.commit.calls.size <= 1

  claim before models.send(_, tag, _, _) { (old attempt).is_next_tag(tag) }
  claim if succeeds { attempt.has_counted(old attempt) }

  goal =
    min((attempt.world.time + 1).round_up(@plan.checkpoint_every.seconds), @plan.length.seconds)
  steps = @plan.models.map(model => @journal.streak.step(model))
  var draft = Draft.create(@top, @plan, @journal.attempts, goal)
  while attempt.world.time < goal {
    invariant Draft.record.calls.size == Attempt.step.calls.size
    invariant attempt.has_counted(old attempt)

    attempt.run_window(steps, rows => draft.record(rows))
  }

  @top.check()
  attempt.save(draft.models_folder())
  @checkpoints.commit(draft, attempt.world) catch BadSave { model, reason } {
    fail Trouble {
      attempt: @journal.attempts,
      model,
      time: goal,
      task: :save,
      cause: :bad_save(reason),
    }
  }
}

fn Coupler.note(edit self, trouble: Trouble) {
  claim identical(@plan, old @plan)
  claim if succeeds {
    @journal.streak.troubles.size == old @journal.streak.troubles.size + 1
      and @journal.streak.goal() == max((old @journal.streak).goal(), past(trouble))
  }

  @top.check()  // A model can't be blamed for what it couldn't find.
  line = "attempt {trouble.attempt} failed: {explain.trouble_line(trouble)}"
  say(line)
  must_go_back = @journal.streak.condemns_checkpoint(trouble)
  @journal.streak.add(trouble)
  @journal.save(@top)
  logs.add_trouble(@top, line)
  if must_go_back {
    @checkpoints.pass_over_latest("{trouble.model} couldn't get its state back from it")
  }
}

// Returns the report, and leaves a full set of retries for the next run.
fn Coupler.give_up(edit self) -> Text {
  troubles = @journal.streak.troubles
  first = explain.origin(troubles)
  log_tail = logs.tail(@top, first.attempt, first.model)
  report = explain.giving_up(@plan, troubles, @checkpoints.end_of_results(), log_tail)
  @top.files.save(@top.find(run_folder.report_file), report)
  @journal.streak = Streak.new()
  @journal.save(@top)
  report
}

fn Coupler.steps_text(self) -> Text {
  @plan.models.map(model => times.show(@journal.streak.step(model))).join(", ")
}

fn say(line: Str) { Log.line("{system.unquoted_line(line)}") }
