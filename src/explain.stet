// Puts troubles and results into words for the researcher.
import ./budget { Budget }
import ./protocol { values_text }
import ./run_folder
import ./season { Season }
import ./times { Seconds, show }
import ./trouble { Cause, Trouble, max_quoted_bytes }
import ./world { World, channel_name }

// One line, such as "river, in the step from 3d to 3d3h: it was killed by signal 9".
pub fn trouble_line(trouble: Trouble) -> Text { "{place(trouble)}: {cause_text(trouble.cause)}" }

fn place(trouble: Trouble) -> Text {
  Trouble { model, time, task, .. } = trouble
  match task {
    :start => "{model}, as it started"
    :restore => "{model}, restoring the checkpoint at {show(time)}"
    :step(length, _, _) => "{model}, in the step from {show(time)} to {show(time + length)}"
    :save => "{model}, saving the checkpoint at {show(time)}"
  }
}

fn cause_text(cause: Cause) -> Text {
  match cause {
    :rejected(:impossible(name, value, expected)) =>
      "{name} was {abridged(value)}, and must be {expected}"
    :rejected(:missing(name)) => "its reply had no {name}"
    :rejected(:undeclared(name)) => "its reply had {abridged(name)}, which wasn't expected there"
    :changed(name, was, now) => change_text(name, was, now)
    :store_changed(name, was, now) => change_text(name, was, now)
    :unbalanced(unexplained, tolerance, _) =>
      "its water budget was off by {unexplained}, and its tolerance is {tolerance}"
    :refused(reason) => "it said \"{reason}\""
    :garbled(line) => "it sent \"{line}\", which isn't the reply"
    :bad_save(reason) => "it said that it had saved, but {reason}"
    :hung(timeout) => "it didn't reply within {timeout}"
    :exited(code) => "it exited with code {code}"
    :killed(signal) => "it was killed by signal {signal}"
  }
}

fn change_text<T: Shown>(name: Str, was: T, now: T) -> Text {
  "{name} was {now}, but had been {was} at that same time"
}

// One word of a model's reply can be a mebibyte long.
fn abridged(word: Str) -> Text {
  if word.size > max_quoted_bytes { "{word.first_bytes(max_quoted_bytes)}..." } else { word }
}

// The trouble that's earliest in the season, or the first to be met of several.
pub fn origin(troubles: [Trouble]) -> Trouble {
  require troubles.size > 0
  claim troubles.any(trouble => identical(trouble, result))
  claim every trouble in troubles { result.time <= trouble.time }

  troubles.min_by(trouble => trouble.time) else never
}

// `log_tail` is the last lines that the model printed, in the attempt where the trouble began.
pub fn giving_up(plan: Season, troubles: [Trouble], checkpoint: Seconds, log_tail: [Text]) -> Text {
  require troubles.size > 0

  first = origin(troubles)
  var text = "Gave up after {troubles.size.with_noun("failed attempt", "failed attempts")}.\n\n"
  text.add("The trouble began with {trouble_line(first)}.\n")
  if first.task is :step(_, inputs, values_before) {
    for exchange in plan.exchanges {
      if exchange.to == first.model and inputs.get(exchange.field) is some(value) {
        text.add("  It was given {exchange.field}={value} by {exchange.from}.\n")
      }
    }

    if not values_before.is_empty() {
      text.add("  Before that step it had{values_text(values_before)}.\n")
    }
  }

  if first.cause is :unbalanced(_, _, balanced_at) {
    text.add("  Its budget last balanced at {show(balanced_at)}.\n")
  }

  if first.cause is :exited(_) | :killed(_)
      and plan.models.first_where(model => model.name == first.model) is some(model) {
    text.add("  Its memory is limited to {model.memory}.\n")
  }

  if not log_tail.is_empty() { text.add("  Its log ends:\n") }
  for line in log_tail { text.add("    {line}\n") }

  text.add("\n")
  for trouble in troubles {
    text.add("Attempt {trouble.attempt}: {trouble_line(trouble)}.\n")
  }

  text.add(
    "\nThe results are sound up to {show(checkpoint)}, and another run goes on from there.\n"
  )
  if troubles.last()?.task is some(:restore) {
    folder = "{run_folder.checkpoints_folder}/{show(checkpoint)}"
    text.add("If {folder} is at fault, and not the model, move it away.\n")
    text.add("Another run then goes on from the one before.\n")
  }

  text
}

pub fn finishing(plan: Season, world: World) -> Text {
  var text = "Finished at {show(world.time)}.\n"
  short_titles = lone_receivers_titles(plan)
  for name, channel in world.channels {
    title = short_titles.get(name) else name
    text.add("{title}: {channel.sent} sent, {channel.received} received")
    if channel.in_transit() > 0 { text.add(", {channel.in_transit()} still on its way") }
    text.add("\n")
  }

  for model, budget in world.budgets { text.add("{model} budget: {budget_text(budget)}\n") }
  text
}

// The summary calls a channel by its name, except that it never names a lone receiver, even one
// that has a share. Returns the titles of those channels, by their names.
fn lone_receivers_titles(plan: Season) -> Map<Text, Text> {
  var titles = Map<Text, Text>()
  with_shares = plan.exchanges.filter(each => each.share is not none)
  for output, exchanges in with_shares.group_by(each => "{each.from}.{each.field}") {
    if exchanges is [lone] { titles[channel_name(lone)] = output }
  }

  titles
}

fn budget_text(budget: Budget) -> Text {
  Budget { opening, received, gained, sent, lost, held, .. } = budget
  flows = "{received} received, {gained} gained, {sent} sent, {lost} lost"
  "{opening} at the start, {flows}, {held} at the end, {budget.unexplained()} unexplained"
}
