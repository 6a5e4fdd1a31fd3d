import ./helpers { short_season }
import ./trouble { Cause, Task }

fn trouble_at(time: Seconds, task: Task, cause: Cause = :exited(1)) -> Trouble {
  Trouble { attempt: 1, model: "river", time, task, cause }
}

test "steps are halved down to the smallest, until the retries run out" {
  river = short_season().models[1]
  var streak = Streak.new(), steps = List<Text>()
  while streak.allows_attempt(6) {
    steps.push(times.show(streak.step(river)))
    streak.add(trouble_at(0, :start))
  }

  expect steps == ["3h", "1h30m", "45m", "22m30s", "11m15s", "10m", "10m"]
}

test "only a checkpoint beyond every trouble ends the streak" {
  var streak = Streak.new()
  streak.add(trouble_at(200, :step(10, Map(), Map())))
  streak.add(trouble_at(100, :restore))
  streak.note_checkpoint(each(100, 200))
  expect streak.troubles.size == 2
  streak.note_checkpoint(300)
  expect streak.troubles.is_empty()
}

test "a failed save is behind the save that replaces it" {
  var streak = Streak.new()
  streak.add(trouble_at(200, :save))
  streak.note_checkpoint(200)
  expect streak.troubles.is_empty()
}

test "one failure condemns a checkpoint only when a model has found it wrong" {
  expect Streak.new()
    .condemns_checkpoint(trouble_at(9, :restore, each(:refused("bad"), :changed("a", 1.0, 2.0))))
  expect not Streak.new()
    .condemns_checkpoint(trouble_at(9, :restore, each(:hung("1s"), :killed(9))))
  expect not Streak.new().condemns_checkpoint(trouble_at(9, :save, :refused("bad")))
}
