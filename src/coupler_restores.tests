// Runs in which a model can't get its state back from a checkpoint.
import io
import system { FakeDisk, FakeLog }
import tasks
import ./coupler_helpers { clean_results, daily, results, run_season, six_days }
import ./helpers { FakeModels, no_stores, total }
import ./models { Interrupted, Models }
import ./times { day, hour }
import ./toy { Mischief }

with Fs, Disk, FileInfo, FileControl = FakeDisk.new(),
  Log = FakeLog.new(),
  Models = FakeModels.new()

test "a checkpoint that a model saved wrongly is withdrawn" {
  Models.mischief[:ocean] = Mischief { fault: :wrong_save, at: 3 * day, above: 12 * hour }
  Models.mischief[:river] = Mischief { fault: :crash, at: 5 * day, above: 2 * hour }
  expect run_season(six_days) is :finished(_)
  expect io.list_names("run/set-aside") == ["4d.1"]
  expect Log.lines.has("attempt 3 starts from 2d, with steps of 1h15m, 45m, 6h")
}

test "the run goes back past a checkpoint that restores as NaN" {
  expect run_season() is :finished(_)
  Models.river_wakes_with[4 * day] = "ok storage=NaN"
  expect run_season(six_days) is :finished(_) and io.list_names("run/set-aside") == ["4d.1"]
}

test "the run goes back if a store is restored one unit out" {
  expect run_season() is :finished(_)
  saved = total(results(), "river,in,rain") - total(results(), "river,out,runoff")
  wrong = saved + each(-1, 1)
  Models.river_wakes_with[4 * day] = "ok storage={wrong}"
  expect run_season(six_days) is :finished(_)
  expect io.read_text("run/troubles.log").lines() == [
    "attempt 2 failed: river, restoring the checkpoint at 4d: storage was {wrong}, but had been {saved} at that same time",
  ]
  expect io.list_names("run/set-aside") == ["4d.1"]
}

test "it goes back if a model answers a restore with anything but the saved levels" (level: F64) {
  kinds = each(no_stores, [])
  three_days = kinds + daily + [(`"4d"`, `"3d"`)]
  expect run_season(kinds + daily + [(`"4d"`, `"2d"`)]) is :finished(_)
  saved = results().lines().filter_map(row => row.cut_text(",storage,").1?.to_float()).last()
  if saved == level { return }
  Models.river_wakes_with[2 * day] =
    each("ok storage={level}", "ok storage=*****", "ok depth={level}", "ok", "error")
  expect run_season(three_days) is :finished(_) and io.list_names("run/set-aside") == ["2d.1"]
}

test "going back over a wrong checkpoint doesn't earn more retries" {
  Models.mischief[:ocean] = Mischief { fault: :wrong_save, at: day }
  Models.mischief[:river] = Mischief { fault: :crash, at: 3 * day }
  expect run_season() is :gave_up(_) and Models.launch.calls.size == 4
}

test "a model that refuses everything for a while costs no results" {
  expected = clean_results(six_days)
  expect run_season() is :finished(_)
  so_far = results()
  io.remove_tree("run/checkpoints/2d/models")  // README.md suggests this, to free space.
  for time in [0, 4 * day] { Models.river_wakes_with[time] = "error no license" }
  :gave_up(report) = run_season(six_days) else panic("it finished")
  expect io.list_names("run/checkpoints") == ["2d", "4d"]
  expect results() == so_far and report.contains("sound up to 4d")

  Models.river_wakes_with.clear()
  expect run_season(six_days) is :finished(_) and results() == expected
  expect not io.exists("run/set-aside")
}

test "whatever the models say, a run that makes no checkpoint loses none" {
  expect run_season(daily + [(`"4d"`, `"3d"`)]) is :finished(_)
  so_far = results()
  if each(true, false) { io.remove_tree("run/checkpoints/2d/models") }
  words = each("error no", "ok storage=1", "ok storage=NaN", "ok", "nonsense")
  for days in each(0..=3)..=3 { Models.river_wakes_with[days * day] = words }
  Models.deletes_its_save = :ocean
  expect run_season(daily) is :gave_up(_)
  expect io.list_names("run/checkpoints") == ["1d", "2d", "3d"] and results() == so_far
}

test "a range that's narrowed by mistake costs no results" {
  expect run_season(daily) is :finished(_)
  so_far = results()
  expect run_season(daily + six_days + [("2e11", each("2", "2e9", "5e9"))]) is :gave_up(_)
  expect results() == so_far
}

test "if the retries run out on a restore, the report says how to go back" {
  expect run_season() is :finished(_)
  Models.river_wakes_with[4 * day] = "forrtl: severe (24)"
  few_retries = [(`"retries": 3`, each(`"retries": 0`, `"retries": 1`))]
  :gave_up(report) = run_season(six_days + few_retries) else panic("it finished")
  expect report.contains("If checkpoints/4d is at fault, and not the model, move it away.")
  io.rename("run/checkpoints/4d", "away")
  expect run_season(six_days) is :finished(_)
}

test "a failed restore counts towards going back, though the run ends straight after it" {
  expect run_season() is :finished(_)
  Models.river_wakes_with[4 * day] = "forrtl: severe (24)"
  Fs.denied = ["run/troubles.log"]
  expect run_season(six_days) fails io.Error { reason: :denied, .. }
  Fs.denied = []
  expect run_season(six_days) is :finished(_)
  expect Log.lines.has("attempt 4 starts from 2d, with steps of 1h15m, 45m, 6h")
}

test "it doesn't once an attempt has restored that checkpoint, even one that was interrupted" {
  expect run_season() is :finished(_)
  Models.receive.answer_next(:exited(1))
  Models.mischief[:ocean] = Mischief { fault: :hang, at: 5 * day, above: 6 * hour }
  expect tasks.limit_waits(9s, () => run_season(six_days)) fails Interrupted {}
  Models.receive.answer_next(:exited(1))
  expect run_season(six_days) is :finished(_) and not io.exists("run/set-aside")
  expect Log.lines.has("attempt 5 starts from 4d, with steps of 1h15m, 45m, 6h")
}
