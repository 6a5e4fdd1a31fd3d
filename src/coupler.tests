import sim
import system { FakeDisk, FakeLog }
import ./helpers { FakeModels, no_stores, short_season, total }
import ./physics { Part }
import ./times { day, hour }
import ./toy { Fault, Mischief }

with Fs, Disk, FileInfo, FileControl = FakeDisk.new(),
  Log = FakeLog.new(),
  Models = FakeModels.new()

fn top() -> RunFolder { RunFolder.open("run") }

fn run_season(changes: [(Str, Str)] = []) -> Outcome {
  _lock = top().lock()
  run(top(), short_season(changes))
}

fn results() -> Text { io.read_text("run/results.csv") }

// Returns the results of a run with no faults, and then empties the folder.
fn clean_results(changes: [(Str, Str)] = []) -> Text {
  expect run_season(changes) is :finished(_)
  rows = results()
  io.remove_tree("run")
  rows
}

// The example's steps, and half of each.
const halved: List<(Str, Str)> = [
  (`"5h"`, `"150m"`),
  (`"3h"`, `"90m"`),
  (`"step": "1d"`, `"step": "12h"`),
]

fn usual_step(part: Part) -> Size { short_season().models[Int(part)].step.seconds }

test "a season with no trouble accounts for its water" {
  :finished(summary) = run_season() else panic("it gave up")
  rain = total(results(), "atmosphere,out,rain")
  expect summary.contains("atmosphere.rain: {rain} sent, {rain} received\n")
  expect io.list_names("run/checkpoints") == ["2d", "4d"] and not io.exists("run/scratch")
}

// This fake's pipes outlive their attempt, so a late message does arrive in the next.
test "a retry leaves exactly the results of a clean run with smaller steps" {
  fault: Fault = each(
    :nan, :spike, :garble, :crash, :hang, :hog, :late, :crash_saving, :hang_saving, :nan_saving,
  )
  part = each(Part.all)
  two_days = [(`"4d"`, `"2d"`)]
  expected = clean_results(halved + two_days)
  Models.mischief[part] = Mischief { fault, at: day, above: usual_step(part) / 2 }
  expect run_season(two_days) is :finished(_) and results() == expected
  expect io.read_text("run/troubles.log").starts_with("attempt 1 failed: {part.name},")
}

test "a stale reply changes nothing" {
  expected = clean_results()
  Models.mischief[each(Part.all)] = Mischief { fault: :stale, at: 3 * day }
  expect run_season() is :finished(_) and results() == expected
}

test "only the troubled stretch is run again, and the steps recover after it" {
  Models.mischief[:river] = Mischief { fault: :nan, at: 3 * day, above: hour }
  expect run_season([(`"4d"`, `"6d"`)]) is :finished(_)
  ocean_steps =
    results().lines().filter(row => row.contains("ocean,in")).map(row => copy row.cut(',').0)
  quarters = List.filled_by(8, index => 2 * day + index * 6 * hour)
  expect ocean_steps == ([0, day] + quarters + [4 * day, 5 * day]).map(time => "{time}")
  expect total(results(), "river,in,rain") == total(results(), "atmosphere,out,rain")
}

test "a checkpoint that a model saved wrongly is withdrawn" {
  Models.mischief[:ocean] = Mischief { fault: :wrong_save, at: 3 * day, above: 12 * hour }
  Models.mischief[:river] = Mischief { fault: :crash, at: 5 * day, above: 2 * hour }
  expect run_season([(`"4d"`, `"6d"`)]) is :finished(_)
  expect io.list_names("run/set-aside") == ["4d.1"]
  expect Log.lines.has("attempt 3 starts from 2d, with steps of 1h15m, 45m, 6h")
}

test "trouble that never ends is given up on, and a later run goes on" {
  expected = clean_results()
  Models.mischief[:river] = Mischief { fault: :nan, at: 3 * day }
  :gave_up(report) = run_season() else panic("it finished")
  expect report.starts_with("Gave up after 4 failed attempts.\n\nThe trouble began with river, in")
  expect io.read_text("run/report.txt") == report
  expect results() == expected.cut_text("172800,190800,").0

  Models.mischief.clear()
  expect run_season() is :finished(_) and results() == expected and not io.exists("run/report.txt")
}

test "going back over a wrong checkpoint doesn't earn more retries" {
  Models.mischief[:ocean] = Mischief { fault: :wrong_save, at: day }
  Models.mischief[:river] = Mischief { fault: :crash, at: 3 * day }
  expect run_season() is :gave_up(_) and Models.launch.calls.size == 4
}

const six_days: List<(Str, Str)> = [(`"4d"`, `"6d"`)]

test "a model that refuses everything for a while costs no results" {
  expected = clean_results(six_days)
  expect run_season() is :finished(_)
  so_far = results()
  io.remove_tree("run/checkpoints/2d/models")  // README.md suggests this, to free space.
  for time in [0, 4 * day] { Models.river_wakes_with[time] = "error no license" }
  :gave_up(report) = run_season(six_days) else panic("it finished")
  expect io.list_names("run/checkpoints") == ["2d", "4d"]
  expect results() == so_far and report.contains("sound up to 4d")

  Models.river_wakes_with.clear()
  expect run_season(six_days) is :finished(_) and results() == expected
  expect not io.exists("run/set-aside")
}

const daily: List<(Str, Str)> = [(`"2d"`, `"1d"`)]

test "whatever the models say, a run that makes no checkpoint loses none" {
  expect run_season(daily + [(`"4d"`, `"3d"`)]) is :finished(_)
  so_far = results()
  if each(true, false) { io.remove_tree("run/checkpoints/2d/models") }
  words = each("error no", "ok storage=1", "ok storage=NaN", "ok", "nonsense")
  for days in each(0..=3)..=3 { Models.river_wakes_with[days * day] = words }
  Models.deletes_its_save = :ocean
  expect run_season(daily) is :gave_up(_)
  expect io.list_names("run/checkpoints") == ["1d", "2d", "3d"] and results() == so_far
}

test "the run goes back past a checkpoint that restores as NaN" {
  expect run_season() is :finished(_)
  Models.river_wakes_with[4 * day] = "ok storage=NaN"
  expect run_season(six_days) is :finished(_) and io.list_names("run/set-aside") == ["4d.1"]
}

test "it goes back if a model answers a restore with anything but the saved levels" (level: F64) {
  kinds = each(no_stores, [])
  three_days = kinds + daily + [(`"4d"`, `"3d"`)]
  expect run_season(kinds + daily + [(`"4d"`, `"2d"`)]) is :finished(_)
  saved = results().lines().filter_map(row => row.cut_text(",storage,").1?.to_float()).last()
  if saved == level { return }
  Models.river_wakes_with[2 * day] =
    each("ok storage={level}", "ok storage=*****", "ok depth={level}", "ok", "error")
  expect run_season(three_days) is :finished(_) and io.list_names("run/set-aside") == ["2d.1"]
}

test "a range that's narrowed by mistake costs no results" {
  expect run_season(daily) is :finished(_)
  so_far = results()
  expect run_season(daily + six_days + [("2e11", each("2", "2e9", "5e9"))]) is :gave_up(_)
  expect results() == so_far
}

test "if the retries run out on a restore, the report says how to go back" {
  expect run_season() is :finished(_)
  Models.river_wakes_with[4 * day] = "forrtl: severe (24)"
  few_retries = [(`"retries": 3`, each(`"retries": 0`, `"retries": 1`))]
  :gave_up(report) = run_season(six_days + few_retries) else panic("it finished")
  expect report.contains("If checkpoints/4d is at fault, and not the model, move it away.")
  io.rename("run/checkpoints/4d", "away")
  expect run_season(six_days) is :finished(_)
}

test "a failed restore counts towards going back, though the run ends straight after it" {
  expect run_season() is :finished(_)
  Models.river_wakes_with[4 * day] = "forrtl: severe (24)"
  Fs.denied = ["run/troubles.log"]
  expect run_season(six_days) fails io.Error { reason: :denied, .. }
  Fs.denied = []
  expect run_season(six_days) is :finished(_)
  expect Log.lines.has("attempt 4 starts from 2d, with steps of 1h15m, 45m, 6h")
}

test "it doesn't once an attempt has restored that checkpoint, even one that was interrupted" {
  expect run_season() is :finished(_)
  Models.receive.answer_next(:exited(1))
  Models.mischief[:ocean] = Mischief { fault: :hang, at: 5 * day, above: 6 * hour }
  expect tasks.limit_waits(9s, () => run_season(six_days)) fails Interrupted {}
  Models.receive.answer_next(:exited(1))
  expect run_season(six_days) is :finished(_) and not io.exists("run/set-aside")
  expect Log.lines.has("attempt 5 starts from 4d, with steps of 1h15m, 45m, 6h")
}

test "a finished season isn't run again, but can be made longer" {
  expected = clean_results([(`"4d"`, `"5d"`)])
  first = run_season([(`"4d"`, `"3d"`)])
  launches = Models.launch.calls.size
  expect run_season([(`"4d"`, `"3d"`)]) == first and Models.launch.calls.size == launches
  expect run_season([(`"4d"`, `"5d"`)]) is :finished(_) and results() == expected
}

test "an interruption stops the models, and isn't counted as trouble" {
  Models.mischief[:ocean] = Mischief { fault: :hang, at: 3 * day }
  expect tasks.limit_waits(9s, () => run_season()) fails Interrupted {}
  expect Models.stop.calls.size == 1 and Journal.load(top()).streak.troubles.is_empty()
}

test "a run that's interrupted gives its models 30 seconds to go" {
  sim.set_max_delay(0ms)
  Models.mischief[:ocean] = Mischief { fault: :hang, at: 0 }
  Models.time_to_die = 5m
  began = Clock.monotonic()
  expect tasks.limit_waits(9s, () => run_season()) fails Interrupted {}
  expect Clock.monotonic() - began == 39s
}

test "whenever a run is interrupted, it stops the models and ends at once" {
  sim.set_max_delay(0ms)

  // It waits 10s for this hang, and then 10s for the models to exit.
  Models.mischief[:river] = Mischief { fault: :hang, at: day, above: 2 * hour }
  (began, interruption) = (Clock.monotonic(), 1s * each(1..=21))
  _ = tasks.limit_waits(interruption, () => run_season()) catch _ { :gave_up("interrupted") }
  expect Clock.monotonic() - began <= interruption
  expect Models.stop.calls.size == Models.launch.calls.size
}

test "a run that's interrupted keeps its count and its smaller steps" {
  Models.mischief[:river] = Mischief { fault: :hang, at: 3 * day }
  expect tasks.limit_waits(25s, () => run_season()) fails Interrupted {}
  :gave_up(report) = run_season() else panic("it finished")
  expect Log.lines.has("attempt 4 starts from 2d, with steps of 1h15m, 45m, 6h")
  expect report.starts_with("Gave up after 4 failed") and Models.launch.calls.size == 5
}

test "a failure counts, though the run ends straight after it" {
  Models.mischief[:river] = Mischief { fault: :nan, at: 3 * day, above: 2 * hour }
  Fs.denied = ["run/troubles.log"]
  expect run_season() fails io.Error { reason: :denied, .. }
  Fs.denied = []
  expect run_season() is :finished(_) and Models.launch.calls.size == 2
}

test "a checkpoint ends a streak, though the run was killed before it could note that" {
  expect run_season() is :finished(_)
  var journal = Journal.load(top())
  journal.streak.add(Trouble {
    attempt: 1,
    model: "river",
    time: 4 * day,
    task: :save,
    cause: :killed(9),
  })

  journal.save(top())
  expect run_season([(`"4d"`, `"6d"`)]) is :finished(_)
  expect Log.lines.has("attempt 2 starts from 4d, with steps of 5h, 3h, 1d")
}

test "a model that says it has saved, but hasn't, is retried and then blamed" {
  Models.deletes_its_save = :river
  :gave_up(report) = run_season() else panic("it finished")
  expect report.contains(
    "began with river, saving the checkpoint at 2d: it said that it had saved, but it wrote no files."
  )
  expect io.list_names("run/checkpoints").is_empty() and Models.launch.calls.size == 4
}

test "the report quotes the log of the model and attempt where the trouble began" {
  // The first two attempts belong to an earlier run, which got past its trouble.
  Models.receive.answer_next(:exited(1))
  Models.mischief[:river] = Mischief { fault: :nan, at: 3 * day }
  expect run_season([(`"4d"`, `"2d"`)]) is :finished(_)
  io.make_folders("run/logs")
  for attempt in 1..=6 {
    for part in Part.all {
      io.save("run/logs/{attempt}-{part.name}.log", "{part.name} {attempt}\n")
    }
  }

  :gave_up(report) = run_season() else panic("it finished")
  expect report.contains("  Its log ends:\n    river 3\n\n")
}

test "abandoned models are stopped at once, and the last ones have the longest timeout" {
  Models.mischief[:river] = Mischief { fault: :nan, at: day, above: 2 * hour }
  var plan = short_season()
  plan.models[1].timeout.duration = 1m
  expect run(top(), plan) is :finished(_)
  expect Models.dismiss.calls.map(call => call.args.patience) == [1m]
  expect Models.stop.calls.size == 2
}

// The models die with the machine.
fn restart_machine(seed: Int) {
  _ = Models.stop()
  Disk.restart(seed)
}

test "wherever the power fails in a season with a retry, the next run ends the same" {
  set_time_limit(120s)
  Models.mischief[:river] = Mischief { fault: :late, at: 3 * day, above: 2 * hour }
  expected = (run_season(), results())
  io.remove_tree("run")
  expect expected.0 is :finished(_)
  expect Disk.changes_tried < 256  // So every change can be reached.
  Disk.power_loss_after = each(0..256)
  _ = run_season() catch _ { :gave_up("the power failed") }
  restart_machine(each(0..3))
  Disk.power_loss_after = -1
  expect (run_season(), results()) == expected
}

test "a disk that fails once never spoils the results" {
  var expected = clean_results()
  Fs.failing_changes = [each(0..Disk.changes_tried)]
  _ = run_season() catch _ { :gave_up("the disk failed") }
  Fs.failing_changes = []
  expect run_season() is :finished(_)
  found = results()

  // If it was a model's own save that failed, that stretch has rightly been run with half steps.
  if io.exists("run/troubles.log") {
    [line] =
      io.read_text("run/troubles.log").lines().map(each => copy each) else panic("one failure")
    expect line.contains("saving the checkpoint") and line.contains("it said")
    at = if line.contains("checkpoint at 2d") { day } else { 3 * day }
    io.remove_tree("run")
    Models.mischief[:ocean] = Mischief { fault: :nan_saving, at, above: 12 * hour }
    expected = clean_results()
  }

  expect found == expected
}

test "water that's on its way is rolled back with the models" {
  var plan = short_season([(`"step": "1d"`, `"step": "7h"`)])
  plan.models.reverse()
  Models.parts.reverse()
  Models.mischief[:atmosphere] = Mischief { fault: :crash, at: 3 * day, above: 3 * hour }
  :finished(summary) = run(top(), plan) else panic("it gave up")
  (sent, received) = (total(results(), "atmosphere,out,rain"), total(results(), "river,in,rain"))
  expect summary.contains(
    "rain: {sent} sent, {received} received, {sent - received} still on its way"
  )
  expect Models.launch.calls.size == 2
}

// What should be quoted of a word, worked out a character at a time.
fn quotation(word: Str) -> Text {
  var kept = ""
  for letter in word.chars {
    if kept.size + letter.utf8_size() > 200 { return kept + "..." }
    kept.push_char(letter)
  }

  kept
}

// Runs a season that gives up, and returns each account of why.
fn accounts() -> List<Text> {
  :gave_up(report) = run_season() else panic("it finished")
  [report, io.read_text("run/report.txt"), io.read_text("run/troubles.log"), Log.lines.join("\n")]
}

test "a value or a name is quoted up to 200 bytes, in whole characters" {
  word = "x".repeat(each(195..=200)) + each("9", "é", "雨", "🌧").repeat(each(1, 2, 1000))
  (reply, expected) = each(
    ("ok storage={word}", "storage was {quotation(word)}, and must be"),
    ("ok {word}=1", "its reply had {quotation(word)}, which"),
  )
  Models.river_wakes_with[0] = reply
  for account in accounts() { expect account.contains(expected) }
}

test "a refusal is quoted up to 200 bytes too, with no mark" {
  kept = "0".repeat(199) + "7"
  Models.river_wakes_with[0] = "error {kept}{"0".repeat(100)}"
  for account in accounts() { expect account.contains("it said \"{kept}\"") }
}

test "wherever a reply has a huge word, every account of it is short" {
  shape = each("ok storage=#", "ok #=1", "ok #=#", "ok #", "ok #=1 #=2", "error #", "#")
  Models.river_wakes_with[0] = shape.replace("#", "9".repeat(10_000))
  for account in accounts() { expect account.size < 2000 }
}

test "a huge value that an earlier run saved in its journal is quoted in part too" {
  (word, task): (Text, trouble.Task) =
    ("9".repeat(10_000), each(:start, :restore, :step(1, Map(), Map()), :save))
  var journal = Journal { attempts: 1, streak: Streak.new() }
  cause = trouble.Cause.rejected(each(:impossible("storage", word, "less"), :undeclared(word)))
  journal.streak.add(Trouble { attempt: 1, model: "river", time: 0, task, cause })
  journal.save(top())
  Models.river_wakes_with[0] = "error no"
  report = accounts()[0]
  expect report.contains(" {quotation(word)}, ") and report.size < 2000
}

test "the run goes back if a store is restored one unit out" {
  expect run_season() is :finished(_)
  saved = total(results(), "river,in,rain") - total(results(), "river,out,runoff")
  wrong = saved + each(-1, 1)
  Models.river_wakes_with[4 * day] = "ok storage={wrong}"
  expect run_season(six_days) is :finished(_)
  expect io.read_text("run/troubles.log").lines() == [
    "attempt 2 failed: river, restoring the checkpoint at 4d: storage was {wrong}, but had been {saved} at that same time",
  ]
  expect io.list_names("run/set-aside") == ["4d.1"]
}

test "a level can't become a store between runs" {
  expect run_season(no_stores) is :finished(_)
  expect run_season() fails checkpoints.OtherSeason {}
}

test "the summary ends with each budget, also when the season was already finished" {
  Models.mischief[:ocean] = Mischief { fault: :crash, at: 3 * day, above: 12 * hour }
  :finished(summary) = run_season() else panic("it gave up")
  (rain, runoff) = (total(results(), "river,in,rain"), total(results(), "river,out,runoff"))
  flows = "{rain} received, 0 gained, {runoff} sent, 0 lost"
  expect summary.lines()[3..] == [
    "river budget: 0 at the start, {flows}, {rain - runoff} at the end, 0 unexplained",
    "ocean budget: 0 at the start, {runoff} received, 0 gained, 0 sent, 0 lost, {runoff} at the end, 0 unexplained",
  ]
  expect run_season() == :finished(summary)
}

test "a leak that smaller steps get past leaves no trace in the results or the summary" {
  part: Part = each(:river, :ocean)
  two_days = [(`"4d"`, `"2d"`)]
  expected = (run_season(halved + two_days), results())
  io.remove_tree("run")
  Models.mischief[part] = Mischief { fault: :leak, at: day, above: usual_step(part) / 2 }
  expect (run_season(two_days), results()) == expected
  expect io.read_text("run/troubles.log").contains("its water budget was off by -")
}

test "a model with no store has no budget to catch its leak" {
  Models.mischief[:river] = Mischief { fault: :leak, at: day }
  :finished(summary) = run_season(no_stores) else panic("it gave up")
  expect not summary.contains("budget") and not io.exists("run/troubles.log")
}

test "a leak that an interrupted run met is still reported in full" {
  Models.mischief[:river] = Mischief { fault: :leak, at: 3 * day }
  Fs.denied = ["run/troubles.log"]
  expect run_season() fails io.Error { reason: :denied, .. }
  Fs.denied = []
  :gave_up(report) = run_season([(`"retries": 3`, `"retries": 0`)]) else panic("it finished")
  expect report.contains("  Its budget last balanced at 3d.\n") and Models.launch.calls.size == 1
}
