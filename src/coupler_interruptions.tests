// Runs that are cut short, and what the next run remembers of them.
import io
import sim
import system { FakeDisk, FakeLog }
import tasks
import ./coupler_helpers { run_season, six_days, top }
import ./helpers { FakeModels }
import ./journal { Journal }
import ./models { Interrupted, Models }
import ./times { day, hour }
import ./toy { Mischief }
import ./trouble { Trouble }

with Fs, Disk, FileInfo, FileControl = FakeDisk.new(),
  Log = FakeLog.new(),
  Models = FakeModels.new()

test "an interruption stops the models, and isn't counted as trouble" {
  Models.mischief[:ocean] = Mischief { fault: :hang, at: 3 * day }
  expect tasks.limit_waits(9s, () => run_season()) fails Interrupted {}
  expect Models.stop.calls.size == 1 and Journal.load(top()).streak.troubles.is_empty()
}

test "a run that's interrupted gives its models 30 seconds to go" {
  sim.set_max_delay(0ms)
  Models.mischief[:ocean] = Mischief { fault: :hang, at: 0 }
  Models.time_to_die = 5m
  began = Clock.monotonic()
  expect tasks.limit_waits(9s, () => run_season()) fails Interrupted {}
  expect Clock.monotonic() - began == 39s
}

test "whenever a run is interrupted, it stops the models and ends at once" {
  sim.set_max_delay(0ms)

  // It waits 10s for this hang, and then 10s for the models to exit.
  Models.mischief[:river] = Mischief { fault: :hang, at: day, above: 2 * hour }
  (began, interruption) = (Clock.monotonic(), 1s * each(1..=21))
  _ = tasks.limit_waits(interruption, () => run_season()) catch _ { :gave_up("interrupted") }
  expect Clock.monotonic() - began <= interruption
  expect Models.stop.calls.size == Models.launch.calls.size
}

test "a run that's interrupted keeps its count and its smaller steps" {
  Models.mischief[:river] = Mischief { fault: :hang, at: 3 * day }
  expect tasks.limit_waits(25s, () => run_season()) fails Interrupted {}
  :gave_up(report) = run_season() else panic("it finished")
  expect Log.lines.has("attempt 4 starts from 2d, with steps of 1h15m, 45m, 6h")
  expect report.starts_with("Gave up after 4 failed") and Models.launch.calls.size == 5
}

test "a failure counts, though the run ends straight after it" {
  Models.mischief[:river] = Mischief { fault: :nan, at: 3 * day, above: 2 * hour }
  Fs.denied = ["run/troubles.log"]
  expect run_season() fails io.Error { reason: :denied, .. }
  Fs.denied = []
  expect run_season() is :finished(_) and Models.launch.calls.size == 2
}

test "a checkpoint ends a streak, though the run was killed before it could note that" {
  expect run_season() is :finished(_)
  var journal = Journal.load(top())
  journal.streak.add(Trouble {
    attempt: 1,
    model: "river",
    time: 4 * day,
    task: :save,
    cause: :killed(9),
  })

  journal.save(top())
  expect run_season(six_days) is :finished(_)
  expect Log.lines.has("attempt 2 starts from 4d, with steps of 5h, 3h, 1d")
}
