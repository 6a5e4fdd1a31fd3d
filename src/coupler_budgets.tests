// The water budgets of whole runs.
import io
import system { FakeDisk, FakeLog }
import ./coupler_helpers { halved, results, run_season, usual_step }
import ./helpers { FakeModels, no_stores, total }
import ./models { Models }
import ./physics { Part }
import ./times { day, hour }
import ./toy { Mischief }

with Fs, Disk, FileInfo, FileControl = FakeDisk.new(),
  Log = FakeLog.new(),
  Models = FakeModels.new()

test "the summary ends with each budget, also when the season was already finished" {
  Models.mischief[:ocean] = Mischief { fault: :crash, at: 3 * day, above: 12 * hour }
  :finished(summary) = run_season() else panic("it gave up")
  (rain, runoff) = (total(results(), "river,in,rain"), total(results(), "river,out,runoff"))
  flows = "{rain} received, 0 gained, {runoff} sent, 0 lost"
  expect summary.lines()[3..] == [
    "river budget: 0 at the start, {flows}, {rain - runoff} at the end, 0 unexplained",
    "ocean budget: 0 at the start, {runoff} received, 0 gained, 0 sent, 0 lost, {runoff} at the end, 0 unexplained",
  ]
  expect run_season() == :finished(summary)
}

test "a leak that smaller steps get past leaves no trace in the results or the summary" {
  part: Part = each(:river, :ocean)
  two_days = [(`"4d"`, `"2d"`)]
  expected = (run_season(halved + two_days), results())
  io.remove_tree("run")
  Models.mischief[part] = Mischief { fault: :leak, at: day, above: usual_step(part) / 2 }
  expect (run_season(two_days), results()) == expected
  expect io.read_text("run/troubles.log").contains("its water budget was off by -")
}

test "a model with no store has no budget to catch its leak" {
  Models.mischief[:river] = Mischief { fault: :leak, at: day }
  :finished(summary) = run_season(no_stores) else panic("it gave up")
  expect not summary.contains("budget") and not io.exists("run/troubles.log")
}

test "a leak that an interrupted run met is still reported in full" {
  Models.mischief[:river] = Mischief { fault: :leak, at: 3 * day }
  Fs.denied = ["run/troubles.log"]
  expect run_season() fails io.Error { reason: :denied, .. }
  Fs.denied = []
  :gave_up(report) = run_season([(`"retries": 3`, `"retries": 0`)]) else panic("it finished")
  expect report.contains("  Its budget last balanced at 3d.\n") and Models.launch.calls.size == 1
}
