// Runs with no trouble. Each kind of trouble has its own coupler_*.tests.
import system { FakeDisk, FakeLog }
import ./coupler_helpers { clean_results, results, run_season }
import ./helpers { FakeModels, no_stores, total }

with Fs, Disk, FileInfo, FileControl = FakeDisk.new(),
  Log = FakeLog.new(),
  Models = FakeModels.new()

test "a season with no trouble accounts for its water" {
  :finished(summary) = run_season() else panic("it gave up")
  rain = total(results(), "atmosphere,out,rain")
  expect summary.contains("atmosphere.rain: {rain} sent, {rain} received\n")
  expect io.list_names("run/checkpoints") == ["2d", "4d"] and not io.exists("run/scratch")
}

test "a finished season isn't run again, but can be made longer" {
  expected = clean_results([(`"4d"`, `"5d"`)])
  first = run_season([(`"4d"`, `"3d"`)])
  launches = Models.launch.calls.size
  expect run_season([(`"4d"`, `"3d"`)]) == first and Models.launch.calls.size == launches
  expect run_season([(`"4d"`, `"5d"`)]) is :finished(_) and results() == expected
}

test "a level can't become a store between runs" {
  expect run_season(no_stores) is :finished(_)
  expect run_season() fails checkpoints.OtherSeason {}
}
