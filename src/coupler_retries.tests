// Runs in which a model fails, and is retried or given up on.
import io
import system { FakeDisk, FakeLog }
import ./coupler
import ./coupler_helpers { clean_results, halved, results, run_season, six_days, top, usual_step }
import ./helpers { FakeModels, short_season, total }
import ./models { Models }
import ./physics { Part }
import ./times { day, hour }
import ./toy { Fault, Mischief }

with Fs, Disk, FileInfo, FileControl = FakeDisk.new(),
  Log = FakeLog.new(),
  Models = FakeModels.new()

// This fake's pipes outlive their attempt, so a late message does arrive in the next.
test "a retry leaves exactly the results of a clean run with smaller steps" {
  fault: Fault = each(
    :nan, :spike, :garble, :crash, :hang, :hog, :late, :crash_saving, :hang_saving, :nan_saving,
  )
  part = each(Part.all)
  two_days = [(`"4d"`, `"2d"`)]
  expected = clean_results(halved + two_days)
  Models.mischief[part] = Mischief { fault, at: day, above: usual_step(part) / 2 }
  expect run_season(two_days) is :finished(_) and results() == expected
  expect io.read_text("run/troubles.log").starts_with("attempt 1 failed: {part.name},")
}

test "a stale reply changes nothing" {
  expected = clean_results()
  Models.mischief[each(Part.all)] = Mischief { fault: :stale, at: 3 * day }
  expect run_season() is :finished(_) and results() == expected
}

test "only the troubled stretch is run again, and the steps recover after it" {
  Models.mischief[:river] = Mischief { fault: :nan, at: 3 * day, above: hour }
  expect run_season(six_days) is :finished(_)
  ocean_steps =
    results().lines().filter(row => row.contains("ocean,in")).map(row => copy row.cut(',').0)
  quarters = List.filled_by(8, index => 2 * day + index * 6 * hour)
  expect ocean_steps == ([0, day] + quarters + [4 * day, 5 * day]).map(time => "{time}")
  expect total(results(), "river,in,rain") == total(results(), "atmosphere,out,rain")
}

test "water that's on its way is rolled back with the models" {
  var plan = short_season([(`"step": "1d"`, `"step": "7h"`)])
  plan.models.reverse()
  Models.parts.reverse()
  Models.mischief[:atmosphere] = Mischief { fault: :crash, at: 3 * day, above: 3 * hour }
  :finished(summary) = coupler.run(top(), plan) else panic("it gave up")
  (sent, received) = (total(results(), "atmosphere,out,rain"), total(results(), "river,in,rain"))
  expect summary.contains(
    "rain: {sent} sent, {received} received, {sent - received} still on its way"
  )
  expect Models.launch.calls.size == 2
}

test "abandoned models are stopped at once, and the last ones have the longest timeout" {
  Models.mischief[:river] = Mischief { fault: :nan, at: day, above: 2 * hour }
  var plan = short_season()
  plan.models[1].timeout.duration = 1m
  expect coupler.run(top(), plan) is :finished(_)
  expect Models.dismiss.calls.map(call => call.args.patience) == [1m]
  expect Models.stop.calls.size == 2
}

test "trouble that never ends is given up on, and a later run goes on" {
  expected = clean_results()
  Models.mischief[:river] = Mischief { fault: :nan, at: 3 * day }
  :gave_up(report) = run_season() else panic("it finished")
  expect report.starts_with("Gave up after 4 failed attempts.\n\nThe trouble began with river, in")
  expect io.read_text("run/report.txt") == report
  expect results() == expected.cut_text("172800,190800,").0

  Models.mischief.clear()
  expect run_season() is :finished(_) and results() == expected and not io.exists("run/report.txt")
}

test "a model that says it has saved, but hasn't, is retried and then blamed" {
  Models.deletes_its_save = :river
  :gave_up(report) = run_season() else panic("it finished")
  expect report.contains(
    "began with river, saving the checkpoint at 2d: it said that it had saved, but it wrote no files."
  )
  expect io.list_names("run/checkpoints").is_empty() and Models.launch.calls.size == 4
}

test "the report quotes the log of the model and attempt where the trouble began" {
  // The first two attempts belong to an earlier run, which got past its trouble.
  Models.receive.answer_next(:exited(1))
  Models.mischief[:river] = Mischief { fault: :nan, at: 3 * day }
  expect run_season([(`"4d"`, `"2d"`)]) is :finished(_)
  io.make_folders("run/logs")
  for attempt in 1..=6 {
    for part in Part.all {
      io.save("run/logs/{attempt}-{part.name}.log", "{part.name} {attempt}\n")
    }
  }

  :gave_up(report) = run_season() else panic("it finished")
  expect report.contains("  Its log ends:\n    river 3\n\n")
}
