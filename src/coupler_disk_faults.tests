// Runs that meet a power cut or a disk error, at each of their writes.
import io
import system { FakeDisk, FakeLog }
import ./coupler_helpers { clean_results, results, run_season }
import ./helpers { FakeModels }
import ./models { Models }
import ./times { day, hour }
import ./toy { Mischief }

with Fs, Disk, FileInfo, FileControl = FakeDisk.new(),
  Log = FakeLog.new(),
  Models = FakeModels.new()

// The models die with the machine.
fn restart_machine(seed: Int) {
  _ = Models.stop()
  Disk.restart(seed)
}

test "wherever the power fails in a season with a retry, the next run ends the same" {
  set_time_limit(120s)
  Models.mischief[:river] = Mischief { fault: :late, at: 3 * day, above: 2 * hour }
  expected = (run_season(), results())
  io.remove_tree("run")
  expect expected.0 is :finished(_)
  expect Disk.changes_tried < 256  // So every change can be reached.
  Disk.power_loss_after = each(0..256)
  _ = run_season() catch _ { :gave_up("the power failed") }
  restart_machine(each(0..3))
  Disk.power_loss_after = -1
  expect (run_season(), results()) == expected
}

test "a disk that fails once never spoils the results" {
  var expected = clean_results()
  Fs.failing_changes = [each(0..Disk.changes_tried)]
  _ = run_season() catch _ { :gave_up("the disk failed") }
  Fs.failing_changes = []
  expect run_season() is :finished(_)
  found = results()

  // If it was a model's own save that failed, that stretch has rightly been run with half steps.
  if io.exists("run/troubles.log") {
    [line] =
      io.read_text("run/troubles.log").lines().map(each => copy each) else panic("one failure")
    expect line.contains("saving the checkpoint") and line.contains("it said")
    at = if line.contains("checkpoint at 2d") { day } else { 3 * day }
    io.remove_tree("run")
    Models.mischief[:ocean] = Mischief { fault: :nan_saving, at, above: 12 * hour }
    expected = clean_results()
  }

  expect found == expected
}
