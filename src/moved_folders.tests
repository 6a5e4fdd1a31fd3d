// A run whose folder is taken away, at each point at which it's waiting for its models.
import io
import system { FakeDisk, FakeLog }
import tasks
import ./coupler
import ./helpers { FakeModels, short_season }
import ./models { Models }
import ./run_folder { RunFolder }
import ./times { day, hour }
import ./toy { Mischief }

with Fs, Disk, FileInfo, FileControl = FakeDisk.new(), Log = FakeLog.new()

// Whatever it is, the files that were in the folder are then in old/.
type Move = away | for_empty_folder | for_copy | for_file | contents_for_copy

// Each name below a folder, with a file's bytes.
type Tree = Map<Text, List<u8>?>

fn read_tree(top: Path) -> Tree? {
  stat = try io.stat(top)
  if stat.kind is :file { return Map.of_pairs([("", some(io.read(top)))]) }
  Map.of(io.walk(top, _ => true), entry => {
    (copy entry.name, if entry.stat.kind is :file { some(io.read(entry.path)) } else { none })
  })
}

fn copy_back() {
  io.make_folders("run")
  top: Path = "run"
  for name, bytes in read_tree("old") else never {
    path = top.inside(name) else never
    if bytes is some(found) { io.save(path, found) } else { io.make_folders(path) }
  }
}

fn carry_out(move: Move) {
  if move is :contents_for_copy {
    io.make_folders("old")
    for name in io.list_names("run") { io.rename("run/{name}", "old/{name}") }
  } else {
    io.rename("run", "old")
  }

  match move {
    :away => {}
    :for_empty_folder => io.make_folders("run")
    :for_file => io.save("run", "mine")
    :for_copy | :contents_for_copy => copy_back()
  }
}

// The toys, with a river that needs a retry on the second day. The move is made in the wait
// that's numbered `moment`, and the last two fields are from just after it.
type Mover {
  move: Move,
  moment: Int,
  toys: FakeModels =
    FakeModels.new([(:river, Mischief { fault: :nan, at: day, above: 12 * hour })]),
  waits: Int = 0,
  left_there: Tree? = none,
  lines_logged: Size = 0,
}

fn Mover.wait(edit self) {
  @waits += 1
  if @waits != @moment { return }

  // It stands in for the researcher, who isn't canceled when the run is.
  @left_there = tasks.uncanceled(forever, () => {
    carry_out(@move)
    read_tree("run")
  }) catch e {
    panic("the move failed: {e}")
  }

  @lines_logged = Log.lines.size
}

Mover is Models {
  fn launch(edit self, attempt: Size) -> Models.launch {
    @wait()
    with Models = edit @toys { Models.launch(attempt) }
  }

  fn send(edit self, model: Size, line: Str) -> Models.send {
    with Models = edit @toys { Models.send(model, line) }
  }

  fn receive(edit self, model: Size) -> Models.receive {
    @wait()
    with Models = edit @toys { Models.receive(model) }
  }

  fn dismiss(edit self, _patience: Duration) -> Models.dismiss {
    @wait()
    :dismissed
  }

  fn stop(edit self) -> Models.stop {
    @wait()
    with Models = edit @toys { Models.stop() }
  }
}

fn run_season(edit mover: Mover) -> coupler.Outcome {
  plan = short_season([(`"4d"`, `"3d"`), (`"2d"`, `"1d"`), (`"5h"`, `"1d"`), (`"3h"`, `"1d"`)])
  with Models = edit mover { coupler.run(RunFolder.open("run"), plan) }
}

fn run_undisturbed() -> (coupler.Outcome, Text) {
  var mover = Mover { move: :away, moment: 0 }
  (run_season(edit mover), io.read_text("run/results.csv"))
}

const waits = 34

test "the season has that many waits, and a retry" {
  var mover = Mover { move: :away, moment: 0 }
  expect run_season(edit mover) is :finished(_)
  expect mover.waits == waits and io.exists("run/troubles.log")
}

test "it stops, blames nobody and leaves its old path alone, and its folder can go on" {
  var mover = Mover { move: each(Move.all), moment: each(1..=waits) }
  expect run_season(edit mover) fails run_folder.Moved {}
  expect read_tree("run") == mover.left_there
  expect not Log.lines[mover.lines_logged..].any(line => line.contains("failed"))

  io.remove_tree("run")
  io.rename("old", "run")
  resumed = run_undisturbed()
  expect not io.exists("run/set-aside")
  io.remove_tree("run")
  expect resumed == run_undisturbed()
}
