// Runs in which restores fail in any way and order, checked against where each attempt should
// start.
import io
import system { FakeDisk, FakeLog }
import tasks
import ./coupler
import ./helpers { state_file }
import ./models { Models }
import ./protocol
import ./random_helpers { ModelSketch, OutputSketch, SeasonSketch }
import ./run_folder { RunFolder }
import ./season { Season }
import ./times { Seconds }

with Fs, Disk, FileInfo, FileControl = FakeDisk.new(), Log = FakeLog.new()

// What a model does when it's started or restored. If it wakes, it dies in its first step.
type Waking = wakes | exits | is_killed | hangs | babbles | rambles | refuses | has_wrong_level
type Place = Int where 0 <= it <= 1
data Mishap { model: Place, waking: Waking }
type Mishaps = List<Mishap> where 1 <= it.size <= 9

// Each attempt has the next of the `mishaps`, and `starts` has the time that each was set to.
type Sleepers {
  mishaps: List<Mishap>,
  starts: List<Seconds> = [],
  mishap: Mishap? = none,
  answers: [Models.receive?; 2] = [none, none],
}

Sleepers is Models {
  fn launch(edit self, _attempt: Size) -> Models.launch {
    @mishap = copy @mishaps.get(@starts.size)
    :launched
  }

  fn send(edit self, model: Size, line: Str) -> Models.send {
    (tag, request) = protocol.parse_request(line) else panic("the coupler sent {line}")
    @answers[model] = :line("{tag} ok depth=1")
    match request {
      :start => @wake(model, tag, 0)
      :restore(time, _) => @wake(model, tag, time)
      :step(_, _, _) => if @mishap?.model == model { @answers[model] = :exited(1) }
      :save(_, folder) => io.save(state_file(folder), "") catch _ { panic("its disk failed") }
    }

    :sent
  }

  fn receive(edit self, model: Size) -> Models.receive {
    if @answers[model].take() is some(answer) { return answer }
    _ = tasks.sleep(forever)
    :canceled
  }

  fn dismiss(edit self, _patience: Duration) -> Models.dismiss { :dismissed }
  fn stop(edit self) -> Models.stop { :stopped }
}

fn Sleepers.wake(edit self, model: Size, tag: protocol.Tag, time: Seconds) {
  if model == 0 { @starts.push(time) }
  mishap = @mishap else return
  if mishap.model != model { return }
  @answers[model] = match mishap.waking {
    :wakes => return
    :exits => :exited(1)
    :is_killed => :killed(11)
    :hangs => none
    :babbles => :line("forrtl: severe (24)")
    :rambles => :too_long
    :refuses => :line("{tag} error no")
    :has_wrong_level => :line("{tag} ok depth=2")
  }
}

// It has a checkpoint each second.
fn describe(length: Seconds, retries: Size) -> Season {
  outputs = [OutputSketch { name: "depth", kind: "level", max: 9 }]
  models = ["a", "b"].map(name => ModelSketch { name, step: "1s", timeout: "10s", outputs })
  SeasonSketch {
    length: "{length}s",
    window: "1s",
    checkpoint_every: "1s",
    retries,
    models,
  }.parse()
}

// Returns whether it finished, and where each attempt started.
fn run_season(length: Seconds, retries: Size = 0, mishaps: [Mishap] = []) -> (Bool, List<Seconds>) {
  top = RunFolder.open("run")
  var sleepers = Sleepers { mishaps }
  outcome = with Models = edit sleepers { coupler.run(top, describe(length, retries)) }
  (outcome is :finished(_), sleepers.starts)
}

// Where each attempt should start in a folder with three checkpoints, and then the one after them.
fn expected_starts(mishaps: [Mishap]) -> List<Seconds> {
  var starts: List<Seconds> = [3], time = 3, chances = 2
  for mishap in mishaps {
    chances = match mishap.waking {
      :wakes => 2
      :refuses | :has_wrong_level => 0
      else => chances - 1
    }

    if chances == 0 { (time, chances) = (max(time - 1, 0), 2) }
    starts.push(time)
  }

  starts
}

fn check_recovery(mishaps: [Mishap]) {
  _ = run_season(3)
  starts = expected_starts(mishaps)
  expect run_season(4, mishaps.size, mishaps) == (true, starts)
  for time in 1..=3 {
    expect io.exists("run/set-aside/{time}s.1") == (time > starts[mishaps.size])
  }
}

test "a run goes back after one wrong answer, or two failed restores in a row" (mishaps: Mishaps) {
  check_recovery(mishaps)
}

test "that holds for every pair of failures, whichever models they're in" {
  first = Mishap { model: each(0..=1), waking: each(Waking.all) }
  check_recovery([first, Mishap { model: each(0..=1), waking: each(Waking.all) }])
}

test "however restores fail, a run that makes no checkpoint loses none" (mishaps: Mishaps) {
  _ = run_season(3)
  so_far = io.read_text("run/results.csv")
  if each(true, false) { io.remove_tree("run/checkpoints/2s/models") }
  expect run_season(4, mishaps.size - 1, mishaps) is (false, _)
  expect io.list_names("run/checkpoints") == ["1s", "2s", "3s"]
  expect io.read_text("run/results.csv") == so_far
  expect run_season(4) is (true, [3]) and not io.exists("run/set-aside")
}
