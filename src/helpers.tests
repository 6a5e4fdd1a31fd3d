// The toy models behind the Models port, with no processes or pipes.
import io
import tasks
import ./models { Models }
import ./physics { Part }
import ./protocol
import ./routing
import ./season { Season }
import ./season_file
import ./times { Seconds }
import ./toy { Mischief, Toy }
import ./world { World }

const example: [u8] = embed "../examples/monsoon.json"

// The example, cut to four days with a checkpoint every two, and with these other replacements.
pub fn short_season(changes: [(Str, Str)] = []) -> Season {
  var source = example.replace(`"122d"`, `"4d"`).replace(`"10d"`, `"2d"`).replace("25m", "5h")
  for (old_text, new_text) in changes { source = source.replace(old_text, new_text) }
  season_file.parse(source) catch e { panic("{e.reason}") }
}

// The replacement that makes it a season with no stores.
pub const no_stores: List<(Str, Str)> = [(`"store"`, `"level"`)]

pub fn new_world(plan: Season = short_season()) -> World { World.new(plan, routing.wire_all(plan)) }

// Adds up the values of the results' rows that have these columns.
pub fn total(rows: Str, columns: Str) -> Int {
  rows.lines().filter_map(row => row.cut_text(",{columns},").1?.to_int()).sum()
}

// Where a folder that a request names is on the disk. The tests' runs are all in run/.
fn in_run(name: Str) -> Path {
  top: Path = "run"
  top.inside(name) else panic("a folder outside the run's")
}

// Where a fake model keeps its state, when it's asked to save in `folder` or restore from it.
pub fn state_file(folder: Str) -> Path { in_run("{folder}/state") }

// Unlike real pipes, these keep their lines from one attempt to the next.
pub type FakeModels {
  pub mischief: Map<Part, Mischief>,
  pub parts: List<Part> = [:atmosphere, :river, :ocean],
  pub deletes_its_save: Part? = none,
  // What the river says in place of its store when it's set to these times, until it saves again.
  pub river_wakes_with: Map<Seconds, Text> = Map(),
  pub time_to_die: Duration = 0s,
  running: List<Running> = [],
  pipes: List<Deque<Text>> = List.filled(3, Deque<Text>()),
}

type Running { toy: Toy, last_action: toy.Action? = none }

pub fn FakeModels.new(mischief: [(Part, Mischief)] = []) -> FakeModels {
  FakeModels { mischief: Map.of(mischief, pair => pair) }
}

fn waking_time(request: protocol.Request) -> Seconds? {
  match request {
    :start => 0
    :restore(time, _) => time
    else => none
  }
}

pub FakeModels is Models {
  fn launch(edit self, _attempt: Size) -> Models.launch {
    expect @running.is_empty()
    @running = @parts.map(part => Running { toy: Toy.new(part, "run", copy @mischief.get(part)) })
    :launched
  }

  fn send(edit self, model: Size, line: Str) -> Models.send {
    (tag, request) = protocol.parse_request(line) else panic("the coupler sent {line}")
    var action = @running[model].toy.act(tag, request)
    if @parts[model] is :river {
      if request is :save(time, _) { _ = @river_wakes_with.swap_remove(time) }
      if waking_time(request) is some(time) and @river_wakes_with.get(time) is some(words) {
        action = :say("{tag} {words}")
      }
    }

    if action is :say(text) {
      for reply in text.lines() { @pipes[model].push_back(reply) }
    }

    if request is :save(_, folder) and @deletes_its_save == @parts[model] {
      io.remove_tree(in_run(folder)) catch _ { panic("it can't be deleted") }
    }

    @running[model].last_action = action
    :sent
  }

  fn receive(edit self, model: Size) -> Models.receive {
    if @pipes[model].pop_front() is some(line) { return :line(line) }
    if @running[model].last_action is some(:crash) { return :exited(1) }
    if @running[model].last_action is some(:hog) { return :killed(9) }
    _ = tasks.sleep(forever)
    :canceled
  }

  fn dismiss(edit self, patience: Duration) -> Models.dismiss {
    _ = tasks.sleep(patience)  // They never exit by themselves.
    :dismissed
  }

  fn stop(edit self) -> Models.stop {
    for index, model in @running {
      if model.last_action is some(:say_when_stopped(line)) { @pipes[index].push_back(line) }
    }

    if @time_to_die > 0s { _ = tasks.sleep(@time_to_die) }
    @running.clear()
    :stopped
  }
}
