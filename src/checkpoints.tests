import file_details
import system { FakeDisk }
import ./coupler_helpers { top }
import ./helpers { new_world, no_stores, short_season }
import ./journal { Journal }
import ./retries { Streak }
import ./times { day }
import ./water

with Fs, Disk, FileInfo, FileControl = FakeDisk.new()

// The first day of the example, with its models in reverse order.
const golden = embed "golden/"

fn below(folder: Path, name: Str) -> Path { folder.inside(name) else never }

fn Draft.path(self) -> Path { below("run", @name) }

fn world_at(time: Seconds) -> World { World { ..new_world(), time } }

fn saved_draft(time: Seconds) -> Draft {
  var draft = Draft.create(top(), short_season(), 1, time)
  draft.record("rows until {times.show(time)}\n")
  for model in short_season().models {
    io.save("{draft.path()}/models/{model.name}/state", "{time}")
  }

  draft
}

fn committed(days: Int) -> Checkpoints {
  Journal { attempts: 1, streak: Streak.new() }.save(top())
  var checkpoints = Checkpoints.open(top(), short_season())
  for count in 1..=days {
    checkpoints.commit(saved_draft(count * day), world_at(count * day))
  }

  checkpoints
}

fn rows() -> Text {
  io.read_text("run/results.csv").trim_prefix(results.csv_header)
}

fn layout_with_share(text: Str) -> List<Text> {
  to_river = `"to": "river"`
  layout_of(short_season([(to_river, "{to_river}, \"share\": {text}")]))
}

fn reopened_time() -> Seconds? {
  var checkpoints = Checkpoints.open(top(), short_season())
  checkpoints.latest_sound()?.world.time
}

type Tampering = add_file | add_deep_file | add_folder | add_link | remove_folder | swap_for_link

test "the results have the rows of each checkpoint, and none of a draft's" {
  checkpoints = committed(2)
  var abandoned = saved_draft(3 * day)
  abandoned.record("x".repeat(max_buffered_bytes))
  expect checkpoints.time() == 2 * day and io.list_names("run/checkpoints") == ["1d", "2d"]
  expect rows() == "rows until 1d\nrows until 2d\n"
}

test "rows that overflow the buffer are kept once and in order, and survive a power cut" {
  var checkpoints = committed(0), draft = saved_draft(day)
  pieces = ["a", "b", "c"].map(letter => letter.repeat(max_buffered_bytes * 2 / 3))
  for piece in pieces { draft.record(piece) }
  checkpoints.commit(draft, world_at(day))
  Disk.restart(each(0..6))
  expect rows() == "rows until 1d\n" + pieces.join("")
}

test "a model that saved nothing spoils the draft" {
  var checkpoints = committed(0)
  draft = saved_draft(day)
  io.remove_tree(below(draft.path(), each("models/ocean", "models/ocean/state")))
  expect checkpoints.commit(draft, world_at(day)) fails BadSave {
    model: "ocean",
    reason: "it wrote no files",
  }

  expect checkpoints.time() == 0 and io.list_names("run/checkpoints").is_empty() and rows() == ""
}

test "so does one that saved a link" {
  var checkpoints = committed(0)
  draft = saved_draft(day)
  file_details.make_symlink("state", "{draft.path()}/models/river/live")
  expect checkpoints.commit(draft, world_at(day)) fails BadSave {
    model: "river",
    reason: "live isn't a plain file",
  }
}

test "so does one that put a link or a file in place of its folder" {
  var checkpoints = committed(0)
  draft = saved_draft(day)
  folder: Path = "{draft.path()}/models/river"
  io.remove_tree(folder)
  if each(true, false) { file_details.make_symlink("ocean", folder) } else { io.save(folder, "1") }
  expect checkpoints.commit(draft, world_at(day)) fails BadSave { model: "river", .. }
}

test "wherever the power fails, a checkpoint and its rows count together or not at all" {
  var checkpoints = committed(1)
  draft = saved_draft(2 * day)
  changes = each(0..25)
  Disk.power_loss_after = changes
  was_committed = {
    checkpoints.commit(draft, world_at(2 * day))
    true
  } catch _ {
    false
  }

  expect was_committed or changes < 24  // So every point of the commit has been tried.
  Disk.restart(each(0..6))

  time = reopened_time()
  expect time == 2 * day or (time == day and not was_committed)
  expect rows() == if time == day { "rows until 1d\n" } else { "rows until 1d\nrows until 2d\n" }
  expect not io.exists("run/set-aside")
}

test "wherever the power fails as checkpoints are replaced, the results have no mixture" {
  var checkpoints = committed(3), draft = saved_draft(2 * day)
  for _ in 0..2 { checkpoints.pass_over_latest("it was refused") }
  draft.record("again\n")
  changes = each(0..50)
  Disk.power_loss_after = changes
  checkpoints.commit(draft, world_at(2 * day)) catch _ { expect changes < 49 }
  Disk.restart(each(0..6))

  time = reopened_time() else panic("the first checkpoint was lost")
  as_before = List.filled_by(time / day, index => "rows until {index + 1}d\n").join("")
  is_replaced = time == 2 * day and rows() == as_before + "again\n"
  was_committed = checkpoints.time() == 2 * day
  expect is_replaced or (rows() == as_before and not was_committed)
}

test "a new run finds the latest checkpoint, and mends the results" {
  _ = committed(11)
  expected = rows()
  io.save("run/results.csv", "torn")
  expect reopened_time() == 11 * day and rows() == expected
}

test "a checkpoint keeps every digit of a level" (drawn: F64) {
  level = each(drawn, -0.0, 1e300, 5e-324)
  if not level.is_finite() { return }
  var checkpoints = committed(0), world = world_at(day)
  world.levels["ocean"]["sea_temperature"] = level
  checkpoints.commit(saved_draft(day), world)
  expect checkpoints.latest_sound()?.world == world
}

test "a checkpoint keeps every unit of a store" (drawn: water.Amount) {
  var checkpoints = committed(0), world = world_at(day)
  world.stores["ocean"] = Map.of_pairs([("fresh_water", each(drawn, 0, Int.max_value()))])
  checkpoints.commit(saved_draft(day), world)
  expect checkpoints.latest_sound()?.world == world
}

// A build that encoded a manifest in another way would take every checkpoint for a damaged one.
test "a checkpoint that an earlier build wrote is still sound" {
  _ = committed(0)
  for model in short_season().models { io.make_folders("run/checkpoints/1d/models/{model.name}") }
  for (name, contents) in golden { io.save(below("run/checkpoints/1d", name), contents) }

  var plan = short_season(no_stores)
  plan.models.reverse()
  var checkpoints = Checkpoints.open(top(), plan)
  checkpoint = checkpoints.latest_sound() else panic("it was set aside")
  expect checkpoint.world.channels["atmosphere.rain"].in_transit() == 1_314_496_219
}

test "steps and ranges may change between runs, but not what's exchanged" {
  _ = committed(1)
  expect Checkpoints.open(top(), short_season([("3h", "2h"), ("2e9", "3e9")])).time() == day
  expect Checkpoints.open(top(), short_season([("vapor", "mist")])) fails OtherSeason {}
}

test "a checkpoint depends on a share's value, and not on how it's written" {
  expect layout_with_share("3") == layout_with_share("3.0")
  expect layout_with_share("3") != layout_with_share("4")
  expect layout_with_share("1") != layout_of(short_season())
}

test "a checkpoint with a changed or missing file is set aside, with its rows" {
  _ = committed(2)
  file = below("run/checkpoints/2d", each("models/river/state", "rows.csv", "manifest.json"))
  if each(true, false) { io.remove(file) } else { io.save(file, io.read(file).replace("2", "3")) }
  expect reopened_time() == day and rows() == "rows until 1d\n"
  expect io.list_names("run/set-aside") == ["2d.1"]
}

test "a checkpoint is set aside if a model's folder isn't just as the model left it" {
  var checkpoints = committed(1)
  draft = saved_draft(2 * day)
  io.make_folders("{draft.path()}/models/river/empty")
  checkpoints.commit(draft, world_at(2 * day))
  expect reopened_time() == 2 * day

  river: Path = "run/checkpoints/2d/models/river"
  match each(Tampering.all) {
    :add_file => io.save("{river}/extra", "")
    :add_deep_file => io.save("{river}/empty/extra", "")
    :add_folder => io.make_folders("{river}/extra")
    :add_link => file_details.make_symlink("state", "{river}/extra")
    :remove_folder => io.remove("{river}/empty")
    :swap_for_link => {
      io.rename("{river}/state", "run/state")
      file_details.make_symlink("../../../../state", "{river}/state")
    }
  }

  expect reopened_time() == day and rows() == "rows until 1d\n"
  expect io.list_names("run/set-aside") == ["2d.1"]
}

test "a file that no model is given does no harm" {
  _ = committed(1)
  io.save(below("run/checkpoints/1d", each("notes", "models/notes", "models/river.txt")), "mine")
  expect reopened_time() == day
}

test "a manifest that's torn, or isn't a file, is damage too" {
  _ = committed(2)
  file: Path = "run/checkpoints/2d/manifest.json"
  io.remove(file)
  if each(true, false) { io.save(file, "\{") } else { io.make_folders(file) }
  expect reopened_time() == day
}

test "an edit of the coupler's own state is noticed" {
  _ = committed(1)
  file: Path = "run/checkpoints/1d/manifest.json"
  io.save(file, io.read(file).replace("river.runoff", "river.runofg"))
  expect reopened_time() is none and rows() == ""
}

test "a checkpoint whose channels don't suit the season isn't resumed" {
  var checkpoints = committed(1), world = world_at(2 * day)
  match each(0..3) {
    0 => _ = world.channels.swap_remove("river.runoff")
    1 => world.channels["ocean.sea_temperature"] = water.Channel.new()
    else => world.channels["river.runoff"].send(2 * day, 3 * day + 1, 5)
  }

  checkpoints.commit(saved_draft(2 * day), world)
  expect reopened_time() == day
}

test "a checkpoint doesn't count under another time's name" {
  checkpoints = committed(2)
  io.rename("run/checkpoints/2d", "run/checkpoints/4d")
  expect checkpoints.read_manifest(4 * day) is none
  expect reopened_time() == day
}

test "the results never have a gap" {
  _ = committed(4)
  io.remove_tree("run/checkpoints/2d")
  expect reopened_time() == day and io.list_names("run/set-aside") == ["3d.1", "4d.1"]
}

test "the models' files in older checkpoints can be deleted" {
  _ = committed(2)
  io.remove_tree("run/checkpoints/1d/models")
  expect reopened_time() == 2 * day
}

test "a file that can't be read isn't taken for a damaged one" {
  _ = committed(1)
  Fs.denied = ["run/checkpoints/1d/manifest.json"]
  expect reopened_time() fails io.Error { reason: :denied, .. }
}
