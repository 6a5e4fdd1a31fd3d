import system { FakeDisk }
import ./helpers { short_season }
import ./times { day }

with Fs, Disk, FileInfo, FileControl = FakeDisk.new()

fn world_at(time: Seconds) -> World { World { ..World.new(short_season()), time } }

fn saved_draft(time: Seconds) -> Draft {
  var draft = Draft.create("run", short_season(), 1, time)
  draft.record("rows until {times.show(time)}\n")
  for model in short_season().models { io.save("{draft.path}/models/{model.name}/state", "{time}") }
  draft
}

fn committed(days: Int) -> Checkpoints {
  var checkpoints = Checkpoints.create("run", short_season())
  for count in 1..=days {
    checkpoints.commit(saved_draft(count * day), world_at(count * day))
  }

  checkpoints
}

fn rows() -> Text {
  io.read_text("run/results.csv").trim_prefix(lockstep.csv_header)
}

test "the results have the rows of each checkpoint, and none of a draft's" {
  checkpoints = committed(2)
  var abandoned = saved_draft(3 * day)
  abandoned.record("x".repeat(max_buffered_bytes))
  expect checkpoints.time() == 2 * day and io.list_names("run/checkpoints") == ["1d", "2d"]
  expect rows() == "rows until 1d\nrows until 2d\n"
}

test "a model that saved nothing spoils the draft" {
  var checkpoints = committed(0)
  draft = saved_draft(day)
  io.remove_tree(below(draft.path, each("models/ocean", "models/ocean/state")))
  expect checkpoints.commit(draft, world_at(day)) fails BadSave {
    model: "ocean",
    reason: "it wrote no files",
  }

  expect checkpoints.time() == 0 and io.list_names("run/checkpoints").is_empty() and rows() == ""
}

test "so does one that saved a link" {
  var checkpoints = committed(0)
  draft = saved_draft(day)
  file_details.make_symlink("state", "{draft.path}/models/river/live")
  expect checkpoints.commit(draft, world_at(day)) fails BadSave {
    model: "river",
    reason: "live isn't a plain file",
  }
}
