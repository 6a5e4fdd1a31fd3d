import io
import system { FakeDisk }
import ./helpers { FakeModels, short_season, total }
import ./models { Models }
import ./physics
import ./toy { Mischief }

with Fs, Disk, FileInfo, FileControl = FakeDisk.new(), Models = FakeModels.new()

// Returns the attempt and its rows.
fn run_windows(plan: Season, steps: [Length], count: Int) -> (Attempt, Text) {
  _ = Models.launch(1)
  var attempt = Attempt.start(plan, 1), rows = ""
  for _ in 0..count { attempt.run_window(steps, more => rows.add(more)) }
  (attempt, rows)
}

type StepLength = Int where 3600 <= it <= 86_400

const usual_steps: List<Length> = [18_000, 10_800, 86_400]

fn make_save_folders() {
  for part in Models.parts { io.make_folders("run/saved/{part.name}") }
}

fn saved_after_a_day() -> Attempt {
  make_save_folders()
  var attempt = run_windows(short_season(), usual_steps, 1).0
  attempt.save("saved")
  attempt
}

fn restored(world: World) -> Attempt {
  _ = Models.stop()
  _ = Models.launch(2)
  Attempt.restore(short_season(), 2, world, "saved")
}

fn next_rows(edit attempt: Attempt) -> Text {
  var rows = ""
  attempt.run_window(usual_steps, more => rows.add(more))
  rows
}

test "whatever the steps, the water that's sent is the water that's received" (
  steps: [StepLength; 3],
) {
  (attempt, rows) = run_windows(short_season(), steps.map(step => Length(step)), 2)
  (rain, runoff) = (total(rows, "atmosphere,out,rain"), total(rows, "river,out,runoff"))
  expect rain > 0 and total(rows, "river,in,rain") == rain
  expect runoff > 0 and total(rows, "ocean,in,runoff") == runoff

  // The models' own books agree.
  expect attempt.world.stores["river"]["storage"] == rain - runoff
  expect attempt.world.stores["ocean"]["fresh_water"] == runoff
}

test "the last step of a window is cut short" {
  (_, rows) = run_windows(short_season(), [36_000, 86_400, 86_400], 1)
  steps = rows.lines().filter(row => row.contains(",out,rain")).map(row => row.cut_text(",atm").0)
  expect steps == ["0,36000", "36000,72000", "72000,86400"]
}

test "a model that runs earlier gets its water a window later, and levels are the window's first" {
  var plan = short_season()
  plan.models.reverse()
  Models.parts.reverse()
  (attempt, rows) = run_windows(plan, [86_400, 43_200, 86_400], 3)
  sent = rows.lines().filter(row => row.contains("out,rain")).map(row => total(row, "out,rain"))
  expect total(rows, "river,in,rain") == sent[0] + sent[1]
  expect attempt.world.channels["atmosphere.rain"].in_transit() == sent[2]
  expect rows.lines().has("0,86400,atmosphere,in,sea_temperature,29")
}

test "another model is given a store as it was at the start of the window" {
  exchange = `{ "from": "river", "field": "storage", "to": "ocean" }`
  plan = short_season([(`"exchanges": [`, "\"exchanges\": [{exchange},")])
  (attempt, rows) = run_windows(plan, [86_400, 86_400, 43_200], 2)
  held = total(rows, "86400,river,out,storage")
  given = rows.lines().filter_map(row => row.cut_text(",ocean,in,storage,").1?.to_int())
  expect held > 0 and given == [0, 0, held, held]
  expect attempt.world.channels.keys() == ["atmosphere.rain", "river.runoff"]
}

test "a model that starts out of range is trouble too" {
  expect run_windows(short_season([(`"max": 35`, `"max": 25`)]), [60, 60, 60], 1) fails Trouble {
    model: "ocean",
    task: :start,
    ..,
  }
}

test "an impossible value is blamed on its step, and goes no further" {
  Models.mischief[:river] = Mischief { fault: :spike, at: 50_000 }
  expect run_windows(short_season(), [86_400, 43_200, 86_400], 1) fails Trouble {
    attempt: 1,
    model: "river",
    time: 43_200,
    task: :step(43_200, _, _),
    cause: :rejected(:impossible("runoff", _, _)),
  }

  expect not Models.send.calls.any(call => call.args.line.contains("runoff="))
}

test "a step beyond the tolerance is blamed on its model, and goes no further" {
  Models.river_wakes_with[0] = "ok storage=4"  // It really starts with none.
  expect run_windows(short_season(), usual_steps, 1) fails Trouble {
    model: "river",
    time: 0,
    task: :step(10_800, _, _),
    cause: :unbalanced(-4, 0, 0),
    ..,
  }

  expect not Models.send.calls.any(call => call.args.line.contains("runoff="))
}

test "a save fails if any model's does" {
  part = each(physics.Part.all)
  Models.mischief[part] = Mischief { fault: each(:crash_saving, :hang_saving, :nan_saving), at: 0 }
  expect saved_after_a_day() fails Trouble { model, task: :save, time: 86_400, .. }
    and model == part.name
}

test "a save fails if a level moves in it" {
  make_save_folders()
  var attempt = run_windows(short_season(), usual_steps, 0).0
  Models.receive.answer_next(:line("1.4 ok vapor=2.5"))
  expect attempt.save("saved") fails Trouble { model: "atmosphere", task: :save, cause, .. }
    and cause == :changed("vapor", 45.0, 2.5)
}

test "restored models go on exactly as the saved ones did" {
  var first = saved_after_a_day()
  world = copy first.world
  expected = next_rows(edit first)
  var second = restored(world)
  expect next_rows(edit second) == expected
}

test "a model that comes back in another state is caught" {
  Models.mischief[:river] = Mischief { fault: :wrong_save, at: 0 }
  expect restored(saved_after_a_day().world) fails Trouble {
    model: "river",
    task: :restore,
    cause: :store_changed("storage", _, _),
    ..,
  }
}

test "so is one that has no store" {
  Models.mischief[:atmosphere] = Mischief { fault: :wrong_save, at: 0 }
  expect restored(saved_after_a_day().world) fails Trouble {
    model: "atmosphere",
    task: :restore,
    cause: :changed("vapor", _, _),
    ..,
  }
}
