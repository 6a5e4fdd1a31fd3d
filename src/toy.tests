import system { FakeDisk }

with Fs, Disk, FileInfo, FileControl = FakeDisk.new()

fn rain(amount: Int) -> protocol.Values { Map.of_pairs([("rain", "{amount}")]) }

fn number(reply: Reply, name: Str) -> Int {
  :ok(values) = reply else panic("the toy refused")
  values[name].to_int() else panic("that's a whole number")
}

type Names = runoff | rain | both

const tag = Tag { attempt: 2, serial: 5 }

fn dry_step(edit river: Toy, time: Seconds, length: times.Length) -> Action {
  river.act(tag, :step(time, length, rain(0)))
}

test "the river passes on or keeps every unit" (showers: List<(u32, u16)>) {
  var river = Toy.new(:river, "run"), time = 0, held = 0
  for (amount, extra_length) in showers {
    length = Int(extra_length) + 1
    reply = river.answer(:step(time, length, rain(amount)))
    held += amount - number(reply, "runoff")
    time += length
    expect number(reply, "storage") == held
  }
}

test "the ocean keeps every unit, and answers the same whether it's rain or runoff" (
  steps: List<(u32, u32, u16, Names)>,
) {
  var ocean = Toy.new(:ocean, "run"), plain = Toy.new(:ocean, "run"), time = 0, held = 0
  for (fallen, flowed, extra_length, names) in steps {
    var inputs = protocol.Values()
    if names is :rain | :both { inputs["rain"] = "{fallen}" }
    if names is :runoff | :both { inputs["runoff"] = "{flowed}" }
    given = inputs.values().sum(amount => amount.to_int() else never)
    length = Int(extra_length) + 1
    reply = ocean.answer(:step(time, length, inputs))
    expect reply == plain.answer(:step(time, length, Map.of_pairs([("runoff", "{given}")])))
    held += given
    time += length
    expect number(reply, "fresh_water") == held
  }
}

test "the ocean refuses rain that it would refuse as runoff" {
  (name, other): (Str, Str) = each(("rain", "runoff"), ("runoff", "rain"))
  var ocean = Toy.new(:ocean, "run")
  expect ocean.answer(:step(0, 60, Map.of_pairs([(name, "1.5"), (other, "0")])))
    == :error("{name} isn't an amount")
  expect ocean.answer(:step(60, 60, Map.of_pairs([(other, "{Int.max_value()}")]))) is :ok(_)
  expect ocean.answer(:step(120, 60, Map.of_pairs([(name, "1"), (other, "0")])))
    == :error("I can't hold that much {name}")
  expect ocean.answer(:step(180, 60, Map())) == :error("I need an input named runoff")
}

test "a restored toy goes on exactly as the saved one does" {
  part = each(Part.all)
  inputs: protocol.Values =
    Map.of_pairs([("rain", "900000"), ("runoff", "700000"), ("sea_temperature", "28.7")])
  io.make_folders("run/saved")
  var first = Toy.new(part, "run"), second = Toy.new(part, "run")
  _ = first.answer(:step(0, 600_000, inputs))
  reply = first.answer(:save(600_000, "saved"))
  expect reply is :ok(_) and second.answer(:restore(600_000, "saved")) == reply
  expect second.answer(:step(600_000, 60, inputs)) == first.answer(:step(600_000, 60, inputs))
}

test "a toy says why it can't obey" {
  var river = Toy.new(:river, "run")
  expect river.answer(:step(60, 60, rain(1))) == :error("my clock says 0, and yours says 60")
  expect river.answer(:step(0, 60, Map())) == :error("I need an input named rain")
  expect river.answer(:save(60, "../x")) == :error("../x is outside the run's folder")
  expect river.answer(:restore(0, "none")) is :error(_)
}

test "a fault strikes only at its time, and only in a long step" {
  mischief = Mischief { fault: :nan, at: 100, above: 50 }
  sound = Action.say("2.5 ok runoff=0 storage=0\n")
  var hasty = Toy.new(:river, "run", mischief), careful = Toy.new(:river, "run", mischief)
  expect dry_step(edit hasty, 0, 100) == sound and dry_step(edit careful, 0, 100) == sound
  expect dry_step(edit hasty, 100, 51) == :say("2.5 ok runoff=NaN storage=0\n")
  expect dry_step(edit careful, 100, 50) == sound
}

test "a stale reply comes ahead of the right one" {
  var river = Toy.new(:river, "run", Mischief { fault: :stale, at: 0 })
  expect dry_step(edit river, 0, 60)
    == :say("1.5 ok runoff=33 storage=0\n2.5 ok runoff=0 storage=0\n")
}

test "a crash in a save leaves half a file, which can't be restored" {
  io.make_folders("run/saved")
  var river = Toy.new(:river, "run", Mischief { fault: :crash_saving, at: 0 })
  expect dry_step(edit river, 0, 60) is :say(_) and river.act(tag, :save(60, "saved")) == :crash
  expect io.exists("run/saved/state.json") and river.answer(:restore(60, "saved")) is :error(_)
}

test "a leak takes half of what's held at the end of its step, for good, and nothing else" {
  (part, name): (Part, Str) =
    each((:atmosphere, "vapor"), (:river, "storage"), (:ocean, "fresh_water"))
  inputs: protocol.Values =
    Map.of_pairs([("rain", "900000"), ("runoff", "700001"), ("sea_temperature", "28.7")])
  var sound = Toy.new(part, "run"), leaky = Toy.new(part, "run", Mischief { fault: :leak, at: 0 })
  :ok(outputs) = sound.answer(:step(0, 3600, inputs)) else panic("the toy refused")
  half = (outputs[name].to_float() else never) / 2.0
  var expected = outputs
  expected[name] = "{if part is :atmosphere { half } else { half.floor() }}"
  expect leaky.act(tag, :step(0, 3600, inputs)) == :say(reply_line(tag, :ok(expected)))
  expect leaky.saved.state.levels_and_stores()[name] == expected[name]
}
