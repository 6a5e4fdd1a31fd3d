import system { FakeDisk }

with Fs, Disk, FileInfo, FileControl = FakeDisk.new()

fn rain(amount: Int) -> protocol.Values { Map.of_pairs([("rain", "{amount}")]) }

fn number(reply: Reply, name: Str) -> Int {
  :ok(values) = reply else panic("the toy refused")
  values[name].to_int() else panic("that's a whole number")
}

test "the river passes on or keeps every unit" (showers: List<(u32, u16)>) {
  var river = Toy.new(:river, "run"), time = 0, held = 0
  for (amount, extra_length) in showers {
    length = Int(extra_length) + 1
    reply = river.answer(:step(time, length, rain(amount)))
    held += amount - number(reply, "runoff")
    time += length
    expect number(reply, "storage") == held
  }
}

test "a restored toy goes on exactly as the saved one does" {
  part = each(Part.all)
  inputs: protocol.Values =
    Map.of_pairs([("rain", "900000"), ("runoff", "700000"), ("sea_temperature", "28.7")])
  io.make_folders("run/saved")
  var first = Toy.new(part, "run"), second = Toy.new(part, "run")
  _ = first.answer(:step(0, 600_000, inputs))
  levels = first.answer(:save(600_000, "saved"))
  expect levels is :ok(_) and second.answer(:restore(600_000, "saved")) == levels
  expect second.answer(:step(600_000, 60, inputs)) == first.answer(:step(600_000, 60, inputs))
}

test "a toy says why it can't obey" {
  var river = Toy.new(:river, "run")
  expect river.answer(:step(60, 60, rain(1))) == :error("my clock says 0, and yours says 60")
  expect river.answer(:step(0, 60, Map())) == :error("I need an input named rain")
  expect river.answer(:save(60, "../x")) == :error("../x is outside the run's folder")
  expect river.answer(:restore(0, "none")) is :error(_)
}
