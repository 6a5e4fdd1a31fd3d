const awaited = Tag { attempt: 3, serial: 17 }

fn rain() -> Values { Map.of_pairs([("rain", "52000")]) }

test "each request reads back" {
  request: Request = each(:start, :restore(60, "a/b"), :step(0, 90, rain()), :save(60, "c"))
  expect parse_request(request_line(awaited, request)) == (awaited, request)
}

test "each reply reads back" {
  reply: Reply = each(:ok(Values()), :ok(rain()), :error("the grid is too coarse"))
  expect hear(reply_line(awaited, reply), awaited) == :reply(reply)
}

test "the lines are as PROTOCOL.md has them" {
  expect request_line(awaited, :step(0, 10_800, rain())) == "3.17 step 0 10800 rain=52000\n"
  expect reply_line(awaited, :ok(rain())) == "3.17 ok rain=52000\n"
}

test "a reply may be padded, as Fortran's are" {
  expect hear("  3.17   ok  rain=52000 \r", awaited) == :reply(:ok(rain()))
}

test "a line from another attempt is stale, whatever it says" {
  expect hear(each("2.17 ok rain=1", "2.17 error", "4.17 ok", "33.17 ??"), awaited) == :stale
}

test "anything else is garbled" {
  line = each("", "ok", "3.17", "3.16 ok", "3.170 ok", "3.17 fine", "3.17 ok a", "3.17 ok a=1 a=2")
  expect hear(line, awaited) == :garbled
}

test "no line makes either side panic" (rest: Text) {
  line = each("", "3.17 ok ", "3.17 step 1 ") + rest
  _ = hear(line, awaited)
  _ = parse_request(line)
}
