test "a long step is shared among short ones, and the odd units aren't lost" {
  var channel = Channel.new()
  channel.send(0, 3, 10)
  expect [channel.receive(1), channel.receive(2), channel.receive(3)] == [3, 3, 4]
}

test "steps that don't line up are split where they overlap" {
  var channel = Channel.new()
  for index in 0..3 { channel.send(index * 25, index * 25 + 25, 100) }
  expect channel.receive(60) == 240 and channel.in_transit() == 60
  expect channel.receive(60) == 0 and channel.receive(10) == 0
  expect channel.receive(120) == 60
}

test "the largest amounts don't overflow" {
  var channel = Channel.new()
  for index in 0..4 {
    channel.send(index * 1000, index * 1000 + 1000, Int.max_value())
  }

  expect channel.receive(3999) + channel.receive(4000) == i128(Int.max_value()) * 4
}

test "a saved channel whose books don't balance is refused" {
  var channel = Channel.new()
  channel.send(0, 10, 500)
  saved = json.encode(channel)
  expect json.try_decode<Channel>(saved) == channel
  expect json.try_decode<Channel>(saved.replace(`"left":500`, `"left":499`)) is none
}

type Step = Int where 1 <= it <= 50

test "the receiver has what has flowed so far, to within one unit" (
  sends: List<(Step, u32)>,
  receives: List<Step>,
) {
  var channel = Channel.new(), flow_each_second = List<F64>()
  for (length, amount) in sends {
    channel.send(flow_each_second.size, flow_each_second.size + length, amount)
    flow_each_second.grow_by(length, F64(amount) / F64(length))
  }

  var now = 0, total: i128 = 0
  for length in receives {
    now += length
    total += channel.receive(now)
    shortfall = flow_each_second.first_items(now).sum() - F64(Int(total))
    expect -0.01 < shortfall < 1.0
  }

  expect total + channel.receive(flow_each_second.size) == sends.sum(send => Int(send.1))
}
