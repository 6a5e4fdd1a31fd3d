import system { FakeDisk }
import ./helpers { FakeModels }

with Fs, Disk, FileInfo, FileControl = FakeDisk.new(), Models = FakeModels.new()

const tag = Tag { attempt: 2, serial: 1 }
const timeout = Timeout { duration: 10s }

fn start_river() -> Values {
  _ = Models.launch(2)
  send(1, tag, :start, timeout)
  await_reply(1, tag, timeout)
}

test "a line from the last attempt is passed over" {
  Models.receive.answer_next(:line("1.1 ok storage=33"))
  expect start_river()["storage"] == "0"
}

test "each way of not replying has its cause" {
  (answer, cause): (Models.receive, Cause) = each(
    (:line("2.1 error no grid"), :refused("no grid")),
    (:line("hello"), :garbled("hello")),
    (:too_long, :garbled("(a line with no end)")),
    (:exited(0), :exited(0)),
    (:killed(11), :killed(11)),
  )
  Models.receive.answer_next(answer)
  expect start_river() fails Cause(found) and found == cause
}

test "silence is a hang, unless the coupler itself is stopped first" {
  _ = Models.launch(2)
  expect await_reply(1, tag, timeout) fails Cause.hung("10s")
  expect tasks.limit_waits(1s, () => await_reply(1, tag, timeout)) fails Interrupted {}
}

test "a model that stops reading its requests has hung" {
  Models.send.answer_next(:timed_out)
  expect start_river() fails Cause.hung("10s")
}
