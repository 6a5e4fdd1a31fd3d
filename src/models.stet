// Asking the running models, and waiting for their replies.
import error
import io
import tasks
import ./protocol { Request, Tag, Values }
import ./quantities { Timeout }
import ./trouble { Cause, max_quoted_bytes }

// The models of one attempt. Each is known by its position in the season.
pub port Models {
  launch(attempt: Size) within forever
    -> launched | failed(reason: Text) | folder_failed(io.Error) | moved

  send(model: Size, line: Str) within forever -> sent
  receive(model: Size) within forever -> line(Text) | too_long | exited(Int) | killed(Int)

  // Tells the models that the season is over, and gives them `patience` to exit by themselves.
  dismiss(patience: Duration) within forever -> dismissed

  // Ends every model and all that it started.
  stop() within forever -> stopped | failed(reason: Text)
}

// The coupler was told to stop, which is no fault of a model's.
pub data Interrupted {}

pub fn send(model: Size, tag: Tag, request: Request, timeout: Timeout) {
  claim before Models.send(to, line) { to == model and line == protocol.request_line(tag, request) }
  claim Models.send.calls.size <= 1 and if succeeds { Models.send returned :sent }

  line = protocol.request_line(tag, request)
  match tasks.limit_waits(timeout.duration, () => Models.send(model, line)) {
    :sent => {}
    :timed_out | :canceled => give_up_waiting(timeout)
    :malformed => fail broken_pipe()
  }
}

// Stale lines don't extend the timeout.
pub fn await_reply(model: Size, tag: Tag, timeout: Timeout) -> Values {
  // The values are from this model's pipe, in a line that has this request's tag.
  claim if succeeds { was_heard(model, tag, :ok(result)) }

  reply = tasks.limit_waits(timeout.duration, () => next_reply(model, tag))
  match reply {
    some(:ok(values)) => values
    some(:error(reason)) => fail Cause.refused(excerpt(reason))
    none => give_up_waiting(timeout)
  }
}

// Returns none if the wait is cut short.
fn next_reply(model: Size, tag: Tag) -> protocol.Reply? {
  claim if succeeds and result is some(reply) { was_heard(model, tag, reply) }

  loop {
    match Models.receive(model) {
      :line(line) => match protocol.hear(line, tag) {
        :reply(reply) => return reply
        :stale => {}
        :garbled => fail Cause.garbled(excerpt(line))
      }
      :too_long => fail Cause.garbled("(a line with no end)")
      :exited(code) => fail Cause.exited(code)
      :killed(signal) => fail Cause.killed(signal)
      :timed_out | :canceled => return none
      :malformed => fail broken_pipe()
    }
  }
}

spec fn was_heard(model: Size, tag: Tag, reply: protocol.Reply) -> Bool {
  last Models.receive(model) returned :line(line)
    and identical(protocol.hear(line, tag), :reply(reply))
}

fn give_up_waiting(timeout: Timeout) -> never {
  if tasks.is_canceled() { fail Interrupted {} }
  fail Cause.hung("{timeout}")
}

fn broken_pipe() -> error.Error { error.other("a model's pipe broke") }

fn excerpt(line: Str) -> Text { line.first_bytes(max_quoted_bytes) }
