import sockets { FakeSignals }

with Signals = FakeSignals.new()

// Defers a piece of work that takes two minutes, and says how many of its seconds it got.
fn work_for_long(edit seconds: Int) {
  defer(() => {
    while seconds < 120 and tasks.sleep(1s) is :woke { seconds += 1 }
  })
}

test "work that has begun is finished, however long it takes and however often it's signaled" {
  signal = each(stops)
  for time in [1s, 2s, 60s] { Signals.after(time, signal) }
  var seconds = 0
  expect sockets.until_signal(stops, 30s, () => work_for_long(edit seconds)) fails Deferred(late)
    and late.signal == signal
  expect seconds == 120
}

test "work isn't begun after a signal" {
  Signals.after(1s, each(stops))
  var seconds = 0
  expect sockets.until_signal(stops, 30s, () => {
    _ = tasks.sleep(2s)
    work_for_long(edit seconds)
  }) fails Interrupted {}

  expect seconds == 0
}

test "a signal is acted on again once the work has ended or failed" {
  (_, received) = sockets.until_signal(stops, 30s, () => {
    defer(() => if each(true, false) { fail error.other("no room") }) catch _ {}
    Signals.after(1s, :term)
    expect tasks.sleep(2s) is :canceled
  })

  expect received == :term
}
