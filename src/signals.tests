import sockets { FakeSignals }

with Signals = FakeSignals.new()

test "deferred work is finished, however long it takes and however often it's signaled" {
  signal: SignalKind = each(:int, :term, :hup)
  for time in [1s, 2s, 60s] { Signals.after(time, signal) }
  ending = until_stopped(() => {
    expect defer(() => tasks.sleep(2m)) is :woke
    expect tasks.sleep(1m) is :canceled
    3
  })

  expect ending == (3, signal)
}

test "with no signal, work runs to its end" {
  expect until_stopped(() => if tasks.sleep(1h) is :woke { 0 } else { 3 }) == (0, none)
}
