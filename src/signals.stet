// The signals that ask a run to stop.
import sockets
import tasks
import unix { SignalKind }

// Runs `work`, and cancels it at Ctrl-C, SIGTERM or SIGHUP. Returns any signal that came.
//
// However long `work` then takes, no signal kills it. So Ctrl-C has a queue, since a second one
// would kill the program under `sockets.until_signal`.
pub fn until_stopped(work: fn() -> u8) -> (u8, SignalKind?) {
  sockets.receive_signals(unless_ignored(:int), queue => {
    var ctrl_c: SignalKind? = none
    (exit_code, other) = sockets.until_signal([:term, :hup], forever, () => {
      tasks.cancel_when_with(edit ctrl_c, work, (edit received) => { received = queue.next() })
    })

    (exit_code, ctrl_c else queue.next(0s) else other)
  })
}

// A queue would catch even a signal that the program was started with orders to ignore.
fn unless_ignored(signal: SignalKind) -> List<SignalKind> {
  :held(level, caught) = Signals.catch([signal], false, 0) else return []
  _ = Signals.release(level, false)
  caught
}

// Runs all of `work`, even if the run is asked to stop.
pub fn defer<T: Owned, E>(work: fn() -> T fails E) -> T { tasks.uncanceled(forever, work) }
