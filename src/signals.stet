// The signals that ask a run to stop.
import error
import sockets
import tasks
import unix { SignalKind }
import ./models { Interrupted }

pub const stops: List<SignalKind> = [:int, :term, :hup]

// The signal came while it was deferred, so nothing has acted on it yet.
pub data Deferred { signal: SignalKind }

// Runs all of `work`, or none of it if the run is already stopping.
//
// It's not enough to keep it from being canceled, since `sockets.until_signal` kills the program at
// a second Ctrl-C, or when its time is up. So that isn't told of a signal at all.
pub fn defer<T: Owned, E>(work: fn() -> T fails E) -> T {
  :held(level, caught) =
    Signals.catch(stops, true, 0) else fail error.other("can't hold back signals")
  (outcome, received) = sockets.receive_signals(caught, queue => {
    // An earlier signal only cancels this task in a real wait, which one of 0s isn't.
    if tasks.sleep(1us) is not :woke { fail Interrupted {} }
    (tasks.uncanceled(forever, work), queue.next(0s))
  }) catch failure {
    _ = Signals.release(level, false)
    fail failure
  }

  _ = Signals.release(level, false)
  if received is some(signal) { fail Deferred { signal } }
  outcome
}
