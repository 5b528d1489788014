// Lets a signal stop a run at a point where it can clear up.
import io
import tasks
import unix

pub const stop_signals: List<unix.SignalKind> = [:int, :term, :hup]

// This is where a long run notices a signal.
pub fn stop_if_canceled(name: Str) {
  if not tasks.yield_now() { fail io.Error { path: name, reason: :canceled } }
}
