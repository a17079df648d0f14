// All the places where the shell catches a signal, so that none of them costs unsaved work.
//
// | While the shell is               | Function             | SIGINT         | SIGTERM |
// |----------------------------------|----------------------|----------------|---------|
// | at the prompt, or its question   | `end_gently`         | ends it gently | same    |
// | in a change that was typed       | `end_gently`         | ends it gently | same    |
// | in a preview from the prompt     | `with_ctrl_c_queued` | stops just it  | ends it |
// | in any other report              | `around_shell`       | ends it        | same    |
// | reading a plain line             | `around_shell`       | ends it        | same    |
// | in a change that was piped       | `around_shell`       | ends it        | same    |
// | writing its work as it ends      | `as_last_write`      | is ignored     | ends it |
//
// A report is a command that only prints (`Command.is_report`), and a change is any other. A signal
// that ends the shell cancels what's running, and the shell then sets its work aside. But if it's
// still running 5 s later, or gets a second SIGINT, it's killed. So the work is set aside before
// each report too. Ending gently never kills, and waits for a stalled terminal instead. The shell
// also ends that way while it refuses a line that isn't UTF-8.
//
// SIGHUP always ends the shell, as does a print to a closed pipe. Ctrl-C sends SIGINT, except at
// the prompt, where it's a key that clears the line, and in the editor, which gets it instead.
import sockets { SignalQueue }
import tasks
import unix { SignalKind }

pub data Signaled { signal: SignalKind }

// The other functions here are called inside this one, and take their signals away from it.
pub fn around_shell<R, E>(shell: fn() -> R fails E) -> R {
  (result, received) = sockets.until_signal([:int, :term, :hup], 5s, shell)
  if received is some(signal) { Signals.exit_with_signal(signal) }
  result
}

// Cancels the action at SIGINT or SIGTERM, and fails with Signaled once it has returned.
pub fn end_gently<R: Owned>(action: fn() -> R) -> R {
  with_queued([:int, :term], queue => {
    (result, received) = tasks.race(action, () => queue.next())
    if (received else queue.next(wait: 0s)) is some(signal) { fail Signaled { signal } }
    result
  })
}

// However often it's pressed, Ctrl-C only stops what the action passes to `cancel_at_signal`.
pub fn with_ctrl_c_queued<R: Owned>(action: fn(SignalQueue) -> R) -> R {
  with_queued([:int], action)
}

pub fn cancel_at_signal<E>(queue: SignalQueue, action: fn() fails E) {
  tasks.cancel_when(action, () => { _ = queue.next() })
}

// Writes even after a signal. A further Ctrl-C would kill the shell while it waits for the disk.
pub fn as_last_write<R: Owned>(write: fn() -> R) -> R {
  sockets.ignore_signals([:int], () => as_cleanup(write))
}

// The signals are ignored outside the queue, so that `around_shell` doesn't see them too.
fn with_queued<R: Owned, E>(kinds: [SignalKind], action: fn(SignalQueue) -> R fails E) -> R {
  sockets.ignore_signals(kinds, () => sockets.receive_signals(kinds, action))
}
