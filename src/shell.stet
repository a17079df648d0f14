// Reads commands, from a terminal or a pipe, and reports the ones that are refused.
import io
import screen_io { Interrupted, ScreenIo }
import tasks
import terminal { NoTerminal }
import unix { SignalKind }
import extra/prompt
import extra/term_ui as ui
import ./commands { Request }
import ./completion
import ./output
import ./session { Session }
import ./signals { Signaled }
import ./typing { KeyLog, Keys, WatchedScreen }
import ./wording { Refusal }

// Returns false if anything was refused in a script, where nobody may have seen the message, or if
// the shell was cut off or had to set work aside.
pub fn run(edit session: Session) -> Bool { signals.around_shell(() => run_to_end(edit session)) }

fn run_to_end(edit session: Session) -> Bool {
  // Even if the shell fails, unsaved work is only left behind after a yes.
  claim not session.has_unsaved_work() or last prompt.confirm returned true or keep_work called

  has_resumed = attempt(() => session.resume())
  is_typed = Terminal.is_terminal(:input)
  outcome = (read_commands(edit session, is_typed) catch Signaled(e) {
    Outcome.signaled(e.signal)
  }) catch e {
    _ = keep_work(edit session, is_typed, signal: none)
    fail e
  }

  if outcome is :left { return true }
  signal = if outcome is :signaled(received) { received } else { none }
  had_no_work = keep_work(edit session, is_typed, signal)
  had_no_work and has_resumed and match outcome {
    :no_input => is_typed or attempt(() => session.check_file())
    :all_ran | :left => true
    :some_refused | :cut_off | :signaled(_) => false
  }
}

type Outcome =
  | left      // There was no unsaved work, or the user agreed to leave it.
  | no_input  // Blank lines count as no input.
  | all_ran
  | some_refused
  | cut_off
  | signaled(SignalKind)

fn read_commands(edit session: Session, is_typed: Bool) -> Outcome {
  if not is_typed { return run_plain(edit session, is_typed) }
  (run_on_terminal(edit session) catch Interrupted(_) { return :cut_off }) catch NoTerminal(_) {
    return run_plain(edit session, is_typed)
  }

  :left
}

// Returns false if there was anything to set aside. It's all written before any of it is reported,
// since a print may block.
fn keep_work(edit session: Session, is_typed: Bool, signal: SignalKind?) -> Bool {
  notices = signals.as_last_write(() => session.set_work_aside(is_typed))
  if signal is some(received) { Signals.exit_with_signal(received) }
  if not notices.is_empty() { output.print_errors(notices) }
  notices.is_empty()
}

fn run_plain(edit session: Session, is_typed: Bool) -> Outcome {
  var input = io.stdin(), outcome = Outcome.no_input
  while not session.has_ended {
    bytes = input.read_line() catch io.Error { reason: :canceled, .. } { return :cut_off }
    if not tasks.yield_now() { return :cut_off }
    line = bytes else break
    text = line.utf8() else {
      refuse_garbled(session, line.utf8_lossy())
      outcome = :some_refused
      continue
    }

    if text.is_blank() { continue }
    if outcome is :no_input { outcome = :all_ran }
    if not run_command(edit session, Request(text), is_typed) { outcome = :some_refused }
  }

  outcome
}

fn run_on_terminal(edit session: Session) {
  claim if succeeds {
    not session.has_unsaved_work() or last prompt.confirm returned true
  }

  var input = prompt.Input.new("join> ", session.history.entries())
  Console.print("Type help for the commands. Tab completes names.")
  loop {
    (entered, is_utf8) = read_entry(edit input, session)
    match entered {
      :text(text) if is_utf8 => run_lines(edit session, text)
      :text(text) => {
        // Otherwise Up would bring it back as good text.
        if not text.is_blank() { input.pop_history() }
        for line in text.lines() { refuse_garbled(session, line) }
      }
      :interrupted => {}
      :eof => session.has_ended = true
    }

    if session.has_ended and (not session.has_unsaved_work() or confirm_leaving()) { return }
    session.has_ended = false
  }
}

// Also returns false if any of the bytes that were typed or pasted weren't UTF-8.
fn read_entry(edit input: prompt.Input, session: Session) -> (prompt.LineResult, Bool) {
  terminal.prompt(screen => with Keys = KeyLog {}, ScreenIo = screen {
    entered = with ScreenIo = WatchedScreen {} {
      ask(
        () => input.read(
          before => complete(session, before),
          (before, after) => validate(session, before + after),
        )
      )
    }

    (entered, Keys.is_utf8())
  })
}

fn refuse_garbled(session: Session, line: Str) {
  signals.end_gently(() => output.print_errors(session.garbled_refusal(line).lines))
}

// A paste may hold several commands.
fn run_lines(edit session: Session, text: Str) {
  for line in text.lines() {
    if session.has_ended or tasks.is_canceled() { return }
    run_interruptibly(edit session, Request(line))
  }
}

// Ctrl-C during a slow preview stops only the preview, and not the shell with its unsaved work.
fn run_interruptibly(edit session: Session, request: Request) {
  if request.command is not :preview(_, _) {
    _ = run_command(edit session, request, is_typed: true)
    return
  }

  _ = signals.with_ctrl_c_queued(queue => {
    with_work_aside(edit session, true, (edit guarded) => {
      signals.cancel_at_signal(queue, () => guarded.run(request))
    })
  })
}

// Returns false if the command was refused.
fn run_command(edit session: Session, request: Request, is_typed: Bool) -> Bool {
  if request.command.is_report() {
    return with_work_aside(edit session, is_typed, (edit guarded) => guarded.run(request))
  }

  if not is_typed { return attempt(() => session.run(request)) }
  signals.end_gently(() => attempt(() => session.run(request)))
}

// A signal kills a shell that's too busy to notice it, or whose print is blocked. So unsaved work
// is set aside before such an action, which mustn't change it, and stays there if the shell is
// ending.
fn with_work_aside(
  edit session: Session,
  is_typed: Bool,
  action: fn(edit Session) fails Refusal,
) -> Bool {
  _ = session.set_work_aside(is_typed)
  has_run = attempt(() => action(edit session))
  _ = Stdout.flush()
  if tasks.yield_now() { session.aside.remove_files() }
  has_run
}

fn complete(session: Session, before_cursor: Str) -> ui.Completions {
  offer = completion.complete(session.bench, before_cursor)
  ui.Completions { start: offer.start, candidates: offer.candidates }
}

// A line that would be refused stays in the input, with the reason below it.
fn validate(session: Session, text: Str) -> ui.Validation {
  // Pasted commands depend on each other, so they're only checked as they run.
  if text.contains("\n") { return :valid }
  session.rehearse(text) catch refusal { return :invalid(refusal.lines.join("; ")) }
  :valid
}

// Fails with Interrupted at Ctrl-C or Ctrl-D. Asking again could go on forever at a closed
// terminal.
fn confirm_leaving() -> Bool {
  terminal.prompt(screen => with ScreenIo = screen {
    ask(() => prompt.confirm("Leave without saving?", false))
  })
}

// This goes inside `terminal.prompt`, which would otherwise get the signals first.
fn ask<R: Owned>(question: fn() -> R fails Interrupted) -> R {
  signals.end_gently(() => some(question()) catch Interrupted(_) { none }) else fail Interrupted {}
}

// Returns false if the action was refused, after saying why.
fn attempt(action: fn() fails Refusal) -> Bool {
  action() catch refusal {
    output.print_errors(refusal.lines)
    return false
  }

  true
}
