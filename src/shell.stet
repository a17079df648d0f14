// Reads commands, from a terminal or a pipe, and reports the ones that are refused.
import io
import printf
import screen_io { Interrupted, ScreenIo }
import sockets
import terminal { NoTerminal }
import extra/prompt
import extra/term_ui as ui
import ./commands
import ./completion
import ./session { Session }
import ./wording { Refusal }

// Returns false if anything was refused in a script, where nobody may have seen the message.
pub fn run(edit session: Session) -> Bool {
  has_resumed = attempt(() => session.resume())
  if Terminal.is_terminal(:input) {
    run_on_terminal(edit session) catch NoTerminal(_) {
      return run_plain(edit session) is not :some_refused and has_resumed
    }

    return true
  }

  match run_plain(edit session) {
    :no_input => has_resumed and attempt(() => session.check_file())
    :all_ran => has_resumed
    :some_refused => false
  }
}

// Blank lines count as no input.
type Outcome = no_input | all_ran | some_refused

fn run_plain(edit session: Session) -> Outcome {
  var input = io.stdin(), outcome = Outcome.no_input
  while not session.has_ended {
    line = (input.read_line() else break).utf8_lossy()
    if line.is_blank() { continue }
    if outcome is :no_input { outcome = :all_ran }
    if not attempt(() => session.run(line)) { outcome = :some_refused }
  }

  if attempt(() => session.set_draft_aside()) { outcome } else { :some_refused }
}

fn run_on_terminal(edit session: Session) {
  claim if succeeds {
    not session.has_unsaved_work() or last prompt.confirm returned true
  }

  var input = prompt.Input.new("join> ", session.history.entries())
  Console.print("Type help for the commands. Tab completes names.")
  loop {
    entered = terminal.prompt(screen => with ScreenIo = screen {
      input.read(
        before => complete(session, before),
        (before, after) => validate(session, before + after),
      )
    })

    match entered {
      :text(text) => run_lines(edit session, text)
      :interrupted => {}
      :eof => session.has_ended = true
    }

    if session.has_ended and (not session.has_unsaved_work() or confirm_leaving()) { return }
    session.has_ended = false
  }
}

// A paste may hold several commands.
fn run_lines(edit session: Session, text: Str) {
  for line in text.lines() {
    if not session.has_ended { _ = attempt(() => run_interruptibly(edit session, line)) }
  }
}

// Ctrl-C during a slow preview stops only the preview, and not the shell with its unsaved work.
fn run_interruptibly(edit session: Session, line: Str) {
  is_preview = (commands.parse(line) is :preview(_)) catch _ { false }
  if is_preview {
    _ = sockets.until_signal([:int], 1m, () => session.run(line))
  } else {
    session.run(line)
  }
}

fn complete(session: Session, before_cursor: Str) -> ui.Completions {
  offer = completion.complete(session.bench, before_cursor)
  ui.Completions { start: offer.start, candidates: offer.candidates }
}

// A line that would be refused stays in the input, with the reason below it.
fn validate(session: Session, text: Str) -> ui.Validation {
  // Pasted commands depend on each other, so they're only checked as they run.
  if text.contains("\n") { return :valid }
  session.rehearse(text) catch refusal { return :invalid(refusal.lines.join("; ")) }
  :valid
}

fn confirm_leaving() -> Bool {
  terminal.prompt(screen => with ScreenIo = screen {
    // Ctrl-C or a second Ctrl-D leaves too, or a terminal that has closed would be asked forever.
    prompt.confirm("Leave without saving?", false) catch Interrupted(_) { true }
  })
}

// Returns false if the action was refused, after saying why.
fn attempt(action: fn() fails Refusal) -> Bool {
  action() catch refusal {
    report(refusal)
    return false
  }

  true
}

pub fn report(refusal: Refusal) {
  claim before io.print_error(line) {
    every byte in line.bytes { byte >= ' ' and byte != 127 }
  }

  claim every line in refusal.lines { io.print_error(printf.replace_control_chars(line)) called }

  _ = Stdout.flush()
  for line in refusal.lines { io.print_error(printf.replace_control_chars(line)) }
}
