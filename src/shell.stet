// Reads commands, from a terminal or a pipe, and reports the ones that are refused. signals.stet
// says what a signal does at each point.
import io
import screen_io { Interrupted, ScreenIo }
import tasks
import terminal { NoTerminal }
import unix { SignalKind }
import extra/prompt
import extra/term_ui as ui
import ./aside { Aside, Work }
import ./commands { Request }
import ./completion
import ./output
import ./session { Session }
import ./signals { Signaled }
import ./typing { KeyLog, Keys, WatchedScreen }
import ./wording { Refusal }

// `prompt` is a terminal with line editing.
type Input = prompt | dumb_terminal | pipe

type Shell { session: Session, input: Input, aside: Aside = Aside.new() }

type Outcome =
  | left      // There was no unsaved work, or the user agreed to leave it.
  | no_input  // Blank lines count as no input.
  | all_ran
  | some_refused
  | cut_off
  | signaled(SignalKind)

// Returns false if anything was refused in a script, where nobody may have seen the message, or if
// the shell was cut off or had to set work aside.
pub fn run(take session: Session) -> Bool {
  var shell = Shell { session, input: if Terminal.is_terminal(:input) { :prompt } else { :pipe } }
  signals.around_shell(() => shell.run_to_end())
}

fn Shell.run_to_end(edit self) -> Bool {
  // Even if the shell fails, unsaved work is only left behind after a yes.
  claim not @session.has_unsaved_work() or last prompt.confirm returned true or Shell.wind_up called

  has_resumed = attempt(() => @session.resume())
  outcome = (@read_commands() catch Signaled(e) { Outcome.signaled(e.signal) }) catch e {
    output.print_errors(@wind_up())
    fail e
  }

  if outcome is :left { return true }
  notices = @wind_up()

  // This comes before the notices, so that the signal ends the process even if their print blocks.
  if outcome is :signaled(signal) { Signals.exit_with_signal(signal) }
  output.print_errors(notices)
  notices.is_empty() and has_resumed and match outcome {
    :no_input => @input != :pipe or attempt(() => @session.check_file())
    :all_ran | :left => true
    :some_refused | :cut_off | :signaled(_) => false
  }
}

// The last step of a shell that ends without a yes. Returns the lines that say where its work is.
fn Shell.wind_up(edit self) -> List<Text> { signals.as_last_write(() => @set_work_aside()) }

// Returns the lines that say where any unsaved work went. A script can build its spec again, so
// only a typed one is kept.
fn Shell.set_work_aside(edit self) -> List<Text> {
  var notices = List<Text>()
  if @session.unsaved_draft() is some(text) { notices += @aside.put(Work { kind: :draft, text }) }
  if @input != :pipe and @session.unsaved_spec() is some(text) {
    notices += @aside.put(Work { kind: :spec, text })
  }

  notices
}

fn Shell.read_commands(edit self) -> Outcome {
  if @input != :prompt { return @read_plain_lines() }
  (@read_at_prompt() catch Interrupted(_) { return :cut_off }) catch NoTerminal(_) {
    @input = :dumb_terminal
    return @read_plain_lines()
  }

  :left
}

fn Shell.read_plain_lines(edit self) -> Outcome {
  var reader = io.stdin(), outcome = Outcome.no_input
  while not @session.has_ended {
    bytes = reader.read_line() catch io.Error { reason: :canceled, .. } { return :cut_off }
    if not tasks.yield_now() { return :cut_off }
    line = bytes else break
    text = line.utf8() else {
      @refuse_garbled(line.utf8_lossy())
      outcome = :some_refused
      continue
    }

    if text.is_blank() { continue }
    if outcome is :no_input { outcome = :all_ran }
    if not @run_line(text) { outcome = :some_refused }
  }

  outcome
}

fn Shell.read_at_prompt(edit self) {
  claim if succeeds {
    not @session.has_unsaved_work() or last prompt.confirm returned true
  }

  var input = prompt.Input.new("join> ", @session.history.entries())
  Console.print("Type help for the commands. Tab completes names.")
  loop {
    (entered, is_utf8) = read_entry(edit input, @session)
    match entered {
      :text(text) if is_utf8 => @run_lines(text)
      :text(text) => {
        // Otherwise Up would bring it back as good text.
        if not text.is_blank() { input.pop_history() }
        for line in text.lines() { @refuse_garbled(line) }
      }
      :interrupted => {}
      :eof => @session.has_ended = true
    }

    if @session.has_ended and (not @session.has_unsaved_work() or confirm_leaving()) { return }
    @session.has_ended = false
  }
}

fn Shell.refuse_garbled(self, line: Str) {
  signals.end_gently(() => output.print_errors(@session.garbled_refusal(line).lines))
}

// A paste may hold several commands.
fn Shell.run_lines(edit self, text: Str) {
  for line in text.lines() {
    if @session.has_ended or tasks.is_canceled() { return }
    _ = @run_line(line)
  }
}

// Returns false if the command was refused.
fn Shell.run_line(edit self, line: Str) -> Bool {
  request = Request(line)
  if request.command is :preview(_, _) and @input == :prompt {
    return signals.with_ctrl_c_queued(queue => {
      @run_report((edit session) => signals.cancel_at_signal(queue, () => session.run(request)))
    })
  }

  if request.command.is_report() { return @run_report((edit session) => session.run(request)) }
  if @input == :pipe { return attempt(() => @session.run(request)) }
  signals.end_gently(() => attempt(() => @session.run(request)))
}

// A signal kills a shell that's too busy to notice it, or whose print is blocked. So unsaved work
// is set aside before a report, which mustn't change it, and stays there if the shell is ending.
fn Shell.run_report(edit self, report: fn(edit Session) fails Refusal) -> Bool {
  _ = @set_work_aside()
  has_run = attempt(() => report(edit @session))
  _ = Stdout.flush()
  if tasks.yield_now() { @aside.remove_files() }
  has_run
}

// Also returns false if any of the bytes that were typed or pasted weren't UTF-8.
fn read_entry(edit input: prompt.Input, session: Session) -> (prompt.LineResult, Bool) {
  terminal.prompt(screen => with Keys = KeyLog {}, ScreenIo = screen {
    entered = with ScreenIo = WatchedScreen {} {
      ask(
        () => input.read(
          before => complete(session, before),
          (before, after) => validate(session, before + after),
        )
      )
    }

    (entered, Keys.is_utf8())
  })
}

fn complete(session: Session, before_cursor: Str) -> ui.Completions {
  offer = completion.complete(session.bench, before_cursor)
  ui.Completions { start: offer.start, candidates: offer.candidates }
}

// A line that would be refused stays in the input, with the reason below it.
fn validate(session: Session, text: Str) -> ui.Validation {
  // Pasted commands depend on each other, so they're only checked as they run.
  if text.contains("\n") { return :valid }
  session.rehearse(text) catch refusal { return :invalid(refusal.lines.join("; ")) }
  :valid
}

// Fails with Interrupted at Ctrl-C or Ctrl-D. Asking again could go on forever at a closed
// terminal.
fn confirm_leaving() -> Bool {
  terminal.prompt(screen => with ScreenIo = screen {
    ask(() => prompt.confirm("Leave without saving?", false))
  })
}

// This goes inside `terminal.prompt`, which would otherwise get the signals first.
fn ask<R: Owned>(question: fn() -> R fails Interrupted) -> R {
  signals.end_gently(() => some(question()) catch Interrupted(_) { none }) else fail Interrupted {}
}

// Returns false if the action was refused, after saying why.
fn attempt(action: fn() fails Refusal) -> Bool {
  action() catch refusal {
    output.print_errors(refusal.lines)
    return false
  }

  true
}
