// joinspec DATA SPEC
//
// Reads commands a line at a time, and reports the ones that are refused.
import cli
import io
import printf
import ./session { Session }
import ./wording { Refusal }

// Builds a training join spec, and refuses any feature that would peek past its label.
data Options {
  data: cli.File,  // the folder with catalog.csv, labels/ and features/
  file: cli.File,  // the spec, which is opened if it exists
}

Options is cli.Cli { data as "DATA", file as "SPEC" }

fn report(refusal: Refusal) {
  _ = Stdout.flush()
  for line in refusal.lines { io.print_error(printf.replace_control_chars(line)) }
}

// Returns false if the action was refused, after saying why.
fn attempt(action: fn() fails Refusal) -> Bool {
  action() catch refusal {
    report(refusal)
    return false
  }

  true
}

// Returns false if any command was refused.
fn run_piped(edit session: Session) -> Bool {
  var input = io.stdin(), all_ran = true
  while not session.has_ended {
    line = input.read_line() else break
    if not attempt(() => session.run(line.utf8_lossy())) { all_ran = false }
  }

  all_ran
}

fn main() -> u8 {
  options = cli.read<Options>("joinspec") catch e { return cli.report(e) }
  var session = Session.start(options.data.path(), options.file.path()) catch refusal {
    report(refusal)
    return 2
  }

  has_resumed = attempt(() => session.resume())
  all_ran = run_piped(edit session) catch e { return io.report(2, "error: {e}") }
  if has_resumed and all_ran { 0 } else { 1 }
}
