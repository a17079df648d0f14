import cli
import io
import screen_io { ScreenIo }
import terminal
import ./output
import ./session { Session }
import ./shell

// No printed line has an ASCII control character, so a file's text can't add an escape or a line.
claim before Console.print(line) {
  every byte in line.bytes { byte >= ' ' and byte != 127 }
}

// So that's the only way to print, apart from the usage text and the prompt.
claim never uses Stdout except [
  Console.print,
  Stdout.flush,
  cli.read,
  cli.report,
  ScreenIo,
  terminal.prompt,
]

// Builds a training join spec, and refuses any feature that would peek past its label.
data Options {
  data: cli.File,  // the folder with catalog.csv, labels/ and features/
  file: cli.File,  // the spec, which is opened if it exists
}

Options is cli.Cli { data as "DATA", file as "SPEC" }

fn main() -> u8 {
  options = cli.read<Options>("joinspec") catch e { return cli.report(e) }
  session = Session.start(options.data.path(), options.file.path()) catch refusal {
    output.print_errors(refusal.lines)
    return 2
  }

  all_ran = shell.run(session) catch e { return io.report(2, "error: {e}") }
  if all_ran { 0 } else { 1 }
}
