import cli
import io
import ./session { Session }
import ./shell

// Builds a training join spec, and refuses any feature that would peek past its label.
data Options {
  data: cli.File,  // the folder with catalog.csv, labels/ and features/
  file: cli.File,  // the spec, which is opened if it exists
}

Options is cli.Cli { data as "DATA", file as "SPEC" }

fn main() -> u8 {
  options = cli.read<Options>("joinspec") catch e { return cli.report(e) }
  var session = Session.start(options.data.path(), options.file.path()) catch refusal {
    shell.report(refusal)
    return 2
  }

  all_ran = shell.run(edit session) catch e { return io.report(2, "error: {e}") }
  if all_ran { 0 } else { 1 }
}
