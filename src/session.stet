// Carries out the shell's commands.
import printf
import unicode
import ./commands { Change, Verb }
import ./data_folder
import ./join_spec { JoinSpec }
import ./spec_text
import ./wording { Refusal }
import ./workbench { Workbench }

pub type Session { pub readonly bench: Workbench, pub readonly has_ended: Bool = false }

pub fn Session.start(folder: Path) -> Session {
  catalog = data_folder.load_catalog(folder) catch e { fail Refusal.of(e.message) }
  Session { bench: Workbench.new(catalog) }
}

pub fn Session.run(edit self, line: Str) {
  match commands.parse(line) {
    :nothing => {}
    :change(change) => @apply(change)
    :show => print_lines(spec_text.write(@bench.accepted))
    :help => print_table(Verb.all.map(verb => [verb.usage(), verb.summary]))
    :quit => @has_ended = true
  }
}

fn Session.apply(edit self, change: Change) {
  @accept(change.propose(@bench.accepted, @bench.catalog))
  print_lines(summary(@bench.accepted))
}

fn Session.accept(edit self, proposed: JoinSpec) {
  @bench.accept(proposed) catch refused { fail Refusal.of_problems(refused.problems) }
}

fn summary(accepted: JoinSpec) -> Text {
  labels = accepted.labels else return "next, pick a label table: labels TABLE"
  key = accepted.key else return "{labels}: next, pick the entity key: key COLUMN"
  "{labels} by {key}: {accepted.features.size.with_noun("feature", "features")}"
}

fn print_table(rows: [List<Text>]) { print_lines(unicode.format_table(rows, [])) }

// Names and values come from files, so they mustn't be able to control the terminal.
fn print_lines(text: Str) {
  for line in text.lines() { Console.print(printf.replace_control_chars(line)) }
}
