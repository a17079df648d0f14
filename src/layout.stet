// How previews, lists and summaries look on the screen.
import unicode
import ./catalog { Catalog }
import ./commands { Verb }
import ./durations
import ./join_spec { Column, JoinSpec, Kind, Name }
import ./numbers
import ./output { print_line, print_lines }
import ./preview/records { Cell }
import ./preview/row { Row }

// Each column gets a line, since a long spec's columns wouldn't fit across a terminal.
pub fn print_row(row: Row, key: Name, columns: [Column]) {
  print_line("{key}={row.event.id} label_time={row.event.time} label={row.event.label}")
  var lines = List<List<Text>>()
  for index, column in columns {
    (shown, detail) = describe_cell(row.cells[index], column.formula.kind)
    lines.push(["  {column.name}", shown, detail])
  }

  print_table(lines)
}

fn describe_cell(cell: Cell, kind: Kind) -> (Text, Text) {
  match cell {
    :no_rows(nearest) => {
      missed = nearest.map(value => "; nearest is {value.text}, stamped {value.stamp}") else ""
      (if kind == :count { "0" } else { "-" }, "no value in the window{missed}")
    }
    :newest(value) => (value.text, "stamped {value.stamp}")
    :aggregate(found) => {
      (numbers.write(found.number), "{kind.name} of {found.count}, newest stamped {found.stamp}")
    }
  }
}

// `names` are features of `key` in the catalog.
pub fn print_features(names: [Text], key: Name, catalog: Catalog) {
  if names.is_empty() { print_line("no feature of {key} matches") }
  print_table(names.map(name => {
    entry = catalog.features.get(name) else panic("matches come from the catalog")
    [name, "delay {durations.write(entry.delay)}"]
  }))
}

const usage_width = 16

// A long usage has its summary on the next line, so that both fit a terminal.
pub fn print_help() {
  for verb in Verb.all {
    var usage = verb.usage()
    if usage.size > usage_width { print_line(replace(edit usage, "")) }
    print_line("{usage.pad_end(usage_width)}  {verb.summary}")
  }
}

pub fn print_summary(accepted: JoinSpec) { print_line(summary(accepted)) }

fn summary(accepted: JoinSpec) -> Text {
  labels = accepted.labels else return "next, pick a label table: labels TABLE"
  key = accepted.key else return "{labels}: next, pick the entity key: key COLUMN"
  "{labels} by {key}: {accepted.columns.size.with_noun("feature", "features")}"
}

fn print_table(rows: [List<Text>]) { print_lines(unicode.format_table(rows, [])) }
