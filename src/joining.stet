// Joins label rows to a spec's features. It holds one feature's values at a time.
import ./csv_file
import ./data_folder
import ./join_spec { Column, Formula }
import ./preview { Event, NotANumber, Row, Value }

// Returns a row for each event, with a cell for each column.
pub fn join_events(events: [Event], columns: [Column], folder: Path) -> List<Row> {
  proved require every column in columns { column.formula.window.end <= 0 }
  claim if succeeds { are_joined(result, events, columns) }
  claim if succeeds {
    every row in result {
      row.cells.size == columns.size and every index, column in columns {
        if preview.stamp_of(row.cells[index]) is some(stamp) {
          preview.is_inside(stamp, column.formula.window, row.event.time)
        }
      }
    }
  }

  var rows = events.map(event => Row.new(event))
  for index, column in columns {
    // The rows are complete for the columns so far.
    invariant are_joined(rows, events, columns[..index])

    values_by_id = data_folder.load_values(folder, column.formula.feature, events)
    join_all(edit rows, column.formula, values_by_id) catch NotANumber(bad) {
      path = data_folder.values_path(folder, column.formula.feature)
      fail csv_file.error_at(
        path.display(),
        bad.line,
        "value isn't a number, which {column.name} needs",
      )
    }
  }

  rows
}

// The rows are the events, in order. Each cell is right for its own column's window, and for the
// values that were read for that feature.
pub spec fn are_joined(rows: [Row], events: [Event], columns: [Column]) -> Bool {
  rows.map(row => row.event) == events
    and (every row in rows { row.cells.size == columns.size })
    and every index, column in columns {
      any data_folder.load_values(_, name, asked) returned values_by_id {
        name == column.formula.feature and asked == events and every row in rows {
          preview.is_right_for(row.cells[index], row.event, column.formula, values_by_id)
        }
      }
    }
}

fn join_all(edit rows: List<Row>, formula: Formula, values_by_id: Map<Text, List<Value>>) {
  proved require formula.window.end <= 0
  claim rows.size == (old rows).size
  claim if succeeds {
    every at, row in rows {
      row.event == (old rows)[at].event
        and row.cells.size == (old rows)[at].cells.size + 1
        and (old rows)[at].cells.is_prefix_of(row.cells)
        and preview.is_right_for(row.cells[row.cells.size - 1], row.event, formula, values_by_id)
    }
  }

  for edit row in rows {
    csv_file.stop_if_interrupted()
    row.join(formula, values_by_id)
  }
}
