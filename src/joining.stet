// Joins label rows to a spec's features. It holds one feature's values at a time.
import ./csv_file
import ./data_folder
import ./join_spec { Column, Formula, Name }
import ./preview { Event, NotANumber, Row, Value }
import ./tallies { Tallies }

// Returns a row for each event, with a cell for each column.
pub fn join_events(events: [Event], columns: [Column], folder: Path) -> List<Row> {
  proved require every column in columns { column.formula.window.end <= 0 }
  claim if succeeds { are_joined(result, events, columns) }
  claim if succeeds {
    every row in result {
      row.cells.size == columns.size and every index, column in columns {
        if preview.stamp_of(row.cells[index]) is some(stamp) {
          preview.is_inside(stamp, column.formula.window, row.event.time)
        }
      }
    }
  }

  var rows = events.map(event => Row.new(event, columns.size))

  // A feature's file is read once, however many columns it has.
  all_positions = List.filled_by(columns.size, at => at)
  for feature, positions in all_positions.group_by(at => columns[at].formula.feature) {
    join_feature(edit rows, events, feature, columns, positions, folder)
  }

  rows
}

// The rows are the events, in order. Each cell is right for its own column, and for the values that
// were read for that column's feature.
pub spec fn are_joined(rows: [Row], events: [Event], columns: [Column]) -> Bool {
  rows.map(row => row.event) == events
    and (every row in rows { row.cells.size == columns.size })
    and every index, column in columns {
      any data_folder.load_values(_, name, asked) returned values_by_id {
        name == column.formula.feature and asked == events and every row in rows {
          preview.is_right_for(row.cells[index], row.event, column.formula, values_by_id)
        }
      }
    }
}

// Fills in the cells at these positions, whose columns are all of this feature.
fn join_feature(
  edit rows: List<Row>,
  events: [Event],
  feature: Name,
  columns: [Column],
  positions: [Int],
  folder: Path,
) {
  values_by_id = data_folder.load_values(folder, feature, events)
  tallies_by_id =
    tallies.tally_windows(values_by_id, events, positions.map(at => columns[at].formula))
  for at in positions {
    join_all(
      edit rows,
      at,
      columns[at].formula,
      values_by_id,
      tallies_by_id,
    ) catch NotANumber(bad) {
      reason = "value isn't a number, which {columns[at].name} needs"
      fail csv_file.error_at(data_folder.values_path(folder, feature).display(), bad.line, reason)
    }
  }
}

fn join_all(
  edit rows: List<Row>,
  at: Size,
  formula: Formula,
  values_by_id: Map<Text, List<Value>>,
  tallies_by_id: Tallies,
) {
  proved require formula.window.end <= 0 and every row in rows { at < row.cells.size }
  claim rows.size == (old rows).size
  claim if succeeds {
    every index, row in rows {
      row.event == (old rows)[index].event
        and row.cells.size == (old rows)[index].cells.size
        and row.cells == (old rows)[index].cells.with_item_at(at, row.cells[at])
        and preview.is_right_for(row.cells[at], row.event, formula, values_by_id)
    }
  }

  for edit row in rows {
    csv_file.stop_if_interrupted()
    row.join(at, formula, values_by_id, tallies_by_id)
  }
}
