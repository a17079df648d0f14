// Joins label rows to a spec's features. It holds one feature's values at a time.
//
// This is the path from a feature's file to a cell:
// 1. `data_folder.load_values` reads the file's values for the sampled ids (records.stet).
// 2. Each column's window, placed at a row's label time, is a span (spans.stet).
// 3. `FeatureIndex.new` works out a tally of each id's values in each of its spans (tallies.stet).
//    For `near`, it also sorts them into a timeline (timeline.stet).
// 4. `Row.fill_cell` takes what the column's kind needs from its span's tally. If that's nothing,
//    it asks the timeline for the nearest value (row.stet).
//
// rules.stet says what the cell has to be, without any of those steps.
import ../csv_file
import ../data_folder
import ../join_spec { Column, Formula, Name, Window }
import ./feature_index { FeatureIndex }
import ./records { Event, NotANumber, Value }
import ./row { Row }
import ./rules

// Returns a row for each event, with a cell for each column. With `is_near`, a cell that has no
// rows gets the value that's nearest to its window.
pub fn join_rows(events: [Event], columns: [Column], folder: Path, is_near: Bool) -> List<Row> {
  proved require every column in columns { column.formula.window.end <= 0 }
  claim if succeeds { are_joined(result, events, columns, is_near) }
  claim if succeeds {
    every index, column in columns { is_in_window(result, index, column.formula.window) }
  }

  var rows = events.map(event => Row.new(event, columns.size))

  // A feature's file is read once, however many columns it has.
  by_feature = positions_by_feature(columns)
  for feature, positions in by_feature {
    invariant has_shape(rows, events, columns.size)
    invariant every at, column in columns {
      _rest.has(column.formula.feature)
        or (is_joined(rows, events, at, column.formula, is_near)
          and is_in_window(rows, at, column.formula.window))
    }

    values_by_id = data_folder.load_values(folder, feature, events)
    spec loaded = values_by_id
    indexed =
      FeatureIndex.new(values_by_id, events, positions.map(at => columns[at].formula), is_near)
    spec earlier = rows
    fill_feature_columns(
      edit rows,
      columns,
      positions,
      indexed,
      data_folder.values_path(folder, feature),
    )

    // This feature's columns are now joined, and the others are as they were.
    prove every at, column in columns {
      if column.formula.feature == feature {
        are_right(rows, at, column.formula, loaded, is_near)
          and is_in_window(rows, at, column.formula.window)
      }
    }

    prove every at, column in columns {
      if column.formula.feature == feature { is_joined(rows, events, at, column.formula, is_near) }
    }

    prove every at, column in columns {
      if column.formula.feature != feature {
        every index, row in rows { row.cells[at] == earlier[index].cells[at] }
      }
    }

    prove every at, column in columns {
      if column.formula.feature != feature
          and is_joined(earlier, events, at, column.formula, is_near) {
        is_joined(rows, events, at, column.formula, is_near)
      }
    }
  }

  rows
}

fn positions_by_feature(columns: [Column]) -> Map<Name, List<Int>> {
  claim every at, column in columns {
    result.get(column.formula.feature) is some(positions) and positions.has(at)
  }

  claim every feature, positions in result {
    every at in positions {
      0 <= at < columns.size and columns[at].formula.feature == feature
    }
  }

  var by_feature = Map<Name, List<Int>>()
  for at, column in columns {
    by_feature.get_or_insert(column.formula.feature, []).push(at)
  }

  by_feature
}

// The rows are the events, in order. Each cell is right for its own column, and for the values that
// were read for that column's feature.
pub spec fn are_joined(rows: [Row], events: [Event], columns: [Column], is_near: Bool) -> Bool {
  has_shape(rows, events, columns.size)
    and every at, column in columns { is_joined(rows, events, at, column.formula, is_near) }
}

spec fn has_shape(rows: [Row], events: [Event], column_count: Int) -> Bool {
  rows.size == events.size and every index, row in rows {
    row.event == events[index] and row.cells.size == column_count
  }
}

spec fn is_joined(rows: [Row], events: [Event], at: Int, formula: Formula, is_near: Bool) -> Bool {
  any data_folder.load_values(_, name, asked) returned values_by_id {
    name == formula.feature
      and asked == events
      and are_right(rows, at, formula, values_by_id, is_near)
  }
}

spec fn are_right(
  rows: [Row],
  at: Int,
  formula: Formula,
  values_by_id: Map<Text, List<Value>>,
  is_near: Bool,
) -> Bool {
  every row in rows {
    0 <= at < row.cells.size
      and rules.is_right_for(row.cells[at], row.event, formula, values_by_id, is_near)
  }
}

pub spec fn is_in_window(rows: [Row], at: Int, window: Window) -> Bool {
  every row in rows {
    0 <= at < row.cells.size
      and if rules.stamp_of(row.cells[at]) is some(stamp) {
        rules.is_inside(stamp, window, row.event.time)
      }
  }
}

// Only the cells at these positions may have changed.
spec fn is_same_apart_from(positions: [Int], rows: [Row], earlier: [Row]) -> Bool {
  rows.size == earlier.size and every index, row in rows {
    row.event == earlier[index].event
      and row.cells.size == earlier[index].cells.size
      and every at, cell in row.cells { positions.has(at) or cell == earlier[index].cells[at] }
  }
}

// Fills in the columns at these positions, which are all of the feature in the file `path`.
fn fill_feature_columns(
  edit rows: List<Row>,
  columns: [Column],
  positions: [Int],
  indexed: FeatureIndex,
  path: Path,
) {
  proved require every at in positions {
    0 <= at < columns.size and columns[at].formula.window.end <= 0
  }

  proved require every row in rows { row.cells.size == columns.size }
  claim if succeeds { is_same_apart_from(positions, rows, old rows) }
  claim if succeeds {
    every at in positions {
      are_right(rows, at, columns[at].formula, indexed.tallies.values_by_id, indexed.is_near())
        and is_in_window(rows, at, columns[at].formula.window)
    }
  }

  for at in positions {
    fill_column(edit rows, at, columns[at].formula, indexed) catch NotANumber(bad) {
      reason = "value isn't a number, which {columns[at].name} needs"
      fail csv_file.error_at(path.display(), bad.line, reason)
    }
  }
}

// Fills in the cell at this position in every row.
fn fill_column(edit rows: List<Row>, at: Size, formula: Formula, indexed: FeatureIndex) {
  proved require formula.window.end <= 0 and every row in rows { at < row.cells.size }
  claim if succeeds { is_same_apart_from([at], rows, old rows) }
  claim if succeeds {
    are_right(rows, at, formula, indexed.tallies.values_by_id, indexed.is_near())
      and is_in_window(rows, at, formula.window)
  }

  for edit row in rows {
    csv_file.stop_if_interrupted()
    row.fill_cell(at, formula, indexed)
  }
}
