// Joins label rows to a spec's features. It holds one feature's values at a time.
import ./csv_file
import ./data_folder
import ./join_spec { Feature, Window }
import ./preview { Event, Row, Value }

// Returns a row for each event, with a cell for each feature.
pub fn join_events(events: [Event], features: [Feature], folder: Path) -> List<Row> {
  proved require every feature in features { feature.window.end <= 0 }
  claim if succeeds { are_joined(result, events, features) }
  claim if succeeds {
    every row in result {
      row.values.size == features.size and every index, feature in features {
        if row.values[index] is some(value) {
          preview.is_inside(value.stamp, feature.window, row.event.time)
        }
      }
    }
  }

  var rows = events.map(event => Row.new(event))
  for index, feature in features {
    // The rows are complete for the features so far.
    invariant are_joined(rows, events, features[..index])

    values_by_id = data_folder.load_values(folder, feature.name, events)
    join_all(edit rows, feature.window, values_by_id)
  }

  rows
}

// The rows are the events, in order. Each cell is right for its own feature's window, and for the
// values that were read for that feature.
pub spec fn are_joined(rows: [Row], events: [Event], features: [Feature]) -> Bool {
  rows.map(row => row.event) == events
    and (every row in rows { row.values.size == features.size })
    and every index, feature in features {
      any data_folder.load_values(_, name, asked) returned values_by_id {
        name == feature.name and asked == events and every row in rows {
          preview.is_right_for(row.values[index], row.event, feature.window, values_by_id)
        }
      }
    }
}

fn join_all(edit rows: List<Row>, window: Window, values_by_id: Map<Text, List<Value>>) {
  proved require window.end <= 0
  claim rows.size == (old rows).size
  claim if succeeds {
    every at, row in rows {
      row.event == (old rows)[at].event
        and row.values.size == (old rows)[at].values.size + 1
        and (old rows)[at].values.is_prefix_of(row.values)
        and preview.is_right_for(row.values[row.values.size - 1], row.event, window, values_by_id)
    }
  }

  for edit row in rows {
    csv_file.stop_if_interrupted()
    row.join(window, values_by_id)
  }
}
