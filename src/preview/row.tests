import time { Timestamp }
import ../join_spec { Window }

fn at(text: Str) -> Timestamp {
  Timestamp.parse(text) catch _ { panic("that's a timestamp") }
}

// Joins a label at noon to values with these stamps, and returns the position of the one it gets.
fn joined(stamps: [Str], window: Window) -> Text? {
  var values = List<Value>()
  for index, stamp in stamps {
    values.push(Value { stamp: at(stamp), text: "{index}", line: index + 2 })
  }

  event = Event { id: "ann", time: at("2026-03-01T12:00:00Z"), label: "1" }
  formula = Formula { feature: "spend", window }
  values_by_id = Map<Text, List<Value>>.of_pairs([("ann", values)])
  var row = Row.new(event, 1)
  row.fill_cell(0, formula, FeatureIndex.new(values_by_id, [event], [formula], is_near: false))
  if row.cells[0] is :newest(value) { value.text } else { none }
}

const last_hour = Window { length: 3600, delay: 0, end: 0 }

test "a window includes its end but not its start, to the nanosecond" {
  expect joined([each("2026-03-01T12:00:00Z", "2026-03-01T11:00:00.000000001Z")], last_hour) == "0"
  expect joined([each("2026-03-01T12:00:00.000000001Z", "2026-03-01T11:00:00Z")], last_hour) is none
}

test "stamps are compared as instants, whatever their zones" {
  expect joined(["2026-03-01T13:30:00+02:00", "2026-03-01T11:45:00-01:00"], last_hour) == "0"
}

test "the newest value wins in any order, and of a tie the later one" {
  stamps = ["2026-03-01T11:50:00Z", "2026-03-01T11:50:00Z", "2026-03-01T11:10:00Z"]
  expect joined(stamps, last_hour) == "1"
}

test "the longest window reaches the year 0, and still not the future" {
  window = Window { length: join_spec.max_seconds, delay: 0, end: 0 }
  expect joined(["0000-01-01T00:00:00Z", "9999-12-31T23:59:59Z"], window) == "0"
}
