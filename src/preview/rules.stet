// What a preview's cells have to be, in terms of a feature's rows alone. These are only for claims,
// and the join doesn't call them.
import time { Timestamp }
import ../join_spec { Formula, Kind, Window }
import ../numbers { Number }
import ./records { Cell, Event, Value }

pub spec fn stamp_of(cell: Cell) -> Timestamp? {
  match cell {
    :no_rows(_) => none
    :newest(value) => value.stamp
    :aggregate(aggregate) => aggregate.stamp
  }
}

pub spec fn nanos_after(stamp: Timestamp, label_time: Timestamp) -> Int {
  (seconds, nanos) = stamp.to_parts()
  (label_seconds, label_nanos) = label_time.to_parts()
  (seconds - label_seconds) * 1_000_000_000 + nanos - label_nanos
}

// A window includes its end but not its start, so back-to-back windows share no value.
pub spec fn is_inside(stamp: Timestamp, window: Window, label_time: Timestamp) -> Bool {
  after_label = nanos_after(stamp, label_time)
  (window.end - window.length) * 1_000_000_000 < after_label <= window.end * 1_000_000_000
}

// The rows of the event's id that are stamped inside the window.
pub spec fn own_rows(
  event: Event,
  window: Window,
  values_by_id: Map<Text, List<Value>>,
) -> [Value] {
  values = values_by_id.get(event.id) else return []
  values.filter(value => is_inside(value.stamp, window, event.time))
}

// A cell's result is judged by its own rows alone, with `near` or without.
pub spec fn is_right_for(
  cell: Cell,
  event: Event,
  formula: Formula,
  values_by_id: Map<Text, List<Value>>,
  is_near: Bool,
) -> Bool {
  opaque
  is_cell_of(cell, formula.kind, own_rows(event, formula.window, values_by_id))
    and if cell is :no_rows(nearest) {
      is_nearest_for(nearest, event, formula.window, values_by_id, is_near)
    }
}

// It's the nearest of the values of the event's id, or none if it wasn't asked for.
pub spec fn is_nearest_for(
  nearest: Value?,
  event: Event,
  window: Window,
  values_by_id: Map<Text, List<Value>>,
  is_near: Bool,
) -> Bool {
  if is_near and values_by_id.get(event.id) is some(values) {
    is_nearest(nearest, window, event.time, values)
  } else {
    nearest is none
  }
}

// Of the rows that may be given, it's the nearest, then the newest, and then the last in the file.
pub spec fn is_nearest(
  found: Value?,
  window: Window,
  label_time: Timestamp,
  rows: [Value],
) -> Bool {
  nearest = found else return every row in rows { not may_be_given(row, label_time) }
  least = distance(nearest.stamp, window, label_time)
  rows.has(nearest) and may_be_given(nearest, label_time) and every row in rows {
    if may_be_given(row, label_time) {
      least < distance(row.stamp, window, label_time)
        or (least == distance(row.stamp, window, label_time) and is_no_later(row, nearest))
    }
  }
}

pub spec fn is_no_later(first: Value, second: Value) -> Bool {
  first.stamp < second.stamp or (first.stamp == second.stamp and first.line <= second.line)
}

spec fn may_be_given(row: Value, label_time: Timestamp) -> Bool {
  not row.text.is_empty() and row.stamp <= label_time
}

// In nanoseconds, to the window's closer edge.
spec fn distance(stamp: Timestamp, window: Window, label_time: Timestamp) -> Int {
  after_end = nanos_after(stamp, label_time) - window.end * 1_000_000_000
  after_start = after_end + window.length * 1_000_000_000
  min(max(after_start, -after_start), max(after_end, -after_end))
}

pub spec fn is_cell_of(cell: Cell, kind: Kind, rows: [Value]) -> Bool {
  used = if kind is :newest | :count { rows } else { filled(rows) }
  match cell {
    :no_rows(_) => used.size == 0
    :newest(newest) => kind == :newest and is_last(newest, used)
    :aggregate(found) => found.count == used.size
      and is_newest(found.stamp, used)
      and (kind == :count or not used.any(row => is_bad(row)))
      and is_result_of(found.number, kind, used)
  }
}

spec fn is_result_of(number: Number, kind: Kind, used: [Value]) -> Bool {
  match kind {
    :newest => false
    :count => number.exponent == 0 and number.units.value() == used.size
    :sum => number.value() == used.sum(row => amount_of(row))
    :mean => numbers.is_mean(number, used.sum(row => amount_of(row)), used.size)
    :min => is_least(number.value(), used)
    :max => is_greatest(number.value(), used)
  }
}

// The column needs numbers, and the value on this line isn't one.
pub spec fn is_spoiled(line: Int, kind: Kind, rows: [Value]) -> Bool {
  kind is not :newest | :count and filled(rows).any(row => is_bad(row) and row.line == line)
}

pub spec fn filled(rows: [Value]) -> [Value] { rows.filter(row => not row.text.is_empty()) }

pub spec fn is_bad(row: Value) -> Bool {
  opaque
  numbers.read(row.text) is none
}

pub spec fn amount_of(row: Value) -> Int {
  opaque
  if numbers.read(row.text) is some(number) { number.value() } else { 0 }
}

pub spec fn is_least(amount: Int, rows: [Value]) -> Bool {
  rows.any(row => amount_of(row) == amount) and rows.all(row => amount <= amount_of(row))
}

pub spec fn is_greatest(amount: Int, rows: [Value]) -> Bool {
  rows.any(row => amount_of(row) == amount) and rows.all(row => amount_of(row) <= amount)
}

pub spec fn is_newest(stamp: Timestamp, rows: [Value]) -> Bool {
  rows.any(row => row.stamp == stamp) and rows.all(row => row.stamp <= stamp)
}

// It's the newest, and of those with the same stamp, the last in the file.
pub spec fn is_last(newest: Value, rows: [Value]) -> Bool {
  rows.has(newest)
    and rows.all(
      row => row.stamp < newest.stamp or (row.stamp == newest.stamp and row.line <= newest.line)
    )
}
