// The point-in-time join of a few label rows to their features' values.
import time { Timestamp }
import ./join_spec { Formula, Kind, Window }
import ./numbers { Number }
import ./tallies { Tallies, Tally }
import ./timeline

// One row of a label table. `id` is its cell in the key column.
pub data Event { id: Text, time: Timestamp, label: Text }

// One row of a feature's file.
pub data Value { stamp: Timestamp, text: Text, line: Int }

// A column's result for one label row. `nearest` isn't part of the result, and is none unless it
// was asked for.
pub type Cell = no_rows(nearest: Value?) | newest(Value) | aggregate(Aggregate)

// `count` is how many rows were used, and `stamp` is the newest among them.
pub data Aggregate { number: Number, count: Int, stamp: Timestamp }

pub data NotANumber { line: Int }

pub spec fn stamp_of(cell: Cell) -> Timestamp? {
  match cell {
    :no_rows(_) => none
    :newest(value) => value.stamp
    :aggregate(aggregate) => aggregate.stamp
  }
}

// `cells` has an item for each column.
pub type Row { pub readonly event: Event, pub readonly cells: List<Cell> }
  // Nothing is stamped after its row's label time.
  claim every cell in @cells {
    if stamp_of(cell) is some(stamp) { stamp <= @event.time }
  }
  // Nor is a nearest value, though it's outside its window.
  claim every cell in @cells {
    if cell is :no_rows(some(nearest)) { nearest.stamp <= @event.time }
  }

pub fn Row.new(take event: Event, column_count: Size) -> Row {
  claim result.event == event and result.cells.size == column_count

  Row { event, cells: List.filled(column_count, Cell.no_rows(none)) }
}

// Fills in the cell of the column at this position, given the tallies of its feature.
pub fn Row.join(edit self, at: Size, formula: Formula, tallied: Tallies) {
  proved require at < @cells.size and formula.window.end <= 0
  claim @event == old @event and @cells.size == (old @cells).size
  claim every other in 0..@cells.size { other == at or @cells[other] == (old @cells)[other] }
  claim if succeeds {
    is_right_for(@cells[at], @event, formula, tallied.values_by_id, tallied.is_near())
  }

  claim if succeeds and stamp_of(@cells[at]) is some(stamp) {
    is_inside(stamp, formula.window, @event.time)
  }

  // It only fails for a value in this cell's own window.
  claim if fails bad {
    is_spoiled(bad.line, formula.kind, own_rows(@event, formula.window, tallied.values_by_id))
  }

  span = Span.of(formula.window, @event.time)
  tally = tallied.get(@event.id, span)
  spec rows = own_rows(@event, formula.window, tallied.values_by_id)
  prove is_permutation(tally.rows, rows)
  cell = cell_of(formula.kind, tally)
  proof order_is_ignored(cell, formula.kind, tally.rows, rows)
  @cells[at] = if cell is :no_rows(_) {
    :no_rows(tallied.nearest(@event, formula.window))
  } else {
    cell
  }
}

pub spec fn nanos_after(stamp: Timestamp, label_time: Timestamp) -> Int {
  (seconds, nanos) = stamp.to_parts()
  (label_seconds, label_nanos) = label_time.to_parts()
  (seconds - label_seconds) * 1_000_000_000 + nanos - label_nanos
}

// A window includes its end but not its start, so back-to-back windows share no value.
pub spec fn is_inside(stamp: Timestamp, window: Window, label_time: Timestamp) -> Bool {
  after_label = nanos_after(stamp, label_time)
  (window.end - window.length) * 1_000_000_000 < after_label <= window.end * 1_000_000_000
}

// A window for one label time. Its edges are in the form of a timestamp's parts.
pub data Span { start: (Int, Int), end: (Int, Int) } where start <= end

pub fn Span.of(window: Window, label_time: Timestamp) -> Span {
  claim every stamp: Timestamp { result.has(stamp) == is_inside(stamp, window, label_time) }

  (seconds, nanos) = label_time.to_parts()
  Span { start: (seconds + window.end - window.length, nanos), end: (seconds + window.end, nanos) }
}

pub spec fn Span.has(self, stamp: Timestamp) -> Bool { @start < stamp.to_parts() <= @end }

pub spec fn rows_in(values: [Value], span: Span) -> [Value] {
  values.filter(value => span.has(value.stamp))
}

// The rows of the event's id that are stamped inside the window.
pub spec fn own_rows(
  event: Event,
  window: Window,
  values_by_id: Map<Text, List<Value>>,
) -> [Value] {
  values = values_by_id.get(event.id) else return []
  values.filter(value => is_inside(value.stamp, window, event.time))
}

// A cell's result is judged by its own rows alone, with `near` or without.
pub spec fn is_right_for(
  cell: Cell,
  event: Event,
  formula: Formula,
  values_by_id: Map<Text, List<Value>>,
  is_near: Bool,
) -> Bool {
  opaque
  is_cell_of(cell, formula.kind, own_rows(event, formula.window, values_by_id))
    and if cell is :no_rows(nearest) {
      is_nearest_for(nearest, event, formula.window, values_by_id, is_near)
    }
}

// It's the nearest of the values of the event's id, or none if it wasn't asked for.
pub spec fn is_nearest_for(
  nearest: Value?,
  event: Event,
  window: Window,
  values_by_id: Map<Text, List<Value>>,
  is_near: Bool,
) -> Bool {
  if is_near and values_by_id.get(event.id) is some(values) {
    timeline.is_nearest(nearest, window, event.time, values)
  } else {
    nearest is none
  }
}

pub spec fn is_cell_of(cell: Cell, kind: Kind, rows: [Value]) -> Bool {
  used = if kind is :newest | :count { rows } else { filled(rows) }
  match cell {
    :no_rows(_) => used.size == 0
    :newest(newest) => kind == :newest and is_last(newest, used)
    :aggregate(found) => found.count == used.size
      and is_newest(found.stamp, used)
      and (kind == :count or not used.any(row => is_bad(row)))
      and is_result_of(found.number, kind, used)
  }
}

spec fn is_result_of(number: Number, kind: Kind, used: [Value]) -> Bool {
  match kind {
    :newest => false
    :count => number.exponent == 0 and number.units.value() == used.size
    :sum => number.value() == used.sum(row => amount_of(row))
    :mean => numbers.is_mean(number, used.sum(row => amount_of(row)), used.size)
    :min => is_least(number.value(), used)
    :max => is_greatest(number.value(), used)
  }
}

// The column needs numbers, and the value on this line isn't one.
pub spec fn is_spoiled(line: Int, kind: Kind, rows: [Value]) -> Bool {
  kind is not :newest | :count and filled(rows).any(row => is_bad(row) and row.line == line)
}

pub spec fn filled(rows: [Value]) -> [Value] { rows.filter(row => not row.text.is_empty()) }

pub spec fn is_bad(row: Value) -> Bool {
  opaque
  numbers.read(row.text) is none
}

pub spec fn amount_of(row: Value) -> Int {
  opaque
  if numbers.read(row.text) is some(number) { number.value() } else { 0 }
}

pub spec fn is_least(amount: Int, rows: [Value]) -> Bool {
  rows.any(row => amount_of(row) == amount) and rows.all(row => amount <= amount_of(row))
}

pub spec fn is_greatest(amount: Int, rows: [Value]) -> Bool {
  rows.any(row => amount_of(row) == amount) and rows.all(row => amount_of(row) <= amount)
}

pub spec fn is_newest(stamp: Timestamp, rows: [Value]) -> Bool {
  rows.any(row => row.stamp == stamp) and rows.all(row => row.stamp <= stamp)
}

// It's the newest, and of those with the same stamp, the last in the file.
pub spec fn is_last(newest: Value, rows: [Value]) -> Bool {
  rows.has(newest)
    and rows.all(
      row => row.stamp < newest.stamp or (row.stamp == newest.stamp and row.line <= newest.line)
    )
}

proof fn order_is_ignored(cell: Cell, kind: Kind, rows: [Value], reordered: [Value]) {
  require is_permutation(rows, reordered) and is_cell_of(cell, kind, rows)
  claim is_cell_of(cell, kind, reordered)

  permutation_filter(rows, reordered, row => not row.text.is_empty())
  permutation_has_same_items(rows, reordered)
  permutation_has_same_items(filled(rows), filled(reordered))
}

fn cell_of(kind: Kind, tally: Tally) -> Cell {
  claim if fails bad { is_spoiled(bad.line, kind, tally.rows) }
  claim if succeeds { is_cell_of(result, kind, tally.rows) }

  newest = tally.newest else return :no_rows(none)
  if kind == :newest { return :newest(newest) }
  if kind == :count {
    return :aggregate(Aggregate {
      number: Number.of(tally.count),
      count: tally.count,
      stamp: newest.stamp,
    })
  }

  totals = match tally.amounts {
    :empty => return :no_rows(none)
    :totals(totals) => totals
    :not_a_number(line) => fail NotANumber { line }
    :unread => panic("numbers are read if any column needs them")
  }

  number = match kind {
    :mean => numbers.mean(totals.sum, totals.count)
    :min => totals.least
    :max => totals.greatest
    else => totals.sum
  }

  :aggregate(Aggregate { number, count: totals.count, stamp: totals.stamp })
}
