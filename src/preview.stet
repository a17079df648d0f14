// The point-in-time join of a few label rows to their features' values.
import time { Timestamp }
import ./join_spec { Formula, Kind, Window }
import ./numbers { Number }
import ./tallies { Tallies, Tally }

// One row of a label table. `id` is its cell in the key column.
pub data Event { id: Text, time: Timestamp, label: Text }

// One row of a feature's file.
pub data Value { stamp: Timestamp, text: Text, line: Int }

// A column's result for one label row.
pub type Cell = no_rows | newest(Value) | aggregate(Aggregate)

// `count` is how many rows were used, and `stamp` is the newest among them.
pub data Aggregate { number: Number, count: Int, stamp: Timestamp }

pub data NotANumber { line: Int }

pub spec fn stamp_of(cell: Cell) -> Timestamp? {
  match cell {
    :no_rows => none
    :newest(value) => value.stamp
    :aggregate(aggregate) => aggregate.stamp
  }
}

// `cells` has an item for each column.
pub type Row { pub readonly event: Event, pub readonly cells: List<Cell> }
  // Nothing is stamped after its row's label time.
  claim every cell in @cells {
    if stamp_of(cell) is some(stamp) { stamp <= @event.time }
  }

pub fn Row.new(take event: Event, column_count: Size) -> Row {
  claim result.event == event and result.cells.size == column_count

  Row { event, cells: List.filled(column_count, Cell.no_rows) }
}

// Fills in the cell of the column at this position, given its feature's values for each id.
pub fn Row.join(
  edit self,
  at: Size,
  formula: Formula,
  _values_by_id: Map<Text, List<Value>>,
  tallies_by_id: Tallies,
) {
  proved require at < @cells.size and formula.window.end <= 0
  claim @event == old @event
  claim if succeeds {
    @cells.size == (old @cells).size
      and @cells == (old @cells).with_item_at(at, @cells[at])
      and is_right_for(@cells[at], @event, formula, _values_by_id)
  }

  by_span = tallies_by_id.get(@event.id) else {
    @cells[at] = :no_rows
    return
  }

  tally = by_span.get(Span.of(formula.window, @event.time)) else panic("every span was tallied")
  @cells[at] = cell_of(formula.kind, tally)
}

pub spec fn nanos_after(stamp: Timestamp, label_time: Timestamp) -> Int {
  (seconds, nanos) = stamp.to_parts()
  (label_seconds, label_nanos) = label_time.to_parts()
  (seconds - label_seconds) * 1_000_000_000 + nanos - label_nanos
}

// A window includes its end but not its start, so back-to-back windows share no value.
pub spec fn is_inside(stamp: Timestamp, window: Window, label_time: Timestamp) -> Bool {
  after_label = nanos_after(stamp, label_time)
  (window.end - window.length) * 1_000_000_000 < after_label <= window.end * 1_000_000_000
}

// A window for one label time. Its edges are in the form of a timestamp's parts.
pub data Span { start: (Int, Int), end: (Int, Int) }

pub fn Span.of(window: Window, label_time: Timestamp) -> Span {
  claim every stamp: Timestamp { result.has(stamp) == is_inside(stamp, window, label_time) }

  (seconds, nanos) = label_time.to_parts()
  Span { start: (seconds + window.end - window.length, nanos), end: (seconds + window.end, nanos) }
}

pub spec fn Span.has(self, stamp: Timestamp) -> Bool { @start < stamp.to_parts() <= @end }

// The cell is right for this event's own values inside the window. No others come into it.
pub spec fn is_right_for(
  cell: Cell,
  event: Event,
  formula: Formula,
  values_by_id: Map<Text, List<Value>>,
) -> Bool {
  values = values_by_id.get(event.id) else return cell is :no_rows
  is_cell_of(
    cell,
    formula.kind,
    values.filter(value => is_inside(value.stamp, formula.window, event.time)),
  )
}

pub spec fn is_cell_of(cell: Cell, kind: Kind, rows: [Value]) -> Bool {
  used = if kind is :newest | :count { rows } else { rows.filter(row => not row.text.is_empty()) }
  match cell {
    :no_rows => used.size == 0

    // Of those with the same stamp, it's the last in the file.
    :newest(newest) => kind == :newest
      and is_newest(newest.stamp, used)
      and used.has(newest)
      and used.all(row => row.stamp != newest.stamp or row.line <= newest.line)
    :aggregate(found) =>
      kind != :newest and found.count == used.size and is_newest(found.stamp, used)
  }
}

pub spec fn is_newest(stamp: Timestamp, rows: [Value]) -> Bool {
  rows.any(row => row.stamp == stamp) and rows.all(row => row.stamp <= stamp)
}

fn cell_of(kind: Kind, tally: Tally) -> Cell {
  newest = tally.newest else return :no_rows
  if kind == :newest { return :newest(newest) }
  if kind == :count {
    return :aggregate(Aggregate {
      number: Number.of(tally.count),
      count: tally.count,
      stamp: newest.stamp,
    })
  }

  totals = match tally.amounts {
    :empty => return :no_rows
    :totals(totals) => totals
    :not_a_number(line) => fail NotANumber { line }
    :unread => panic("numbers are read if any column needs them")
  }

  number = match kind {
    :mean => numbers.mean(totals.sum, totals.count)
    :min => totals.least
    :max => totals.greatest
    else => totals.sum
  }

  :aggregate(Aggregate { number, count: totals.count, stamp: totals.stamp })
}
