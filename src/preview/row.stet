// One row of a preview, and how each of its cells comes from a tally.
import ../join_spec { Formula, Kind }
import ../numbers { Number }
import ./feature_index { FeatureIndex }
import ./records { Aggregate, Cell, Event, NotANumber, Value }
import ./rules { filled, is_cell_of, is_inside, is_right_for, is_spoiled, own_rows, stamp_of }
import ./spans { Span }
import ./tallies { Tally }

// `cells` has an item for each column.
pub type Row { pub readonly event: Event, pub readonly cells: List<Cell> }
  // Nothing is stamped after its row's label time.
  claim every cell in @cells {
    if stamp_of(cell) is some(stamp) { stamp <= @event.time }
  }
  // Nor is a nearest value, though it's outside its window.
  claim every cell in @cells {
    if cell is :no_rows(some(nearest)) { nearest.stamp <= @event.time }
  }

pub fn Row.new(take event: Event, column_count: Size) -> Row {
  claim result.event == event and result.cells.size == column_count

  Row { event, cells: List.filled(column_count, Cell.no_rows(none)) }
}

// Fills in the cell of the column at this position, given the index of its feature.
pub fn Row.fill_cell(edit self, at: Size, formula: Formula, indexed: FeatureIndex) {
  proved require at < @cells.size and formula.window.end <= 0
  claim @event == old @event and @cells.size == (old @cells).size
  claim every other in 0..@cells.size { other == at or @cells[other] == (old @cells)[other] }
  claim if succeeds {
    is_right_for(@cells[at], @event, formula, indexed.tallies.values_by_id, indexed.is_near())
  }

  claim if succeeds and stamp_of(@cells[at]) is some(stamp) {
    is_inside(stamp, formula.window, @event.time)
  }

  // It only fails for a value in this cell's own window.
  claim if fails bad {
    is_spoiled(
      bad.line,
      formula.kind,
      own_rows(@event, formula.window, indexed.tallies.values_by_id),
    )
  }

  span = Span.of(formula.window, @event.time)
  tally = indexed.tallies.get(@event.id, span)
  spec rows = own_rows(@event, formula.window, indexed.tallies.values_by_id)
  prove is_permutation(tally.rows, rows)
  cell = cell_of(formula.kind, tally)
  proof order_is_ignored(cell, formula.kind, tally.rows, rows)
  @cells[at] = if cell is :no_rows(_) {
    :no_rows(indexed.nearest(@event, formula.window))
  } else {
    cell
  }
}

proof fn order_is_ignored(cell: Cell, kind: Kind, rows: [Value], reordered: [Value]) {
  require is_permutation(rows, reordered) and is_cell_of(cell, kind, rows)
  claim is_cell_of(cell, kind, reordered)

  permutation_filter(rows, reordered, row => not row.text.is_empty())
  permutation_has_same_items(rows, reordered)
  permutation_has_same_items(filled(rows), filled(reordered))
}

fn cell_of(kind: Kind, tally: Tally) -> Cell {
  claim if fails bad { is_spoiled(bad.line, kind, tally.rows) }
  claim if succeeds { is_cell_of(result, kind, tally.rows) }

  newest = tally.newest else return :no_rows(none)
  if kind == :newest { return :newest(newest) }
  if kind == :count {
    return :aggregate(Aggregate {
      number: Number.of(tally.count),
      count: tally.count,
      stamp: newest.stamp,
    })
  }

  totals = match tally.amounts {
    :empty => return :no_rows(none)
    :totals(totals) => totals
    :not_a_number(line) => fail NotANumber { line }
    :unread => panic("numbers are read if any column needs them")
  }

  number = match kind {
    :mean => numbers.mean(totals.sum, totals.count)
    :min => totals.least
    :max => totals.greatest
    else => totals.sum
  }

  :aggregate(Aggregate { number, count: totals.count, stamp: totals.stamp })
}
