// What the proofs about tallies need: which rows a tally has.
part of tallies

spec fn times_tallied(tallies: [Tally], row: Value) -> Int {
  tallies.sum(tally => tally.rows.count_of(row))
}

// It has the rows of the pieces in `from..to`, and no others.
spec fn is_run(tally: Tally, pieces: [Tally], from: Int, to: Int) -> Bool {
  0 <= from <= to <= pieces.size and every row: Value {
    tally.rows.count_of(row) == times_tallied(pieces[from..to], row)
  }
}

spec fn is_in_period(tally: Tally, period: Int, edges: [Instant]) -> Bool {
  every row in tally.rows { period_of(Instant.of(row.stamp), edges) == period }
}

spec fn are_in_periods(pieces: [Tally], periods: [Int], edges: [Instant]) -> Bool {
  pieces.size == periods.size
    and every at, piece in pieces { is_in_period(piece, periods[at], edges) }
}

// If the run's pieces are just those inside the span, it has just the span's rows.
proof fn run_is_span(
  tally: Tally,
  pieces: [Tally],
  from: Int,
  to: Int,
  span: Span,
  values: [Value],
) {
  require is_run(tally, pieces, from, to)
  require every row: Value { times_tallied(pieces, row) == values.count_of(row) }
  require every at, piece in pieces {
    every row in piece.rows { span.has(row.stamp) == (from <= at < to) }
  }

  claim is_tally_of(tally, rows_in(values, span))

  prove every row: Value {
    tally.rows.count_of(row) == if span.has(row.stamp) { values.count_of(row) } else { 0 }
  }
}
