// What the proofs about tallies need: which rows a tally has.
part of tallies

spec fn times_tallied(tallies: [Tally], row: Value) -> Int {
  tallies.sum(tally => tally.rows.count_of(row))
}

spec fn is_in_period(tally: Tally, period: Int, edges: [(Int, Int)]) -> Bool {
  every row in tally.rows { period_of(row.stamp.to_parts(), edges) == period }
}

proof fn has_rows_in(tally: Tally, values: [Value], span: Span) {
  require every row: Value {
    tally.rows.count_of(row) == if span.has(row.stamp) { values.count_of(row) } else { 0 }
  }

  claim is_tally_of(tally, rows_in(values, span))
}
