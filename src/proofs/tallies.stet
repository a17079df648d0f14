// What the proofs about tallies need: which rows a tally has, and what merging two does.
part of tallies

spec fn times_tallied(tallies: [Tally], row: Value) -> Int {
  tallies.sum(tally => tally.rows.count_of(row))
}

spec fn is_in_period(tally: Tally, period: Int, edges: [(Int, Int)]) -> Bool {
  every row in tally.rows { period_of(row.stamp.to_parts(), edges) == period }
}

proof fn has_rows_in(tally: Tally, values: [Value], span: Span) {
  require every row: Value {
    tally.rows.count_of(row) == if span.has(row.stamp) { values.count_of(row) } else { 0 }
  }

  claim is_tally_of(tally, rows_in(values, span))
}

spec fn is_merge_of(merged: Amounts, a: Amounts, b: Amounts) -> Bool {
  match merged {
    :empty => a is :empty and b is :empty
    :unread => true
    :not_a_number(_) => merged == a or merged == b
    :totals(both) => (a is :empty and merged == b)
      or (b is :empty and merged == a)
      or (a is :totals(x)
        and b is :totals(y)
        and both.count == x.count + y.count
        and both.stamp == (if x.stamp < y.stamp { y.stamp } else { x.stamp })
        and both.sum.value() == x.sum.value() + y.sum.value()
        and both.least.value() == min(x.least.value(), y.least.value())
        and both.greatest.value() == max(x.greatest.value(), y.greatest.value()))
  }
}

proof fn amounts_add_up(a: Amounts, a_rows: [Value], b: Amounts, b_rows: [Value], merged: Amounts) {
  require are_amounts_of(a, filled(a_rows)) and are_amounts_of(b, filled(b_rows))
  require is_merge_of(merged, a, b)
  claim are_amounts_of(merged, filled(a_rows + b_rows))

  prove filled(a_rows + b_rows) == filled(a_rows) + filled(b_rows)
}
