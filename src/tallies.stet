// The sum, the least and the greatest of the numbers in a feature's rows.
import time { Timestamp }
import ./numbers { Number }
import ./preview { Value }

// It's `empty` if there are no rows, or all of their values are empty.
pub type Tally = empty | totals(Totals) | not_a_number(line: Int)

// `stamp` is the newest among the rows that were counted.
pub data Totals { count: Int, stamp: Timestamp, sum: Number, least: Number, greatest: Number }

// It works by halves, so that one very long number isn't a part of every addition.
pub fn tally(rows: [Value]) -> Tally {
  match rows {
    [] => :empty
    [row] => tally_one(row)
    else => merge(tally(rows[..rows.size / 2]), tally(rows[rows.size / 2..]))
  }
}

fn tally_one(row: Value) -> Tally {
  if row.text.is_empty() { return :empty }
  number = numbers.read(row.text) else return :not_a_number(row.line)
  :totals(Totals { count: 1, stamp: row.stamp, sum: number, least: number, greatest: number })
}

fn merge(take first: Tally, take second: Tally) -> Tally {
  match (first, second) {
    (:totals(a), :totals(b)) => :totals(Totals {
      count: a.count + b.count,
      stamp: max(a.stamp, b.stamp),
      sum: a.sum.plus(b.sum),
      least: if b.least.is_below(a.least) { b.least } else { a.least },
      greatest: if a.greatest.is_below(b.greatest) { b.greatest } else { a.greatest },
    })
    (:not_a_number(a), :not_a_number(b)) => :not_a_number(min(a, b))
    (:not_a_number(line), _) | (_, :not_a_number(line)) => :not_a_number(line)
    (:empty, other) | (other, :empty) => other
  }
}
