// All that any column needs to know of an id's rows, for many windows at once.
//
// An id's spans may overlap, but each of its values is only read and added once. The terms are:
// - A *tally* is the count, the newest value and the totals of some rows. Two can be merged.
// - The starts and ends of the spans are *edges*, and a *period* is the time between two edges that
//   are next to each other. So each period is wholly inside a span or outside it.
// - A *batch* is the rows of one period whose numbers have the same shape.
// - A *piece* is the tally of one period that has rows, merged from its batches.
// - A *run* is some pieces in a row. The run of a span's periods merges into its tally
//   (slider.stet).
//
//     spans    (-------------]
//                     (-------------]
//     periods  |  1   |  2   |  3   |    The first span is the run 1 and 2, and the other 2 and 3.
part slider, proofs/tallies

import time { Timestamp }
import ../csv_file
import ../join_spec { Formula }
import ../numbers { Number }
import ./records { Event, Value }
import ./rules { amount_of, filled, is_bad, is_last, is_newest }
import ./spans { Instant, Span, rows_in }

// `rows` are the ones that were tallied, which only proofs keep.
pub type Tally {
  pub readonly count: Size = 0,
  pub readonly newest: Value? = none,
  pub readonly amounts: Amounts = :empty,
  pub readonly rows: ProofOnly<List<Value>> = proof_only([]),
}
  claim @count == @rows.size
  claim if @newest is some(newest) { is_last(newest, @rows) } else { @rows.size == 0 }
  claim are_amounts_of(@amounts, filled(@rows))

pub type Amounts =
  | empty  // No row has a value.
  | totals(Totals)
  | not_a_number(line: Int)
  | unread  // No column of the feature needs numbers.

// These leave out rows with empty values. `stamp` is the newest among the rest.
pub data Totals { count: Size, stamp: Timestamp, sum: Number, least: Number, greatest: Number }

// It has each of these rows once, and no others.
pub spec fn is_tally_of(tally: Tally, rows: [Value]) -> Bool { is_permutation(tally.rows, rows) }

pub spec fn are_amounts_of(amounts: Amounts, rows: [Value]) -> Bool {
  match amounts {
    :empty => rows.size == 0
    :totals(totals) => not rows.any(row => is_bad(row)) and are_totals_of(totals, rows)
    :not_a_number(line) => rows.any(row => is_bad(row) and row.line == line)
    :unread => true
  }
}

pub spec fn are_totals_of(totals: Totals, rows: [Value]) -> Bool {
  totals.count == rows.size
    and is_newest(totals.stamp, rows)
    and totals.sum.value() == rows.sum(row => amount_of(row))
    and rules.is_least(totals.least.value(), rows)
    and rules.is_greatest(totals.greatest.value(), rows)
}

// One feature's values for each id, and their tallies in the spans that its columns need.
pub type Tallies {
  pub readonly values_by_id: Map<Text, List<Value>>,
  by_id: Map<Text, Map<Span, Tally>>,
}
  claim are_tallied(@by_id, @values_by_id)

spec fn are_tallied(
  by_id: Map<Text, Map<Span, Tally>>,
  values_by_id: Map<Text, List<Value>>,
) -> Bool {
  every id, by_span in by_id {
    values_by_id.get(id) is some(values) and are_spans_tallied(by_span, values)
  }
}

spec fn are_spans_tallied(by_span: Map<Span, Tally>, values: [Value]) -> Bool {
  every span, tally in by_span { is_tally_of(tally, rows_in(values, span)) }
}

// Tallies the window of each of a feature's columns, for each event.
pub fn Tallies.new(
  take values_by_id: Map<Text, List<Value>>,
  events: [Event],
  formulas: [Formula],
) -> Tallies {
  claim if succeeds { identical(result.values_by_id, values_by_id) }

  var spans_by_id = Map<Text, Set<Span>>()
  for event in events {
    csv_file.stop_if_interrupted()
    edit spans = spans_by_id.get_or_insert(event.id, Set())
    for formula in formulas { spans.add(Span.of(formula.window, event.time)) }
  }

  reads_numbers = formulas.any(formula => formula.kind is not :newest | :count)
  var by_id = Map<Text, Map<Span, Tally>>()
  for id, spans in spans_by_id {
    values = values_by_id.get(id) else continue
    by_id[id] = tally_spans(values, spans, reads_numbers)
  }

  Tallies { values_by_id, by_id }
}

pub fn Tallies.get(self, id: Str, span: Span) -> Tally {
  claim is_tally_of(
    result,
    if @values_by_id.get(id) is some(values) { rows_in(values, span) } else { [] },
  )

  if not @values_by_id.has(id) { return Tally {} }
  @by_id.get(id)?.get(span) else panic("each event's spans were tallied")
}

// Goes from one id's values to batches, then pieces, and then a run for each span.
fn tally_spans(values: [Value], spans: Set<Span>, reads_numbers: Bool) -> Map<Span, Tally> {
  claim if succeeds { are_spans_tallied(result, values) }

  var edges = List<Instant>()
  for span in spans { edges += [span.start, span.end] }
  edges.sort()

  (periods, pieces) = in_order(merge_batches(tally_batches(values, edges, reads_numbers)))
  spec all_pieces = pieces
  prove every row: Value { times_tallied(pieces, row) == values.count_of(row) }
  prove are_in_periods(pieces, periods, edges)
  var slider = Slider { pieces }, by_span = Map<Span, Tally>()

  // In this order, the spans of each length slide forward.
  for span in spans.keys().sorted_by(span => (span.end.seconds - span.start.seconds, span.start)) {
    invariant identical(slider.pieces, all_pieces) and are_spans_tallied(by_span, values)

    csv_file.stop_if_interrupted()
    from = count_periods_until(span.start, periods, edges)
    to = count_periods_until(span.end, periods, edges)
    tally = slider.merge(from, to)
    proof run_is_span(tally, slider.pieces, from, to, span, values)
    by_span[span] = tally
  }

  by_span
}

// A period's number is how many edges come before it.
fn period_of(time: Instant, edges: [Instant]) -> Int { edges.partition_point(edge => edge < time) }

// Numbers of the same shape are added up first. They need no scaling, and one with a great many
// digits would otherwise slow down every addition after it.
data Batch { period: Int, shape: (Int, Int) }

fn tally_batches(values: [Value], edges: [Instant], reads_numbers: Bool) -> Map<Batch, Tally> {
  claim if succeeds {
    every batch, tally in result { is_in_period(tally, batch.period, edges) }
  }

  claim if succeeds {
    every row: Value { times_tallied(result.values(), row) == values.count_of(row) }
  }

  var by_batch = Map<Batch, Tally>()
  for index, value in values {
    invariant every batch, tally in by_batch { is_in_period(tally, batch.period, edges) }
    invariant every row: Value {
      times_tallied(by_batch.values(), row) == values[..index].count_of(row)
    }

    // Yielding takes longer than adding a value does.
    if index % 4096 == 0 { csv_file.stop_if_interrupted() }
    amounts = if reads_numbers { read_amounts(value) } else { Amounts.unread }
    shape = if amounts is :totals(totals) { totals.sum.shape() } else { (0, 0) }
    batch = Batch { period: period_of(Instant.of(value.stamp), edges), shape }
    by_batch.get_or_insert(batch, Tally {}).add(value, amounts)
  }

  by_batch
}

fn read_amounts(value: Value) -> Amounts {
  claim are_amounts_of(result, filled([value]))

  if value.text.is_empty() { return :empty }
  number = numbers.read(value.text) else return :not_a_number(value.line)
  :totals(Totals { count: 1, stamp: value.stamp, sum: number, least: number, greatest: number })
}

fn merge_batches(by_batch: Map<Batch, Tally>) -> Map<Int, Tally> {
  claim every row: Value {
    times_tallied(result.values(), row) == times_tallied(by_batch.values(), row)
  }

  claim every period, merged in result {
    every row in merged.rows {
      any batch, tally in by_batch { batch.period == period and tally.rows.has(row) }
    }
  }

  var by_period = Map<Int, Tally>()
  for batch, tally in by_batch { by_period.get_or_insert(batch.period, Tally {}).merge(tally) }
  by_period
}

// Returns the periods that have rows, earliest first, and their pieces.
fn in_order(by_period: Map<Int, Tally>) -> (List<Int>, List<Tally>) {
  claim result.0.is_sorted() and result.0.size == result.1.size
  claim every at, tally in result.1 {
    any period, had in by_period { period == result.0[at] and identical(had, tally) }
  }

  claim every row: Value {
    times_tallied(result.1, row) == times_tallied(by_period.values(), row)
  }

  var entries = by_period.entry_list()
  entries.sort_by_int(entry => entry.key)
  (entries.map(entry => entry.key), entries.map(entry => entry.value))
}

// Returns how many of the periods end no later than this edge.
fn count_periods_until(edge: Instant, periods: [Int], edges: [Instant]) -> Size {
  proved require periods.is_sorted() and edges.is_sorted() and edges.has(edge)
  claim result <= periods.size
  claim every at, period in periods {
    every time: Instant {
      if period_of(time, edges) == period { (at < result) == (time <= edge) }
    }
  }

  last = period_of(edge, edges)
  periods.partition_point(period => period <= last)
}

fn Tally.add(edit self, value: Value, amounts: Amounts) {
  proved require are_amounts_of(amounts, filled([value]))
  claim @rows == old @rows + [value]

  @count += 1
  keep_newer(edit @newest, value)
  @amounts.merge(amounts)
  @rows = proof_only(@rows + [value])
}

fn Tally.merge(edit self, other: Tally) {
  claim @rows == old @rows + other.rows

  @count += other.count
  if other.newest is some(value) { keep_newer(edit @newest, value) }
  @amounts.merge(other.amounts)
  @rows = proof_only(@rows + other.rows)
}

// Of two rows with the same stamp, the one that's later in the file is newer, as a correction.
fn keep_newer(edit newest: Value?, value: Value) {
  if newest is not some(had) or (had.stamp, had.line) < (value.stamp, value.line) { newest = value }
}

// Of two values that aren't numbers, it keeps the one that's earlier in the file.
fn Amounts.merge(edit self, other: Amounts) {
  match (self, other) {
    (:unread, _) | (_, :empty) | (:not_a_number(_), :totals(_)) => {}
    (:not_a_number(line), :not_a_number(other_line)) => self = :not_a_number(min(line, other_line))
    (:totals(_), :totals(more)) => if edit self is :totals(totals) { totals.add(more) }
    (_, :unread) | (:empty, _) | (:totals(_), :not_a_number(_)) => self = other
  }
}

fn Totals.add(edit self, more: Totals) {
  @count += more.count
  @stamp = max(@stamp, more.stamp)
  @sum = @sum.plus(more.sum)
  if more.least.is_below(@least) { @least = more.least }
  if @greatest.is_below(more.greatest) { @greatest = more.greatest }
}
