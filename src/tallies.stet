// All that any column needs to know of an id's rows, for many windows at once.
import time { Timestamp }
import ./csv_file
import ./join_spec { Formula }
import ./numbers { Number }
import ./preview { Event, Span, Value }

pub data Tally { count: Size = 0, newest: Value? = none, amounts: Amounts = :empty }

pub type Amounts =
  | empty  // No row has a value.
  | totals(Totals)
  | not_a_number(line: Int)
  | unread  // No column of the feature needs numbers.

// These leave out rows with empty values. `stamp` is the newest among the rest.
pub data Totals { count: Size, stamp: Timestamp, sum: Number, least: Number, greatest: Number }

// For each id, the tally of its values in each span.
pub type Tallies = Map<Text, Map<Span, Tally>>

// Tallies the window of each of a feature's columns, for each event.
pub fn tally_windows(
  values_by_id: Map<Text, List<Value>>,
  events: [Event],
  formulas: [Formula],
) -> Tallies {
  var spans_by_id = Map<Text, Set<Span>>()
  for event in events {
    csv_file.stop_if_interrupted()
    edit spans = spans_by_id.get_or_insert(event.id, Set())
    for formula in formulas { spans.add(Span.of(formula.window, event.time)) }
  }

  reads_numbers = formulas.any(formula => formula.kind is not :newest | :count)
  var tallies_by_id: Tallies = Map()
  for id, spans in spans_by_id {
    values = values_by_id.get(id) else continue
    tallies_by_id[id] = tally_spans(values, spans, reads_numbers)
  }

  tallies_by_id
}

// The spans' edges cut time into periods, and each period is wholly inside a span or outside it.
// So a value is only read and added once, however many spans it's in.
fn tally_spans(values: [Value], spans: Set<Span>, reads_numbers: Bool) -> Map<Span, Tally> {
  var edges = List<(Int, Int)>()
  for span in spans { edges += [span.start, span.end] }
  edges.sort()

  by_period = merge_batches(tally_batches(values, edges, reads_numbers))
  var by_span = Map<Span, Tally>()
  for span in spans {
    csv_file.stop_if_interrupted()
    by_span[span] =
      merge_periods(by_period, period_of(span.start, edges), period_of(span.end, edges))
  }

  by_span
}

fn period_of(time: (Int, Int), edges: [(Int, Int)]) -> Int {
  edges.partition_point(edge => edge < time)
}

// Numbers of the same shape are added up first. They need no scaling, and one with a great many
// digits would otherwise slow down every addition after it.
data Batch { period: Int, shape: (Int, Int) }

fn tally_batches(values: [Value], edges: [(Int, Int)], reads_numbers: Bool) -> Map<Batch, Tally> {
  var by_batch = Map<Batch, Tally>()
  for index, value in values {
    // Yielding takes longer than adding a value does.
    if index % 4096 == 0 { csv_file.stop_if_interrupted() }
    amounts = if reads_numbers { read_amounts(value) } else { Amounts.unread }
    shape = if amounts is :totals(totals) { totals.sum.shape() } else { (0, 0) }
    batch = Batch { period: period_of(value.stamp.to_parts(), edges), shape }
    by_batch.get_or_insert(batch, Tally {}).add(1, value, amounts)
  }

  by_batch
}

fn read_amounts(value: Value) -> Amounts {
  if value.text.is_empty() { return :empty }
  number = numbers.read(value.text) else return :not_a_number(value.line)
  :totals(Totals { count: 1, stamp: value.stamp, sum: number, least: number, greatest: number })
}

fn merge_batches(by_batch: Map<Batch, Tally>) -> Map<Int, Tally> {
  var by_period = Map<Int, Tally>()
  for batch, tally in by_batch { by_period.get_or_insert(batch.period, Tally {}).merge(tally) }
  by_period
}

fn merge_periods(by_period: Map<Int, Tally>, after: Int, last: Int) -> Tally {
  var merged = Tally {}
  for period, tally in by_period {
    if after < period <= last { merged.merge(tally) }
  }

  merged
}

fn Tally.merge(edit self, other: Tally) {
  if other.newest is some(newest) { @add(other.count, newest, other.amounts) }
}

// Of two rows with the same stamp, the one that's later in the file is newer, as a correction.
fn Tally.add(edit self, count: Size, newest: Value, amounts: Amounts) {
  @count += count
  if @newest is not some(had) or (had.stamp, had.line) < (newest.stamp, newest.line) {
    @newest = newest
  }

  @amounts.merge(amounts)
}

// Of two values that aren't numbers, it keeps the one that's earlier in the file.
fn Amounts.merge(edit self, other: Amounts) {
  match (self, other) {
    (:unread, _) | (_, :empty) | (:not_a_number(_), :totals(_)) => {}
    (:not_a_number(line), :not_a_number(other_line)) => self = :not_a_number(min(line, other_line))
    (:totals(_), :totals(more)) => if edit self is :totals(totals) { totals.add(more) }
    (_, :unread) | (:empty, _) | (:totals(_), :not_a_number(_)) => self = other
  }
}

fn Totals.add(edit self, more: Totals) {
  @count += more.count
  @stamp = max(@stamp, more.stamp)
  @sum = @sum.plus(more.sum)
  if more.least.is_below(@least) { @least = more.least }
  if @greatest.is_below(more.greatest) { @greatest = more.greatest }
}
