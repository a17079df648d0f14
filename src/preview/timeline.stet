// One id's values in order of time, for finding the one that an empty window just missed.
import time { Timestamp }
import ../join_spec { Window }
import ./records { Value }
import ./rules { is_inside, is_nearest, is_no_later }
import ./spans { Span }

// It leaves out empty values. Those with the same stamp are in the file's order.
pub type Timeline { values: List<Value> }
  claim every j in 0..@values.size {
    every i in 0..j { is_no_later(@values[i], @values[j]) }
  }

pub spec fn Timeline.is_of(self, rows: [Value]) -> Bool {
  every row: Value {
    @values.has(row) == (rows.has(row) and not row.text.is_empty())
  }
}

pub spec fn has_no_value_in(window: Window, label_time: Timestamp, rows: [Value]) -> Bool {
  every row in rows {
    row.text.is_empty() or not is_inside(row.stamp, window, label_time)
  }
}

pub fn Timeline.new(rows: [Value]) -> Timeline {
  claim result.is_of(rows)

  var values = rows.filter(row => not row.text.is_empty())
  values.sort_by(value => (value.stamp.to_parts(), value.line))
  Timeline { values }
}

// Returns the value outside the window that's nearest to it, and of two as near, the newer. One
// that's stamped after the label time would be a leak, so it's passed over.
pub fn Timeline.nearest(self, window: Window, label_time: Timestamp) -> Value? {
  proved require window.end <= 0
  claim if result is some(nearest) { nearest.stamp <= label_time }
  claim every rows: List<Value> {
    if @is_of(rows) and has_no_value_in(window, label_time, rows) {
      is_nearest(result, window, label_time, rows)
    }
  }

  span = Span.of(window, label_time)
  earlier = @last_until(span.start)
  later = @first_after(span.end) else return earlier
  if later.stamp > label_time { return earlier }
  before = earlier else return later
  missed_before = nanos_between(before.stamp.to_parts(), span.start)
  missed_after = nanos_between(span.end, later.stamp.to_parts())
  if missed_before < missed_after { before } else { later }
}

// Of values with the same stamp, these two return the one that's last in the file.
fn Timeline.last_until(self, time: (Int, Int)) -> Value? {
  claim if result is some(last) { @values.has(last) and last.stamp.to_parts() <= time }
  claim every value in @values {
    if value.stamp.to_parts() <= time { result is some(last) and is_no_later(value, last) }
  }

  @values.get(@count_until(time) - 1)
}

fn Timeline.first_after(self, time: (Int, Int)) -> Value? {
  claim if result is some(first) { @values.has(first) and time < first.stamp.to_parts() }
  claim every value in @values {
    if time < value.stamp.to_parts() {
      result is some(first)
        and (first.stamp < value.stamp or (first.stamp == value.stamp and value.line <= first.line))
    }
  }

  first = try @values.get(@count_until(time))
  @last_until(first.stamp.to_parts())
}

fn Timeline.count_until(self, time: (Int, Int)) -> Int {
  claim 0 <= result <= @values.size
  claim every at, value in @values { (at < result) == (value.stamp.to_parts() <= time) }

  @values.partition_point(value => value.stamp.to_parts() <= time)
}

// An Int only holds the nanoseconds in 292 years.
fn nanos_between(from: (Int, Int), to: (Int, Int)) -> i128 {
  (i128(to.0) - i128(from.0)) * 1_000_000_000 + i128(to.1) - i128(from.1)
}
