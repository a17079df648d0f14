// One id's values in order of time, for finding the one that an empty window just missed.
import time { Timestamp }
import ../join_spec { Window }
import ./records { Value }
import ./rules { is_inside, is_nearest, is_no_later }
import ./spans { Instant, Span }

// It leaves out empty values. Those with the same stamp are in the file's order.
pub type Timeline { values: List<Value> }
  claim every j in 0..@values.size {
    every i in 0..j { is_no_later(@values[i], @values[j]) }
  }

pub spec fn Timeline.is_of(self, rows: [Value]) -> Bool {
  every row: Value {
    @values.has(row) == (rows.has(row) and not row.text.is_empty())
  }
}

pub spec fn has_no_value_in(window: Window, label_time: Timestamp, rows: [Value]) -> Bool {
  every row in rows {
    row.text.is_empty() or not is_inside(row.stamp, window, label_time)
  }
}

pub fn Timeline.new(rows: [Value]) -> Timeline {
  claim result.is_of(rows)

  var values = rows.filter(row => not row.text.is_empty())
  values.sort_by(value => (Instant.of(value.stamp), value.line))
  Timeline { values }
}

// Returns the value outside the window that's nearest to it, and of two as near, the newer. One
// that's stamped after the label time would be a leak, so it's passed over.
pub fn Timeline.nearest(self, window: Window, label_time: Timestamp) -> Value? {
  proved require window.end <= 0
  claim if result is some(nearest) { nearest.stamp <= label_time }
  claim every rows: List<Value> {
    if @is_of(rows) and has_no_value_in(window, label_time, rows) {
      is_nearest(result, window, label_time, rows)
    }
  }

  span = Span.of(window, label_time)
  earlier = @last_until(span.start)
  later = @first_after(span.end) else return earlier
  if later.stamp > label_time { return earlier }
  before = earlier else return later
  missed_before = Instant.of(before.stamp).nanos_until(span.start)
  missed_after = span.end.nanos_until(Instant.of(later.stamp))
  if missed_before < missed_after { before } else { later }
}

// Of values with the same stamp, these two return the one that's last in the file.
fn Timeline.last_until(self, time: Instant) -> Value? {
  claim if result is some(last) { @values.has(last) and Instant.of(last.stamp) <= time }
  claim every value in @values {
    if Instant.of(value.stamp) <= time { result is some(last) and is_no_later(value, last) }
  }

  @values.get(@count_stamped_by(time) - 1)
}

fn Timeline.first_after(self, time: Instant) -> Value? {
  claim if result is some(first) { @values.has(first) and time < Instant.of(first.stamp) }
  claim every value in @values {
    if time < Instant.of(value.stamp) {
      result is some(first)
        and (first.stamp < value.stamp or (first.stamp == value.stamp and value.line <= first.line))
    }
  }

  first = try @values.get(@count_stamped_by(time))
  @last_until(Instant.of(first.stamp))
}

fn Timeline.count_stamped_by(self, time: Instant) -> Int {
  claim 0 <= result <= @values.size
  claim every at, value in @values { (at < result) == (Instant.of(value.stamp) <= time) }

  @values.partition_point(value => Instant.of(value.stamp) <= time)
}
