// One id's values in order of time, for finding the one that an empty window just missed.
import time { Timestamp }
import ./join_spec { Window }
import ./preview { Span, Value }

// It leaves out empty values. Those with the same stamp are in the file's order.
pub type Timeline { values: List<Value> }

pub fn Timeline.new(rows: [Value]) -> Timeline {
  var values = rows.filter(row => not row.text.is_empty())
  values.sort_by(value => (value.stamp.to_parts(), value.line))
  Timeline { values }
}

// Returns the value outside the window that's nearest to it, and of two as near, the newer. One
// that's stamped after the label time would be a leak, so it's passed over.
pub fn Timeline.nearest(self, window: Window, label_time: Timestamp) -> Value? {
  span = Span.of(window, label_time)
  earlier = @last_until(span.start)
  later = @first_after(span.end) else return earlier
  if later.stamp > label_time { return earlier }
  before = earlier else return later
  missed_before = nanos_between(before.stamp.to_parts(), span.start)
  missed_after = nanos_between(span.end, later.stamp.to_parts())
  if missed_before < missed_after { before } else { later }
}

// Of values with the same stamp, these two return the one that's last in the file.
fn Timeline.last_until(self, time: (Int, Int)) -> Value? { @values.get(@count_until(time) - 1) }

fn Timeline.first_after(self, time: (Int, Int)) -> Value? {
  first = try @values.get(@count_until(time))
  @last_until(first.stamp.to_parts())
}

fn Timeline.count_until(self, time: (Int, Int)) -> Int {
  @values.partition_point(value => value.stamp.to_parts() <= time)
}

// An Int only holds the nanoseconds in 292 years.
fn nanos_between(from: (Int, Int), to: (Int, Int)) -> i128 {
  (i128(to.0) - i128(from.0)) * 1_000_000_000 + i128(to.1) - i128(from.1)
}
