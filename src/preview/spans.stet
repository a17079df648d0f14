// Where a column's window falls in time, for one label row.
import time { Timestamp }
import ../join_spec { Window }
import ./records { Value }
import ./rules { is_inside }

// A point in time, counted from 1970. Files give Timestamps, but a window's edge may be outside the
// years that those can hold, so a stamp is turned into an Instant to compare it with one.
pub data Instant { seconds: Int, nanos: Int }

pub Instant is Ordered

pub fn Instant.of(stamp: Timestamp) -> Instant {
  (seconds, nanos) = stamp.to_parts()
  Instant { seconds, nanos }
}

// An Int only holds the nanoseconds in 292 years.
pub fn Instant.nanos_until(self, later: Instant) -> i128 {
  (i128(later.seconds) - i128(@seconds)) * 1_000_000_000 + i128(later.nanos) - i128(@nanos)
}

fn Instant.plus_seconds(self, seconds: Int) -> Instant {
  Instant { seconds: @seconds + seconds, nanos: @nanos }
}

// A window for one label time.
pub data Span { start: Instant, end: Instant } where start <= end

pub fn Span.of(window: Window, label_time: Timestamp) -> Span {
  claim every stamp: Timestamp { result.has(stamp) == is_inside(stamp, window, label_time) }

  end = Instant.of(label_time).plus_seconds(window.end)
  Span { start: end.plus_seconds(-window.length), end }
}

pub spec fn Span.has(self, stamp: Timestamp) -> Bool { @start < Instant.of(stamp) <= @end }

pub spec fn rows_in(values: [Value], span: Span) -> [Value] {
  values.filter(value => span.has(value.stamp))
}
