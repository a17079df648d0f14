// Where a column's window falls in time, for one label row.
import time { Timestamp }
import ../join_spec { Window }
import ./records { Value }
import ./rules { is_inside }

// A window for one label time. Its edges are in the form of a timestamp's parts.
pub data Span { start: (Int, Int), end: (Int, Int) } where start <= end

pub fn Span.of(window: Window, label_time: Timestamp) -> Span {
  claim every stamp: Timestamp { result.has(stamp) == is_inside(stamp, window, label_time) }

  (seconds, nanos) = label_time.to_parts()
  Span { start: (seconds + window.end - window.length, nanos), end: (seconds + window.end, nanos) }
}

pub spec fn Span.has(self, stamp: Timestamp) -> Bool { @start < stamp.to_parts() <= @end }

pub spec fn rows_in(values: [Value], span: Span) -> [Value] {
  values.filter(value => span.has(value.stamp))
}
