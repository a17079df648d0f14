// The point-in-time join of a few label rows to their features' values.
import time { Timestamp }
import ./join_spec { Window }

// One row of a label table. `id` is its cell in the key column.
pub data Event { id: Text, time: Timestamp, label: Text }

pub data Value { stamp: Timestamp, text: Text }

// `values` has an item for each feature that has been joined.
pub type Row { pub readonly event: Event, pub readonly values: List<Value?> = [] }
  // No value is stamped after its row's label time.
  claim every found in @values {
    if found is some(value) { value.stamp <= @event.time }
  }

pub fn Row.new(take event: Event) -> Row {
  claim result.event == event and result.values.is_empty()

  Row { event }
}

// Adds one feature to the row, given that feature's values for each id.
pub fn Row.join(edit self, window: Window, values_by_id: Map<Text, List<Value>>) {
  proved require window.end <= 0
  claim @event == old @event
  claim @values.size == (old @values).size + 1 and (old @values).is_prefix_of(@values)
  claim is_right_for(@values[@values.size - 1], @event, window, values_by_id)

  values = values_by_id.get(@event.id) else {
    @values.push(none)
    return
  }

  @values.push(newest_in_window(values, window, @event.time))
}

pub spec fn nanos_after(stamp: Timestamp, label_time: Timestamp) -> Int {
  (seconds, nanos) = stamp.to_parts()
  (label_seconds, label_nanos) = label_time.to_parts()
  (seconds - label_seconds) * 1_000_000_000 + nanos - label_nanos
}

// A window includes its end but not its start, so back-to-back windows share no value.
pub spec fn is_inside(stamp: Timestamp, window: Window, label_time: Timestamp) -> Bool {
  after_label = nanos_after(stamp, label_time)
  (window.end - window.length) * 1_000_000_000 < after_label <= window.end * 1_000_000_000
}

// `found` is the newest of this event's own values in the window, or none if it has none there.
// Of those with the same stamp, it's the last.
pub spec fn is_right_for(
  found: Value?,
  event: Event,
  window: Window,
  values_by_id: Map<Text, List<Value>>,
) -> Bool {
  values = values_by_id.get(event.id) else return found is none
  newest = found else return not values.any(value => is_inside(value.stamp, window, event.time))
  values.last_where(value => value.stamp == newest.stamp) == newest
    and is_inside(newest.stamp, window, event.time)
    and every value in values {
      if is_inside(value.stamp, window, event.time) { value.stamp <= newest.stamp }
    }
}

// `values` may be in any order. Of two with the same stamp, the later one wins, as a correction.
fn newest_in_window(values: [Value], window: Window, label_time: Timestamp) -> Value? {
  claim (result is none) == not values.any(value => is_inside(value.stamp, window, label_time))
  claim if result is some(newest) {
    values.has(newest) and is_inside(newest.stamp, window, label_time)
  }

  claim if result is some(newest) {
    every value in values {
      if is_inside(value.stamp, window, label_time) { value.stamp <= newest.stamp }
    }
  }

  claim if result is some(newest) {
    values.last_where(value => value.stamp == newest.stamp) == newest
  }

  (seconds, nanos) = label_time.to_parts()
  end = (seconds + window.end, nanos)
  start = (seconds + window.end - window.length, nanos)
  var newest: Value? = none
  for value in values {
    if not (start < value.stamp.to_parts() <= end) { continue }
    if newest is some(best) and value.stamp < best.stamp { continue }
    newest = value
  }

  newest
}
