// One feature's values, arranged so that each of its cells is quick to look up.
import ../csv_file
import ../join_spec { Formula, Window }
import ./records { Event, Value }
import ./rules { filled }
import ./tallies { Tallies }
import ./timeline { Timeline }

// The tallies give each cell's result. The timelines, by id, give nearest values.
pub type FeatureIndex { pub readonly tallies: Tallies, timelines: Map<Text, Timeline>? }
  claim if @timelines is some(timelines) { are_timelines_of(timelines, @tallies.values_by_id) }

// Nearest values were asked for.
pub spec fn FeatureIndex.is_near(self) -> Bool { @timelines is not none }

spec fn are_timelines_of(
  timelines: Map<Text, Timeline>,
  values_by_id: Map<Text, List<Value>>,
) -> Bool {
  (every id, _ in values_by_id { timelines.has(id) }) and every id, timeline in timelines {
    values_by_id.get(id) is some(values) and timeline.is_of(values)
  }
}

pub fn FeatureIndex.new(
  take values_by_id: Map<Text, List<Value>>,
  events: [Event],
  formulas: [Formula],
  is_near: Bool,
) -> FeatureIndex {
  claim if succeeds {
    identical(result.tallies.values_by_id, values_by_id) and result.is_near() == is_near
  }

  tallied = Tallies.new(values_by_id, events, formulas)
  timelines = if is_near { timelines_of(tallied.values_by_id) } else { none }
  FeatureIndex { tallies: tallied, timelines }
}

fn timelines_of(values_by_id: Map<Text, List<Value>>) -> Map<Text, Timeline> {
  claim if succeeds { are_timelines_of(result, values_by_id) }

  var timelines = Map<Text, Timeline>()
  for id, values in values_by_id {
    csv_file.stop_if_interrupted()
    timelines[id] = Timeline.new(values)
  }

  timelines
}

pub fn FeatureIndex.nearest(self, event: Event, window: Window) -> Value? {
  proved require window.end <= 0
  claim if result is some(nearest) { nearest.stamp <= event.time }
  claim if filled(rules.own_rows(event, window, @tallies.values_by_id)).size == 0 {
    rules.is_nearest_for(result, event, window, @tallies.values_by_id, @is_near())
  }

  timeline = try @timelines?.get(event.id)
  timeline.nearest(window, event.time)
}
