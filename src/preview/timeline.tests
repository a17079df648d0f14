fn at(text: Str) -> Timestamp {
  Timestamp.parse(text) catch _ { panic("that's a timestamp") }
}

// For a label at noon, this runs from 08:00 to 09:00.
const morning = Window { length: 3600, delay: 3600, end: -3 * 3600 }

// Returns the position of the nearest of these values, for a label at noon.
fn nearest_of(stamps: [Text]) -> Int? {
  values = List.filled_by(stamps.size, line => Value { stamp: at(stamps[line]), text: "x", line })
  Timeline.new(values).nearest(morning, at("2026-03-01T12:00:00Z"))?.line
}

fn nearest_today(clocks: [Str]) -> Int? { nearest_of(clocks.map(clock => "2026-03-01T{clock}Z")) }

test "the nearest value is on either side, by its distance to the closer edge" {
  expect nearest_today(["10:00:00", "07:30:00", "06:00:00"]) == 1
  expect nearest_today(["10:00:00", "09:20:00", "07:30:00"]) == 1
  expect nearest_today(["09:00:00.000000001", "08:00:00"]) == 1
  expect nearest_today(["09:30:00", "07:30:00.000000001"]) == 1
  expect nearest_today([]) is none
}

test "of two as near the newer is given, and of two with one stamp the later in the file" {
  expect nearest_today(["09:30:00.75", "07:29:59.25"]) == 0
  clock = each("07:30:00", "09:30:00")
  expect nearest_today([clock, "06:00:00", clock, "11:00:00"]) == 2
}

test "a value after the label time is passed over, however near it is" {
  expect nearest_today(["00:00:00", "12:00:00.000000001"]) == 0
  expect nearest_today(["12:00:00.000000001"]) is none
  expect nearest_today(["00:00:00", "12:00:00", "12:00:01"]) == 1
}

test "an empty value is passed over, even if it corrects another" {
  stamp = at(each("2026-03-01T07:00:00Z", "2026-03-01T10:00:00Z"))
  values = [Value { stamp, text: " ", line: 2 }, Value { stamp, text: "", line: 3 }]
  noon = at("2026-03-01T12:00:00Z")
  expect Timeline.new(values).nearest(morning, noon) == values[0]
  expect Timeline.new(values[1..]).nearest(morning, noon) is none
}

test "distances of thousands of years are exact" {
  expect nearest_of(["0000-01-01T00:00:00Z", "2026-03-01T10:00:00Z", "9999-12-31T23:59:59Z"]) == 1

  oldest = Value { stamp: at("0000-01-01T00:00:00Z"), text: "x", line: 2 }
  longest = Window { length: join_spec.max_seconds, delay: 0, end: -join_spec.max_seconds }
  expect Timeline.new([oldest]).nearest(longest, at("9999-12-31T23:59:59Z")) == oldest
}
