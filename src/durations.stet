// Lengths of time, such as 7d, and the ends of windows, such as label-1h.
import ./join_spec { Seconds, is_word, max_seconds }

table Unit | suffix: Str | seconds: Int {
  day      | "d"         | 86_400
  hour     | "h"         | 3600
  minute   | "m"         | 60
  second   | "s"         | 1
}

// The number of seconds that a word such as 90m stands for.
pub spec fn length_of(word: [u8]) -> Int? {
  suffix = try word.last()
  count = try parsed_int(word[..word.size - 1])
  match suffix {
    'd' => count * 24 * 60 * 60
    'h' => count * 60 * 60
    'm' => count * 60
    's' => count
    else => none
  }
}

// The number of seconds after the label time that a word such as label-2h stands for.
pub spec fn end_of(word: [u8]) -> Int? {
  if word == "label" { return 0 }
  if word.size < 7 or word[..5] != "label" or word[6] == '-' or word[6] == '+' { return none }
  offset = try length_of(word[6..])
  if word[5] == '-' { -offset } else if word[5] == '+' { offset } else { none }
}

// A length in the largest unit that's exact.
pub spec fn spelling(seconds: Int) -> [u8] {
  if seconds % 60 != 0 or seconds == 0 { return signed_decimal(seconds) + "s" }
  if seconds % 3600 != 0 { return signed_decimal(seconds / 60) + "m" }
  if seconds % 86_400 != 0 { return signed_decimal(seconds / 3600) + "h" }
  signed_decimal(seconds / 86_400) + "d"
}

pub fn write(seconds: Seconds) -> Text {
  claim result == spelling(seconds)
  claim length_of(result) == seconds and is_word(result)
  claim if seconds >= 0 { result[0] != '-' and result[0] != '+' }

  unit = unit_for(seconds)
  "{seconds / unit.seconds}{unit.suffix}"
}

fn unit_for(seconds: Seconds) -> Unit {
  claim seconds % result.seconds == 0

  if seconds == 0 { return :second }
  Unit.all.first_where(unit => seconds % unit.seconds == 0) else panic("a second divides them all")
}

pub fn read(word: Str) -> Seconds? {
  claim if result is some(seconds) { length_of(word) == seconds }
  claim if length_of(word) is some(seconds) and seconds.abs() <= max_seconds { result == seconds }

  for unit in Unit.all {
    if word.strip_suffix(unit.suffix) is some(digits) {
      count = try digits.to_int()
      return Seconds.of(try count.checked_mul(unit.seconds))
    }
  }

  none
}

pub fn write_end(end: Seconds) -> Text {
  claim end_of(result) == end and is_word(result)

  if end == 0 { "label" } else if end < 0 { "label-{write(-end)}" } else { "label+{write(end)}" }
}

pub fn read_end(word: Str) -> Seconds? {
  claim if result is some(end) { end_of(word) == end }
  claim if end_of(word) is some(end) and end.abs() <= max_seconds { result == end }

  if word == "label" { return 0 }
  if word.strip_prefix("label-") is some(offset) { return -(try read_unsigned(offset)) }
  read_unsigned(try word.strip_prefix("label+"))
}

fn read_unsigned(word: Str) -> Seconds? {
  if word.starts_with("-") or word.starts_with("+") { none } else { read(word) }
}

test "durations are written in the largest exact unit" {
  expect [0, 59, 5400, 7200, 604_800, -60].map(seconds => write(seconds))
    == ["0s", "59s", "90m", "2h", "7d", "-1m"]
  expect [0, -3600, 1].map(end => write_end(end)) == ["label", "label-1h", "label+1s"]
}

test "durations and ends are read in any unit" {
  expect read("48h") == 172_800 and read("-5m") == -300 and read("3700000d") == max_seconds
  expect read_end("label-60m") == -3600 and read_end("label+2d") == 172_800
}

expect read(each("", "d", "7", "1.5h", "1h30m", "7D", "3700001d", "9223372036854775807d")) is none
expect read_end(each("", "1h", "-1h", "label1h", "label-", "label--1h", "label+-1h")) is none
