// A spec as text. Its lines are the same commands that build it at the prompt.
import ./durations
import ./join_spec { Feature, JoinSpec, Length, Name, Window }

pub type Statement = labels(Name) | key(Name) | add(Feature)

pub table SyntaxError | message: Str {
  unknown_statement   | "expected labels, key or add"
  bad_labels          | "usage: labels TABLE"
  bad_key             | "usage: key COLUMN"
  bad_add             | "usage: add FEATURE window LENGTH delay DELAY [ends label-OFFSET]"
  bad_name            | "a name can't contain control characters"
  bad_length          | "a window's length is a whole number of s, m, h or d, from 1s to 3700000d"
  bad_delay           | "a delay is a whole number of s, m, h or d, up to 3700000d"
  bad_end             | "a window ends at label, or at an offset from it such as label-2h"
  second_labels       | "the label table was already given"
  second_key          | "the key was already given"
}

pub data BadLine { number: Int, error: SyntaxError }

// `parsed` has every line that could be read, so that a typo doesn't hide a leak on another line.
pub data Reading { parsed: JoinSpec = JoinSpec {}, bad_lines: List<BadLine> = [] }

pub fn write(written: JoinSpec) -> Text {
  var text = ""
  if written.labels is some(labels) { text.add("labels {labels}\n") }
  if written.key is some(key) { text.add("key {key}\n") }
  for feature in written.features { text.add("{write_feature(feature)}\n") }
  text
}

// The end is always written, so that the pipeline needn't know the default.
pub fn write_feature(feature: Feature) -> Text {
  length = durations.write(feature.window.length)
  delay = durations.write(feature.window.delay)
  end = durations.write_end(feature.window.end)
  "add {feature.name} window {length} delay {delay} ends {end}"
}

pub fn read(text: Str) -> Reading {
  var reading = Reading {}
  for index, line in text.lines() {
    read_line(line, edit reading.parsed) catch error {
      reading.bad_lines.push(BadLine { number: index + 1, error })
    }
  }

  reading
}

fn read_line(line: Str, edit parsed: JoinSpec) {
  words = line.words().list()
  if is_comment(words) { return }
  match read_statement(words) {
    :labels(_) if parsed.labels is not none => fail SyntaxError.second_labels
    :key(_) if parsed.key is not none => fail SyntaxError.second_key
    :labels(labels) => parsed.labels = labels
    :key(key) => parsed.key = key
    :add(feature) => parsed.features.push(feature)
  }
}

// A blank line counts as a comment.
pub fn is_comment(words: [Str]) -> Bool { words.is_empty() or words[0].starts_with("#") }

pub fn read_statement(words: [Str]) -> Statement {
  match words {
    ["labels", labels] => :labels(read_name(labels))
    ["key", key] => :key(read_name(key))
    ["add", name, "window", length, "delay", delay] => :add(read_feature(name, length, delay, none))
    ["add", name, "window", length, "delay", delay, "ends", end] => {
      :add(read_feature(name, length, delay, end))
    }
    ["labels", ..] => fail SyntaxError.bad_labels
    ["key", ..] => fail SyntaxError.bad_key
    ["add", ..] => fail SyntaxError.bad_add
    else => fail SyntaxError.unknown_statement
  }
}

fn read_name(word: Str) -> Name { Name.of(word) else fail SyntaxError.bad_name }

// With no end, the window ends as late as its delay allows.
fn read_feature(name: Str, length_word: Str, delay_word: Str, end_word: Str?) -> Feature {
  seconds = durations.read(length_word) else fail SyntaxError.bad_length
  length = Length.of(seconds) else fail SyntaxError.bad_length
  delay = durations.read(delay_word) else fail SyntaxError.bad_delay
  end = if end_word is some(word) {
    durations.read_end(word) else fail SyntaxError.bad_end
  } else {
    -delay
  }

  Feature { name: read_name(name), window: Window { length, delay, end } }
}
