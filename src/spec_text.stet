// A spec as text. Its lines are the same commands that build it at the prompt.
part proofs/spec_text

import ./durations { end_of, length_of }
import ./join_spec { Feature, JoinSpec, Length, Name, Window, is_word }

pub type Statement = labels(Name) | key(Name) | add(Feature)

pub table SyntaxError | message: Str {
  unknown_statement   | "expected labels, key or add"
  bad_labels          | "usage: labels TABLE"
  bad_key             | "usage: key COLUMN"
  bad_add             | "usage: add FEATURE window LENGTH delay DELAY [ends label-OFFSET]"
  bad_name            | "a name can't contain control characters"
  bad_length          | "a window's length is a whole number of s, m, h or d, from 1s to 3700000d"
  bad_delay           | "a delay is a whole number of s, m, h or d, up to 3700000d"
  bad_end             | "a window ends at label, or at an offset from it such as label-2h"
  second_labels       | "the label table was already given"
  second_key          | "the key was already given"
}

pub data BadLine { number: Int, error: SyntaxError }

// `parsed` has every line that could be read, so that a typo doesn't hide a leak on another line.
pub data Reading { parsed: JoinSpec = JoinSpec {}, bad_lines: List<BadLine> = [] }

// A saved spec, read back, yields the same spec.
pub proof fn reads_back(written: JoinSpec) {
  claim read(write(written)) == Reading { parsed: written }
}

// These words are the full form of this statement.
pub spec fn says(words: [[u8]], statement: Statement) -> Bool {
  match statement {
    :labels(labels) => words.size == 2 and words[0] == "labels" and words[1] == labels
    :key(key) => words.size == 2 and words[0] == "key" and words[1] == key
    :add(feature) => words.size == 8
      and words[0] == "add"
      and words[1] == feature.name
      and words[2] == "window"
      and length_of(words[3]) == feature.window.length
      and words[4] == "delay"
      and length_of(words[5]) == feature.window.delay
      and words[6] == "ends"
      and end_of(words[7]) == feature.window.end
  }
}

// The text has one line for each of the spec's statements, in order, and nothing else.
pub spec fn spells(text: [u8], whole: JoinSpec) -> Bool {
  lines = text.line_list()
  statements = statements_of(whole)
  lines.size == statements.size
    and every i in 0..lines.size { says(lines[i].word_list(), statements[i]) }
}

spec fn is_one_line(line: [u8]) -> Bool {
  every byte in line { byte >= ' ' }
}

pub spec fn statements_of(whole: JoinSpec) -> [Statement] {
  (if whole.labels is some(labels) { [Statement.labels(labels)] } else { [] })
    + (if whole.key is some(key) { [Statement.key(key)] } else { [] })
    + whole.features.map(feature => Statement.add(feature))
}

fn list_statements(whole: JoinSpec) -> List<Statement> {
  claim result == statements_of(whole)

  var statements = List<Statement>()
  if whole.labels is some(labels) { statements.push(:labels(labels)) }
  if whole.key is some(key) { statements.push(:key(key)) }
  statements + whole.features.map(feature => Statement.add(feature))
}

pub fn write(written: JoinSpec) -> Text {
  claim spells(result, written)

  var text = ""
  spec var lines: [[u8]] = []
  statements = list_statements(written)
  for index, statement in statements {
    invariant text == as_text(lines) and lines.size == index
    invariant every i in 0..index {
      is_one_line(lines[i]) and says(lines[i].word_list(), statements[i])
    }

    line = write_statement(statement)
    text.add("{line}\n")
    spec lines = lines + [line.bytes]
  }

  proof lines_read_back(lines)
  text
}

fn write_statement(statement: Statement) -> Text {
  claim says(result.word_list(), statement) and is_one_line(result)

  match statement {
    :labels(labels) => join_words(["labels", labels])
    :key(key) => join_words(["key", key])
    :add(feature) => {
      length = durations.write(feature.window.length)
      delay = durations.write(feature.window.delay)

      // The end is always written, so that the pipeline needn't know the default.
      end = durations.write_end(feature.window.end)
      join_words(["add", feature.name, "window", length, "delay", delay, "ends", end])
    }
  }
}

fn join_words(words: [Str]) -> Text {
  proved require every word in words { is_word(word) }
  claim result.word_list() == words and is_one_line(result)

  words.join(" ")
}

pub fn read(text: Str) -> Reading {
  claim every whole: JoinSpec {
    if spells(text, whole) { result.parsed == whole and result.bad_lines.is_empty() }
  }

  var reading = Reading {}
  for index, line in text.lines() {
    invariant every whole: JoinSpec {
      if spells(text, whole) {
        reading.bad_lines.is_empty() and is_start_of(reading.parsed, whole, index)
      }
    }

    read_line(line, edit reading.parsed) catch error {
      reading.bad_lines.push(BadLine { number: index + 1, error })
    }
  }

  reading
}

fn read_line(line: Str, edit parsed: JoinSpec) {
  claim every whole: JoinSpec {
    every count in 0..statements_of(whole).size {
      if is_start_of(old parsed, whole, count)
          and says(line.word_list(), statements_of(whole)[count]) {
        succeeds and is_start_of(parsed, whole, count + 1)
      }
    }
  }

  words = line.words().list()
  if is_comment(words) { return }
  match read_statement(words) {
    :labels(_) if parsed.labels is not none => fail SyntaxError.second_labels
    :key(_) if parsed.key is not none => fail SyntaxError.second_key
    :labels(labels) => parsed.labels = labels
    :key(key) => parsed.key = key
    :add(feature) => parsed.features.push(feature)
  }
}

// A blank line counts as a comment.
pub fn is_comment(words: [Str]) -> Bool { words.is_empty() or words[0].starts_with("#") }

pub fn read_statement(words: [Str]) -> Statement {
  claim every statement: Statement {
    if says(words, statement) { succeeds and result == statement }
  }

  match words {
    ["labels", labels] => :labels(read_name(labels))
    ["key", key] => :key(read_name(key))
    ["add", name, "window", length, "delay", delay] => :add(read_feature(name, length, delay, none))
    ["add", name, "window", length, "delay", delay, "ends", end] => {
      :add(read_feature(name, length, delay, end))
    }
    ["labels", ..] => fail SyntaxError.bad_labels
    ["key", ..] => fail SyntaxError.bad_key
    ["add", ..] => fail SyntaxError.bad_add
    else => fail SyntaxError.unknown_statement
  }
}

fn read_name(word: Str) -> Name { Name.of(word) else fail SyntaxError.bad_name }

// With no end, the window ends as late as its delay allows.
fn read_feature(name: Str, length_word: Str, delay_word: Str, end_word: Str?) -> Feature {
  seconds = durations.read(length_word) else fail SyntaxError.bad_length
  length = Length.of(seconds) else fail SyntaxError.bad_length
  delay = durations.read(delay_word) else fail SyntaxError.bad_delay
  end = if end_word is some(word) {
    durations.read_end(word) else fail SyntaxError.bad_end
  } else {
    -delay
  }

  Feature { name: read_name(name), window: Window { length, delay, end } }
}
