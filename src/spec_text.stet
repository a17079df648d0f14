// A spec as text. Its lines are the same commands that build it at the prompt.
part proofs/spec_text

import ./comments { Comment, has_inner_line_end }
import ./durations { end_of, length_of }
import ./join_spec { Column, Formula, JoinSpec, Kind, Length, Name, Window, is_word }
import ./typo_leaks { seems_to_leak, shows_leak }

pub type Statement = labels(Name) | key(Name) | add(Name, Formula)

pub type Line = comment(Comment) | state(Statement)

pub table SyntaxError | message: Str {
  unknown_statement   | "expected labels, key or add"
  bad_labels          | "usage: labels TABLE"
  bad_key             | "usage: key COLUMN"
  bad_add             | "usage: add FEATURE window LENGTH delay DELAY [ends label-OFFSET] [take KIND] [as NAME]"
  bad_name            | "a name can't contain control characters"
  bad_length          | "a window's length is a whole number of s, m, h or d, from 1s to 3700000d"
  bad_delay           | "a delay is a whole number of s, m, h or d, up to 3700000d"
  bad_end             | "a window ends at label, or at an offset from it such as label-2h"
  bad_kind            | "take is newest, count, sum, mean, min or max"
  bad_comment         | "a comment can't contain a line end other than LF, such as a lone CR"
  garbled             | "this isn't UTF-8 text, or has U+FFFD, which marks where it wasn't"
  second_labels       | "the label table was already given"
  second_key          | "the key was already given"
}

pub data BadLine { number: Int, error: SyntaxError, leaks: Bool = false }

// `parsed` has every line that could be read, so that a typo doesn't hide a leak on another line.
pub data Reading { parsed: JoinSpec = JoinSpec {}, bad_lines: List<BadLine> = [] }

// A saved spec, read back, yields the same spec.
pub proof fn reads_back(written: JoinSpec) {
  claim read(write(written)) == Reading { parsed: written }
}

// No comment that's saved is read as a command, or as more than one line.
pub proof fn comments_are_ignored(comment: Comment) {
  claim is_ignored(comment) and is_one_line(comment)
}

// These words are the full form of this statement.
pub spec fn says(words: [[u8]], statement: Statement) -> Bool {
  match statement {
    :labels(labels) => words.size == 2 and words[0] == "labels" and words[1] == labels
    :key(key) => words.size == 2 and words[0] == "key" and words[1] == key
    :add(name, formula) => {
      is_plain = formula.kind == :newest and name == formula.feature
      words.size == (if is_plain { 8 } else { 12 })
        and starts_add(words, formula)
        and words[6] == "ends"
        and end_of(words[7]) == formula.window.end
        and (is_plain
          or (words[8] == "take"
            and words[9] == formula.kind.name
            and words[10] == "as"
            and words[11] == name))
    }
  }
}

spec fn starts_add(words: [[u8]], formula: Formula) -> Bool {
  words.size >= 6
    and words[0] == "add"
    and words[1] == formula.feature
    and words[2] == "window"
    and length_of(words[3]) == formula.window.length
    and words[4] == "delay"
    and length_of(words[5]) == formula.window.delay
}

// These words state this, with or without each option.
pub spec fn means(words: [[u8]], statement: Statement) -> Bool {
  :add(name, formula) = statement else return says(words, statement)
  has_end = words.size >= 8 and words[6] == "ends"
  take_at = if has_end { 8 } else { 6 }
  has_kind = words.size >= take_at + 2 and words[take_at] == "take"
  as_at = if has_kind { take_at + 2 } else { take_at }
  has_name = words.size >= as_at + 2 and words[as_at] == "as"
  starts_add(words, formula)
    and words.size == (if has_name { as_at + 2 } else { as_at })
    and formula.window.end == (if has_end { end_of(words[7]) } else { -formula.window.delay })
    and (if has_kind { words[take_at + 1] == formula.kind.name } else { formula.kind == :newest })
    and (if has_name { words[as_at + 1] == name } else { is_default_name(name, formula) })
}

spec fn is_default_name(name: [u8], formula: Formula) -> Bool {
  if formula.kind == :newest { return name == formula.feature }
  name
    == formula.feature.bytes
      + "_"
      + formula.kind.name.bytes
      + "_"
      + durations.spelling(formula.window.length)
}

pub spec fn is_ignored(line: Str) -> Bool {
  words = line.word_list()
  words.size == 0 or (words[0].first() == '#' and not has_inner_line_end(line))
}

pub spec fn has_statement(whole: JoinSpec, statement: Statement) -> Bool {
  match statement {
    :labels(labels) => whole.labels == labels
    :key(key) => whole.key == key
    :add(name, formula) => whole.columns.any(each => each.name == name and each.formula == formula)
  }
}

// The line is blank, a comment, or one of the spec's statements.
pub spec fn is_covered(line: Str, whole: JoinSpec) -> Bool {
  is_ignored(line) or any statement: Statement {
    means(line.word_list(), statement) and has_statement(whole, statement)
  }
}

// Every column that one of the lines states is in the spec.
pub spec fn has_columns_of(lines: [Str], whole: JoinSpec) -> Bool {
  every line in lines {
    every statement: Statement {
      if statement is :add(_, _) and means(line.word_list(), statement) {
        has_statement(whole, statement)
      }
    }
  }
}

// The spec has nothing that none of the lines states.
pub spec fn comes_from(whole: JoinSpec, lines: [Str]) -> Bool {
  every statement: Statement {
    if has_statement(whole, statement) {
      any line in lines { means(line.word_list(), statement) }
    }
  }
}

// The comments that come after the last statement of these lines, as they were written.
pub spec fn comments_ending(lines: [Str]) -> [Comment] {
  last = lines.last() else return []
  earlier = comments_ending(lines[..lines.size - 1])
  if not is_ignored(last) { return [] }
  if comments.read(last) is some(comment) { earlier + [comment] } else { earlier }
}

// Each comment is with the first statement below it, or else among the last ones.
pub spec fn has_comments_of(lines: [Str], whole: JoinSpec) -> Bool {
  whole.last_comments == comments_ending(lines) and every index, line in lines {
    every statement: Statement {
      if means(line.word_list(), statement) {
        has_comments(whole, statement, comments_ending(lines[..index]))
      }
    }
  }
}

pub spec fn has_comments(whole: JoinSpec, statement: Statement, above: [Comment]) -> Bool {
  match statement {
    :labels(_) => whole.labels_comments == above
    :key(_) => whole.key_comments == above
    :add(name, _) => whole.columns.any(each => each.name == name and each.comments == above)
  }
}

// The spec has what the text states and no more, and only blank lines and notes were left out.
pub spec fn is_spec_of(accepted: JoinSpec, text: Str) -> Bool {
  has_columns_of(text.lines(), accepted)
    and comes_from(accepted, text.lines())
    and has_comments_of(text.lines(), accepted)
    and every line in text.lines() { is_covered(line, accepted) }
}

// The line isn't blank or a comment, and states nothing, unless it's a second label table or key.
pub spec fn is_bad(line: Str, earlier: [Str]) -> Bool {
  not is_ignored(line) and every statement: Statement {
    if means(line.word_list(), statement) {
      statement is not :add(_, _) and starts_a_line(line.word_list()[0], earlier)
    }
  }
}

pub spec fn starts_a_line(word: [u8], lines: [Str]) -> Bool {
  any line in lines { line.word_list().size > 0 and line.word_list()[0] == word }
}

// The text has each of the spec's statements and comments on a line, in order, and nothing else.
pub spec fn spells(text: [u8], whole: JoinSpec) -> Bool {
  are_spelled(text.line_list(), lines_of(whole))
}

spec fn are_spelled(written: [[u8]], lines: [Line]) -> Bool {
  written.size == lines.size and every i in 0..lines.size { is_spelled(written[i], lines[i]) }
}

spec fn is_spelled(written: [u8], line: Line) -> Bool {
  match line {
    :comment(comment) => written == comment
    :state(statement) => says(written.word_list(), statement)
  }
}

spec fn is_one_line(line: [u8]) -> Bool { not line.has('\n') and line.last() != '\r' }

spec fn has_no_controls(line: [u8]) -> Bool {
  every byte in line { byte >= ' ' }
}

// Each statement is directly below its comments.
pub spec fn lines_of(whole: JoinSpec) -> [Line] {
  (if whole.labels is some(labels) { below(whole.labels_comments, :labels(labels)) } else { [] })
    + (if whole.key is some(key) { below(whole.key_comments, :key(key)) } else { [] })
    + whole.columns.flat_map(each => below(each.comments, :add(each.name, each.formula)))
    + whole.last_comments.map(comment => Line.comment(comment))
}

spec fn below(above: [Comment], statement: Statement) -> [Line] {
  above.map(comment => Line.comment(comment)) + [Line.state(statement)]
}

fn list_lines(whole: JoinSpec) -> List<Line> {
  claim result == lines_of(whole)

  var lines = List<Line>()
  if whole.labels is some(labels) { lines += commented(whole.labels_comments, :labels(labels)) }
  if whole.key is some(key) { lines += commented(whole.key_comments, :key(key)) }
  for column in whole.columns {
    lines += commented(column.comments, :add(column.name, column.formula))
  }

  lines + whole.last_comments.map(comment => Line.comment(comment))
}

fn commented(above: [Comment], statement: Statement) -> List<Line> {
  above.map(comment => Line.comment(comment)) + [Line.state(statement)]
}

pub fn write(written: JoinSpec) -> Text {
  claim spells(result, written)

  var text = ""
  spec var done: [[u8]] = []
  lines = list_lines(written)
  for index, line in lines {
    invariant text == as_text(done) and done.size == index
    invariant every i in 0..index { is_one_line(done[i]) and is_spelled(done[i], lines[i]) }

    spelled = write_line(line)
    text.add("{spelled}\n")
    spec done = done + [spelled.bytes]
  }

  proof lines_read_back(done)
  text
}

fn write_line(line: Line) -> Text {
  claim is_spelled(result, line) and is_one_line(result)

  match line {
    :comment(comment) => comment
    :state(statement) => write_statement(statement)
  }
}

pub fn write_statement(statement: Statement) -> Text {
  claim says(result.word_list(), statement) and has_no_controls(result)

  match statement {
    :labels(labels) => join_words(["labels", labels])
    :key(key) => join_words(["key", key])
    :add(name, Formula { feature, window, kind }) => {
      length = durations.write(window.length)
      delay = durations.write(window.delay)

      // The end is always written, so that the pipeline needn't know the default.
      end = durations.write_end(window.end)
      var words: List<Str> = ["add", feature, "window", length, "delay", delay, "ends", end]
      if kind != :newest or name != feature { words += ["take", kind.name, "as", name] }
      join_words(words)
    }
  }
}

fn join_words(words: [Str]) -> Text {
  proved require every word in words { is_word(word) }
  claim result.word_list() == words and has_no_controls(result)

  words.join(" ")
}

pub fn read(text: Str) -> Reading {
  claim every whole: JoinSpec {
    if spells(text, whole) { result.parsed == whole and result.bad_lines.is_empty() }
  }

  // The rest are about any text, however it was written. No other line can hide a column.
  claim has_columns_of(text.lines(), result.parsed)
  claim comes_from(result.parsed, text.lines())
  claim if result.bad_lines.is_empty() { has_comments_of(text.lines(), result.parsed) }

  // Only an empty text gives the empty spec.
  claim if result == Reading {} { comments.is_empty_text(text) }

  // No line is skipped in silence.
  claim every index, line in text.lines() {
    is_covered(line, result.parsed) or result.bad_lines.any(bad => bad.number == index + 1)
  }

  // A typo doesn't hide a leak on its own line either.
  claim every bad in result.bad_lines {
    text.lines().get(bad.number - 1) is some(line)
      and if seems_to_leak(line.word_list()) { bad.leaks }
  }

  // No good line is reported.
  claim every bad in result.bad_lines {
    text.lines().get(bad.number - 1) is some(line) and is_bad(line, text.lines()[..bad.number - 1])
  }

  var reading = Reading {}
  for index, line in text.lines() {
    spec done = text.lines()[..index]

    invariant every start: JoinSpec {
      if are_spelled(text.line_list()[..index], lines_of(start)) {
        reading.bad_lines.is_empty() and reading.parsed == start
      }
    }

    invariant if reading.bad_lines.is_empty() {
      reading.parsed.last_comments == comments_ending(done)
    }

    invariant if reading.bad_lines.is_empty() {
      every at in 0..index {
        every statement: Statement {
          if means(text.lines()[at].word_list(), statement) {
            has_statement(reading.parsed, statement)
              and has_comments(reading.parsed, statement, comments_ending(text.lines()[..at]))
          }
        }
      }
    }

    invariant if reading == Reading {} {
      done.all(each => each.is_blank() or comments.is_note(each))
    }

    // These two keep the proof about a second label table or key short.
    invariant if reading.parsed.labels is not none { starts_a_line("labels", done) }
    invariant if reading.parsed.key is not none { starts_a_line("key", done) }

    prove every start: JoinSpec { ends_in_last_line(text.line_list()[..index + 1], start) } by {
      last_line_is_spelled(text.line_list()[..index + 1], start)
    }

    read_line(line, edit reading.parsed) catch error {
      reading.bad_lines.push(BadLine { number: index + 1, error, leaks: shows_leak(line) })
    }
  }

  reading
}

// A comment stays among the last ones until there's a statement below it.
fn read_line(line: Str, edit parsed: JoinSpec) {
  proved require not line.has('\n')
  claim every whole: JoinSpec {
    if last_line(whole) is some(last)
        and is_spelled(line, last)
        and old parsed == without_last_line(whole) {
      succeeds and parsed == whole
    }
  }

  claim if succeeds { is_covered(line, parsed) }
  claim if is_ignored(line) { succeeds }
  claim if succeeds and parsed == JoinSpec {} {
    old parsed == JoinSpec {} and (line.is_blank() or comments.is_note(line))
  }

  claim every statement: Statement {
    if means(line.word_list(), statement) {
      succeeds == match statement {
        :labels(_) => (old parsed).labels is none
        :key(_) => (old parsed).key is none
        :add(_, _) => true
      }
    }
  }

  claim every statement: Statement {
    has_statement(parsed, statement)
      == (has_statement(old parsed, statement) or (succeeds and means(line.word_list(), statement)))
  }

  claim every statement: Statement {
    if succeeds and means(line.word_list(), statement) {
      has_comments(parsed, statement, (old parsed).last_comments)
        and parsed.last_comments.is_empty()
    }
  }

  proof no_words_is_blank(line)
  if is_comment(line) {
    if comments.read(line) is some(comment) { parsed.last_comments.push(comment) }
    return
  }

  match read_statement(line.words().list()) {
    :labels(_) if parsed.labels is not none => fail SyntaxError.second_labels
    :key(_) if parsed.key is not none => fail SyntaxError.second_key
    :labels(labels) => {
      parsed.labels = labels
      parsed.labels_comments = replace(edit parsed.last_comments, [])
    }
    :key(key) => {
      parsed.key = key
      parsed.key_comments = replace(edit parsed.last_comments, [])
    }
    :add(name, formula) => {
      parsed.columns.push(Column {
        name,
        formula,
        comments: replace(edit parsed.last_comments, []),
      })
    }
  }
}

// A blank line counts as a comment. Fails for a comment that the pipeline might take for two lines,
// since the second wouldn't have been checked.
pub fn is_comment(line: Str) -> Bool {
  claim (succeeds and result) == is_ignored(line)
  claim if fails { line.word_list()[0].first() == '#' }

  words = line.words().list()
  if words.is_empty() { return true }
  if not words[0].starts_with("#") { return false }
  if has_inner_line_end(line) { fail SyntaxError.bad_comment }
  true
}

pub fn read_statement(words: [Str]) -> Statement {
  claim every statement: Statement {
    if means(words, statement) { succeeds and result == statement }
  }

  claim if succeeds { means(words, result) }

  match words {
    ["labels", labels] => :labels(read_name(labels))
    ["key", key] => :key(read_name(key))
    ["add", feature, "window", length, "delay", delay, ..] => {
      (options, rest) = read_options(words[6..])
      if not rest.is_empty() { fail SyntaxError.bad_add }
      window = read_window(length, delay, options.end)
      formula = Formula { feature: read_name(feature), window, kind: read_kind(options.kind) }
      :add(
        if options.name is some(name) { read_name(name) } else { default_name(formula) },
        formula,
      )
    }
    ["labels", ..] => fail SyntaxError.bad_labels
    ["key", ..] => fail SyntaxError.bad_key
    ["add", ..] => fail SyntaxError.bad_add
    else => fail SyntaxError.unknown_statement
  }
}

// For an `add` line that can be read. It's true if the line has `as`, which is the last option.
pub fn gives_name(line: Str) -> Bool { line.words().list().last_items(2).first() == "as" }

fn read_name(word: Str) -> Name { Name.of(word) else fail SyntaxError.bad_name }

fn default_name(formula: Formula) -> Name {
  claim is_default_name(result, formula)

  if formula.kind == :newest { return formula.feature }
  "{formula.feature}_{formula.kind.name}_{durations.write(formula.window.length)}"
}

// The word after each of `ends`, `take` and `as`.
data Options { end: Str?, kind: Str?, name: Str? }

// Also returns the words that are left over, such as an option that's out of order.
fn read_options(words: [Str]) -> (Options, [Str]) {
  (end, after_end) = read_option(words, "ends")
  (kind, after_kind) = read_option(after_end, "take")
  (name, rest) = read_option(after_kind, "as")
  (Options { end, kind, name }, rest)
}

fn read_option(words: [Str], option: Str) -> (Str?, [Str]) {
  if words is [first, value, ..] and first == option { (value, words[2..]) } else { (none, words) }
}

fn read_kind(word: Str?) -> Kind {
  name = word else return :newest
  Kind.from_name(name) else fail SyntaxError.bad_kind
}

// With no end, the window ends as late as its delay allows.
fn read_window(length_word: Str, delay_word: Str, end_word: Str?) -> Window {
  seconds = durations.read(length_word) else fail SyntaxError.bad_length
  length = Length.of(seconds) else fail SyntaxError.bad_length
  delay = durations.read(delay_word) else fail SyntaxError.bad_delay
  end = if end_word is some(word) {
    durations.read_end(word) else fail SyntaxError.bad_end
  } else {
    -delay
  }

  Window { length, delay, end }
}
