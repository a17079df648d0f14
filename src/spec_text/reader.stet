// Reads a spec's text however it was written, and carries on past the lines that are wrong.
part of spec_text

pub fn read(text: Str) -> Reading {
  claim every whole: JoinSpec {
    if spells(text, whole) { result.parsed == whole and result.bad_lines.is_empty() }
  }

  // The rest are about any text, however it was written. No other line can hide a column.
  claim has_columns_of(text.lines(), result.parsed)
  claim comes_from(result.parsed, text.lines())
  claim if result.bad_lines.is_empty() { has_comments_of(text.lines(), result.parsed) }

  // Only an empty text gives the empty spec.
  claim if result == Reading {} { comments.is_empty_text(text) }

  // No line is skipped in silence.
  claim every index, line in text.lines() {
    is_covered(line, result.parsed) or result.bad_lines.any(bad => bad.number == index + 1)
  }

  // A typo doesn't hide a leak on its own line either.
  claim every bad in result.bad_lines {
    text.lines().get(bad.number - 1) is some(line)
      and if seems_to_leak(line.word_list()) { bad.leaks }
  }

  // No good line is reported.
  claim every bad in result.bad_lines {
    text.lines().get(bad.number - 1) is some(line) and is_bad(line, text.lines()[..bad.number - 1])
  }

  var reading = Reading {}
  for index, line in text.lines() {
    spec done = text.lines()[..index]

    invariant every start: JoinSpec {
      if are_spelled(text.line_list()[..index], lines_of(start)) {
        reading.bad_lines.is_empty() and reading.parsed == start
      }
    }

    invariant if reading.bad_lines.is_empty() {
      reading.parsed.last_comments == comments_ending(done)
    }

    invariant if reading.bad_lines.is_empty() {
      every at in 0..index {
        every statement: Statement {
          if means(text.lines()[at].word_list(), statement) {
            has_statement(reading.parsed, statement)
              and has_comments(reading.parsed, statement, comments_ending(text.lines()[..at]))
          }
        }
      }
    }

    invariant if reading == Reading {} {
      done.all(each => each.is_blank() or comments.is_note(each))
    }

    // These two keep the proof about a second label table or key short.
    invariant if reading.parsed.labels is not none { starts_a_line("labels", done) }
    invariant if reading.parsed.key is not none { starts_a_line("key", done) }

    prove every start: JoinSpec { ends_in_last_line(text.line_list()[..index + 1], start) } by {
      last_line_is_spelled(text.line_list()[..index + 1], start)
    }

    prove every start: JoinSpec {
      if are_spelled(text.line_list()[..index + 1], lines_of(start)) {
        reading.bad_lines.is_empty()
          and reading.parsed == without_last_line(start)
          and last_line(start) is some(last)
          and is_spelled(line, last)
      }
    }

    read_line(line, edit reading.parsed) catch error {
      reading.bad_lines.push(BadLine { number: index + 1, error, leaks: shows_leak(line) })
    }
  }

  reading
}

// A comment stays among the last ones until there's a statement below it.
fn read_line(line: Str, edit parsed: JoinSpec) {
  proved require not line.has('\n')
  claim every whole: JoinSpec {
    if last_line(whole) is some(last)
        and is_spelled(line, last)
        and old parsed == without_last_line(whole) {
      succeeds and parsed == whole
    }
  }

  claim if succeeds { is_covered(line, parsed) }
  claim if is_ignored(line) { succeeds }
  claim if succeeds and parsed == JoinSpec {} {
    old parsed == JoinSpec {} and (line.is_blank() or comments.is_note(line))
  }

  claim every statement: Statement {
    if means(line.word_list(), statement) {
      succeeds == match statement {
        :labels(_) => (old parsed).labels is none
        :key(_) => (old parsed).key is none
        :add(_, _) => true
      }
    }
  }

  claim every statement: Statement {
    has_statement(parsed, statement)
      == (has_statement(old parsed, statement) or (succeeds and means(line.word_list(), statement)))
  }

  claim every statement: Statement {
    if succeeds and means(line.word_list(), statement) {
      has_comments(parsed, statement, (old parsed).last_comments)
        and parsed.last_comments.is_empty()
    }
  }

  proof no_words_is_blank(line)
  match kind_of(line) {
    :blank => {}
    :comment => if comments.read(line) is some(comment) { parsed.last_comments.push(comment) }
    :broken_comment => fail SyntaxError.bad_comment
    :command => add_statement(read_statement(line.words().list()).statement, edit parsed)
  }
}

fn add_statement(statement: Statement, edit parsed: JoinSpec) {
  match statement {
    :labels(_) if parsed.labels is not none => fail SyntaxError.second_labels
    :key(_) if parsed.key is not none => fail SyntaxError.second_key
    :labels(labels) => {
      parsed.labels = labels
      parsed.labels_comments = replace(edit parsed.last_comments, [])
    }
    :key(key) => {
      parsed.key = key
      parsed.key_comments = replace(edit parsed.last_comments, [])
    }
    :add(name, formula) => {
      parsed.columns.push(Column {
        name,
        formula,
        comments: replace(edit parsed.last_comments, []),
      })
    }
  }
}

// The pipeline might take a broken comment for two lines, and the second wouldn't have been
// checked.
pub type LineKind = blank | comment | broken_comment | command

pub fn kind_of(line: Str) -> LineKind {
  claim (result is :blank | :comment) == is_ignored(line)
  claim if result is :broken_comment { line.word_list()[0].first() == '#' }

  words = line.words().list()
  if words.is_empty() { return :blank }
  if not words[0].starts_with("#") { return :command }
  if has_inner_line_end(line) { :broken_comment } else { :comment }
}

pub fn read_statement(words: [Str]) -> Stated {
  claim every statement: Statement {
    if means(words, statement) { succeeds and result.statement == statement }
  }

  claim if succeeds { means(words, result.statement) }

  match words {
    ["labels", labels] => Stated { statement: :labels(read_name(labels)) }
    ["key", key] => Stated { statement: :key(read_name(key)) }
    ["add", feature, "window", length, "delay", delay, ..] => {
      (options, rest) = read_options(words[6..])
      if not rest.is_empty() { fail SyntaxError.bad_add }
      window = read_window(length, delay, options.end)
      formula = Formula { feature: read_name(feature), window, kind: read_kind(options.kind) }
      name = if options.name is some(word) { read_name(word) } else { default_name(formula) }
      Stated { statement: :add(name, formula), has_as: options.name is not none }
    }
    ["labels", ..] => fail SyntaxError.bad_labels
    ["key", ..] => fail SyntaxError.bad_key
    ["add", ..] => fail SyntaxError.bad_add
    else => fail SyntaxError.unknown_statement
  }
}

fn read_name(word: Str) -> Name { Name.of(word) else fail SyntaxError.bad_name }

fn default_name(formula: Formula) -> Name {
  claim is_default_name(result, formula)

  if formula.kind == :newest { return formula.feature }
  "{formula.feature}_{formula.kind.name}_{durations.write(formula.window.length)}"
}

// The word after each of `ends`, `take` and `as`.
data Options { end: Str?, kind: Str?, name: Str? }

// Also returns the words that are left over, such as an option that's out of order.
fn read_options(words: [Str]) -> (Options, [Str]) {
  (end, after_end) = read_option(words, "ends")
  (kind, after_kind) = read_option(after_end, "take")
  (name, rest) = read_option(after_kind, "as")
  (Options { end, kind, name }, rest)
}

fn read_option(words: [Str], option: Str) -> (Str?, [Str]) {
  if words is [first, value, ..] and first == option { (value, words[2..]) } else { (none, words) }
}

fn read_kind(word: Str?) -> Kind {
  name = word else return :newest
  Kind.from_name(name) else fail SyntaxError.bad_kind
}

// With no end, the window ends as late as its delay allows.
fn read_window(length_word: Str, delay_word: Str, end_word: Str?) -> Window {
  seconds = durations.read(length_word) else fail SyntaxError.bad_length
  length = Length.of(seconds) else fail SyntaxError.bad_length
  delay = durations.read(delay_word) else fail SyntaxError.bad_delay
  end = if end_word is some(word) {
    durations.read_end(word) else fail SyntaxError.bad_end
  } else {
    -delay
  }

  Window { length, delay, end }
}
