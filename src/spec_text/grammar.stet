// What a spec's text means. These are only for claims, and the reader and writer don't call them.
part of spec_text

// These words are the full form of this statement.
pub spec fn says(words: [[u8]], statement: Statement) -> Bool {
  match statement {
    :labels(labels) => words.size == 2 and words[0] == "labels" and words[1] == labels
    :key(key) => words.size == 2 and words[0] == "key" and words[1] == key
    :add(name, formula) => {
      is_plain = formula.kind == :newest and name == formula.feature
      words.size == (if is_plain { 8 } else { 12 })
        and starts_add(words, formula)
        and words[6] == "ends"
        and end_of(words[7]) == formula.window.end
        and (is_plain
          or (words[8] == "take"
            and words[9] == formula.kind.name
            and words[10] == "as"
            and words[11] == name))
    }
  }
}

spec fn starts_add(words: [[u8]], formula: Formula) -> Bool {
  words.size >= 6
    and words[0] == "add"
    and words[1] == formula.feature
    and words[2] == "window"
    and length_of(words[3]) == formula.window.length
    and words[4] == "delay"
    and length_of(words[5]) == formula.window.delay
}

// These words state this, with or without each option.
pub spec fn means(words: [[u8]], statement: Statement) -> Bool {
  :add(name, formula) = statement else return says(words, statement)
  has_end = words.size >= 8 and words[6] == "ends"
  take_at = if has_end { 8 } else { 6 }
  has_kind = words.size >= take_at + 2 and words[take_at] == "take"
  as_at = if has_kind { take_at + 2 } else { take_at }
  has_name = words.size >= as_at + 2 and words[as_at] == "as"
  starts_add(words, formula)
    and words.size == (if has_name { as_at + 2 } else { as_at })
    and formula.window.end == (if has_end { end_of(words[7]) } else { -formula.window.delay })
    and (if has_kind { words[take_at + 1] == formula.kind.name } else { formula.kind == :newest })
    and (if has_name { words[as_at + 1] == name } else { is_default_name(name, formula) })
}

spec fn is_default_name(name: [u8], formula: Formula) -> Bool {
  if formula.kind == :newest { return name == formula.feature }
  name
    == formula.feature.bytes
      + "_"
      + formula.kind.name.bytes
      + "_"
      + durations.spelling(formula.window.length)
}

pub spec fn is_ignored(line: Str) -> Bool {
  words = line.word_list()
  words.size == 0 or (words[0].first() == '#' and not has_inner_line_end(line))
}

pub spec fn has_statement(whole: JoinSpec, statement: Statement) -> Bool {
  match statement {
    :labels(labels) => whole.labels == labels
    :key(key) => whole.key == key
    :add(name, formula) => whole.columns.any(each => each.name == name and each.formula == formula)
  }
}

// The line is blank, a comment, or one of the spec's statements.
pub spec fn is_covered(line: Str, whole: JoinSpec) -> Bool {
  is_ignored(line) or any statement: Statement {
    means(line.word_list(), statement) and has_statement(whole, statement)
  }
}

// Every column that one of the lines states is in the spec.
pub spec fn has_columns_of(lines: [Str], whole: JoinSpec) -> Bool {
  every line in lines {
    every statement: Statement {
      if statement is :add(_, _) and means(line.word_list(), statement) {
        has_statement(whole, statement)
      }
    }
  }
}

// The spec has nothing that none of the lines states.
pub spec fn comes_from(whole: JoinSpec, lines: [Str]) -> Bool {
  every statement: Statement {
    if has_statement(whole, statement) {
      any line in lines { means(line.word_list(), statement) }
    }
  }
}

// The comments that come after the last statement of these lines, as they were written.
pub spec fn comments_ending(lines: [Str]) -> [Comment] {
  last = lines.last() else return []
  earlier = comments_ending(lines[..lines.size - 1])
  if not is_ignored(last) { return [] }
  if comments.read(last) is some(comment) { earlier + [comment] } else { earlier }
}

// Each comment is with the first statement below it, or else among the last ones.
pub spec fn has_comments_of(lines: [Str], whole: JoinSpec) -> Bool {
  whole.last_comments == comments_ending(lines) and every index, line in lines {
    every statement: Statement {
      if means(line.word_list(), statement) {
        has_comments(whole, statement, comments_ending(lines[..index]))
      }
    }
  }
}

pub spec fn has_comments(whole: JoinSpec, statement: Statement, above: [Comment]) -> Bool {
  match statement {
    :labels(_) => whole.labels_comments == above
    :key(_) => whole.key_comments == above
    :add(name, _) => whole.columns.any(each => each.name == name and each.comments == above)
  }
}

// The spec has what the text states and no more, and only blank lines and notes were left out.
pub spec fn is_spec_of(accepted: JoinSpec, text: Str) -> Bool {
  has_columns_of(text.lines(), accepted)
    and comes_from(accepted, text.lines())
    and has_comments_of(text.lines(), accepted)
    and every line in text.lines() { is_covered(line, accepted) }
}

// The line isn't blank or a comment, and states nothing, unless it's a second label table or key.
pub spec fn is_bad(line: Str, earlier: [Str]) -> Bool {
  not is_ignored(line) and every statement: Statement {
    if means(line.word_list(), statement) {
      statement is not :add(_, _) and starts_a_line(line.word_list()[0], earlier)
    }
  }
}

pub spec fn starts_a_line(word: [u8], lines: [Str]) -> Bool {
  any line in lines { line.word_list().size > 0 and line.word_list()[0] == word }
}

// The text has each of the spec's statements and comments on a line, in order, and nothing else.
pub spec fn spells(text: [u8], whole: JoinSpec) -> Bool {
  are_spelled(text.line_list(), lines_of(whole))
}

spec fn are_spelled(written: [[u8]], lines: [Line]) -> Bool {
  written.size == lines.size and every i in 0..lines.size { is_spelled(written[i], lines[i]) }
}

spec fn is_spelled(written: [u8], line: Line) -> Bool {
  match line {
    :comment(comment) => written == comment
    :state(statement) => says(written.word_list(), statement)
  }
}

spec fn is_one_line(line: [u8]) -> Bool { not line.has('\n') and line.last() != '\r' }

spec fn has_no_controls(line: [u8]) -> Bool {
  every byte in line { byte >= ' ' }
}

// Each statement is directly below its comments.
pub spec fn lines_of(whole: JoinSpec) -> [Line] {
  (if whole.labels is some(labels) { below(whole.labels_comments, :labels(labels)) } else { [] })
    + (if whole.key is some(key) { below(whole.key_comments, :key(key)) } else { [] })
    + whole.columns.flat_map(each => below(each.comments, :add(each.name, each.formula)))
    + whole.last_comments.map(comment => Line.comment(comment))
}

spec fn below(above: [Comment], statement: Statement) -> [Line] {
  above.map(comment => Line.comment(comment)) + [Line.state(statement)]
}
