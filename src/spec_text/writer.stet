// Writes a spec in its one full form, with each comment above its line.
part of spec_text

fn list_lines(whole: JoinSpec) -> List<Line> {
  claim result == lines_of(whole)

  var lines = List<Line>()
  if whole.labels is some(labels) { lines += commented(whole.labels_comments, :labels(labels)) }
  if whole.key is some(key) { lines += commented(whole.key_comments, :key(key)) }
  for column in whole.columns {
    lines += commented(column.comments, :add(column.name, column.formula))
  }

  lines + whole.last_comments.map(comment => Line.comment(comment))
}

fn commented(above: [Comment], statement: Statement) -> List<Line> {
  above.map(comment => Line.comment(comment)) + [Line.state(statement)]
}

pub fn write(written: JoinSpec) -> Text {
  claim spells(result, written)

  var text = ""
  spec var done: [[u8]] = []
  lines = list_lines(written)
  for index, line in lines {
    invariant text == as_text(done) and done.size == index
    invariant every i in 0..index { is_one_line(done[i]) and is_spelled(done[i], lines[i]) }

    spelled = write_line(line)
    text.add("{spelled}\n")
    spec done = done + [spelled.bytes]
  }

  proof lines_read_back(done)
  text
}

fn write_line(line: Line) -> Text {
  claim is_spelled(result, line) and is_one_line(result)

  match line {
    :comment(comment) => comment
    :state(statement) => write_statement(statement)
  }
}

pub fn write_statement(statement: Statement) -> Text {
  claim says(result.word_list(), statement) and has_no_controls(result)

  match statement {
    :labels(labels) => join_words(["labels", labels])
    :key(key) => join_words(["key", key])
    :add(name, Formula { feature, window, kind }) => {
      length = durations.write(window.length)
      delay = durations.write(window.delay)

      // The end is always written, so that the pipeline needn't know the default.
      end = durations.write_end(window.end)
      var words: List<Str> = ["add", feature, "window", length, "delay", delay, "ends", end]
      if kind != :newest or name != feature { words += ["take", kind.name, "as", name] }
      join_words(words)
    }
  }
}

fn join_words(words: [Str]) -> Text {
  proved require every word in words { is_word(word) }
  claim result.word_list() == words and has_no_controls(result)

  words.join(" ")
}
