// What the proofs about reading need: how lines split up again, and a half-read spec.
part of spec_text

spec fn as_text(lines: [[u8]]) -> [u8] { lines.flat_map(line => line + "\n") }

proof fn lines_read_back(lines: [[u8]]) {
  require every line in lines { is_one_line(line) }
  claim as_text(lines).line_list() == lines
  decreases lines.size

  if lines.size > 0 {
    lines_read_back(lines[1..])
    prove as_text(lines) == lines[0] + "\n" + as_text(lines[1..])
  }
}

proof fn no_words_is_blank(line: Str) {
  require line.size <= Size.max_items()
  claim if line.word_list().size == 0 { line.is_blank() }

  if line.word_list().size == 0 { spaces_are_blank(line.bytes) }
}

proof fn spaces_are_blank(bytes: [u8]) {
  require every byte in bytes { byte.is_space() }
  claim every char in utf8_chars(bytes) { is_blank_char(char) }
  decreases bytes.size

  if bytes.size > 0 { spaces_are_blank(bytes[1..]) }
}

// Reading a spec's text passes through the spec without its last line, and so on back to nothing.
spec fn last_line(whole: JoinSpec) -> Line? {
  if whole.last_comments.last() is some(comment) { return Line.comment(comment) }
  if whole.columns.last() is some(last) { return Line.state(:add(last.name, last.formula)) }
  if whole.key is some(key) { return Line.state(:key(key)) }
  whole.labels.map(labels => Line.state(:labels(labels)))
}

spec fn without_last_line(whole: JoinSpec) -> JoinSpec {
  if not whole.last_comments.is_empty() {
    JoinSpec { ..whole, last_comments: whole.last_comments[..whole.last_comments.size - 1] }
  } else if whole.columns.last() is some(last) {
    JoinSpec {
      ..whole,
      columns: whole.columns[..whole.columns.size - 1],
      last_comments: last.comments,
    }
  } else if whole.key is not none {
    JoinSpec { ..whole, key: none, key_comments: [], last_comments: whole.key_comments }
  } else {
    JoinSpec { last_comments: whole.labels_comments }
  }
}

spec fn ends_in_last_line(written: [[u8]], whole: JoinSpec) -> Bool {
  if not are_spelled(written, lines_of(whole)) { return true }
  last_written = written.last() else return whole == JoinSpec {}
  last_line(whole) is some(last)
    and is_spelled(last_written, last)
    and are_spelled(written[..written.size - 1], lines_of(without_last_line(whole)))
}

proof fn last_line_is_spelled(written: [[u8]], whole: JoinSpec) {
  claim ends_in_last_line(written, whole)
}
