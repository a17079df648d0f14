// The lines of a spec's text that are only there for people to read.

// A line that's kept as the user wrote it. It reads back as itself, and never as a command.
pub type Comment = Text where can_keep(it)

pub fn can_keep(line: Str) -> Bool {
  line.words().list().first() is some(word)
    and word.starts_with("#")
    and not is_note(line)
    and not has_inner_line_end(line)
    and not line.has('\n')
    and not line.ends_with("\r")
}

// Returns none for a blank line or a note. A CR at the end would join the LF that's written after
// it, so it counts as part of the line end.
pub fn read(line: Str) -> Comment? {
  claim if result is some(comment) {
    line.starts_with(comment) and every byte in line.bytes[comment.size..] { byte == '\r' }
  }

  // No comment of the user's is lost.
  claim if line.word_list().size > 0 and not line.has('\n') and not has_inner_line_end(line) {
    (result is not none) == (line.word_list()[0].first() == '#' and not line.starts_with("#:"))
  }

  Comment.of(line.trim_end_chars("\r"))
}

// Marks the lines that the editor adds for the user to read, which are never kept.
pub const note_mark = "#:"

pub fn is_note(line: Str) -> Bool { line.starts_with(note_mark) and not has_inner_line_end(line) }

pub fn is_empty_text(text: Str) -> Bool {
  text.lines().all(line => line.is_blank() or is_note(line))
}

// Other programs also end a line at some of these, as Python's splitlines does at all of them.
const other_line_ends = [
  "\r",
  "\u{b}",
  "\u{c}",
  "\u{1c}",
  "\u{1d}",
  "\u{1e}",
  "\u{85}",
  "\u{2028}",
  "\u{2029}",
]

pub fn has_inner_line_end(line: Str) -> Bool {
  other_line_ends.any(end => line.trim().contains(end))
}
