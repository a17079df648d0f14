// Opens a spec's text in the user's editor.
import io
import printf
import user
import ./comments { is_note, note_mark }
import ./wording { Refusal }

// The notes go below the text, so that the line numbers in them stay right.
pub fn open(text: Str, notes: [Text]) -> Text {
  claim if succeeds { not comments.is_empty_text(result) }

  outcome = user.any_editor(with_notes(text, notes), io.temp_folder(), ".join") catch e {
    fail Refusal.of(e.unquoted())
  }

  match outcome {
    :saved(edited) => {
      // People empty the editor to back out, as in git.
      kept = without_notes(edited)
      if comments.is_empty_text(kept) {
        fail Refusal.of("the edit was empty, so nothing has changed")
      }

      kept
    }
    :no_editor => fail Refusal.of("set VISUAL or EDITOR to your editor")
    :failed(_) => fail Refusal.of("the editor failed, so nothing has changed")
    :draft_left(path, _) => {
      fail Refusal.of("the editor failed, so nothing has changed; what you wrote is in {path}")
    }
  }
}

// Returns the numbers of the lines that have U+FFFD. The editor's text comes back with that for any
// bytes that weren't UTF-8, and it can't be told from one that the user wrote.
pub fn find_garbled(edited: Str) -> List<Int> {
  claim result.is_empty() == every line in edited.lines() { not line.contains("\u{fffd}") }

  var garbled = List<Int>()
  for index, line in edited.lines() {
    if line.contains("\u{fffd}") { garbled.push(index + 1) }
  }

  garbled
}

// The last line is blank, since vi would carry the mark over to a line that's added after a note.
fn with_notes(text: Str, notes: [Text]) -> Text {
  // A note may quote a name with a line end in it, and would then come back as the user's text.
  lines = notes.map(note => "{note_mark} {printf.replace_control_chars(note)}\n")
  "{without_notes(text)}\n{lines.join("")}\n"
}

// Blank lines at the end go too, but not the spaces at the end of a last comment.
fn without_notes(text: Str) -> Text {
  var lines = text.lines().filter(line => not is_note(line))
  while lines.last() is some(last) and last.trim().is_empty() { _ = lines.pop() }
  "{lines.join("\n")}\n"
}

test "notes are added below the text, and removed wherever they end up" {
  expect with_notes("key a", ["one", "two"]) == "key a\n\n#: one\n#: two\n\n"
  expect without_notes(with_notes("key a\n", ["one"])) == "key a\n"
  expect without_notes("# mine\n#: one\nkey a\n#: two") == "# mine\nkey a\n"
  expect without_notes(with_notes("# mine \t\n \n", ["one"])) == "# mine \t\n"
}

test "a line that isn't a note is kept wherever it is" {
  line = each("add a window 1d delay -1h", "add a#: window 1d delay -1h", "oops #: one", " #: mine")
  expect without_notes("{line}\n#: one\n{line}\r\n#: two\n\n{line}") == "{line}\n{line}\n\n{line}\n"
}
