// The commands of past sessions. They're a convenience, so trouble with them is only a warning.
import file_details
import io
import settings
import extra/prompt
import ./output

// `folder` is none once the history has turned out to be unusable, so that we only warn once.
pub type History { folder: Path? }

pub fn History.open() -> History {
  folder = make_folder() catch e {
    output.warn("no history is kept: {e}")
    return History { folder: none }
  }

  History { folder }
}

fn make_folder() -> Path fails settings.Invalid | io.Error {
  folder = settings.path("XDG_STATE_HOME/joinspec")
    else settings.path("HOME/.local/state/joinspec")
    else fail settings.invalid("HOME", "it isn't set")
  io.make_private_folders(folder)
  folder
}

// Returns the commands of all sessions, oldest first.
pub fn History.entries(edit self) -> List<Text> {
  folder = @folder else return []
  contents = io.read("{folder}/history") catch e {
    if e.reason is not :missing { @give_up(e) }
    return []
  }

  prompt.parse_history(contents, Int.max_value())
}

pub fn History.record(edit self, line: Str) {
  folder = @folder else return
  file_details.append("{folder}/history", prompt.encode_history_entry(line), 0o600) catch e {
    @give_up(e)
  }
}

fn History.give_up(edit self, failure: io.Error) {
  output.warn("no history is kept: {failure.unquoted()}")
  @folder = none
}
