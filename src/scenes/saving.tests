// Saving a spec and opening it again, with its comments, beside other sessions and through
// failures.
import server/scenarios {
  CommandResult, becomes_true, check_all_or_nothing, read_file, set_disk_fault, start_command,
  write_file,
}
import ../main {
  edit_to, history_file, keyed_shell, press, saved_spec, shell, start_on_terminal, start_shell,
  with_tool,
}

with scenarios

test "a saved spec is the same spec in the next session" {
  with_tool(() => {
    expect keyed_shell(["save", "add user_spend window 168h delay 60m", "save"])
      == CommandResult { stdout: "saved my.join\nfraud by user: 1 feature\nsaved my.join\n" }
    expect read_file("my.join") == saved_spec
    expect shell(["show"]) == CommandResult { stdout: "fraud by user: 1 feature\n{saved_spec}" }
  })
}

test "a spec with no key isn't saved" {
  with_tool(() => {
    expect shell(["labels fraud", "save"]).stderr == "error: pick a key first\n"
    expect read_file("my.join") is none
  })
}

test "comments stay above their lines through changes and saves" {
  with_tool(() => {
    write_file(
      "my.join",
      """
        # Fraud, second model

        labels fraud
        # The batch lands late.
          #   So wait 2h.
        add user_spend window 24h delay 2h
        #: a note left by the editor
        # One row for each account.
        key user

        # add user_spend window 1d delay 0s ends label+1h
        """,
    )

    changes = [
      "# This one is piped.",
      "add user_spend window 7d delay 3h",
      "add user_logins window 1d delay 0s",
      "save",
    ]
    expect shell(changes).exit_code == 0
    saved = """
      # Fraud, second model
      labels fraud
      # One row for each account.
      key user
      # The batch lands late.
        #   So wait 2h.
      add user_spend window 7d delay 3h ends label-3h
      add user_logins window 1d delay 0s ends label
      # add user_spend window 1d delay 0s ends label+1h

      """
    expect read_file("my.join") == saved
    expect shell(["show"]) == CommandResult { stdout: "fraud by user: 2 features\n{saved}" }

    again = ["remove user_spend", "add user_spend window 1d delay 1h", "show"]
    expect shell(again).stdout.lines()[6..] == [
      "key user",
      "add user_logins window 1d delay 0s ends label",
      "add user_spend window 1d delay 1h ends label-1h",
      "# add user_spend window 1d delay 0s ends label+1h",
    ]
  })
}

test "a table or a key that's changed keeps its comments, but a cleared key doesn't" {
  (changes, text) = each(
    ("key shop\nlabels closures", "# a\nlabels closures\n# b\nkey shop\n# c\n"),
    ("labels closures\nkey shop", "# a\nlabels closures\nkey shop\n# c\n"),
  )

  with_tool(() => {
    write_file("my.join", "# a\nlabels fraud\n# b\nkey user\n# c\n")
    expect shell([changes, "save"]).exit_code == 0 and read_file("my.join") == text
  })
}

test "show replaces a comment's control characters, and the file keeps them" {
  with_tool(() => {
    text = "#\ta\u{1b}[2J\u{202e}\n{saved_spec}"
    write_file("my.join", text)
    expect shell(["show", "save"]).stdout.lines()[1] == "#\u{fffd}a\u{fffd}[2J\u{fffd}"
    expect read_file("my.join") == text
  })
}

test "no comment hides what another reader would take for a line" {
  // These are all the line ends that Unicode or Python's splitlines has, apart from LF.
  end = each("\r", "\u{b}", "\u{c}", "\u{1c}", "\u{1d}", "\u{1e}", "\u{85}", "\u{2028}", "\u{2029}")
  hidden = "add user_logins window 1d delay 0s{each("", " ends label+2h")}"
  line = "{each("# why", "#: note")}{end}{hidden}\n"
  with_tool(() => {
    expect keyed_shell([line]).exit_code == 1

    app = start_shell()
    _ = edit_to(app, saved_spec + line)
    expect app.stderr().starts_with("error: line 4: ")

    write_file("my.join", saved_spec + line)
    opened = shell([])
    expect opened.exit_code == 1 and opened.stderr.starts_with("error: line 4: ")
  })
}

test "of two sessions that save at once, one is refused and can still save" {
  with_tool(() => {
    keys = ["user", "shop"]
    sessions = keys.map(_ => start_command("data my.join"))
    for index, session in sessions { session.type_text("labels fraud\nkey {keys[index]}\n") }
    expect becomes_true(1s, () => sessions.all(session => session.stdout().contains("0 features")))

    for session in sessions { session.type_text("save\n") }
    expect becomes_true(5s, () => sessions.any(session => not session.stderr().is_empty()))
    loser = if sessions[0].stderr().is_empty() { 1 } else { 0 }
    expect sessions[loser].stderr()
      == "error: my.join has changed since it was read; save force overwrites it\n"
    expect read_file("my.join") == "labels fraud\nkey {keys[1 - loser]}\n"

    sessions[loser].type_text("save force\n")
    for session in sessions { session.close_input() }
    expect sessions[loser].wait_for_exit(5s) == 1 and sessions[1 - loser].wait_for_exit(5s) == 0
    expect read_file("my.join") == "labels fraud\nkey {keys[loser]}\n"
  })
}

test "a save doesn't overwrite a change that was made after the file was opened" {
  with_tool(() => {
    write_file("my.join", saved_spec)
    app = start_on_terminal()
    write_file("my.join", "{saved_spec}# theirs\n")
    press(app, "remove user_spend\rsave\r", "my.join has changed since it was read")
    expect read_file("my.join") == "{saved_spec}# theirs\n"
    press(app, "quit\r", "Leave without saving?")
  })
}

test "whatever fails during a save, the file has the old spec or the new one" {
  with_tool(() => {
    write_file("my.join", saved_spec)
    check_all_or_nothing(
      "data my.join",
      input: "add user_logins window 1d delay 0s\nsave\n",
      ignored_files: [history_file],  // It's a log, which grows with every try.
    )
  })
}

test "after a failed save, leaving asks first, and the spec can still be saved" {
  with_tool(() => {
    app = start_on_terminal()
    press(app, saved_spec, "1 feature")
    set_disk_fault(each(:full, :error, :error_after(1)))
    press(app, "save\r", "the save failed")
    set_disk_fault(:ok)
    press(app, "quit\r", "Leave without saving?")
    press(app, "n\rsave\r", "saved my.join")
    expect read_file("my.join") == saved_spec
  })
}
