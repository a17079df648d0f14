// The prompt on a terminal, and the history.
import server/scenarios { read_file, start_command, write_file }
import ../main {
  history_file, keyed_shell, press, saved_spec, shell, start_on_terminal, start_shell, with_tool,
}

with scenarios

test "Tab completes the key's features, and a leak is flagged in place" {
  with_tool(() => {
    app = start_on_terminal()
    press(app, "labels fraud\rkey user\r", "0 features")
    press(app, "add spend\t", "join> add user_spend")
    press(app, " window 7d delay -1h\r", "LEAK: the window of user_spend ends 1h after the label")

    // The line is still there to mend.
    press(app, "\u{7f}\u{7f}\u{7f}\t\r", "1 feature")
    press(app, "save\r", "saved my.join")
    app.type_text("quit\r")
    expect app.wait_for_exit(2s) == 0
    expect read_file("my.join") == saved_spec
  })
}

// A name can't have a byte below the space, but it can have the other control characters.
test "a name from the catalog can't control the terminal" {
  (odd, menu) = each(("\u{9b}", "a?1  b?2"), ("\u{202e}", "a1  b2"))
  with_tool(() => {
    write_file("data/catalog.csv", "feature,entity,delay\na{odd}1,user,0s\nb{odd}2,user,0s\n")
    write_file("my.join", "labels fraud\nkey user\nadd a{odd}1 window 1d delay 0s\n")
    app = start_on_terminal()
    press(app, "show\r", "add a\u{fffd}1 window")
    press(app, "features\r", "b\u{fffd}2  delay")
    press(app, "key shop\r", "1 is a feature of user")
    press(app, "\u{3}add \t\t", menu)
    expect not app.terminal_output().contains(odd)
  })
}

test "pasted commands run in turn" {
  with_tool(() => {
    press(start_on_terminal(), "\u{1b}[200~{saved_spec}\u{1b}[201~\r", "fraud by user: 1 feature")
  })
}

test "a dumb terminal gets plain lines" {
  with_tool(() => {
    app = start_shell("dumb", has_terminal: true)
    press(app, "labels fraud\r", "pick the entity key")
  })
}

test "a later session lists and recalls an earlier one's commands" {
  with_tool(() => {
    _ = shell(["help", "", "labels fraud"])
    press(start_on_terminal(), "\u{1b}[A", "join> labels fraud")
    expect shell(["history"]).stdout == "help\nlabels fraud\nhistory\n"
  })
}

test "two sessions at once both add to the history" {
  with_tool(() => {
    sessions =
      ["# one\n", "# two\n"].map(line => start_command("data my.join", piped_input: line.bytes))
    for session in sessions { expect session.wait_for_exit(5s) == 0 }
    expect shell(["history"]).stdout.lines().sorted() == ["# one", "# two", "history"]
  })
}

test "a history that can't be written gets one warning" {
  with_tool(() => {
    write_file("{history_file}/in_the_way", "")
    ran = keyed_shell(["save"])
    expect ran.exit_code == 0 and ran.stdout == "saved my.join\n"
    expect ran.stderr.starts_with("warning: no history is kept") and ran.stderr.lines().size == 1
  })
}
