// Unsaved work at each way of ending: the question, signals, and a closed terminal or pipe.
// test/interrupt.py and test/stalled.py have the cases that need a real terminal.
import unix
import server/scenarios { HostProcess, read_file, set_disk_fault, wait, write_file }
import ../main {
  edit_to, leaking_spec, press, saved_spec, start_on_terminal, start_shell, temp_files,
  texts_set_aside, with_tool,
}

with scenarios

test "leaving with unsaved work asks first" {
  leave = each("quit\r", "\u{4}")
  with_tool(() => {
    app = start_on_terminal()
    press(app, "labels fraud\r", "pick the entity key")
    press(app, leave, "Leave without saving?")
    press(app, "n\rkey user\r", "0 features")
    app.type_text("quit\ry\r")
    expect app.wait_for_exit(2s) == 0
    expect read_file("my.join") is none
  })
}

test "leaving with a refused edit asks first, and the edit is still there" {
  leave = each("quit\r", "\u{4}")
  on_disk: Str? = each(none, saved_spec, "oops\n")
  with_tool(() => {
    if on_disk is some(text) { write_file("my.join", text) }
    app = start_on_terminal()
    _ = edit_to(app, leaking_spec)
    press(app, "", "LEAK: the window of user_logins ends 1h after the label time")
    press(app, leave, "Leave without saving?")
    press(app, "n\r", "join>")
    expect edit_to(app, saved_spec).starts_with("{leaking_spec}\n#: LEAK: ")
  })
}

test "an edit that changes only comments is unsaved work" {
  text = each("{saved_spec}", "# new\n{saved_spec}", "# old \n{saved_spec}", "{saved_spec}# old\n")
  with_tool(() => {
    write_file("my.join", "# old\n{saved_spec}")
    app = start_on_terminal()
    expect edit_to(app, text)
      == "# old\n{saved_spec}\n#: add FEATURE window 7d delay 1h [ends label-2h] [take sum] [as NAME]\n\n"
    press(app, "quit\r", "Leave without saving?")
    app.type_text("\u{3}")
    expect app.wait_for_exit(2s) is not none
    expect texts_set_aside() == [text]
  })
}

test "leaving doesn't ask if there's nothing that isn't in the file" {
  (text, keys) = each(
    (saved_spec, ""),
    ("# why\n\n#: a note\n{saved_spec}# last", "# typed\r"),
    (leaking_spec, ""),
    (leaking_spec, "discard\r"),
    (saved_spec, "add user_logins window 1d delay 0s\rremove user_logins\r"),
  )

  with_tool(() => {
    write_file("my.join", text)
    app = start_on_terminal()
    app.type_text("{keys}quit\r")
    expect app.wait_for_exit(2s) == 0 and read_file("my.join") == text
  })
}

test "a shell that can't ask before leaving keeps a refused edit in a file" {
  has_terminal = each(false, true)
  with_tool(() => {
    app = start_shell("dumb", has_terminal: has_terminal)
    _ = edit_to(app, leaking_spec)
    app.type_text("quit\n")
    expect app.wait_for_exit(2s) == 1
    [path] = temp_files() else panic("the draft is the only file")
    expect read_file(path) == leaking_spec
    shown = if has_terminal { app.terminal_output() } else { app.stderr() }
    expect shown.contains("error: the draft wasn't mended; what you wrote is in {path}")
  })
}

test "Ctrl-C at the question before leaving doesn't lose a refused edit" {
  with_tool(() => {
    app = start_on_terminal()
    _ = edit_to(app, leaking_spec)
    press(app, "quit\r", "Leave without saving?")
    app.type_text("\u{3}")
    expect app.wait_for_exit(2s) is not none
    expect texts_set_aside() == [leaking_spec]
  })
}

test "a refused edit that can't be kept in a file is printed" {
  with_tool(() => {
    app = start_shell()
    _ = edit_to(app, "# mine\noops\n")
    set_disk_fault(:error)
    app.close_input()
    expect app.wait_for_exit(2s) == 1
    expect app.stderr().ends_with("\nerror: | # mine\nerror: | oops\n")
  })
}

type Exit = keys(Text) | signal(unix.SignalKind) | closed_input | closed_output

// Ends the shell while it has an unsaved spec and perhaps a draft. Returns the files that it left.
fn work_left_by(app: HostProcess, has_draft: Bool, exit: Exit) -> List<Text> {
  _ = edit_to(app, saved_spec)
  if has_draft { _ = edit_to(app, leaking_spec) }
  match exit {
    :keys(keys) => app.type_text(keys)
    :signal(kind) => app.signal(kind)
    :closed_input => app.close_input()
    :closed_output => {
      app.close_output()
      app.type_text("help\n")
    }
  }

  expect app.wait_for_exit(2s) is not none
  expect read_file("my.join") is none
  texts_set_aside().sorted()
}

test "a yes to leaving keeps nothing" {
  with_tool(() => {
    app = start_on_terminal()
    expect work_left_by(app, true, :keys("quit\ry\r")) == [] and app.exit_code() == 0
  })
}

test "however a terminal's session ends without a yes, its unsaved work is kept" {
  has_draft = each(false, true)
  (term, exit): (Str, Exit) = each(
    ("xterm", :keys("quit\r\u{3}")),
    ("xterm", :keys("\u{4}\u{4}")),
    ("dumb", :keys("quit\n")),
    (each("xterm", "dumb"), :closed_input),
    (each("xterm", "dumb"), :signal(each(:hup, :term, :int))),
  )

  with_tool(() => {
    app = start_shell(term, has_terminal: true)
    expected: List<Text> = if has_draft { [leaking_spec, saved_spec] } else { [saved_spec] }
    expect work_left_by(app, has_draft, exit) == expected
    expect temp_files().all(path => app.terminal_output().contains("is in {path}"))
    expect app.exit_code() != 0
  })
}

test "however a piped session ends, its refused edit is kept" {
  has_draft = each(false, true)
  exit: Exit =
    each(:keys("quit\n"), :closed_input, :closed_output, :signal(each(:hup, :term, :int)))
  with_tool(() => {
    expected: List<Text> = if has_draft { [leaking_spec] } else { [] }
    expect work_left_by(start_shell(), has_draft, exit) == expected
  })
}

// Starts a preview that can't notice a signal, with an unsaved spec and perhaps a draft.
fn start_stuck_preview(term: Str?, has_draft: Bool) -> HostProcess {
  app = start_shell(term else "xterm", has_terminal: term is not none)
  _ = edit_to(app, saved_spec)
  if has_draft { _ = edit_to(app, leaking_spec) }
  set_disk_fault(:stalled("data/features"))
  app.type_text("preview\n")
  wait(1s)
  app
}

test "whatever signals end a stuck preview, unsaved work is set aside once" {
  has_draft = each(false, true)
  term: Str? = each("xterm", "dumb", none)
  first: unix.SignalKind = each(:int, :term, :hup)
  last: unix.SignalKind = if term == "xterm" { each(:term, :hup) } else { each(:int, :term, :hup) }
  recovers = each(false, true)
  with_tool(() => {
    app = start_stuck_preview(term, has_draft)
    for kind in [first, last] {
      app.signal(kind)
      wait(400ms)
    }

    // A real program is killed once its grace period ends, but a simulated one isn't.
    if not recovers { app.signal(:kill) }
    set_disk_fault(:ok)
    expect app.wait_for_exit(10s) is some(code) and code != 0
    var expected: List<Text> = if has_draft { [leaking_spec] } else { [] }
    if term is not none { expected.push(saved_spec) }
    expect texts_set_aside().sorted() == expected
  })
}

test "after any number of Ctrl-Cs, the prompt comes back with the work and leaves no file" {
  has_draft = each(false, true)
  presses = each(0..4)
  pause = each(400ms, 2m)
  with_tool(() => {
    app = start_stuck_preview("xterm", has_draft)
    for _ in 0..presses {
      app.signal(:int)
      wait(pause)
    }

    set_disk_fault(:ok)
    press(app, "", if presses == 0 { "user=bob" } else { "error: " })
    wait(1s)
    expect temp_files() == []
    expect edit_to(app, "").starts_with(if has_draft { leaking_spec } else { saved_spec })
  })
}
