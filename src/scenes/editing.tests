// The editor and drafts. test/editor.sh has the cases that need a real editor.
import server/scenarios { read_file, write_file }
import ../main {
  edit_to, install_editor, leaking_spec, saved_spec, shell, start_shell, texts_set_aside, with_tool,
}

with scenarios

const empty_edit = "error: the edit was empty, so nothing has changed\n"

test "edit needs an editor, and discard needs a draft" {
  with_tool(() => {
    expect shell(["edit", "discard"]).stderr.lines()
      == ["error: set VISUAL or EDITOR to your editor", "error: there's no draft to discard"]
  })
}

test "a draft outlasts a failed editor and every refused command" {
  with_tool(() => {
    write_file("my.join", saved_spec)
    app = start_shell()
    _ = edit_to(app, leaking_spec)
    app.type_text("labels fraud\nremove user_spend\nsave\nsave force\noops\npreview 0\n")
    install_editor(exit_code: 1)
    _ = edit_to(app, "given up")
    install_editor()
    expect edit_to(app, "labels closures").starts_with(leaking_spec)
    expect app.stderr().count("the draft was refused") == 5
    expect read_file("my.join") == saved_spec
  })
}

test "an empty edit is called off, and leaves the spec and any draft" {
  text = each("", "\n \t\r\n\n", "\n#: a note\n\n", "\u{feff}#: one\r\n\u{feff}#: two", "\u{a0}\n")
  draft: Str? = each(none, leaking_spec)
  with_tool(() => {
    write_file("my.join", saved_spec)
    app = start_shell()
    if draft is some(refused) { _ = edit_to(app, refused) }
    errors_before = app.stderr().size
    _ = edit_to(app, text)
    expect app.stderr()[errors_before..] == empty_edit

    app.type_text("show\n")
    app.close_input()
    expect app.wait_for_exit(2s) == 1 and app.stdout() == "fraud by user: 1 feature\n{saved_spec}"
    expect texts_set_aside().first() == draft
  })
}

test "an edit with just the editor's own notes is empty, whatever they quote" {
  with_tool(() => {
    write_file("my.join", "labels a\u{2028}b\n")
    app = start_shell()
    given = edit_to(app, "")
    _ = edit_to(app, given.cut('\n').1 else panic("the notes are below the text"))
    expect app.stderr().ends_with(empty_edit.repeat(2))
  })
}

test "an edit with only a comment isn't empty" {
  with_tool(() => {
    write_file("my.join", saved_spec)
    app = start_shell()
    _ = edit_to(app, each("# start again\n", " #: mine\n"))
    expect app.stderr() == "" and app.stdout().ends_with("pick a label table: labels TABLE\n")
  })
}
