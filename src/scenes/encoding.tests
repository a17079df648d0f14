// Text that isn't UTF-8, however it arrives.
import server/scenarios { read_file, run_command, wait, write_file }
import ../main { edit_to, saved_spec, shell, start_shell, texts_set_aside, with_tool }

with scenarios

// Each Char of the text becomes one byte.
fn latin_1(text: Str) -> List<u8> { text.char_list().map(c => u8(Int(c))) }

test "a piped command that isn't UTF-8 is refused, and the rest carry on" {
  with_tool(() => {
    input = latin_1("labels fraud\nkey user\nadd user_spend window 7d delay 1h as coût\nsave\n")
    ran = run_command("data my.join", input: input)
    expect ran.exit_code == 1 and read_file("my.join") == "labels fraud\nkey user\n"
    expect ran.stderr
      == "error: this isn't UTF-8 text: add user_spend window 7d delay 1h as co\u{fffd}t\n"
  })
}

test "an edit that isn't UTF-8 is refused by its line, and kept as a draft" {
  with_tool(() => {
    write_file("my.join", saved_spec)
    app = start_shell()
    edited = "{saved_spec}# café\nadd user_logins window 1d delay 0s\n"
    _ = edit_to(app, latin_1(edited))
    app.type_text("save\n")
    app.close_input()
    expect app.wait_for_exit(2s) == 1 and read_file("my.join") == saved_spec
    expect app.stderr().starts_with("error: line 4: this isn't UTF-8 text")
    expect texts_set_aside() == [edited.replace("é", "\u{fffd}")]
  })
}

test "a file that has U+FFFD still opens, and commands may have any letters" {
  with_tool(() => {
    text = "# caf\u{fffd}\n{saved_spec}"
    write_file("my.join", text)
    add = "add user_spend window 7d delay 1h ends label-1h take sum as co{each("û", "\u{fffd}")}t\n"
    ran = shell([add, "save"])
    expect ran.exit_code == 0 and ran.stderr == "" and read_file("my.join") == text + add
  })
}

// Side by side, the pieces of a letter may make a whole one.
table Piece  | bytes: [u8] {
  ascii      | [0x61]
  two_bytes  | [0xc3, 0xbb]
  four_bytes | [0xf0, 0xa0, 0x80, 0x80]
  first_byte | [0xc3]
  cut_short  | [0xe9, 0x80]
  last_byte  | [0xb1]
  never_used | [0xfb]
  surrogate  | [0xed, 0xa0, 0x80]
}

type Pieces = List<Piece> where it.size <= 3
type Route = piped | dumb_terminal | typed | pasted | edited

test "however bytes arrive, they're saved as they are or refused, and hide no leak" (
  pieces: Pieces,
  leaks: Bool,
) {
  route = each(Route.all)
  start =
    "add user_spend window 7d delay 1h ends label{if leaks { "+" } else { "-" }}1h take sum as n"
  line = concat([start, pieces.flat_map(piece => copy piece.bytes)])
  source = "labels fraud\nkey user\n"
  with_tool(() => {
    write_file("my.join", source)
    term = if route is :dumb_terminal { "dumb" } else { "xterm" }
    has_terminal = route is not :piped | :edited
    app = start_shell(term, has_terminal: has_terminal)
    wait(1s)
    match route {
      :piped | :dumb_terminal => app.type_bytes(concat([line, "\n"]))

      // Ctrl-C clears a line that the prompt has refused in place. Up mustn't bring back a bad one.
      :typed => app.type_bytes(concat([line, "\r\u{3}\u{1b}[A\r\u{3}"]))
      :pasted => app.type_bytes(concat(["\u{1b}[200~key user\n", line, "\u{1b}[201~\r\u{1b}[A\r"]))
      :edited => {
        // A draft that comes back with its marks is still refused.
        _ = edit_to(app, concat([source, line]))
        _ = edit_to(app, concat([source, line]).utf8_lossy())
      }
    }

    app.type_text("save\n")
    wait(5s)
    is_utf8 = line.utf8() is not none
    expect scenarios.read_file_bytes("my.join")
      == if is_utf8 and not leaks { concat([source, line, "\n"]) } else { copy source.bytes }
    shown = if has_terminal { app.terminal_output() } else { app.stderr() }
    expect shown.contains("LEAK: ") == leaks

    // The prompt gives a leak in place, before the line is entered.
    if route is not :typed or not leaks { expect shown.contains("isn't UTF-8 text") != is_utf8 }
  })
}
