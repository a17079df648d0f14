// Columns' names: which are refused, and which get a warning.
import server/scenarios { CommandResult, write_file }
import ../join_spec { Kind }
import ../main {
  added, edit_to, feature_of, keyed_shell, saved_spec, shell, start_shell, with_tool, write_spend,
}

with scenarios

test "a name that gives another window is kept, with a warning" {
  with_tool(() => {
    write_spend(
      ["ann"],
      "id,time,value\nann,2026-03-09T08:00:00Z,20.00\nann,2026-03-01T00:00:00Z,5\n",
    )
    stderr = "warning: user_spend_sum_7d takes sum over 30d\n"
    expect keyed_shell([
      "add user_spend window 30d delay 1h take sum as user_spend_sum_7d",
      "preview",
      "save",
    ])
      == CommandResult {
        stderr,
        stdout: added(1) + """
          user=ann label_time=2026-03-10T12:00:00Z label=1
            user_spend_sum_7d  25  sum of 2, newest stamped 2026-03-09T08:00:00Z
          saved my.join

          """,
      }

    expect shell([]) == CommandResult { stdout: "fraud by user: 1 feature\n", stderr }

    write_file(
      "my.join",
      "labels fraud\nkey user\nadd user_spend window 24h delay 1h take max as user_spend_sum_24h\n",
    )
    expect shell(["show"]) == CommandResult {
      stderr: "warning: user_spend_sum_24h takes max over 1d\n",
      stdout: """
        fraud by user: 1 feature
        labels fraud
        key user
        add user_spend window 1d delay 1h ends label-1h take max as user_spend_sum_24h

        """,
    }
  })
}

test "an add without as gives the line that it replaced, if that was different" {
  with_tool(() => {
    one = "fraud by user: 1 feature\n"
    add = "add user_spend window 7d delay 1h"
    expect keyed_shell(["{add} take sum", "{add} ends label-7d take sum", "show"])
      == CommandResult {
        stderr: "warning: replaced {add} ends label-1h take sum as user_spend_sum_7d\n",
        stdout: "{one}{one}labels fraud\nkey user\n{add} ends label-7d take sum as user_spend_sum_7d\n",
      }

    expect keyed_shell([
      "{add} take sum",
      "add user_spend window 168h delay 60m take sum",
      "{add} ends label-7d take sum as user_spend_sum_7d",
      "add user_spend window 24h delay 1h take sum as user_spend_sum_1d",
      "{add} take max as user_logins_sum_7d",
    ]) == CommandResult { stdout: one + one + added(3) }

    source = "labels fraud\nkey user\n# The batch is late.\n"
    write_file("my.join", "{source}add user_spend window 7d delay 2h\n")
    expect shell(["add user_spend window 30d delay 1h", "show"]) == CommandResult {
      stderr: "warning: replaced add user_spend window 7d delay 2h ends label-2h\n",
      stdout: "{one}{one}{source}add user_spend window 30d delay 1h ends label-1h\n",
    }
  })
}

test "whatever an add changes, the old column is kept, named or reported" {
  windows = ["7d delay 1h", "1d delay 1h", "7d delay 2h ends label-2h", "7d delay 1h ends label-2h"]
  endings = ["", " take sum", " take max as user_spend", " take sum as user_spend_sum_7d"]
  first = "add user_spend window {windows[0]}{each(endings)}"
  second = "add user_spend window {each(windows)}{each(endings)}"
  with_tool(() => {
    had = keyed_shell([first, "show"]).stdout.lines()[3..].join("")
    ran = keyed_shell([first, second, "show"])
    is_lost = not ran.stdout.lines().has(had) and not second.contains(" as ")
    expect ran.exit_code == 0
    expect ran.stderr.lines().filter(line => line.starts_with("warning: replaced")).join("\n")
      == if is_lost { "warning: replaced {had}" } else { "" }
  })
}

// `hours` is none for a word that isn't a duration.
table NamedLength | word: Str | hours: Int? {
  day             | "1d"      | 24
  day_in_hours    | "24h"     | 24
  week            | "7d"      | 168
  nothing         | "0s"      | 0
  typo            | "7w"      | none
  longer_name     | "7d_old"  | none
}

data Naming { is_own_feature: Bool, kind: Kind, length: NamedLength }

test "however a column arrives, it gets one warning exactly if its name misleads" (
  naming: Naming,
  kind: Kind,
  is_week: Bool,
) {
  name = "{feature_of(naming.is_own_feature)}_{naming.kind.name}_{naming.length.word}"
  (window, hours) = if is_week { ("7d", 168) } else { ("1d", 24) }
  misleads = naming.is_own_feature
    and naming.kind != :newest
    and naming.length.hours is some(named_hours)
    and (naming.kind, named_hours) != (kind, hours)
  warning = if misleads { "warning: {name} takes {kind.name} over {window}\n" } else { "" }
  add = "add user_spend window {window} delay 1h take {kind.name} as {name}\n"
  with_tool(() => {
    typed = keyed_shell([add, "add user_logins window 1d delay 0s", "key user", "show", "save"])
    expect typed.exit_code == 0 and typed.stderr == warning
    expect shell([]) == CommandResult { stdout: "fraud by user: 2 features\n", stderr: warning }

    write_file("my.join", saved_spec)
    expect not shell([add.replace("delay 1h", "delay 0s")]).stderr.contains("warning")
    app = start_shell()
    _ = edit_to(app, "{saved_spec}{add}oops\n")
    refusal = app.stderr()
    _ = edit_to(app, saved_spec + add)
    expect not refusal.contains("warning") and app.stderr() == refusal + warning
  })
}

test "each misleading name has its own warning, which can't control the terminal" {
  with_tool(() => {
    write_file("data/catalog.csv", "feature,entity,delay\na\u{202e},user,0s\n")
    adds = ["min", "max"].map(kind => "add a\u{202e} window 1h delay 0s as a\u{202e}_{kind}_1h\n")
    write_file("my.join", "labels fraud\nkey user\n{adds.join("")}")
    expect shell([]).stderr.lines() == [
      "warning: a\u{fffd}_min_1h takes newest over 1h",
      "warning: a\u{fffd}_max_1h takes newest over 1h",
    ]
  })
}

test "a file is refused if two of its columns would get the same name" {
  with_tool(() => {
    add = "add user_spend window"
    write_file("my.join", "{saved_spec}{add} 1d delay 1h take sum\n{add} 24h delay 2h take sum\n")
    ran = shell([])
    expect ran.exit_code == 1
      and ran.stderr.lines()[0] == "error: user_spend_sum_1d is in the spec twice"
  })
}

test "a name with a space or a line end is refused, whether typed, edited or opened" {
  (name, shown) = each(("week\u{a0}", "week\u{a0}"), ("a\u{2028}b", "a\u{fffd}b"))
  line = "add user_spend window 7d delay 1h{each("", " take max")} as {name}"
  message = "error: a column can't be named \"{shown}\", which has a space or a line end in it\n"
  with_tool(() => {
    expect keyed_shell([line, "show"])
      == CommandResult { exit_code: 1, stdout: "labels fraud\nkey user\n", stderr: message }
    expect keyed_shell([line.replace("delay 1h", "delay -1h")]).stderr.starts_with("LEAK: ")

    app = start_shell()
    _ = edit_to(app, saved_spec + line)
    expect app.stderr().starts_with(message)

    write_file("my.join", saved_spec + line)
    opened = shell([])
    expect opened.exit_code == 1 and opened.stderr.starts_with(message)
  })
}

test "a feature with a space in its name keeps it, but its aggregates need as" {
  with_tool(() => {
    write_file("data/catalog.csv", "feature,entity,delay\na\u{a0}b,user,0s\n")
    add = "add a\u{a0}b window 1d delay 0s"
    expect keyed_shell([add, "{add} take sum", "{add} take sum as day", "save"]).stderr
      == "error: a column can't be named \"a\u{a0}b_sum_1d\", which has a space or a line end in it\n"
    expect shell([]) == CommandResult { stdout: "fraud by user: 2 features\n" }
  })
}
