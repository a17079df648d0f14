// The commands that build a spec, and those that list features and commands.
import server/scenarios { CommandResult, write_file }
import ../main { keyed_shell, shell, with_tool }

with scenarios

test "features are added, changed in place and removed" {
  with_tool(() => {
    ran = keyed_shell([
      "add user_spend window 7d delay 1h",
      "add user_logins window 1h delay 0s",
      "add user_spend window 48h delay 2h ends label-1d",
      "show",
      "remove user_spend",
      "quit",
      "show",
    ])

    expect ran == CommandResult {
      stderr: "warning: replaced add user_spend window 7d delay 1h ends label-1h\n",
      stdout: """
        fraud by user: 1 feature
        fraud by user: 2 features
        fraud by user: 2 features
        labels fraud
        key user
        add user_spend window 2d delay 2h ends label-1d
        add user_logins window 1h delay 0s ends label
        fraud by user: 1 feature

        """,
    }
  })
}

test "a refused command says why, changes nothing and makes the exit code 1" {
  (line, message) = each(
    (
      "add user_spend window 1d delay 1h ends label+2h",
      "LEAK: the window of user_spend ends 2h after the label time",
    ),
    (
      "add user_logins window 1d delay -1s",
      "LEAK: the window of user_logins ends 1s after the label time",
    ),
    (
      "add user_spend window 1d delay 1h ends label-59m",
      "error: with a delay of 1h, the window of user_spend has to end by label-1h, not label-59m",
    ),
    (
      "add user_spend window 1d delay 0s",
      "error: the catalog says that user_spend needs a delay of at least 1h",
    ),
    ("add shop_spend window 1d delay 0s", "error: shop_spend is a feature of shop, not of user"),
    ("add typo window 1d delay 0s", "error: typo isn't in the catalog"),
    (
      "add user_spend window 1d delay 1h ends label+2h as week",
      "LEAK: the window of week ends 2h after the label time",
    ),
    (
      "add user_spend window 1d delay 1h ends label as week",
      "error: with a delay of 1h, the window of week has to end by label-1h, not label",
    ),
    (
      "add user_spend window 1d delay 0s as week",
      "error: the catalog says that user_spend (for the column week) needs a delay of at least 1h",
    ),
    (
      "add shop_spend window 1d delay 0s as week",
      "error: shop_spend (for the column week) is a feature of shop, not of user",
    ),
    (
      "add typo window 1d delay 0s as week",
      "error: typo (for the column week) isn't in the catalog",
    ),
    (
      "add user_spend window 1d delay 1h as user",
      "error: a column can't be named user, which the label table has",
    ),
    (
      "add user_spend window 1d delay 1h as user_logins",
      "error: user_logins is already a column of user_logins",
    ),
    (
      "add user_spend window 1d delay -1h as user_logins",
      "LEAK: the window of user_logins ends 1h after the label time\nerror: user_logins is already a column of user_logins",
    ),
    ("key shop", "error: user_logins is a feature of user, not of shop"),
    ("labels closures", "error: user isn't a key column of closures"),
    ("labels typo", "error: there's no label table named typo"),
    ("remove user_spend", "error: user_spend isn't in the spec"),
    ("remove", "error: usage: remove NAME"),
    ("key", "error: usage: key COLUMN"),
    ("jo\u{1b}in", "error: there's no command jo\u{fffd}in; try help"),
  )

  with_tool(() => {
    kept = "add user_logins window 1h delay 0s ends label"
    stdout = "fraud by user: 1 feature\nlabels fraud\nkey user\n{kept}\n"
    expect keyed_shell([kept, line, "show"])
      == CommandResult { exit_code: 1, stdout, stderr: "{message}\n" }
  })
}

test "a feature's columns are changed and removed by name, each with its comments" {
  with_tool(() => {
    write_file(
      "my.join",
      """
        labels fraud
        key user
        # The main signal.
        add user_spend window 7d delay 1h as week
        # Catches card testing.
        add user_spend window 1d delay 1h
        add user_spend window 30d delay 1h as month
        """,
    )

    changes = [
      "add user_spend window 6d delay 2h as week",
      "remove user_spend",
      "remove user_spend",
    ]
    expect shell([changes.join("\n"), "preview 1", "show"]) == CommandResult {
      exit_code: 1,
      stderr: "error: no column is named user_spend; that feature's columns are week, month\n",
      stdout: """
        fraud by user: 3 features
        fraud by user: 3 features
        fraud by user: 2 features
        user=ann label_time=2026-03-01T12:00:00Z label=1
          week   -      no value in the window
          month  42.50  stamped 2026-03-01T11:00:00Z
        labels fraud
        key user
        # The main signal.
        add user_spend window 6d delay 2h ends label-2h take newest as week
        add user_spend window 30d delay 1h ends label-1h take newest as month

        """,
    }
  })
}

test "another label table keeps the key only if it has that column" {
  with_tool(() => {
    expect keyed_shell(["labels closures", "key shop", "labels fraud"]).stdout.lines() == [
      "closures: next, pick the entity key: key COLUMN",
      "closures by shop: 0 features",
      "fraud by shop: 0 features",
    ]
  })
}

test "the label and its time aren't keys" {
  column = each("label", "label_time")
  with_tool(() => {
    expect keyed_shell(["key {column}"]).stderr == "error: {column} isn't a key column of fraud\n"
  })
}

test "a table or a key that would strand a column is accepted once it's removed" {
  with_tool(() => {
    write_file(
      "my.join",
      """
        # The source.
        labels fraud
        # One row for each account.
        key user
        add user_spend window 7d delay 1h
        """,
    )

    changes = "key shop\nlabels closures\nremove user_spend\nlabels closures\nkey shop"
    expect shell([changes, "show", "preview"]) == CommandResult {
      exit_code: 1,
      stderr: """
        error: user_spend is a feature of user, not of shop
        error: user isn't a key column of closures

        """,
      stdout: """
        fraud by user: 1 feature
        fraud by user: 0 features
        closures: next, pick the entity key: key COLUMN
        closures by shop: 0 features
        # The source.
        labels closures
        key shop
        closures has no rows

        """,
    }
  })
}

test "features lists the key's features with their delays" {
  with_tool(() => {
    expect keyed_shell(["features"]).stdout == "user_spend   delay 1h\nuser_logins  delay 0s\n"
    expect keyed_shell(["features spd user"]).stdout == "user_spend  delay 1h\n"
    expect keyed_shell(["features shop"]).stdout == "no feature of user matches\n"
  })
}

test "features keeps the catalog's order, and spells each delay in its largest unit" {
  with_tool(() => {
    rows = "spend,user,1h\nlogins,user,0s\nrefunds,shop,1d\nlogin_failures,user,90m\n"
    write_file("data/catalog.csv", "feature,entity,delay\n{rows}")
    expect keyed_shell(["features", "features spd", "features refund"]) == CommandResult {
      stdout: """
        spend           delay 1h
        logins          delay 0s
        login_failures  delay 90m
        spend  delay 1h
        no feature of user matches

        """,
    }
  })
}

test "help has a line for each command, and fits a terminal" {
  with_tool(() => {
    lines = shell(["help"]).stdout.lines().map(line => "{line}")
    expect lines.size == 15 and lines.all(line => line.size <= 80)
    expect lines[3..6] == [
      "add FEATURE window 7d delay 1h [ends label-2h] [take sum] [as NAME]",
      "                  add or change a column",
      "remove NAME       remove a column",
    ]
    expect lines[7] == "preview [ROWS] [near]"
  })
}

test "help says what each command does, and nothing runs after quit" {
  with_tool(() => {
    expect shell(["help", "quit", "labels nowhere"]) == CommandResult {
      stdout: """
        labels TABLE      pick the label table
        key COLUMN        pick the entity key
        features [TEXT]   search the key's features
        add FEATURE window 7d delay 1h [ends label-2h] [take sum] [as NAME]
                          add or change a column
        remove NAME       remove a column
        show              print the spec
        preview [ROWS] [near]
                          join 5 rows, or ROWS; near adds what empty windows missed
        edit              open the spec in your editor
        discard           give up a refused draft
        save [force]      write the spec to its file
        history           list past sessions' commands
        help              print this list
        quit              leave, as Ctrl-D does

        """,
    }
  })
}
