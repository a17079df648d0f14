// What a preview prints for each kind of column, and when it fails.
import server/scenarios { CommandResult, becomes_true, start_command, write_file }
import ../main { added, keyed_shell, shell, with_tool, write_spend }

with scenarios

test "a preview shows each row's newest value from its window" {
  with_tool(() => {
    expect keyed_shell(["add user_spend window 7d delay 1h", "preview 1"]).stdout.lines() == [
      "fraud by user: 1 feature",
      "user=ann label_time=2026-03-01T12:00:00Z label=1",
      "  user_spend  42.50  stamped 2026-03-01T11:00:00Z",
    ]
    expect keyed_shell(["add user_spend window 7d delay 1h", "preview"]).stdout.lines()[3..] == [
      "user=bob label_time=2026-03-02T12:00:00Z label=0",
      "  user_spend  -  no value in the window",
    ]
  })
}

test "each feature is joined through its own file and window, on the spec's key" {
  with_tool(() => {
    write_file("data/catalog.csv", "feature,entity,delay\nnear,shop,0s\nfar,shop,2h\n")
    write_file(
      "data/features/near.csv",
      """
        id,time,value
        s1,2026-03-01T09:00:00Z,stale
        s1,2026-03-01T12:00:00Z,noon
        S1,2026-03-02T12:00:00Z,another id
        s1 ,2026-03-02T12:00:00Z,another id
        bob,2026-03-02T12:00:00Z,another key
        """,
    )
    write_file(
      "data/features/far.csv",
      """
        id,time,value
        s1,2026-03-01T11:00:00Z,late
        s1,2026-03-01T10:00:00Z,ten
        """,
    )
    write_file(
      "my.join",
      "labels fraud\nkey shop\nadd near window 1h delay 0s\nadd far window 7d delay 2h",
    )
    expect shell(["preview"]).stdout.lines()[1..] == [
      "shop=s1 label_time=2026-03-01T12:00:00Z label=1",
      "  near  noon  stamped 2026-03-01T12:00:00Z",
      "  far   ten   stamped 2026-03-01T10:00:00Z",
      "shop=s1 label_time=2026-03-02T12:00:00Z label=0",
      "  near  -     no value in the window",
      "  far   late  stamped 2026-03-01T11:00:00Z",
    ]
  })
}

test "a preview reads its files anew, and only the first five labels" {
  with_tool(() => {
    app = start_command("data my.join")
    app.type_text("labels fraud\nkey user\npreview 1\n")
    expect becomes_true(1s, () => app.stdout().contains("user=ann"))

    five = "cy,2026-03-01T12:00:00Z,1\n".repeat(5)
    write_file("data/labels/fraud.csv", "user,label_time,label\n{five}dee,2026-03-01 12:00:00,1\n")
    app.type_text("preview\npreview 6\n")
    app.close_input()
    expect app.wait_for_exit(2s) == 1 and app.stdout().count("user=cy") == 5
    expect app.stderr().contains("fraud.csv, line 7: label_time isn't a time with a zone")
  })
}

test "a preview says what it's missing" {
  with_tool(() => {
    expect shell(["preview"]).stderr == "error: pick a label table first\n"
    expect shell(["labels fraud", "preview"]).stderr == "error: pick a key first\n"
    expect shell(["labels closures", "key shop", "preview"]).stdout.ends_with("has no rows\n")
    expect shell(["preview 0"]).stderr == "error: usage: preview [ROWS] [near]\n"

    logins = ["add user_logins window 7d delay 0s", "preview"]
    expect keyed_shell(logins).stderr
      == "error: data/features/user_logins.csv: no such file or folder\n"
    write_file("data/features/user_logins.csv", "id,time,value\nann,2026-03-01 11:00:00,1\n")
    expect keyed_shell(logins).stderr
      .contains("user_logins.csv, line 2: time isn't a time with a zone")
  })
}

test "aggregates are previewed beside a newest value, saved and opened again" {
  with_tool(() => {
    write_spend(["ann", "bob"], """
      id,time,value
      ann,2026-03-10T11:00:00Z,0.20
      ann,2026-02-20T00:00:00Z,100
      ann,2026-03-03T11:00:00Z,50
      ann,2026-03-05T09:00:00Z,0.10
      ann,2026-03-10T11:30:00Z,700
      ann,2026-03-10T12:05:00Z,9000
      bob,2026-02-15T00:00:00Z,7.50
      """)
    write_file(
      "data/features/user_logins.csv",
      """
        id,time,value
        ann,2026-03-10T08:00:00Z,
        ann,2026-03-10T12:00:00Z,web
        ann,2026-03-10T12:00:00Z,app
        bob,2026-03-10T12:00:01Z,web
        """,
    )
    ran = keyed_shell([
      "add user_spend window 7d delay 1h",
      "add user_spend window 7d delay 1h take sum",
      "add user_spend window 30d delay 1h take sum",
      "add user_spend window 7d delay 1h ends label-169h take max as peak_before",
      "add user_logins window 24h delay 0s take count",
      "preview",
      "save",
    ])
    expect ran == CommandResult {
      stdout: added(5) + """
        user=ann label_time=2026-03-10T12:00:00Z label=1
          user_spend            0.20   stamped 2026-03-10T11:00:00Z
          user_spend_sum_7d     0.3    sum of 2, newest stamped 2026-03-10T11:00:00Z
          user_spend_sum_30d    150.3  sum of 4, newest stamped 2026-03-10T11:00:00Z
          peak_before           50     max of 1, newest stamped 2026-03-03T11:00:00Z
          user_logins_count_1d  3      count of 3, newest stamped 2026-03-10T12:00:00Z
        user=bob label_time=2026-03-10T12:00:00Z label=0
          user_spend            -    no value in the window
          user_spend_sum_7d     -    no value in the window
          user_spend_sum_30d    7.5  sum of 1, newest stamped 2026-02-15T00:00:00Z
          peak_before           -    no value in the window
          user_logins_count_1d  0    no value in the window
        saved my.join

        """,
    }

    expect shell(["remove user_logins", "remove user_spend", "remove user_spend_sum_30d", "show"])
      == CommandResult {
        exit_code: 1,
        stderr: "error: no column is named user_logins; that feature's columns are user_logins_count_1d\n",
        stdout: """
          fraud by user: 5 features
          fraud by user: 4 features
          fraud by user: 3 features
          labels fraud
          key user
          add user_spend window 7d delay 1h ends label-1h take sum as user_spend_sum_7d
          add user_spend window 7d delay 1h ends label-169h take max as peak_before
          add user_logins window 1d delay 0s ends label take count as user_logins_count_1d

          """,
      }
  })
}

test "results are exact and plain, and only a count uses empty values" {
  with_tool(() => {
    write_spend(["ann", "bob", "cy", "di", "ed"], """
      id,time,value
      ann,2026-03-10T01:00:00Z,+09.50
      ann,2026-03-10T02:00:00Z,10
      ann,2026-03-10T03:00:00Z,.5
      ann,2026-03-10T04:00:00Z,
      bob,2026-03-10T01:00:00Z,-1.5e-05
      bob,2026-03-10T01:00:00Z,0.00001
      cy,2026-03-10T01:00:00Z,1E+20
      cy,2026-03-10T02:00:00Z,0.01
      di,2026-03-10T01:00:00Z,-4e-7
      di,2026-03-10T02:00:00Z,-0.0
      ed,2026-03-10T01:00:00Z,
      """)
    adds = ["sum", "mean", "min", "max", "count"].map(
      kind => "add user_spend window 1d delay 1h take {kind} as {kind}"
    )
    expect keyed_shell([adds.join("\n"), "preview"]) == CommandResult {
      stdout: added(5) + """
        user=ann label_time=2026-03-10T12:00:00Z label=1
          sum    20        sum of 3, newest stamped 2026-03-10T03:00:00Z
          mean   6.666667  mean of 3, newest stamped 2026-03-10T03:00:00Z
          min    0.5       min of 3, newest stamped 2026-03-10T03:00:00Z
          max    10        max of 3, newest stamped 2026-03-10T03:00:00Z
          count  4         count of 4, newest stamped 2026-03-10T04:00:00Z
        user=bob label_time=2026-03-10T12:00:00Z label=0
          sum    -0.000005  sum of 2, newest stamped 2026-03-10T01:00:00Z
          mean   -0.000003  mean of 2, newest stamped 2026-03-10T01:00:00Z
          min    -0.000015  min of 2, newest stamped 2026-03-10T01:00:00Z
          max    0.00001    max of 2, newest stamped 2026-03-10T01:00:00Z
          count  2          count of 2, newest stamped 2026-03-10T01:00:00Z
        user=cy label_time=2026-03-10T12:00:00Z label=0
          sum    100000000000000000000.01  sum of 2, newest stamped 2026-03-10T02:00:00Z
          mean   50000000000000000000.005  mean of 2, newest stamped 2026-03-10T02:00:00Z
          min    0.01                      min of 2, newest stamped 2026-03-10T02:00:00Z
          max    100000000000000000000     max of 2, newest stamped 2026-03-10T02:00:00Z
          count  2                         count of 2, newest stamped 2026-03-10T02:00:00Z
        user=di label_time=2026-03-10T12:00:00Z label=0
          sum    -0.0000004  sum of 2, newest stamped 2026-03-10T02:00:00Z
          mean   0           mean of 2, newest stamped 2026-03-10T02:00:00Z
          min    -0.0000004  min of 2, newest stamped 2026-03-10T02:00:00Z
          max    0           max of 2, newest stamped 2026-03-10T02:00:00Z
          count  2           count of 2, newest stamped 2026-03-10T02:00:00Z
        user=ed label_time=2026-03-10T12:00:00Z label=0
          sum    -  no value in the window
          mean   -  no value in the window
          min    -  no value in the window
          max    -  no value in the window
          count  1  count of 1, newest stamped 2026-03-10T01:00:00Z

        """,
    }
  })
}

test "a value that isn't a number only fails a preview that needs it" {
  kind = each("sum", "mean", "min", "max")
  with_tool(() => {
    write_spend(["ann", "bob"], """
      id,time,value
      ann,2026-03-08T09:00:00Z,n/a
      ann,2026-03-10T09:00:00Z,5
      ann,2026-03-10T11:30:00Z,pending
      ann,2026-03-11T09:00:00Z,inf
      bob,2026-03-10T09:00:00Z,NaN
      """)
    adds = "add user_spend window 1d delay 1h take {kind} as day\nadd user_spend window 7d delay 1h take count"
    expect keyed_shell([adds, "preview 1", "preview 2"]) == CommandResult {
      exit_code: 1,
      stderr: "error: data/features/user_spend.csv, line 6: value isn't a number, which day needs\n",
      stdout: added(2) + """
        user=ann label_time=2026-03-10T12:00:00Z label=1
          day                  5  {kind} of 1, newest stamped 2026-03-10T09:00:00Z
          user_spend_count_7d  2  count of 2, newest stamped 2026-03-10T09:00:00Z

        """,
    }
  })
}

test "control characters from files are replaced in all that a preview prints" {
  odd = each("\u{1b}", "\r", "\n", "\u{7f}", "\u{9b}", "\u{202e}")
  with_tool(() => {
    noon = "2026-03-01T12:00:00Z"
    write_file("data/labels/fraud.csv", "user,label_time,label\n\"a{odd}b\",{noon},\"c{odd}d\"\n")
    write_file("data/features/user_logins.csv", "id,time,value\n\"a{odd}b\",{noon},\"e{odd}f\"\n")
    expect keyed_shell(["add user_logins window 1d delay 0s", "preview"]).stdout.lines()[1..] == [
      "user=a\u{fffd}b label_time={noon} label=c\u{fffd}d",
      "  user_logins  e\u{fffd}f  stamped {noon}",
    ]
    expect keyed_shell(["add user_logins window 1d delay 1s", "preview near"]).stdout.lines()[2..]
      == ["  user_logins  -  no value in the window; nearest is e\u{fffd}f, stamped {noon}"]
  })
}
