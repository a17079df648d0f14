// What `preview near` adds to an empty window.
import server/scenarios { CommandResult, write_file }
import ../main { added, keyed_shell, shell, with_tool, write_spend }

with scenarios

test "near gives the value that an empty window missed, and comes last" {
  with_tool(() => {
    write_spend(["ann", "bob", "cy", ""], """
      id,time,value
      bob,2026-03-01T09:00:00Z,42.50
      ann,2026-03-09T08:00:00Z,20.00
      bob,2026-02-15T00:00:00Z,7.50
      ann,2026-03-02T00:00:00Z,5
      ,2026-03-02T00:00:00Z,1
      """)
    missed = "; nearest is 42.50, stamped 2026-03-01T09:00:00Z"
    near = """
      user=ann label_time=2026-03-10T12:00:00Z label=1
        user_spend  20.00  stamped 2026-03-09T08:00:00Z
      user=bob label_time=2026-03-10T12:00:00Z label=0
        user_spend  -  no value in the window{missed}
      user=cy label_time=2026-03-10T12:00:00Z label=0
        user_spend  -  no value in the window
      user= label_time=2026-03-10T12:00:00Z label=0
        user_spend  -  no value in the window
      """
    expect keyed_shell(["add user_spend window 7d delay 1h", "preview near", "preview", "save"])
      == CommandResult { stdout: "{added(1)}{near}\n{near.replace(missed, "")}\nsaved my.join\n" }

    mistyped = ["near 2", "2 nearby", "near near", "0 near", "2 near near"]
    expect shell(["preview 2 near", mistyped.map(words => "preview {words}").join("\n")])
      == CommandResult {
        exit_code: 1,
        stdout: "fraud by user: 1 feature\n{near.lines()[..4].join("\n")}\n",
        stderr: "error: usage: preview [ROWS] [near]\n".repeat(mistyped.size),
      }
  })
}

test "a nearest value may be on either side of the window" {
  with_tool(() => {
    write_spend(["ann", "bob", "cy", "di"], """
      id,time,value
      ann,2026-03-01T12:00:00Z,1
      ann,2026-03-06T12:00:00Z,2
      ann,2026-03-08T12:00:00Z,3
      bob,2026-03-07T12:00:00Z,4
      bob,2026-03-04T00:00:00Z,5
      cy,2026-03-06T12:00:00Z,6
      cy,2026-03-03T12:00:00Z,7
      di,2026-03-04T12:00:00Z,8
      di,2026-03-05T12:00:01Z,9
      """)
    expect keyed_shell(["add user_spend window 1d delay 1h ends label-5d", "preview near"])
      == CommandResult {
        stdout: added(1) + """
          user=ann label_time=2026-03-10T12:00:00Z label=1
            user_spend  -  no value in the window; nearest is 2, stamped 2026-03-06T12:00:00Z
          user=bob label_time=2026-03-10T12:00:00Z label=0
            user_spend  -  no value in the window; nearest is 5, stamped 2026-03-04T00:00:00Z
          user=cy label_time=2026-03-10T12:00:00Z label=0
            user_spend  -  no value in the window; nearest is 6, stamped 2026-03-06T12:00:00Z
          user=di label_time=2026-03-10T12:00:00Z label=0
            user_spend  -  no value in the window; nearest is 8, stamped 2026-03-04T12:00:00Z

          """,
      }
  })
}

test "a nearest value may be inside the delay, but never after the label time" {
  with_tool(() => {
    write_spend(["ann", "bob", "cy"], """
      id,time,value
      ann,2026-03-10T11:30:00Z,inside the delay
      bob,2026-03-10T12:00:00.000000001Z,leak
      bob,2025-01-01T00:00:00Z,old
      cy,2026-03-10T12:00:01Z,leak
      """)
    expect keyed_shell(["add user_spend window 1d delay 1h", "preview near"]) == CommandResult {
      stdout: added(1) + """
        user=ann label_time=2026-03-10T12:00:00Z label=1
          user_spend  -  no value in the window; nearest is inside the delay, stamped 2026-03-10T11:30:00Z
        user=bob label_time=2026-03-10T12:00:00Z label=0
          user_spend  -  no value in the window; nearest is old, stamped 2025-01-01T00:00:00Z
        user=cy label_time=2026-03-10T12:00:00Z label=0
          user_spend  -  no value in the window

        """,
    }
  })
}

test "whatever a column takes, a nearest value is printed as it's written" {
  with_tool(() => {
    write_spend(["ann", "bob"], """
      id,time,value
      ann,2026-03-05T00:00:00Z,3
      ann,2026-03-05T00:00:00Z,+09.50
      ann,2026-03-07T00:00:00Z,
      ann,2026-03-10T00:00:00Z,
      bob,2026-01-01T00:00:00Z,NaN
      """)
    write_file(
      "data/features/user_logins.csv",
      "id,time,value\nann,2026-03-08T00:00:00Z,web\nbob,2026-03-08T00:00:00Z,\n",
    )
    ran = keyed_shell([
      "add user_spend window 1d delay 1h take sum as day",
      "add user_spend window 7d delay 1h take sum as week",
      "add user_spend window 1d delay 1h take count as rows",
      "add user_logins window 1d delay 0s take count as visits",
      "preview near",
    ])
    expect ran == CommandResult {
      stdout: added(4) + """
        user=ann label_time=2026-03-10T12:00:00Z label=1
          day     -     no value in the window; nearest is +09.50, stamped 2026-03-05T00:00:00Z
          week    12.5  sum of 2, newest stamped 2026-03-05T00:00:00Z
          rows    1     count of 1, newest stamped 2026-03-10T00:00:00Z
          visits  0     no value in the window; nearest is web, stamped 2026-03-08T00:00:00Z
        user=bob label_time=2026-03-10T12:00:00Z label=0
          day     -  no value in the window; nearest is NaN, stamped 2026-01-01T00:00:00Z
          week    -  no value in the window; nearest is NaN, stamped 2026-01-01T00:00:00Z
          rows    0  no value in the window; nearest is NaN, stamped 2026-01-01T00:00:00Z
          visits  0  no value in the window

        """,
    }
  })
}

test "each row and each column has its own nearest value" {
  with_tool(() => {
    write_spend([], "id,time,value\nann,2026-03-08T00:00:00Z,2\nann,2026-03-04T11:30:00+05:30,1\n")
    write_file(
      "data/labels/fraud.csv",
      "user,label_time,label\nann,2026-03-10T12:00:00Z,1\nann,2026-03-12T12:00:00Z,0\n",
    )
    ran = keyed_shell([
      "add user_spend window 1d delay 1h ends label-5d as early",
      "add user_spend window 1d delay 1h ends label-1d as late",
      "preview near",
    ])
    expect ran == CommandResult {
      stdout: added(2) + """
        user=ann label_time=2026-03-10T12:00:00Z label=1
          early  -  no value in the window; nearest is 1, stamped 2026-03-04T06:00:00Z
          late   -  no value in the window; nearest is 2, stamped 2026-03-08T00:00:00Z
        user=ann label_time=2026-03-12T12:00:00Z label=0
          early  -  no value in the window; nearest is 2, stamped 2026-03-08T00:00:00Z
          late   -  no value in the window; nearest is 2, stamped 2026-03-08T00:00:00Z

        """,
    }
  })
}
