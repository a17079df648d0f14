// A window that ends after the label time is flagged, whatever else is wrong.
import server/scenarios { CommandResult, read_file, write_file }
import ../main { keyed_shell, saved_spec, shell, with_tool }

with scenarios

test "a typed line that leaks and has a typo is refused for both" {
  with_tool(() => {
    expect keyed_shell(["add user_spend window 1w delay 1h ends label+2h"]).stderr.lines() == [
      "error: a window's length is a whole number of s, m, h or d, from 1s to 3700000d",
      "LEAK: the window on this line ends after the label time",
    ]
  })
}

test "whatever else is mistyped, a line is flagged exactly if its window ends late" {
  start = each(
    "add user_spend window 1d",
    "ad user_spend window 1d",
    "add user spend window 1d",
    "add user_spend window 1w",
    "add user_spend",
  )

  (ending, leaks) = each(
    ("delay 1h ends label+2h", 1),
    ("delay 1h end label+1.5w", 1),
    ("ends label+9999999d delay 1h", 1),
    ("delay -1h", 1),
    ("delay -2w", 1),
    ("delay -1h ends label-2h", 0),
    ("delay 0s ends label+0s", 0),
    ("delay -0s", 0),
  )

  line = "{start} {ending}{each("", " # why")}"
  with_tool(() => {
    expect keyed_shell([line]).stderr.count("LEAK: ") == leaks
    write_file("my.join", "{saved_spec}{line}\n# {line}\n")
    expect shell([]).stderr.count("LEAK: ") == leaks
  })
}

test "whatever take or as follows, a mistyped line is flagged if it ends late" {
  (ending, leaks) = each(
    ("delay 1h ends label+2h", 1),
    ("delay -1h", 1),
    ("delay -1h ends label-2h", 0),
    ("delay 1h", 0),
  )

  options = each(
    "take summ as week",
    "take",
    "as",
    "take ends",
    "as ends",
    "as delay",
    "as a take delay 1h",
  )
  line = "add user_spend window {each("1d", "1w")} {ending} {options}"
  with_tool(() => {
    expect keyed_shell([line]).stderr.count("LEAK: ") == leaks
    write_file("my.join", "{saved_spec}{line}\n")
    expect shell([]).stderr.count("LEAK: ") == leaks
  })
}

test "a leak in the file is flagged at the start, and the file is left alone" {
  with_tool(() => {
    leaking = saved_spec.replace("label-1h", "label+1d")
    write_file("my.join", leaking)
    hint = "error: the draft was refused; type edit to mend it, or discard to give it up\n"
    stderr = "LEAK: the window of user_spend ends 1d after the label time\n{hint}"
    expect shell([]) == CommandResult { exit_code: 1, stderr }
    expect shell(["labels fraud", "save force"]).stderr == stderr + hint + hint
    expect shell(["add user_logins window 1d delay -1s"]).stderr
      == "{stderr}LEAK: the window of user_logins ends 1s after the label time\n{hint}"
    expect read_file("my.join") == leaking
  })
}

test "a file that leaks gives no spec, and a new one can be built after discard" {
  with_tool(() => {
    write_file("my.join", saved_spec.replace("label-1h", "label+1h"))
    refused = "labels fraud\nadd user_logins window 1d delay -5m\nsave force"
    ran = shell([refused, "show", "discard", "labels fraud", "key user", "show"])
    expect ran.exit_code == 1
      and ran.stderr.contains("LEAK: the window of user_logins ends 5m after the label time")
    expect ran.stdout.lines() == [
      "next, pick a label table: labels TABLE",
      "fraud: next, pick the entity key: key COLUMN",
      "fraud by user: 0 features",
      "labels fraud",
      "key user",
    ]
  })
}

test "every leak in a file written by hand is flagged, among its other mistakes" {
  with_tool(() => {
    write_file(
      "my.join",
      [
        "\u{feff}add user_logins window 1d delay -5m",
        "# add user_spend window 1d delay -1h",
        "key user\r",
        "add user_spend window 0s delay 1h ends label+1h",
        "\tadd  user_logins window 1d delay 0s ends label+60m",
      ].join("\n"),
    )

    ran = shell([])
    expect ran.exit_code == 1
      and ran.stderr.lines() == [
        "error: line 4: a window's length is a whole number of s, m, h or d, from 1s to 3700000d",
        "LEAK: the window on line 4 ends after the label time",
        "error: pick a label table before the key user",
        "LEAK: the window of user_logins ends 5m after the label time",
        "LEAK: the window of user_logins ends 1h after the label time",
        "error: user_logins is in the spec twice",
        "error: the draft was refused; type edit to mend it, or discard to give it up",
      ]
  })
}
