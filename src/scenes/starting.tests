// What the shell makes of its data folder and its spec's file as it starts, and the check with no
// input.
import file_details
import system
import server/scenarios { CommandResult, main_host, read_file, run_command, write_file }
import ../main { press, saved_spec, shell, start_on_terminal, with_tool }
import ../samples

with scenarios

const first_save = "discard\nlabels fraud\nkey user\nsave force\n"

fn make_link(target: Path, at: Path) {
  main_host().edit_disk(disk => with Fs, Disk, FileInfo, FileControl = edit disk {
    file_details.make_symlink(target, at)
  })
}

test "a missing data folder stops the shell from starting" {
  with_tool(() => {
    stderr = "error: nowhere/catalog.csv: no such file or folder\n"
    expect run_command("nowhere my.join") == CommandResult { exit_code: 2, stderr }
  })
}

test "a spec's file that can't be read stops the shell, and isn't taken for a missing one" {
  with_tool(() => {
    latin_1: List<u8> = ['#', 0xe9]
    write_file("my.join", latin_1)
    ran = shell(["labels fraud", "key user", "save force"])
    expect ran.exit_code == 2 and ran.stdout == "" and ran.stderr.starts_with("error: my.join: ")
    expect scenarios.read_file_bytes("my.join") == latin_1
  })
}

test "no data file can be the spec, however its path is spelled" {
  (path, contents) = samples.files[each(0..samples.files.size)]
  spelling = each("{path}", "./{path}", "data/labels/../../{path}", "link.join")
  with_tool(() => {
    make_link(system.any_path(path), "link.join")
    stderr = "error: {spelling} is one of the data folder's files, so it can't hold a spec\n"
    expect run_command("data {spelling}", input: first_save)
      == CommandResult { exit_code: 2, stderr }
    expect scenarios.read_file_bytes(path) == copy contents
  })
}

test "a bad label table is skipped with a warning, and is then unknown" {
  good = "user,label_time,label\n"
  (name, header, reason): (Str, Str, Str) = each(
    ("fraud copy", good, ": a label table's name is one word"),
    ("two\nlines", good, ": a label table's name is one word"),
    ("bad", "", ": there's no column named label_time"),
    ("bad", "user,label\n", ": there's no column named label_time"),
    ("bad", "user,label_time\n", ": there's no column named label"),
    ("bad", "\"{good}", ", line 1: a quote isn't closed"),
    ("bad", "user,{good}", ", line 1: two columns have the same name"),
  )

  path = "data/labels/{name}.csv"
  warning = "warning: skipped {path.replace("\n", "\u{fffd}")}{reason}\n"
  with_tool(() => {
    write_file(path, header)
    write_file("my.join", saved_spec)
    expect shell([]) == CommandResult { stdout: "fraud by user: 1 feature\n", stderr: warning }

    unknown = "{warning}error: there's no label table named bad\n"
    ran = shell(["labels bad"])
    expect ran.exit_code == 1 and ran.stderr == unknown
    write_file("my.join", "labels bad\nkey user\n")
    opened = shell([])
    expect opened.exit_code == 1 and opened.stderr.starts_with(unknown)

    expect run_command("data '{path}'", input: first_save).exit_code == 2
    expect read_file(path) == header
  })
}

test "each table that can't be read gets its own warning, and isn't offered" {
  with_tool(() => {
    latin_1: List<u8> = [0xe9, '\n']
    write_file("data/labels/fr_bytes.csv", latin_1)
    write_file("data/labels/fr_folder.csv/inside", "")
    make_link("nowhere", "data/labels/fr_link.csv")
    expect shell(["labels fraud"]).stderr.lines() == [
      "warning: skipped data/labels/fr_bytes.csv, line 1: the data isn't valid UTF-8",
      "warning: skipped data/labels/fr_folder.csv: it's a folder",
      "warning: skipped data/labels/fr_link.csv: no such file or folder",
    ]

    // With only one match, Tab completes it.
    press(start_on_terminal(), "labels fr\t", "join> labels fraud")
  })
}

test "a table that's a link out of the folder is skipped, and can't be the spec" {
  with_tool(() => {
    table = "user,label_time,label\n"
    write_file("cache", table)
    make_link("../../cache", "data/labels/linked.csv")
    expect shell(["labels linked"]).stderr.lines() == [
      "warning: skipped data/labels/linked.csv: access is denied",
      "error: there's no label table named linked",
    ]
    expect run_command("data data/labels/linked.csv", input: first_save).exit_code == 2
    expect read_file("cache") == table
  })
}

test "a labels folder that can't be read stops the shell from starting" {
  with_tool(() => {
    write_file("bare/catalog.csv", "feature,entity,delay\n")
    stderr = "error: bare/labels: no such file or folder\n"
    expect run_command("bare my.join") == CommandResult { exit_code: 2, stderr }
  })
}

test "a spec can be kept beside the data" {
  path = each("data/my.join", "data/my.csv", "data/labels/fraud.join", "data/features/my.join")
  with_tool(() => {
    _ = run_command("data {path}", input: first_save)
    expect run_command("data {path}") == CommandResult { stdout: "fraud by user: 0 features\n" }
  })
}

test "with no input, a spec that could have been saved passes the check" {
  (text, summary) = each((saved_spec, "1 feature"), ("key user\nlabels fraud", "0 features"))
  with_tool(() => {
    write_file("my.join", text)
    expect shell([]) == CommandResult { stdout: "fraud by user: {summary}\n" }
    expect read_file("my.join") == text
  })
}

test "with no input, a missing or unfinished spec fails the check" {
  blank_input = each("", "\n \t\r\n")
  (text, reason): (Str?, Str) = each(
    (none, "my.join: no such file or folder"),
    ("", "my.join has no label table"),
    ("# to do\n", "my.join has no label table"),
    ("labels fraud\n", "my.join has no key"),
  )

  with_tool(() => {
    if text is some(contents) { write_file("my.join", contents) }
    ran = shell([blank_input])
    expect ran.exit_code == 1 and ran.stderr == "error: {reason}\n"

    // Commands may still build on it.
    expect shell(["labels fraud"]).exit_code == 0
  })
}

test "a spec that fails the check still gets its summary" {
  with_tool(() => {
    write_file("my.join", "labels fraud\n")
    expect shell(["\n \n"]) == CommandResult {
      exit_code: 1,
      stdout: "fraud: next, pick the entity key: key COLUMN\n",
      stderr: "error: my.join has no key\n",
    }
  })
}
