// Helpers for the tests in scenes/, which run the real main on a simulated machine. That folder has
// a file for each subject.
import exec
import extra/tui
import server/scenarios {
  CommandResult, HostProcess, becomes_true, main_host, read_file, run_command, start_command, wait,
  write_file,
}
import ./samples

with scenarios

pub const history_file = "home/.local/state/joinspec/history"

pub const saved_spec = "labels fraud\nkey user\nadd user_spend window 7d delay 1h ends label-1h\n"
pub const leaking_spec = "# mine\nlabels fraud\nkey user\nadd user_logins window 1d delay -1h\n"

pub fn feature_of(is_spend: Bool) -> Str {
  if is_spend { "user_spend" } else { "user_logins" }
}

pub fn with_tool(scene: fn()) {
  scenarios.run(main, autostart: false, settings: ["HOME=home"], files: samples.files, scene)
}

pub fn shell(lines: [Str]) -> CommandResult { run_command("data my.join", input: lines.join("\n")) }

// Runs these commands after picking the label table and the key, whose replies it leaves out.
pub fn keyed_shell(lines: [Str]) -> CommandResult {
  ran = shell(["labels fraud", "key user", lines.join("\n")])
  replies = "fraud: next, pick the entity key: key COLUMN\nfraud by user: 0 features\n"
  CommandResult { ..ran, stdout: ran.stdout.strip_prefix(replies) else panic("{ran.stdout}") }
}

// Replaces the sample's labels with one for each of these users, and its values of `user_spend`.
pub fn write_spend(users: [Str], values: Str) {
  labels = users.map(user => "{user},2026-03-10T12:00:00Z,{Int(user == "ann")}\n")
  write_file("data/labels/fraud.csv", "user,label_time,label\n{labels.join("")}")
  write_file("data/features/user_spend.csv", values)
}

// The replies to this many `add` lines, each of which makes a new column.
pub fn added(count: Size) -> Text {
  List.filled_by(count, n => "fraud by user: {(n + 1).with_noun("feature", "features")}\n").join("")
}

// Starts a shell whose input stays open, and whose editor is the fake one.
pub fn start_shell(term: Str = "xterm", has_terminal: Bool = false) -> HostProcess {
  install_editor()
  start_command("TERM={term} EDITOR=vi data my.join", has_terminal: has_terminal)
}

pub fn start_on_terminal() -> HostProcess {
  app = start_shell(has_terminal: true)
  press(app, "", "join>")
  app
}

// Types the keys, and waits for the screen to show the text.
pub fn press(app: HostProcess, keys: Str, expected: Str) {
  app.type_text(keys)
  _ = becomes_true(2s, () => screen(app).contains(expected))
  expect screen(app).contains(expected)
}

fn screen(app: HostProcess) -> Text {
  var pane = tui.Pane.new(80, 24, 0)
  _ = pane.push(app.terminal_output().bytes)
  pane.frame(0).text()
}

// The fake editor only stays open for a second, during which `edit_to` changes its file.
pub fn install_editor(exit_code: Int = 0) {
  Exec.register("sh", exec.Script { code: exit_code, steps: [:sleep(1s)] })
}

// Runs `edit`, and saves `text` in the fake editor. Returns what the editor was given.
pub fn edit_to(app: HostProcess, text: [u8]) -> Text {
  app.type_text("edit\n")
  wait(500ms)
  path = temp_files().last() else panic("the editor has no file")
  given = read_file(path) else panic("it was just listed")
  write_file(path, text)
  wait(1s)
  given
}

pub fn temp_files() -> List<Text> {
  main_host().edit_disk(disk => disk.files.keys().filter(path => path.starts_with("/tmp/")))
}

pub fn texts_set_aside() -> List<Text> { temp_files().filter_map(path => read_file(path)) }
