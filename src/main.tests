// Helpers for the tests in scenes/, which run the real main on a simulated machine. That folder has
// a file for each subject.
import exec
import unix
import extra/tui
import server/scenarios {
  CommandResult, HostProcess, becomes_true, main_host, read_file, run_command, set_disk_fault,
  start_command, wait, write_file,
}
import ./samples

with scenarios

pub const history_file = "home/.local/state/joinspec/history"

pub const saved_spec = "labels fraud\nkey user\nadd user_spend window 7d delay 1h ends label-1h\n"
pub const leaking_spec = "# mine\nlabels fraud\nkey user\nadd user_logins window 1d delay -1h\n"

pub fn feature_of(is_spend: Bool) -> Str {
  if is_spend { "user_spend" } else { "user_logins" }
}

pub fn with_tool(scene: fn()) {
  scenarios.run(main, autostart: false, settings: ["HOME=home"], files: samples.files, scene)
}

pub fn shell(lines: [Str]) -> CommandResult { run_command("data my.join", input: lines.join("\n")) }

// Runs these commands after picking the label table and the key, whose replies it leaves out.
pub fn keyed_shell(lines: [Str]) -> CommandResult {
  ran = shell(["labels fraud", "key user", lines.join("\n")])
  replies = "fraud: next, pick the entity key: key COLUMN\nfraud by user: 0 features\n"
  CommandResult { ..ran, stdout: ran.stdout.strip_prefix(replies) else panic("{ran.stdout}") }
}

// Replaces the sample's labels with one for each of these users, and its values of `user_spend`.
pub fn write_spend(users: [Str], values: Str) {
  labels = users.map(user => "{user},2026-03-10T12:00:00Z,{Int(user == "ann")}\n")
  write_file("data/labels/fraud.csv", "user,label_time,label\n{labels.join("")}")
  write_file("data/features/user_spend.csv", values)
}

// The replies to this many `add` lines, each of which makes a new column.
pub fn added(count: Size) -> Text {
  List.filled_by(count, n => "fraud by user: {(n + 1).with_noun("feature", "features")}\n").join("")
}

// Starts a shell whose input stays open, and whose editor is the fake one.
pub fn start_shell(term: Str = "xterm", has_terminal: Bool = false) -> HostProcess {
  install_editor()
  start_command("TERM={term} EDITOR=vi data my.join", has_terminal: has_terminal)
}

pub fn start_on_terminal() -> HostProcess {
  app = start_shell(has_terminal: true)
  press(app, "", "join>")
  app
}

// Types the keys, and waits for the screen to show the text.
pub fn press(app: HostProcess, keys: Str, expected: Str) {
  app.type_text(keys)
  _ = becomes_true(2s, () => screen(app).contains(expected))
  expect screen(app).contains(expected)
}

fn screen(app: HostProcess) -> Text {
  var pane = tui.Pane.new(80, 24, 0)
  _ = pane.push(app.terminal_output().bytes)
  pane.frame(0).text()
}

// The fake editor only stays open for a second, during which `edit_to` changes its file.
pub fn install_editor(exit_code: Int = 0) {
  Exec.register("sh", exec.Script { code: exit_code, steps: [:sleep(1s)] })
}

// Runs `edit`, and saves `text` in the fake editor. Returns what the editor was given.
pub fn edit_to(app: HostProcess, text: [u8]) -> Text {
  app.type_text("edit\n")
  wait(500ms)
  path = temp_files().last() else panic("the editor has no file")
  given = read_file(path) else panic("it was just listed")
  write_file(path, text)
  wait(1s)
  given
}

pub fn temp_files() -> List<Text> {
  main_host().edit_disk(disk => disk.files.keys().filter(path => path.starts_with("/tmp/")))
}

pub fn texts_set_aside() -> List<Text> { temp_files().filter_map(path => read_file(path)) }

test "leaving with unsaved work asks first" {
  leave = each("quit\r", "\u{4}")
  with_tool(() => {
    app = start_on_terminal()
    press(app, "labels fraud\r", "pick the entity key")
    press(app, leave, "Leave without saving?")
    press(app, "n\rkey user\r", "0 features")
    app.type_text("quit\ry\r")
    expect app.wait_for_exit(2s) == 0
    expect read_file("my.join") is none
  })
}

test "leaving with a refused edit asks first, and the edit is still there" {
  leave = each("quit\r", "\u{4}")
  on_disk: Str? = each(none, saved_spec, "oops\n")
  with_tool(() => {
    if on_disk is some(text) { write_file("my.join", text) }
    app = start_on_terminal()
    _ = edit_to(app, leaking_spec)
    press(app, "", "LEAK: the window of user_logins ends 1h after the label time")
    press(app, leave, "Leave without saving?")
    press(app, "n\r", "join>")
    expect edit_to(app, saved_spec).starts_with("{leaking_spec}\n#: LEAK: ")
  })
}

test "an edit that changes only comments is unsaved work" {
  text = each("{saved_spec}", "# new\n{saved_spec}", "# old \n{saved_spec}", "{saved_spec}# old\n")
  with_tool(() => {
    write_file("my.join", "# old\n{saved_spec}")
    app = start_on_terminal()
    expect edit_to(app, text)
      == "# old\n{saved_spec}\n#: add FEATURE window 7d delay 1h [ends label-2h] [take sum] [as NAME]\n\n"
    press(app, "quit\r", "Leave without saving?")
    app.type_text("\u{3}")
    expect app.wait_for_exit(2s) is not none
    expect texts_set_aside() == [text]
  })
}

test "leaving doesn't ask if there's nothing that isn't in the file" {
  (text, keys) = each(
    (saved_spec, ""),
    ("# why\n\n#: a note\n{saved_spec}# last", "# typed\r"),
    (leaking_spec, ""),
    (leaking_spec, "discard\r"),
    (saved_spec, "add user_logins window 1d delay 0s\rremove user_logins\r"),
  )

  with_tool(() => {
    write_file("my.join", text)
    app = start_on_terminal()
    app.type_text("{keys}quit\r")
    expect app.wait_for_exit(2s) == 0 and read_file("my.join") == text
  })
}

test "a shell that can't ask before leaving keeps a refused edit in a file" {
  has_terminal = each(false, true)
  with_tool(() => {
    app = start_shell("dumb", has_terminal: has_terminal)
    _ = edit_to(app, leaking_spec)
    app.type_text("quit\n")
    expect app.wait_for_exit(2s) == 1
    [path] = temp_files() else panic("the draft is the only file")
    expect read_file(path) == leaking_spec
    shown = if has_terminal { app.terminal_output() } else { app.stderr() }
    expect shown.contains("error: the draft wasn't mended; what you wrote is in {path}")
  })
}

test "Ctrl-C at the question before leaving doesn't lose a refused edit" {
  with_tool(() => {
    app = start_on_terminal()
    _ = edit_to(app, leaking_spec)
    press(app, "quit\r", "Leave without saving?")
    app.type_text("\u{3}")
    expect app.wait_for_exit(2s) is not none
    expect texts_set_aside() == [leaking_spec]
  })
}

type Exit = keys(Text) | signal(unix.SignalKind) | closed_input | closed_output

// Ends the shell while it has an unsaved spec and perhaps a draft. Returns the files that it left.
fn work_left_by(app: HostProcess, has_draft: Bool, exit: Exit) -> List<Text> {
  _ = edit_to(app, saved_spec)
  if has_draft { _ = edit_to(app, leaking_spec) }
  match exit {
    :keys(keys) => app.type_text(keys)
    :signal(kind) => app.signal(kind)
    :closed_input => app.close_input()
    :closed_output => {
      app.close_output()
      app.type_text("help\n")
    }
  }

  expect app.wait_for_exit(2s) is not none
  expect read_file("my.join") is none
  texts_set_aside().sorted()
}

test "however a terminal's session ends without a yes, its unsaved work is kept" {
  has_draft = each(false, true)
  (term, exit): (Str, Exit) = each(
    ("xterm", :keys("quit\r\u{3}")),
    ("xterm", :keys("\u{4}\u{4}")),
    ("dumb", :keys("quit\n")),
    (each("xterm", "dumb"), :closed_input),
    (each("xterm", "dumb"), :signal(each(:hup, :term, :int))),
  )

  with_tool(() => {
    app = start_shell(term, has_terminal: true)
    expected: List<Text> = if has_draft { [leaking_spec, saved_spec] } else { [saved_spec] }
    expect work_left_by(app, has_draft, exit) == expected
    expect temp_files().all(path => app.terminal_output().contains("is in {path}"))
    expect app.exit_code() != 0
  })
}

test "however a piped session ends, its refused edit is kept" {
  has_draft = each(false, true)
  exit: Exit =
    each(:keys("quit\n"), :closed_input, :closed_output, :signal(each(:hup, :term, :int)))
  with_tool(() => {
    expected: List<Text> = if has_draft { [leaking_spec] } else { [] }
    expect work_left_by(start_shell(), has_draft, exit) == expected
  })
}

// Starts a preview that can't notice a signal, with an unsaved spec and perhaps a draft.
fn start_stuck_preview(term: Str?, has_draft: Bool) -> HostProcess {
  app = start_shell(term else "xterm", has_terminal: term is not none)
  _ = edit_to(app, saved_spec)
  if has_draft { _ = edit_to(app, leaking_spec) }
  set_disk_fault(:stalled("data/features"))
  app.type_text("preview\n")
  wait(1s)
  app
}

test "whatever signals end a stuck preview, unsaved work is set aside once" {
  has_draft = each(false, true)
  term: Str? = each("xterm", "dumb", none)
  first: unix.SignalKind = each(:int, :term, :hup)
  last: unix.SignalKind = if term == "xterm" { each(:term, :hup) } else { each(:int, :term, :hup) }
  recovers = each(false, true)
  with_tool(() => {
    app = start_stuck_preview(term, has_draft)
    for kind in [first, last] {
      app.signal(kind)
      wait(400ms)
    }

    // A real program is killed once its grace period ends, but a simulated one isn't.
    if not recovers { app.signal(:kill) }
    set_disk_fault(:ok)
    expect app.wait_for_exit(10s) is some(code) and code != 0
    var expected: List<Text> = if has_draft { [leaking_spec] } else { [] }
    if term is not none { expected.push(saved_spec) }
    expect texts_set_aside().sorted() == expected
  })
}

test "after any number of Ctrl-Cs, the prompt comes back with the work and leaves no file" {
  has_draft = each(false, true)
  presses = each(0..4)
  pause = each(400ms, 2m)
  with_tool(() => {
    app = start_stuck_preview("xterm", has_draft)
    for _ in 0..presses {
      app.signal(:int)
      wait(pause)
    }

    set_disk_fault(:ok)
    press(app, "", if presses == 0 { "user=bob" } else { "error: " })
    wait(1s)
    expect temp_files() == []
    expect edit_to(app, "").starts_with(if has_draft { leaking_spec } else { saved_spec })
  })
}

test "a yes to leaving keeps nothing" {
  with_tool(() => {
    app = start_on_terminal()
    expect work_left_by(app, true, :keys("quit\ry\r")) == [] and app.exit_code() == 0
  })
}

test "a refused edit that can't be kept in a file is printed" {
  with_tool(() => {
    app = start_shell()
    _ = edit_to(app, "# mine\noops\n")
    set_disk_fault(:error)
    app.close_input()
    expect app.wait_for_exit(2s) == 1
    expect app.stderr().ends_with("\nerror: | # mine\nerror: | oops\n")
  })
}

// The model below has its own copy of the sample catalog, with delays in hours.
table Known   | entity: Str | least_delay: Int {
  user_spend  | "user"      | 1
  user_logins | "user"      | 0
  shop_spend  | "shop"      | 0
}

type Hours = Int where -2 <= it <= 2
type SafeDelay = Int where 1 <= it <= 2

table Remark | lines: Str {
  silent     | ""
  short      | "# why\n"
  long       | "  #key shop\n# add user_logins window 1d delay -1h \n"
}

type Alias = week | user | user_spend

data Wish {
  feature: Known,
  delay: Hours,
  end: Hours,
  remark: Remark = :silent,
  is_sum: Bool = false,
  alias: Alias? = none,
}

data Remarks { labels: Remark = :silent, key: Remark = :silent, last: Remark = :silent }

type Step =
  | add(Wish)
  // Few wishes are granted, so this fills the spec.
  | add_in_time(Known, SafeDelay, is_sum: Bool, alias: Alias?)
  | remove(Known, is_sum: Bool, alias: Alias?)
  | key(is_user: Bool)
  | edit(List<Wish>, Remarks)
  | empty_edit
  | discard
  | save

type Steps = List<Step> where it.size <= 12

data Model { key: Text = "user", wishes: List<Wish> = [], remarks: Remarks = Remarks {} }

fn Wish.lines(self) -> Text {
  delay = if @delay == 0 { "0s" } else { "{@delay}h" }
  end = if @end == 0 { "" } else if @end < 0 { "{@end}h" } else { "+{@end}h" }
  kind = if @is_sum { "sum" } else { "newest" }
  options = if @is_sum or @name() != @feature.name { " take {kind} as {@name()}" } else { "" }
  "{@remark.lines}add {@feature.name} window 1d delay {delay} ends label{end}{options}\n"
}

fn Wish.name(self) -> Text {
  if @alias is some(alias) { return alias.name }
  if @is_sum { "{@feature.name}_sum_1d" } else { @feature.name }
}

fn Model.text(self) -> Text {
  source = "{@remarks.labels.lines}labels fraud\n{@remarks.key.lines}key {@key}\n"
  "{source}{@wishes.map(wish => wish.lines()).join("")}{@remarks.last.lines}"
}

fn Model.is_allowed(self) -> Bool {
  @wishes.all(
    wish => wish.end + wish.delay <= 0
      and wish.delay >= wish.feature.least_delay
      and wish.feature.entity == @key
      and wish.name() != @key
      and @wishes.count(other => other.name() == wish.name()) == 1
  )
}

// The wish is piped, so its own remark is ignored.
fn Model.with_wish(self, wish: Wish) -> Model {
  var wishes = copy @wishes
  match wishes.find_where(other => other.feature == wish.feature and other.name() == wish.name()) {
    some(at) => wishes[at] = Wish { ..wish, remark: wishes[at].remark }
    none => wishes.push(Wish { ..wish, remark: :silent })
  }

  Model { ..self, wishes }
}

// A column is never lost in silence, unless the user named it.
fn Model.warning_for(self, wish: Wish, typed: Str) -> Text {
  had = @wishes.first_where(other => other.name() == wish.name()) else return ""
  lost = Wish { ..had, remark: :silent }.lines()
  if typed.contains(" as ") or lost == Wish { ..wish, remark: :silent }.lines() { return "" }
  "warning: replaced {lost}"
}

test "a session matches a plain model" (steps: Steps) {
  with_tool(() => {
    var model = Model {}, on_disk = Model {}, draft: Text? = none, has_refused = false
    write_file("my.join", model.text())
    app = start_shell()
    for step in steps {
      errors_before = app.stderr().size
      var proposed = copy model, is_refused = draft is not none, warning = ""
      match step {
        :add(wish) => {
          proposed = model.with_wish(wish)
          warning = model.warning_for(wish, wish.lines())
          app.type_text(wish.lines())
        }
        :add_in_time(feature, delay, is_sum, alias) => {
          wish = Wish { feature, delay, end: -delay, is_sum, alias }
          proposed = model.with_wish(wish)
          kind = if is_sum { " take sum" } else { "" }
          name = alias.map(given => " as {given.name}") else ""
          typed = "add {feature.name} window 24h delay {delay}h{kind}{name}\n"
          warning = model.warning_for(wish, typed)
          app.type_text(typed)
        }
        :remove(feature, is_sum, alias) => {
          name = Wish { feature, delay: 0, end: 0, is_sum, alias }.name()
          proposed.wishes.retain(wish => wish.name() != name)
          if proposed == model { is_refused = true }
          app.type_text("remove {name}\n")
        }
        :key(is_user) => {
          proposed.key = if is_user { "user" } else { "shop" }
          app.type_text("key {proposed.key}\n")
        }
        :edit(wishes, remarks) => {
          proposed.wishes = wishes
          proposed.remarks = remarks
          expect edit_to(app, proposed.text()).starts_with("{draft else model.text()}\n#: ")
          draft = if proposed.is_allowed() { none } else { proposed.text() }
          is_refused = false
        }
        :empty_edit => {
          _ = edit_to(app, "")
          is_refused = true
        }
        :discard => {
          is_refused = draft.take() is none
          app.type_text("discard\n")
        }
        :save => {
          if not is_refused { on_disk = model }
          app.type_text("save\n")
        }
      }

      wait(1s)
      if not proposed.is_allowed() { is_refused = true }
      errors = "{app.stderr()[errors_before..]}"
      if is_refused {
        expect not errors.is_empty() and not errors.contains("warning: ")
      } else {
        expect errors == warning
      }

      expect errors.count("LEAK: ") == proposed.wishes.count(wish => wish.end > 0)
      if is_refused { has_refused = true } else { model = proposed }

      printed_before = app.stdout().size
      app.type_text("show\n")
      wait(1s)
      expect app.stdout()[printed_before..] == model.text()
      expect read_file("my.join") == on_disk.text()
    }

    app.close_input()
    expect app.wait_for_exit(2s) == Int(has_refused)
    expect texts_set_aside().first() == draft
  })
}
