// Carries out the shell's commands.
import ./catalog { Catalog }
import ./commands { Change, Request, Verb }
import ./completion
import ./csv_file { DataError }
import ./data_folder
import ./editor
import ./history { History }
import ./join_spec { Column, JoinSpec, Name }
import ./layout
import ./output { print_line, print_lines }
import ./preview/joining
import ./preview/rules
import ./spec_file { SpecFile, is_in_file }
import ./spec_text { is_spec_of }
import ./typo_leaks { seems_to_leak }
import ./warnings
import ./wording { Refusal, flags_leak_in, flags_leaks_in }
import ./workbench { Workbench }

// Text that was refused. It's kept so that the user can mend it, and not have to write it again.
data Draft { text: Text, refusal: Refusal }

const draft_hint = "error: the draft was refused; type edit to mend it, or discard to give it up"

pub type Session {
  pub readonly bench: Workbench,
  folder: Path,
  file: SpecFile,
  pub history: History,
  saved: JoinSpec = JoinSpec {},
  draft: Draft? = none,
  pub has_ended: Bool = false,
}
  // A spec only counts as saved if the file's text reads as that spec.
  claim is_in_file(@saved, @file)

pub fn Session.start(folder: Path, spec_path: Path) -> Session {
  catalog = data_folder.load_catalog(folder) catch e { fail Refusal.of(e.message) }
  is_data = data_folder.has_file(folder, spec_path) catch e { fail Refusal.of(e.unquoted()) }
  if is_data {
    fail Refusal.of("{spec_path} is one of the data folder's files, so it can't hold a spec")
  }

  file = SpecFile.open(spec_path)
  Session { bench: Workbench.new(catalog), folder, file, history: History.open() }
}

// Takes up the saved spec, if there is one. It's checked as an edit is, and may become the draft.
pub fn Session.resume(edit self) {
  claim if (old @file).text is some(text) {
    if fails refusal { flags_leaks_in(refusal, text) } else { is_spec_of(@bench.accepted, text) }
  }

  text = @file.text else return
  @accept_text(text)
  @saved = @bench.accepted
  layout.print_summary(@bench.accepted)
}

// Fails unless the file that was resumed is there, and has all that a save would have needed.
pub fn Session.check_file(self) {
  if @file.text is none { fail Refusal.of("{@file.path}: no such file or folder") }
  if @saved.labels is none { fail Refusal.of("{@file.path} has no label table") }
  if @saved.key is none { fail Refusal.of("{@file.path} has no key") }
}

pub fn Session.run(edit self, request: Request) {
  claim if seems_to_leak(request.line.word_list()) {
    fails refusal and wording.has_leak_line(refusal)
  }

  claim if fails refusal { flags_leak_in(refusal, request.line) }

  // A refused command costs no work.
  claim if fails {
    @bench.accepted == (old @bench).accepted and @saved == old @saved
  }

  // Only `discard` and what's saved in the editor can take the place of a draft.
  claim @draft == old @draft
    or editor.open returned _
    or (succeeds and request.line.word_list().first() == "discard")

  @history.record(request.line)
  match request.command {
    :nothing => {}
    :mistyped(refusal) => fail refusal
    :change(change) => @apply(change)
    :features(typed) => @list_features(typed)
    :show => print_lines(spec_text.write(@bench.accepted))
    :preview(count, is_near) => {
      @preview(count, is_near) catch DataError(e) { fail Refusal.of(e.message) }
    }
    :edit => @open_editor()
    :discard => @discard_draft()
    :save(overwrites) => @save(overwrites)
    :history => for entry in @history.entries() { print_line(entry) }
    :help => layout.print_help()
    :quit => @has_ended = true
  }
}

// Fails as `run` would for a line that's mistyped or proposes a bad spec, but changes nothing.
pub fn Session.rehearse(self, line: Str) {
  claim if seems_to_leak(line.word_list()) { fails refusal and wording.has_leak_line(refusal) }
  claim if fails refusal { flags_leak_in(refusal, line) }

  command = commands.parse(line)
  if command is :mistyped(refusal) { fail refusal }
  :change(change) = command else return
  proposed = @propose(change)
  problems = workbench.find_problems(proposed, @bench.catalog)
  if not problems.is_empty() { fail Refusal.of_problems(problems) }
}

// For a command whose bytes weren't UTF-8. `line` is as much of it as could be read.
pub fn Session.garbled_refusal(self, line: Str) -> Refusal {
  claim flags_leak_in(result, line)
  claim if seems_to_leak(line.word_list()) { wording.has_leak_line(result) }

  garbled = Refusal.of("this isn't UTF-8 text: {line}")
  @rehearse(line) catch refusal { return Refusal { lines: garbled.lines + refusal.lines } }
  garbled
}

pub fn Session.has_unsaved_work(self) -> Bool {
  // If there's none, the file has both the spec and any draft.
  claim result or is_in_file(@bench.accepted, @file)
  claim if @draft is some(draft) { result or @file.text == draft.text }

  @bench.accepted != @saved or @unsaved_draft() is not none
}

// A draft that's just what the spec's file holds isn't unsaved.
pub fn Session.unsaved_draft(self) -> Str? {
  if @draft is some(draft) and @file.text != draft.text { draft.text } else { none }
}

// Returns the spec's text, if it has changed since it was read or saved.
pub fn Session.unsaved_spec(self) -> Text? {
  if @bench.accepted != @saved { spec_text.write(@bench.accepted) } else { none }
}

fn Session.apply(edit self, change: Change) {
  claim if change is :state(:add(name, formula), _) and formula.window.end > 0 {
    fails refusal and wording.flags_leak(refusal, Column { name, formula })
  }

  claim if fails { @bench.accepted == (old @bench).accepted }
  claim commands.keeps_other_columns(change, (old @bench).accepted.columns, @bench.accepted.columns)

  // A name that's added again keeps its place and its feature.
  claim if succeeds and change is :state(:add(name, formula), _) {
    every at, had in (old @bench).accepted.columns {
      if had.name == name {
        had.formula.feature == formula.feature
          and @bench.accepted.columns.get(at) == Column { ..had, formula }
      }
    }
  }

  noticed = warnings.of_change(change, @bench.accepted)
  @accept(@propose(change))
  if noticed is some(warning) { output.warn(warning) }
  layout.print_summary(@bench.accepted)
}

fn Session.propose(self, change: Change) -> JoinSpec {
  @require_no_draft() catch refusal {
    // Being told about the draft mustn't hide that the line leaks.
    if change is :state(:add(name, formula), _) and formula.window.end > 0 {
      leak = Refusal.of_problems([:leak(Column { name, formula })])
      fail Refusal { lines: leak.lines + refusal.lines }
    }

    fail refusal
  }

  change.propose(@bench.accepted, @bench.catalog)
}

fn Session.accept(edit self, proposed: JoinSpec) {
  claim every column in proposed.columns {
    if column.formula.window.end > 0 { fails refusal and wording.flags_leak(refusal, column) }
  }

  @bench.accept(proposed) catch refused { fail Refusal.of_problems(refused.problems) }
}

// A change that's made beside a draft would be lost when the draft is accepted, and a save would
// leave the draft out.
fn Session.require_no_draft(self) {
  if @draft is not none { fail Refusal { lines: [draft_hint] } }
}

fn Session.open_editor(edit self) {
  claim if fails { @bench.accepted == (old @bench).accepted }

  // An empty edit can't wipe the spec.
  claim if succeeds { @bench.accepted != JoinSpec {} }
  claim every editor.open(_, _) returned text {
    if fails refusal {
      flags_leaks_in(refusal, text) and @has_draft(text)
    } else {
      is_spec_of(@bench.accepted, text)
    }
  }

  // The editor's text has U+FFFD wherever its bytes weren't UTF-8.
  claim every editor.open(_, _) returned text {
    fails or every line in text.lines() { not line.contains("\u{fffd}") }
  }

  claim before editor.open(text, _) {
    if old @draft is some(draft) {
      text == draft.text
    } else {
      spec_text.spells(text, (old @bench).accepted)
    }
  }

  hints: List<Text> = [Verb.add.usage()]
  edited = match @draft {
    some(draft) => editor.open(draft.text, draft.refusal.lines + hints)
    none => editor.open(spec_text.write(@bench.accepted), hints)
  }

  @accept_edit(edited)
  layout.print_summary(@bench.accepted)
}

spec fn Session.has_draft(self, text: Str) -> Bool { @draft is some(draft) and draft.text == text }

// Unlike a file, an edit is also refused if it may not be what the user wrote.
fn Session.accept_edit(edit self, text: Str) {
  claim if text.lines().any(line => seems_to_leak(line.word_list())) {
    fails refusal and wording.has_leak_line(refusal)
  }

  claim succeeds == (editor.find_garbled(text).is_empty() and is_good(text, (old @bench).catalog))

  garbled = editor.find_garbled(text)
  if garbled.is_empty() { return @accept_text(text) }
  var refusal = Refusal.of_garbled_lines(garbled)
  _ = check_text(text, @bench.catalog) catch other { refusal.lines += other.lines }
  fail @keep_draft(text, refusal)
}

// Replaces the whole spec, or else keeps the text as the draft.
fn Session.accept_text(edit self, text: Str) {
  claim if fails { @bench.accepted == (old @bench).accepted }
  claim if succeeds { is_spec_of(@bench.accepted, text) and @draft is none }
  claim if fails refusal { flags_leaks_in(refusal, text) and @has_draft(text) }
  claim if text.lines().any(line => seems_to_leak(line.word_list())) {
    fails refusal and wording.has_leak_line(refusal)
  }

  // Good text isn't refused.
  claim succeeds == is_good(text, (old @bench).catalog)

  parsed = check_text(text, @bench.catalog) catch refusal { fail @keep_draft(text, refusal) }
  @accept(parsed)
  @draft = none
  for column in parsed.columns {
    if warnings.of_name(column) is some(warning) { output.warn(warning) }
  }
}

spec fn is_good(text: Str, catalog: Catalog) -> Bool {
  spec_text.read(text).bad_lines.is_empty()
    and workbench.is_acceptable(spec_text.read(text).parsed, catalog)
}

// Returns the spec that the text states, or fails with all that's wrong with it.
fn check_text(text: Str, catalog: Catalog) -> JoinSpec {
  claim if fails refusal { flags_leaks_in(refusal, text) }
  claim if text.lines().any(line => seems_to_leak(line.word_list())) {
    fails refusal and wording.has_leak_line(refusal)
  }

  reading = spec_text.read(text)
  problems = workbench.find_problems(reading.parsed, catalog)
  if reading.bad_lines.is_empty() and problems.is_empty() { return reading.parsed }
  refusal = Refusal.of_text(reading.bad_lines, problems)

  // These keep the search short.
  prove every column in reading.parsed.columns {
    if column.formula.window.end > 0 { wording.flags_leak(refusal, column) }
  }

  prove every line in text.lines() {
    if seems_to_leak(line.word_list()) { wording.has_leak_line(refusal) }
  }

  fail refusal
}

// Returns the refusal, with a hint about the draft.
fn Session.keep_draft(edit self, text: Str, refusal: Refusal) -> Refusal {
  @draft = Draft { text, refusal }
  Refusal { lines: refusal.lines + [draft_hint] }
}

fn Session.discard_draft(edit self) {
  if @draft is none { fail Refusal.of("there's no draft to discard") }
  @draft = none
  layout.print_summary(@bench.accepted)
}

fn Session.labels_and_key(self) -> (Name, Name) {
  labels = @bench.accepted.labels else fail Refusal.of("pick a label table first")
  key = @bench.accepted.key else fail Refusal.of("pick a key first")
  (labels, key)
}

fn Session.list_features(self, typed: Str) {
  (_, key) = @labels_and_key()
  layout.print_features(completion.matching_features(@bench, typed), key, @bench.catalog)
}

fn Session.save(edit self, overwrites: Bool) {
  @require_no_draft()
  _ = @labels_and_key()  // The pipeline can't use a spec that lacks them.
  @file.save(@bench, overwrites)
  @saved = @bench.accepted
  print_line("saved {@file.path}")
}

fn Session.preview(self, count: Int, is_near: Bool) {
  // What's printed is a row of the accepted spec's join.
  claim before layout.print_row(row, _, columns) {
    columns == @bench.accepted.columns and any joining.join_rows(_, joined, _, near) returned rows {
      joined == columns and near == is_near and rows.has(row)
    }
  }

  // No result uses a value that, going by the catalog, wasn't available yet at the label time.
  claim before layout.print_row(row, _, columns) {
    row.cells.size == columns.size and every index, column in columns {
      @bench.catalog.features.get(column.formula.feature) is some(entry)
        and if rules.stamp_of(row.cells[index]) is some(stamp) {
          rules.nanos_after(stamp, row.event.time) + entry.delay * 1_000_000_000 <= 0
        }
    }
  }

  (labels, key) = @labels_and_key()
  events = data_folder.load_events(@folder, labels, key, count)
  rows = joining.join_rows(events, @bench.accepted.columns, @folder, is_near)
  if rows.is_empty() { print_line("{labels} has no rows") }
  for row in rows {
    csv_file.stop_if_interrupted()
    layout.print_row(row, key, @bench.accepted.columns)
  }
}
