// The layout of the data folder, which is only ever read.
import file_details
import io
import ./catalog { Catalog, Delay, Entry, LabelTable, label_columns }
import ./csv_file { CsvFile, DataError }
import ./durations
import ./join_spec { Name, is_name }
import ./output
import ./preview/records { Event, Value }

// Returns true for the catalog, and for a CSV file among the labels or the features.
pub fn has_file(folder: Path, path: Path) -> Bool {
  if io.is_same_file(path, "{folder}/catalog.csv") { return true }

  // A link's own name says nothing about the file that it leads to.
  is_link = file_details.metadata(path, follow: false)?.kind == :link
  is_csv = path.display().lower_ascii().ends_with(".csv")
  if not is_link and not is_csv { return false }

  // A table that's a link to somewhere else is skipped, but a save would still write through it.
  if is_link and is_csv and is_entry_of(path, "{folder}/labels") { return true }

  // A name such as /dev/fd/3 can be read, but can't be followed to a place.
  (io.is_within(path, "{folder}/labels")
      or io.is_within(path, "{folder}/features")) catch io.Error { reason: :denied, .. } {
    false
  }
}

// Doesn't follow a link at the end of `path`.
fn is_entry_of(path: Path, folder: Path) -> Bool {
  name = path.name() else return false
  given = file_details.metadata(path, follow: false) else return false
  entry = file_details.metadata("{folder}/{name}", follow: false) else return false
  given.is_same_file(entry)
}

pub fn load_catalog(folder: Path) -> Catalog {
  Catalog { features: load_features(folder), tables: load_tables(folder) }
}

fn load_features(folder: Path) -> Map<Text, Entry> {
  var file = CsvFile.open("{folder}/catalog.csv", ["feature", "entity", "delay"])
  var features = Map<Text, Entry>()
  while file.next() {
    name = Name.of(file.cell("feature")) else fail file.error("a feature's name is one word")
    if name.contains("/") { fail file.error("a feature's name can't contain a slash") }
    if features.has(name) { fail file.error("{name} is listed twice") }
    entity = Name.of(file.cell("entity")) else fail file.error("an entity's name is one word")
    delay = read_delay(file.cell("delay")) else fail file.error("expected a delay such as 0s or 2h")
    features[name] = Entry { entity, delay }
  }

  features
}

fn read_delay(word: Str) -> Delay? { Delay.of(try durations.read(word)) }

// The labels folder may be shared, so a bad table is only skipped, with a warning.
fn load_tables(folder: Path) -> Map<Text, LabelTable> {
  file_names = io.list_names("{folder}/labels") catch e { fail DataError { message: e.unquoted() } }
  var tables = Map<Text, LabelTable>()
  for file_name in file_names {
    if file_name.starts_with(".") { continue }
    stem = file_name.strip_suffix(".csv") else continue
    tables[stem] = load_table(folder, stem) catch e {
      output.warn("skipped {e.message}")
      continue
    }
  }

  tables
}

fn load_table(folder: Path, name: Str) -> LabelTable {
  path: Path = "{folder}/labels/{name}.csv"
  if not is_name(name) {
    fail DataError { message: "{path}: a label table's name is one word" }
  }

  file = CsvFile.open(path, label_columns)
  others = file.columns().filter(column => not label_columns.has(column))
  LabelTable { keys: others.filter_map(column => Name.of(column)) }
}

// Returns the label table's first `count` rows, or all of them if there are fewer.
pub fn load_events(folder: Path, labels: Name, key: Name, count: Int) -> List<Event> {
  var file = CsvFile.open("{folder}/labels/{labels}.csv", [key, "label_time", "label"])
  var events = List<Event>()
  while events.size < count and file.next() {
    time = file.label_time()
    events.push(Event { id: file.cell(key), time, label: file.cell("label") })
  }

  events
}

pub fn values_path(folder: Path, feature: Name) -> Path { "{folder}/features/{feature}.csv" }

// Returns a feature's values for these events' ids, so a large file needn't fit in memory.
pub fn load_values(folder: Path, feature: Name, events: [Event]) -> Map<Text, List<Value>> {
  var values_by_id = Map<Text, List<Value>>()
  for event in events {
    // A blank id is a missing one, which matches nothing.
    if not event.id.is_empty() { values_by_id[event.id] = [] }
  }

  var file = CsvFile.open(values_path(folder, feature), ["id", "time", "value"])
  while file.next() {
    edit values = values_by_id.get(file.cell("id")) else continue
    values.push(Value {
      stamp: file.timestamp("time"),
      text: file.cell("value"),
      line: file.line(),
    })
  }

  values_by_id
}
