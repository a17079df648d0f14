// The accepted spec, and the one check that every change to it goes through.
import ./catalog { Catalog, label_columns }
import ./join_spec { Column, Formula, JoinSpec, Name, Seconds }

pub type Problem =
  | leak(Column)
  | ends_inside_delay(Column)
  | delay_too_short(Column, least: Seconds)
  | unknown_feature(Column)
  | repeated_name(Name)
  | taken_name(Name, by_feature: Name)
  | reserved_name(Name)
  | spaced_name(Name)
  | needs_key(Name)
  | wrong_entity(Column, entity: Name, key: Name)
  | needs_labels(key: Name)
  | unknown_table(Name)
  | unknown_key(key: Name, labels: Name)

pub data Refused { problems: List<Problem> }

pub type Workbench { pub readonly catalog: Catalog, pub readonly accepted: JoinSpec }
  // Every window ends no later than the label time minus its declared delay.
  claim every column in @accepted.columns {
    column.formula.window.end <= -column.formula.window.delay
  }
  // Whatever delay was declared, no window reaches past the label time.
  claim every column in @accepted.columns { column.formula.window.end <= 0 }
  // No two columns share a name.
  claim every i, first in @accepted.columns {
    every j, second in @accepted.columns { i == j or first.name != second.name }
  }
  // So a saved spec is accepted again, as long as the catalog stays the same.
  claim is_acceptable(@accepted, @catalog)

pub spec fn is_acceptable(proposed: JoinSpec, catalog: Catalog) -> Bool {
  has_known_source(proposed, catalog) and are_acceptable(proposed.columns, proposed.key, catalog)
}

pub spec fn are_acceptable(columns: [Column], key: Name?, catalog: Catalog) -> Bool {
  (every column in columns {
    column.formula.window.end <= -column.formula.window.delay
      and fits_catalog(column, key, catalog)
      and has_allowed_name(column, key)
  })
    and every i in 0..columns.size {
      every j in 0..i { columns[j].name != columns[i].name }
    }
}

// Any label table is in the catalog, and any key is one of that table's.
pub spec fn has_known_source(proposed: JoinSpec, catalog: Catalog) -> Bool {
  labels = proposed.labels else return proposed.key is none
  catalog.tables.get(labels) is some(table)
    and if proposed.key is some(key) { table.keys.has(key) } else { true }
}

// The catalog has this column's feature, for the entity `key`, and its delay has been allowed for.
pub spec fn fits_catalog(column: Column, key: Name?, catalog: Catalog) -> Bool {
  catalog.features.get(column.formula.feature) is some(entry)
    and key == entry.entity
    and column.formula.window.delay >= entry.delay
}

// A name can't be mistaken for one of the label row's own columns, or for two words, unless its
// feature has it too.
pub spec fn has_allowed_name(column: Column, key: Name?) -> Bool {
  column.name == column.formula.feature
    or (key != column.name
      and column.name != "label"
      and column.name != "label_time"
      and not column.name.chars.remaining().any(c => may_split_a_name(c)))
}

spec fn may_split_a_name(c: Char) -> Bool {
  c is '\t'..='\r' | ' ' | '\u{85}' | '\u{a0}' | '\u{1680}' | '\u{2000}'..='\u{200b}'
    or c is '\u{2028}' | '\u{2029}' | '\u{202f}' | '\u{205f}' | '\u{3000}' | '\u{feff}'
}

pub fn Workbench.new(take catalog: Catalog) -> Workbench {
  Workbench { catalog, accepted: JoinSpec {} }
}

// Replaces the spec, or fails with all that's wrong with the new one.
pub fn Workbench.accept(edit self, proposed: JoinSpec) {
  claim succeeds == is_acceptable(proposed, old @catalog)
  claim @accepted == if succeeds { proposed } else { old @accepted }

  problems = find_problems(proposed, @catalog)
  if not problems.is_empty() { fail Refused { problems } }
  @accepted = proposed
}

pub fn find_problems(proposed: JoinSpec, catalog: Catalog) -> List<Problem> {
  // A window that ends after the label time is flagged, whatever else is wrong with the spec.
  claim every column in proposed.columns {
    if column.formula.window.end > 0 { result.has(:leak(column)) }
  }

  claim result.is_empty() == is_acceptable(proposed, catalog)

  var problems = List<Problem>(), feature_by_name = Map<Text, Name>()
  if source_problem(proposed, catalog) is some(problem) { problems.push(problem) }
  for index, column in proposed.columns {
    spec done = proposed.columns[..index]

    invariant every earlier in done {
      if earlier.formula.window.end > 0 { problems.has(:leak(earlier)) }
    }

    invariant every earlier in done { feature_by_name.has(earlier.name) }
    invariant every name, _ in feature_by_name {
      any earlier in done { earlier.name == name }
    }

    // There's no problem exactly if the spec is acceptable so far.
    invariant problems.is_empty()
      == (has_known_source(proposed, catalog) and are_acceptable(done, proposed.key, catalog))

    if column_problem(column, proposed.key, catalog) is some(problem) { problems.push(problem) }
    match feature_by_name.get(column.name) {
      none => feature_by_name[column.name] = column.formula.feature
      some(feature) if feature == column.formula.feature =>
        problems.push(:repeated_name(column.name))
      some(feature) => problems.push(:taken_name(column.name, feature))
    }
  }

  problems
}

// Checks the label table and the key. A spec that's still being built may lack them.
fn source_problem(proposed: JoinSpec, catalog: Catalog) -> Problem? {
  claim (result is none) == has_known_source(proposed, catalog)

  labels = proposed.labels else return :needs_labels(try proposed.key)
  table = catalog.tables.get(labels) else return :unknown_table(labels)
  key = try proposed.key
  if table.keys.has(key) { none } else { :unknown_key(key, labels) }
}

fn column_problem(column: Column, key: Name?, catalog: Catalog) -> Problem? {
  claim (result is none)
    == (column.formula.window.end <= -column.formula.window.delay
      and fits_catalog(column, key, catalog)
      and has_allowed_name(column, key))
  claim (result is some(:leak(_))) == (column.formula.window.end > 0)

  Formula { feature, window, .. } = column.formula

  // This comes first, so that a lesser problem never hides a leak.
  if window.end > 0 { return :leak(column) }
  entry = catalog.features.get(feature) else return :unknown_feature(column)
  chosen = key else return :needs_key(column.name)
  if entry.entity != chosen { return :wrong_entity(column, entry.entity, chosen) }
  if window.delay < entry.delay { return :delay_too_short(column, entry.delay) }
  if window.end > -window.delay { return :ends_inside_delay(column) }
  if column.name == feature { return none }
  if column.name == chosen or label_columns.has(column.name) { return :reserved_name(column.name) }
  if column.name.chars.any(c => is_space_or_line_end(c)) { return :spaced_name(column.name) }
  none
}

// Unicode's white space has the line ends, but not the two zero-width spaces.
fn is_space_or_line_end(c: Char) -> Bool { c.is_space() or c is '\u{200b}' | '\u{feff}' }
