// What the shell points out about a change that it accepts.
import ./commands { Change }
import ./durations
import ./join_spec { Column, Formula, JoinSpec, Kind, Seconds }
import ./spec_text

pub fn of_change(change: Change, current: JoinSpec) -> Text? {
  :state(:add(name, formula), has_as) = change else return none
  if has_as { return of_name(Column { name, formula }) }

  // A default name never misleads, but two different columns can have the same one.
  had = current.columns[try current.find(name)].formula
  if had == formula { none } else { "replaced {spec_text.write_statement(:add(name, had))}" }
}

// A name such as spend_sum_7d says what its column takes. It's kept even if that's wrong, since the
// pipeline may use it.
pub fn of_name(column: Column) -> Text? {
  Formula { feature, window, kind } = column.formula
  (named_kind, named_length) = try implied_by(column.name, feature)
  if named_kind == kind and named_length == window.length { return none }
  "{column.name} takes {kind.name} over {durations.write(window.length)}"
}

// Returns the kind and the length that a name such as spend_sum_7d implies, if it has that form.
fn implied_by(name: Str, feature: Str) -> (Kind, Seconds)? {
  (kind_word, length_word) = (try name.strip_prefix("{feature}_")).cut('_')
  kind = try Kind.from_name(kind_word)
  if kind == :newest { return none }
  (kind, try durations.read(try length_word))
}
