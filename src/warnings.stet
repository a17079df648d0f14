// What the shell points out about a change that it accepts.
import ./durations
import ./join_spec { Column, Formula, Kind, Seconds }

// A name such as spend_sum_7d says what its column takes. It's kept even if that's wrong, since the
// pipeline may use it.
pub fn of_name(column: Column) -> Text? {
  Formula { feature, window, kind } = column.formula
  (named_kind, named_length) = try read_name(column.name, feature)
  if named_kind == kind and named_length == window.length { return none }
  "{column.name} takes {kind.name} over {durations.write(window.length)}"
}

fn read_name(name: Str, feature: Str) -> (Kind, Seconds)? {
  (kind_word, length_word) = (try name.strip_prefix("{feature}_")).cut('_')
  kind = try Kind.from_name(kind_word)
  if kind == :newest { return none }
  (kind, try durations.read(try length_word))
}
