// A join spec, as it was typed or read. Whether it's acceptable is for the workbench to say.
import ./comments { Comment }

// The name of a label table, a column or a feature. It's one word, so that it needs no quoting.
pub type Name = Text where is_name(it)

pub spec fn is_word(text: [u8]) -> Bool {
  text.size > 0 and every byte in text { byte > ' ' }
}

pub fn is_name(text: Str) -> Bool {
  claim result == is_word(text)

  not text.is_empty() and text.bytes.all(byte => byte > ' ')
}

// Timestamps run from the year 0 to 9999, so this is more than the time between any two of them.
pub const max_seconds = 3_700_000 * 86_400

pub type Seconds = Int where -max_seconds <= it <= max_seconds
pub type Length = Seconds where it > 0

// `end` counts from the label time, so it's negative for a window that ends before the label.
// `delay` is how long it takes for a value to become available.
pub data Window { length: Length, delay: Seconds, end: Seconds }

// What a column takes from the rows in its window.
pub type Kind = newest | count | sum | mean | min | max

// How a column's result is worked out.
pub data Formula { feature: Name, window: Window, kind: Kind = :newest }

pub data Column { name: Name, formula: Formula, comments: List<Comment> = [] }

// Each comment is kept with the line below it, so it can't outlast that line. `last_comments` are
// the ones with no line below them.
pub data JoinSpec {
  labels: Name? = none,
  labels_comments: List<Comment> = [],
  key: Name? = none,
  key_comments: List<Comment> = [],
  columns: List<Column> = [],
  last_comments: List<Comment> = [],
}
  where (labels is not none or labels_comments.is_empty())
    and (key is not none or key_comments.is_empty())

// Returns the position of the column with this name.
pub fn JoinSpec.find(self, name: Str) -> Size? {
  @columns.find_where(column => column.name == name)
}
