// A join spec, as it was typed or read. Whether it's acceptable is for the workbench to say.

// The name of a label table, a column or a feature. It's one word, so that it needs no quoting.
pub type Name = Text where is_name(it)

pub spec fn is_word(text: [u8]) -> Bool {
  text.size > 0 and every byte in text { byte > ' ' }
}

pub fn is_name(text: Str) -> Bool {
  claim result == is_word(text)

  not text.is_empty() and text.bytes.all(byte => byte > ' ')
}

// Timestamps run from the year 0 to 9999, so this is more than the time between any two of them.
pub const max_seconds = 3_700_000 * 86_400

pub type Seconds = Int where -max_seconds <= it <= max_seconds
pub type Length = Seconds where it > 0

// `end` counts from the label time, so it's negative for a window that ends before the label.
// `delay` is how long it takes for a value to become available.
pub data Window { length: Length, delay: Seconds, end: Seconds }

pub data Feature { name: Name, window: Window }

pub data JoinSpec { labels: Name? = none, key: Name? = none, features: List<Feature> = [] }

// Returns the position of the feature with this name.
pub fn JoinSpec.find(self, name: Str) -> Size? {
  @features.find_where(feature => feature.name == name)
}
