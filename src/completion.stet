// What may be typed next, given the accepted spec and the start of a line.
import extra/fuzzy
import ./commands { Verb }
import ./durations
import ./join_spec { Kind }
import ./workbench { Workbench }

// Each candidate would replace the text from byte `start` up to the cursor.
pub data Offer { start: Size, candidates: List<Text> }

// The kind of word that the cursor is in.
type Slot =
  | verb
  | labels
  | key
  | catalog_feature
  | column
  | words(List<Text>)
  | delay(Text)
  | nothing

pub fn complete(bench: Workbench, before_cursor: Str) -> Offer {
  claim if is_after(before_cursor, "add") or is_after(before_cursor, "features") {
    every name in result.candidates { is_feature_of_key(name, bench) }
  }

  claim if is_after(before_cursor, "remove") {
    every name in result.candidates { is_column_of_key(name, bench) }
  }

  // A paste may have put several commands in the input.
  line = before_cursor.split('\n').last() else panic("a split has at least one part")
  var words = line.words().list()
  is_in_word = line.trim_end().size == line.size
  prove before_cursor.parts('\n').last() == line.bytes
  prove words == line.word_list()
  typed = if is_in_word { words.pop() else "" } else { "" }

  Offer {
    start: before_cursor.size - typed.size,
    candidates: fill(bench, slot_after(words), typed),
  }
}

// The cursor is in, or at the start of, the word after this verb.
pub spec fn is_after(before_cursor: Str, verb: [u8]) -> Bool {
  line = before_cursor.parts('\n').last() else return false
  last_byte = line.last() else return false
  words = line.word_list()
  words.size == (if last_byte.is_space() { 1 } else { 2 }) and words[0] == verb
}

fn slot_after(words: [Str]) -> Slot {
  match words {
    [] => :verb
    ["labels"] => :labels
    ["key"] => :key
    ["add"] | ["features"] => :catalog_feature
    ["remove"] => :column
    ["preview"] => :words(["near"])
    ["preview", rows] if rows != "near" => :words(["near"])
    ["add", _] => :words(["window"])
    ["add", _, "window", _] => :words(["delay"])
    ["add", name, "window", _, "delay"] => :delay(name)
    ["add", _, "window", _, "delay", _, ..] => slot_after_options(words[6..])
    else => :nothing
  }
}

fn slot_after_options(options: [Str]) -> Slot {
  match options {
    [] => :words(["ends", "take", "as"])
    ["ends"] => :words(["label-"])
    ["ends", _] => :words(["take", "as"])
    ["take"] | ["ends", _, "take"] => :words(Kind.all.map(kind => "{kind.name}"))
    ["take", _] | ["ends", _, "take", _] => :words(["as"])
    else => :nothing
  }
}

fn fill(bench: Workbench, slot: Slot, typed: Str) -> List<Text> {
  claim if slot is :catalog_feature {
    every name in result { is_feature_of_key(name, bench) }
  }

  claim if slot is :column {
    every name in result { is_column_of_key(name, bench) }
  }

  match slot {
    :verb => starting_with(typed, Verb.all.map(verb => "{verb.name}"))
    :labels => rank(typed, bench.catalog.tables.keys())
    :key => rank(typed, bench.catalog.keys_of(bench.accepted.labels).map(key => "{key}"))
    :catalog_feature => matching_features(bench, typed)
    :column => rank(typed, bench.accepted.columns.map(column => "{column.name}"))
    :words(words) => starting_with(typed, words)
    :delay(name) => {
      entry = bench.catalog.features.get(name) else return []
      starting_with(typed, [durations.write(entry.delay)])
    }
    :nothing => []
  }
}

pub spec fn is_feature_of_key(name: Str, bench: Workbench) -> Bool {
  bench.catalog.features.get(name) is some(entry) and bench.accepted.key == entry.entity
}

pub spec fn is_column_of_key(name: Str, bench: Workbench) -> Bool {
  any column in bench.accepted.columns {
    column.name == name and is_feature_of_key(column.formula.feature, bench)
  }
}

// Returns the catalog's features for the spec's key, with the best match for `typed` first.
pub fn matching_features(bench: Workbench, typed: Str) -> List<Text> {
  claim every name in result { is_feature_of_key(name, bench) }

  var names = List<Text>()
  for name, entry in bench.catalog.features {
    if bench.accepted.key == entry.entity { names.push(name) }
  }

  rank(typed, names)
}

fn rank(typed: Str, names: [Text]) -> List<Text> {
  claim every name in result { names.has(name) }

  fuzzy.query(typed).best_match_indexes(names, names.size).map(index => names[index])
}

fn starting_with(typed: Str, words: [Text]) -> List<Text> {
  words.filter(word => word.starts_with(typed))
}
