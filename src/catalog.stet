// What there is to join: the features and the label tables.
import ./join_spec { Name, Seconds }

pub type Delay = Seconds where it >= 0

// `delay` is the least that a spec may declare for the feature.
pub data Entry { entity: Name, delay: Delay }

// Every label table has these.
pub const label_columns = ["label_time", "label"]

// `keys` are the columns that a spec may join on.
pub data LabelTable { keys: List<Name> }

pub data Catalog { features: Map<Text, Entry>, tables: Map<Text, LabelTable> }

// Returns the columns that a spec with this label table may join on.
pub fn Catalog.keys_of(self, labels: Name?) -> List<Name> {
  name = labels else return []
  table = @tables.get(name) else return []
  table.keys
}
