// What a preview reads from the data folder, and what it gives for each column.
import time { Timestamp }
import ../numbers { Number }

// One row of a label table. `id` is its cell in the key column.
pub data Event { id: Text, time: Timestamp, label: Text }

// One row of a feature's file.
pub data Value { stamp: Timestamp, text: Text, line: Int }

// A column's result for one label row. `nearest` isn't part of the result, and is none unless it
// was asked for.
pub type Cell = no_rows(nearest: Value?) | newest(Value) | aggregate(Aggregate)

// `count` is how many rows were used, and `stamp` is the newest among them.
pub data Aggregate { number: Number, count: Int, stamp: Timestamp }

pub data NotANumber { line: Int }
