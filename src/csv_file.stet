// Reads a CSV file a row at a time, with failures that name the file and the line.
import csv
import io
import system
import tasks
import time { Timestamp }

pub data DataError { message: Text }

// A task only notices Ctrl-C when it yields, so every loop over rows has to call this.
pub fn stop_if_interrupted() {
  if not tasks.yield_now() { fail DataError { message: "interrupted" } }
}

pub unique type CsvFile { name: Text, input: io.Reader, rows: csv.LineReader }

// Reads the header, which has to have every column in `required`.
pub fn CsvFile.open(path: Path, required: [Str]) -> CsvFile {
  input = io.reader(path) catch e { fail DataError { message: e.unquoted() } }
  var file = CsvFile { name: path.display(), input, rows: csv.named_line_reader(',') }
  file.rows.max_row_bytes = system.no_limit
  while file.rows.names.is_empty() {
    if file.read_line() is :end { break }
  }

  for column in required {
    if not file.rows.names.has(column) {
      fail DataError { message: "{file.name}: there's no column named {column}" }
    }
  }

  file
}

pub fn CsvFile.columns(self) -> [Text] { @rows.names }

// The line that the current row starts on.
pub fn CsvFile.line(self) -> Int { @rows.line }

// Moves to the next row, and returns false if there is none.
pub fn CsvFile.next(edit self) -> Bool {
  stop_if_interrupted()
  loop {
    match @read_line() {
      :row => return true
      :end => return false
      :no_row_yet => {}
    }
  }
}

type Progress = row | no_row_yet | end

fn CsvFile.read_line(edit self) -> Progress {
  line = @input.read_until('\n') catch e { fail DataError { message: e.unquoted() } }
  outcome = if line is some(bytes) { @rows.add_line(concat([bytes, "\n"])) } else { @rows.end() }
  match outcome {
    :row => :row
    :need_input => if line is none { :end } else { :no_row_yet }
    :invalid(kind) => fail @error(kind.message().text())
  }
}

pub fn CsvFile.cell(self, column: Str) -> Str {
  @rows.get(column) else panic("only required columns are read")
}

// A time with no zone, or one that's too fine, is refused, since a guess could hide a leak.
pub fn CsvFile.timestamp(self, column: Str) -> Timestamp {
  text = @cell(column)
  time = Timestamp.parse(text) catch _ {
    fail @error("{column} isn't a time with a zone, such as 2026-03-01T12:00:00Z")
  }

  if is_finer_than_nanos(text) { fail @error("{column} is finer than a nanosecond") }
  time
}

const digits = ascii_set("0123456789")

// Parsing drops a fraction's digits after the ninth, which could make a late value look in time.
fn is_finer_than_nanos(time: [u8]) -> Bool {
  (_, some(after_point)) = time.cut('.') else return false
  fraction = after_point[..after_point.skip(0, digits)]
  fraction.size > 9 and fraction[9..].any(digit => digit != '0')
}

// A leap second is parsed as the second after it, which would let that second's values through.
pub fn CsvFile.label_time(self) -> Timestamp {
  time = @timestamp("label_time")
  if @cell("label_time").contains(":60") { fail @error("label_time can't be in a leap second") }
  time
}

// Returns a failure that's about the current row.
pub fn CsvFile.error(self, reason: Str) -> DataError { error_at(@name, @line(), reason) }

pub fn error_at(file_name: Str, line: Int, reason: Str) -> DataError {
  DataError { message: "{file_name}, line {line}: {reason}" }
}
