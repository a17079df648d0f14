import csv
import system { FakeDisk }
import ./samples

fn sample_disk() -> FakeDisk {
  var disk = FakeDisk.new()
  for (path, contents) in samples.files { disk.files[path] = copy contents }
  disk
}

with Fs, Disk, FileInfo, FileControl = sample_disk()

fn failure_with(path: Path, contents: Str) -> Text {
  io.save(path, contents)
  _ = load_catalog("data") catch e { return e.message }
  "no failure"
}

test "the catalog has the features, and each label table's possible keys" {
  io.save("data/labels/README", "not a table")
  io.save("data/labels/._fraud.csv", "not a table")
  expect load_catalog("data") == samples.catalog()
}

test "a byte-order mark, CR LF, quotes and other columns are fine" {
  io.save("data/catalog.csv", "\u{feff}feature,about,delay,entity\r\n\r\na,\"x,\r\ny\",2h,user")
  expect load_catalog("data").features
    == Map.of_pairs([("a", Entry { entity: "user", delay: 7200 })])
}

test "a bad row of the catalog is reported with its line" {
  (row, reason) = each(
    ("a b,user,0s", "a feature's name is one word"),
    ("../b,user,0s", "a feature's name can't contain a slash"),
    ("a,shop,0s", "a is listed twice"),
    ("b,,0s", "an entity's name is one word"),
    ("b,user,", "expected a delay such as 0s or 2h"),
    ("b,user,-1h", "expected a delay such as 0s or 2h"),
    ("b,user", csv.ErrorKind.wrong_cell_count.message().text()),
    ("b,user,\"0s", csv.ErrorKind.unclosed_quote.message().text()),
  )

  expect failure_with("data/catalog.csv", "feature,entity,delay\na,user,0s\n{row}\n")
    == "data/catalog.csv, line 3: {reason}"
}

test "a label table needs its time and label columns" {
  io.save("data/labels/fraud.csv", each("", "user,label\n"))
  expect load_table("data", "fraud") fails DataError {
    message: "data/labels/fraud.csv: there's no column named label_time",
  }
}
