// Previews of generated data, against slow models that share no code with the join.
import unicode
import server/scenarios { CommandResult, write_file }
import ../join_spec { Kind }
import ../main { feature_of, keyed_shell, shell, with_tool }

with scenarios

// There are only a few ids and hours, so that stamps often tie with each other and with the edges.
table Id | cell: Str {
  ann    | "ann"
  bob    | "bob"
  blank  | ""
}

type Hour = Int where 0 <= it <= 6

fn on_the_hour(hour: Hour) -> Text { "2026-03-01T0{hour}:00:00Z" }

test "a preview matches a plain model" (
  events: List<(Id, Hour)>,
  values: List<(Id, Hour)>,
  length: Hour,
  delay: Hour,
  gap: Hour,
) {
  var labels_file = "user,label_time,label\n", values_file = "id,time,value\n"
  var expected = "fraud by user: 1 feature\n"
  for index, (id, hour) in values { values_file.add("{id.cell},{on_the_hour(hour)},{index}\n") }
  for (id, hour) in events {
    labels_file.add("{id.cell},{on_the_hour(hour)},1\n")
    var cells = "-  no value in the window"
    for stamp in 0..=6 {
      if id is :blank or not (0 <= hour - delay - gap - stamp <= length) { continue }
      index = values.find_last_where(value => value == (id, stamp)) else continue
      cells = "{index}  stamped {on_the_hour(stamp)}"
    }

    expected.add("user={id.cell} label_time={on_the_hour(hour)} label=1\n  user_logins  {cells}\n")
  }

  if events.is_empty() { expected.add("fraud has no rows\n") }
  with_tool(() => {
    write_file("data/labels/fraud.csv", labels_file)
    write_file("data/features/user_logins.csv", values_file)
    add = "add user_logins window {length + 1}h delay {delay}h ends label-{delay + gap}h"
    expect keyed_shell([add, "preview 100000"]) == CommandResult { stdout: expected }
  })
}

type Cents = Int where -2000 <= it <= 2000
type Gap = Int where 0 <= it <= 2
type Sample = plain(Cents) | scientific(Cents) | whole(Hour) | empty

data Reading { is_spend: Bool, id: Id, hour: Hour, sample: Sample }
data Request { is_spend: Bool, kind: Kind, length: Hour, gap: Gap }

type Requests = List<Request> where it.size <= 6

fn write_millionths(millionths: Int) -> Text {
  digits = "{millionths.abs() / 1_000_000}.{(millionths.abs() % 1_000_000).zero_pad(6)}"
  "{if millionths < 0 { "-" } else { "" }}{digits.trim_end_chars("0").trim_suffix(".")}"
}

fn Sample.millionths(self) -> Int? {
  match self {
    :plain(cents) | :scientific(cents) => cents * 10_000
    :whole(count) => count * 1_000_000
    :empty => none
  }
}

fn Sample.cell(self) -> Text {
  if self is :scientific(cents) { return "{cents}0E-03" }
  @millionths().map(millionths => write_millionths(millionths)) else ""
}

fn Request.covers(self, reading: Reading, id: Id, label_hour: Hour) -> Bool {
  reading.is_spend == @is_spend
    and reading.id == id
    and id is not :blank
    and 0 <= label_hour - 1 - @gap - reading.hour <= @length
}

fn requests_text(requests: [Request]) -> Text {
  var text = ""
  for index, request in requests {
    window = "window {request.length + 1}h delay 1h ends label-{1 + request.gap}h"
    text.add("add {feature_of(request.is_spend)} {window} take {request.kind.name} as c{index}\n")
  }

  text
}

// `spoiled` comes first in its file, and has NaN for its value.
fn write_readings(readings: [Reading], spoiled: Reading?) {
  for is_spend in [true, false] {
    var text = "id,time,value\n"
    if spoiled is some(bad) and bad.is_spend == is_spend {
      text.add("{bad.id.cell},{on_the_hour(bad.hour)},NaN\n")
    }

    for reading in readings.filter(reading => reading.is_spend == is_spend) {
      text.add("{reading.id.cell},{on_the_hour(reading.hour)},{reading.sample.cell()}\n")
    }

    write_file("data/features/{feature_of(is_spend)}.csv", text)
  }
}

// Returns a column's result and what's said of it, given just the rows in its window.
fn plain_cells(kind: Kind, inside: [Reading], missed: Str) -> List<Text> {
  used = inside.filter(reading => kind is :newest | :count or reading.sample is not :empty)
  newest = used.sorted_by(reading => reading.hour).last()
    else return [if kind == :count { "0" } else { "-" }, "no value in the window{missed}"]
  amounts = used.filter_map(reading => reading.sample.millionths()).sorted()
  total = amounts.sum()
  millionths = match kind {
    :newest => return [newest.sample.cell(), "stamped {on_the_hour(newest.hour)}"]
    :count => used.size * 1_000_000
    :sum => total
    :mean => total.sign() * ((2 * total.abs() + used.size) / (2 * used.size))
    :min => amounts[0]
    :max => amounts[amounts.size - 1]
  }

  [
    write_millionths(millionths),
    "{kind.name} of {used.size}, newest stamped {on_the_hour(newest.hour)}",
  ]
}

// Returns what `near` adds to this column's line, if it has no value in its window.
fn plain_nearest(request: Request, readings: [Reading], id: Id, label_hour: Hour) -> Text {
  end = label_hour - 1 - request.gap
  start = end - 1 - request.length
  var missed = "", best = (Int.max_value(), 0)
  for reading in readings {
    if reading.is_spend != request.is_spend or reading.id != id or id is :blank { continue }
    if reading.sample is :empty or reading.hour > label_hour { continue }
    rank = (min((reading.hour - start).abs(), (reading.hour - end).abs()), -reading.hour)
    if rank > best { continue }
    best = rank
    missed = "; nearest is {reading.sample.cell()}, stamped {on_the_hour(reading.hour)}"
  }

  missed
}

test "columns of every kind match a plain model, with near and without" (
  events: List<(Id, Hour)>,
  readings: List<Reading>,
  requests: Requests,
  spoiled: Reading?,
) {
  is_near = each(false, true)
  command = if is_near { "preview 100000 near" } else { "preview 100000" }
  var labels_file = "user,label_time,label\n", expected = "", is_spoiled = false
  for (id, hour) in events {
    labels_file.add("{id.cell},{on_the_hour(hour)},1\n")
    var lines = List<List<Text>>()
    for index, request in requests {
      if spoiled is some(bad)
          and request.covers(bad, id, hour)
          and request.kind is not :newest | :count {
        is_spoiled = true
      }

      inside = readings.filter(reading => request.covers(reading, id, hour))
      name: List<Text> = ["  c{index}"]
      missed = if is_near { plain_nearest(request, readings, id, hour) } else { "" }
      lines.push(name + plain_cells(request.kind, inside, missed))
    }

    expected.add("user={id.cell} label_time={on_the_hour(hour)} label=1\n")
    expected.add(unicode.format_table(lines, []))
  }

  with_tool(() => {
    write_file("data/labels/fraud.csv", labels_file)
    write_file("my.join", "labels fraud\nkey user\n{requests_text(requests)}")
    write_readings(readings, none)
    ran = shell([command])
    expect ran.exit_code == 0
      and ran.stdout.cut('\n').1 == if events.is_empty() { "fraud has no rows\n" } else { expected }

    // A value that isn't a number fails the preview exactly if a column needs it.
    bad = spoiled else return
    write_readings(readings, bad)
    again = shell([command])
    expect again.exit_code == Int(is_spoiled)
    expect again.stderr.contains("{feature_of(bad.is_spend)}.csv, line 2: ") == is_spoiled
  })
}
