// How a preview compares times, with their zones, leap seconds and fractions.
import server/scenarios { CommandResult, write_file }
import ../main { keyed_shell, with_tool }

with scenarios

// Previews one label, with one value that's in its window unless it's stamped later.
fn preview_one(label_time: Str, stamp: Str) -> CommandResult {
  write_file("data/labels/fraud.csv", "user,label_time,label\nann,{label_time},1\n")
  write_file("data/features/user_logins.csv", "id,time,value\nann,{stamp},shown\n")
  keyed_shell(["add user_logins window 7d delay 0s", "preview"])
}

// The generated test of fractions below never draws a label time that has none.
test "a value that's less than a nanosecond late isn't shown" {
  with_tool(() => {
    ran = preview_one("2026-03-01T12:00:00Z", "2026-03-01T12:00:00.0000000001Z")
    expect not ran.stdout.contains("shown")
  })
}

// Each of these is later than the one before it.
const times_in_order = [
  "2017-01-01T08:59:58+09:00",
  "2016-12-31T23:59:59Z",
  "2016-12-31 18:59:59.999999999-0500",
  "2016-12-31T23:59:60Z",
  "2017-01-01T05:29:60.5+05:30",
  "2017-01-01t00:00:00z",
  "2017-01-01T00:00:00.000000001Z",
  "2016-12-31T23:00:01-01",
]

test "however its time is written, a label gets no value from after it" {
  label = each(0..times_in_order.size)
  value = each(0..times_in_order.size)
  with_tool(() => {
    ran = preview_one(times_in_order[label], times_in_order[value])
    if times_in_order[label].contains(":60") {
      expect not ran.stdout.contains("shown")
      expect ran.stderr
        == "error: data/labels/fraud.csv, line 2: label_time can't be in a leap second\n"
    } else {
      // A value in a leap second counts as stamped a second later.
      counts_from = if value == 3 { 5 } else if value == 4 { 7 } else { value }
      expect ran.exit_code == 0 and ran.stdout.contains("shown") == (counts_from <= label)
    }
  })
}

// There are only a few counts of nanoseconds, so that two fractions often differ just after them.
type Nanos = Int where 0 <= it <= 2
type Zeros = Int where 0 <= it <= 30
type Digit = Int where 0 <= it <= 9
data Fraction { nanos: Nanos, zeros: Zeros, last: Digit? }

fn Fraction.digits(self) -> Text {
  "{@nanos.zero_pad(9)}{"0".repeat(@zeros)}{@last.map(digit => "{digit}") else ""}"
}

fn Fraction.is_too_fine(self) -> Bool { (@last else 0) != 0 }

table Noon | clock: Str | zone: Str {
  utc      | "12:00:00" | "Z"
  east     | "17:30:00" | "+05:30"
  west     | "07:00:00" | "-0500"
}

fn Noon.plus(self, fraction: Fraction) -> Text { "2026-03-01T{@clock}.{fraction.digits()}{@zone}" }

test "a time is compared to its last digit, or else fails the preview" (
  label: Fraction,
  label_noon: Noon,
  value: Fraction,
  value_noon: Noon,
) {
  with_tool(() => {
    ran = preview_one(label_noon.plus(label), value_noon.plus(value))
    is_in_time = value.digits().pad_end(40, '0') <= label.digits().pad_end(40, '0')
    expect is_in_time or not ran.stdout.contains("shown")

    reason = "time is finer than a nanosecond\n"
    if label.is_too_fine() {
      expect ran.exit_code == 1
        and ran.stderr == "error: data/labels/fraud.csv, line 2: label_{reason}"
    } else if value.is_too_fine() {
      expect ran.exit_code == 1
        and ran.stderr == "error: data/features/user_logins.csv, line 2: {reason}"
    } else {
      expect ran.exit_code == 0 and ran.stdout.contains("shown") == is_in_time
    }
  })
}

test "a time that's too fine doesn't matter in a row that isn't sampled" {
  with_tool(() => {
    fine = "2026-03-01T11:00:00.0000000001Z"
    write_file(
      "data/labels/fraud.csv",
      "user,label_time,label\nann,2026-03-01T12:00:00Z,1\nbob,{fine},0\n",
    )
    write_file(
      "data/features/user_logins.csv",
      """
        id,time,value
        ann,2026-03-01T12:00:00.000000000000Z,7
        ann,2026-03-01T12:00:00.000000001000Z,999
        bob,{fine},3
        """,
    )
    ran = keyed_shell(["add user_logins window 1d delay 0s", "preview 1"])
    expect ran.exit_code == 0
      and ran.stdout.ends_with("\n  user_logins  7  stamped 2026-03-01T12:00:00Z\n")
  })
}

const day_sum = "add user_spend window 1d delay 1h take sum as day"

test "a sum's edges are exact in any zone, and its ids are matched exactly" {
  with_tool(() => {
    write_file(
      "data/labels/fraud.csv",
      """
        user,label_time,label
        ann,2026-03-10T17:30:00+05:30,1
        "a,b",2026-03-10T12:00:00Z,0
        ,2026-03-10T12:00:00Z,0
        """,
    )
    write_file(
      "data/features/user_spend.csv",
      """
        id,time,value
        ann,2026-03-09T11:00:00Z,100
        ann,2026-03-09T11:00:00.000000001Z,1
        ann,2026-03-10T06:00:00-05:00,2
        ann,2026-03-10T11:00:00.000000001Z,50
        Ann,2026-03-10T09:00:00Z,5
        "a,b",2026-03-10T09:00:00Z,7
        ,2026-03-10T09:00:00Z,9
        """,
    )
    expect keyed_shell([day_sum, "preview"]) == CommandResult {
      stdout: """
        fraud by user: 1 feature
        user=ann label_time=2026-03-10T12:00:00Z label=1
          day  3  sum of 2, newest stamped 2026-03-10T11:00:00Z
        user=a,b label_time=2026-03-10T12:00:00Z label=0
          day  7  sum of 1, newest stamped 2026-03-10T09:00:00Z
        user= label_time=2026-03-10T12:00:00Z label=0
          day  -  no value in the window

        """,
    }
  })
}

test "a value in a leap second is shown a second later, and a label in one fails if sampled" {
  with_tool(() => {
    write_file(
      "data/labels/fraud.csv",
      "user,label_time,label\nann,2017-01-01T01:00:00Z,1\nann,2016-12-31T23:59:60Z,0\n",
    )
    write_file(
      "data/features/user_spend.csv",
      "id,time,value\nann,2016-12-31T23:59:60Z,4\nann,2016-12-31T23:59:60.5Z,30\n",
    )
    expect keyed_shell([day_sum, "preview 1", "preview 2"]) == CommandResult {
      exit_code: 1,
      stderr: "error: data/labels/fraud.csv, line 3: label_time can't be in a leap second\n",
      stdout: """
        fraud by user: 1 feature
        user=ann label_time=2017-01-01T01:00:00Z label=1
          day  4  sum of 1, newest stamped 2017-01-01T00:00:00Z

        """,
    }
  })
}
