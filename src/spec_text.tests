import ./join_spec { Seconds }
import ./samples { by_user, column, named }

test "a spec is written with every end spelled out" {
  expect write(by_user([column("a", 3600, -5400), column("b", 0, 0, length: 30)])) == """
    labels fraud
    key user
    add a window 1d delay 1h ends label-90m
    add b window 30s delay 0s ends label

    """
}

test "a column is written with both take and as, unless it needs neither" {
  start = "add a window 1d delay 1h"
  (options, written) = each(
    ("take newest", ""),
    ("as a", ""),
    ("take sum", " take sum as a_sum_1d"),
    ("take count as a", " take count as a"),
    ("as b", " take newest as b"),
    ("ends label-60m take newest as b", " take newest as b"),
  )

  expect write(read("{start} {options}").parsed) == "{start} ends label-1h{written}\n"
}

test "a column's own name spells its length as show does" {
  (length, spelled) = each(("1440m", "1d"), ("25h", "25h"), ("5400s", "90m"), ("+07s", "7s"))
  kind = each("count", "sum", "mean", "min", "max")
  expect read("add a window {length} delay 0s take {kind}").parsed.columns[0].name
    == "a_{kind}_{spelled}"
}

test "any spec reads back the same" (written: JoinSpec) {
  expect read(write(written)) == Reading { parsed: written }
}

test "names that look like the format's own words read back the same" {
  name: Name = each("#", "add", "ends", "take", "as", "label-1h", "größe", "\u{feff}")
  columns = [column(name, 0, 0), named(name, "a"), named("a", name)]
  written = JoinSpec { labels: name, key: name, columns }
  expect read(write(written)) == Reading { parsed: written }
}

test "spacing and the order of lines don't matter, and comments go with the line below" {
  text = "\u{feff}# why\r\n\r\n add\ta  window 24h delay 60m \r\nkey user\r\n  #add b\nlabels fraud"
  explained = Column { ..column("a", 3600, -3600), comments: ["# why"] }
  expect read(text)
    == Reading { parsed: JoinSpec { ..by_user([explained]), labels_comments: ["  #add b"] } }
}

test "a comment is written as it was read, apart from its line end" {
  comment =
    each("#", "\t# a\tb \t", " #: mine", "##:", "# \u{1b}[2J \u{0}é", "\u{c}# a\u{c}", "\r# a\r ")
  end = each("\n", "\r\n", "\r\r\n")
  text = "{comment}{end}{end}#: a note{end}key a{end}{comment}{end.trim_suffix("\n")}"
  expect write(read(text).parsed) == "{comment}\nkey a\n{comment}\n"
}

test "whatever follows a #, what's accepted reads back the same" (rests: List<(Text, Bool)>) {
  text = rests
    .map(((rest, is_last)) => "#{rest}\n{if is_last { "add a window 1d delay 0s\n" } else { "" }}")
    .join("")
  parsed = read(text).parsed
  expect read(write(parsed)) == Reading { parsed }
}

// A line that someone might write, with the seconds that its words stand for.
table Written | words: Str                                 | feature: Str | length: Length | delay: Seconds | end: Seconds {
  plain       | "add a window 24h delay 60m"               | "a"          | 86_400         | 3600           | -3600
  with_end    | "add b window 1d delay 1h ends label-120m" | "b"          | 86_400         | 3600           | -7200
  late_end    | "add a window 90s delay 0s ends label+1s"  | "a"          | 90             | 0              | 1
  early_delay | "add b window 5m delay -2d"                | "b"          | 300            | -172_800       | 172_800
}

type HandLine = column(Written) | commented_out(Written) | blank | typo

test "text by hand keeps its features in order, and any repeats" (lines: List<(HandLine, Bool)>) {
  var text = "", expected = Reading {}
  for index, (line, is_untidy) in lines {
    words = match line {
      :column(written) => {
        name = Name.of(written.feature) else panic("it's one word")
        stated = column(name, written.delay, written.end, written.length)
        expected.parsed.columns.push(Column { ..stated, comments: expected.parsed.last_comments })
        expected.parsed.last_comments = []
        "{written.words}"
      }
      :commented_out(written) => "#{written.words}"
      :blank => ""
      :typo => {
        expected.bad_lines.push(BadLine { number: index + 1, error: :bad_length })
        "add a window day delay 0s"
      }
    }

    spaced = if is_untidy { "\t{words.replace(" ", " \t")} " } else { words }
    if line is :commented_out(_) { expected.parsed.last_comments.push(spaced) }
    text.add(if is_untidy { "{spaced}\r\n" } else { "{spaced}\n" })
  }

  expect read(text) == expected
}

test "a bad line is reported by number, and the others are still read" {
  (line, error) = each(
    ("save", SyntaxError.unknown_statement),
    ("labels", :bad_labels),
    ("key a b", :bad_key),
    ("add b window 1d", :bad_add),
    ("add b window 1d delay 0s ends", :bad_add),
    ("add b window 1d delay 0s take", :bad_add),
    ("add b window 1d delay 0s as", :bad_add),
    ("add b window 1d delay 0s as two words", :bad_add),
    ("add b window 1d delay 0s as c take newest", :bad_add),
    ("add b window 1d delay 0s take newest ends label", :bad_add),
    ("add b window 1d delay 0s take median", :bad_kind),
    ("add b window 1d delay 0s as \u{1b}", :bad_name),
    ("add \u{1b} window 1d delay 0s", :bad_name),
    ("add b window 0s delay 0s", :bad_length),
    ("add b window -1d delay 0s", :bad_length),
    ("add b window 1d delay 1", :bad_delay),
    ("add b window 1d delay 0s ends 1h", :bad_end),
    ("# why\radd b window 1d delay 0s", :bad_comment),
    ("labels other", :second_labels),
    ("key other", :second_key),
  )

  reading = read("labels fraud\nkey user\n{line}\nadd a window 1d delay 0s")
  expect reading.parsed == by_user([column("a", 0, 0)])
  expect reading.bad_lines == [BadLine { number: 3, error }]
}
