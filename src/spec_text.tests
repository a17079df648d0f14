import ./samples { by_user, feature }

test "a spec is written with every end spelled out" {
  expect write(by_user([feature("a", 3600, -5400), feature("b", 0, 0, length: 30)])) == """
    labels fraud
    key user
    add a window 1d delay 1h ends label-90m
    add b window 30s delay 0s ends label

    """
}

test "any spec reads back the same" (written: JoinSpec) {
  expect read(write(written)) == Reading { parsed: written }
}

test "names that look like the format's own words read back the same" {
  name: Name = each("#", "add", "ends", "label-1h", "größe", "\u{feff}")
  written = JoinSpec { labels: name, key: name, features: [feature(name, 0, 0)] }
  expect read(write(written)) == Reading { parsed: written }
}

test "comments, spacing and the order of lines don't matter" {
  text = "\u{feff}# why\r\n\r\n add\ta  window 24h delay 60m \r\nkey user\r\n  #add b\nlabels fraud"
  expect read(text) == Reading { parsed: by_user([feature("a", 3600, -3600)]) }
}

test "a bad line is reported by number, and the others are still read" {
  (line, error) = each(
    ("save", SyntaxError.unknown_statement),
    ("labels", :bad_labels),
    ("key a b", :bad_key),
    ("add b window 1d", :bad_add),
    ("add b window 1d delay 0s ends", :bad_add),
    ("add \u{1b} window 1d delay 0s", :bad_name),
    ("add b window 0s delay 0s", :bad_length),
    ("add b window -1d delay 0s", :bad_length),
    ("add b window 1d delay 1", :bad_delay),
    ("add b window 1d delay 0s ends 1h", :bad_end),
    ("labels other", :second_labels),
    ("key other", :second_key),
  )

  reading = read("labels fraud\nkey user\n{line}\nadd a window 1d delay 0s")
  expect reading.parsed == by_user([feature("a", 0, 0)])
  expect reading.bad_lines == [BadLine { number: 3, error }]
}
