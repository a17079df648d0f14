// What the shell says when it refuses something.
import ./durations
import ./join_spec { Column }
import ./spec_text { BadLine }
import ./typo_leaks
import ./workbench { Problem }

// Each line begins with "LEAK:" or "error:".
pub data Refusal { lines: List<Text> }

pub spec fn has_leak_line(refusal: Refusal) -> Bool {
  any line in refusal.lines { line.starts_with("LEAK: ") }
}

pub spec fn flags_leak(refusal: Refusal, column: Column) -> Bool {
  any line in refusal.lines { is_leak_line(line, column) }
}

spec fn is_leak_line(line: Str, column: Column) -> Bool {
  line.starts_with("LEAK: the window of {column.name} ends ")
}

pub spec fn flags_leaks(refusal: Refusal, problems: [Problem]) -> Bool {
  every problem in problems {
    if problem is :leak(column) { flags_leak(refusal, column) }
  }
}

// The refusal has a LEAK line for each line of the text whose window ends after the label time.
pub spec fn flags_leaks_in(refusal: Refusal, text: Str) -> Bool {
  every line in text.lines() { flags_leak_in(refusal, line) }
}

pub spec fn flags_leak_in(refusal: Refusal, line: Str) -> Bool {
  every column: Column {
    if spec_text.means(line.word_list(), :add(column.name, column.formula))
        and column.formula.window.end > 0 {
      flags_leak(refusal, column)
    }
  }
}

pub fn Refusal.of(reason: Str) -> Refusal { Refusal { lines: ["error: {reason}"] } }

pub fn Refusal.of_problems(problems: [Problem]) -> Refusal {
  claim flags_leaks(result, problems)

  Refusal { lines: problems.map(problem => describe(problem)) }
}

pub fn Refusal.of_text(bad_lines: [BadLine], problems: [Problem]) -> Refusal {
  claim flags_leaks(result, problems)
  claim if bad_lines.any(bad => bad.leaks) { has_leak_line(result) }

  var lines = List<Text>()
  for bad in bad_lines {
    lines.push("error: line {bad.number}: {bad.error.message}")
    if bad.leaks { lines.push(describe_leak_on("line {bad.number}")) }
  }

  Refusal { lines: lines + Refusal.of_problems(problems).lines }
}

pub fn Refusal.of_garbled_lines(numbers: [Int]) -> Refusal {
  reason = "this isn't UTF-8 text, or has U+FFFD, which marks where it wasn't"
  Refusal { lines: numbers.map(number => "error: line {number}: {reason}") }
}

// For a typed line that can't be read.
pub fn Refusal.of_typo(reason: Str, line: Str) -> Refusal {
  claim if typo_leaks.seems_to_leak(line.word_list()) { has_leak_line(result) }

  var refusal = Refusal.of(reason)
  if typo_leaks.shows_leak(line) { refusal.lines.push(describe_leak_on("this line")) }
  refusal
}

fn describe_leak_on(place: Str) -> Text { "LEAK: the window on {place} ends after the label time" }

fn describe(problem: Problem) -> Text {
  claim if problem is :leak(column) { is_leak_line(result, column) }

  match problem {
    :leak(column) => {
      late_by = durations.write(column.formula.window.end)
      "LEAK: the window of {column.name} ends {late_by} after the label time"
    }
    :ends_inside_delay(column) => describe_late_end(column)
    :delay_too_short(column, least) => {
      "error: the catalog says that {describe_feature(column)} needs a delay of at least {durations.write(least)}"
    }
    :unknown_feature(column) => "error: {describe_feature(column)} isn't in the catalog"
    :repeated_name(name) => "error: {name} is in the spec twice"
    :taken_name(name, feature) => "error: {name} is already a column of {feature}"
    :reserved_name(name) => "error: a column can't be named {name}, which the label table has"
    :spaced_name(name) => {
      "error: a column can't be named \"{name}\", which has a space or a line end in it"
    }
    :needs_key(name) => "error: pick a key before adding {name}"
    :wrong_entity(column, entity, key) => {
      "error: {describe_feature(column)} is a feature of {entity}, not of {key}"
    }
    :needs_labels(key) => "error: pick a label table before the key {key}"
    :unknown_table(name) => "error: there's no label table named {name}"
    :unknown_key(key, labels) => "error: {key} isn't a key column of {labels}"
  }
}

fn describe_feature(column: Column) -> Text {
  feature = column.formula.feature
  if column.name == feature { feature } else { "{feature} (for the column {column.name})" }
}

fn describe_late_end(column: Column) -> Text {
  delay = durations.write(column.formula.window.delay)
  latest = durations.write_end(-column.formula.window.delay)
  end = durations.write_end(column.formula.window.end)
  "error: with a delay of {delay}, the window of {column.name} has to end by {latest}, not {end}"
}
