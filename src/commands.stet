// The lines that the shell understands, and the spec that each one proposes.
import ./catalog { Catalog }
import ./join_spec { Column, JoinSpec }
import ./spec_text { Statement, SyntaxError }
import ./typo_leaks { seems_to_leak }
import ./wording { Refusal }

pub table Verb | operands: Str   | summary: Str {
  labels       | "TABLE"         | "pick the label table"
  key          | "COLUMN"        | "pick the entity key"
  features     | "[TEXT]"        | "search the key's features"
  add          | "FEATURE window 7d delay 1h [ends label-2h] [take sum] [as NAME]" | "add or change a column"
  remove       | "NAME"          | "remove a column"
  show         | ""              | "print the spec"
  preview      | "[ROWS] [near]" | "join 5 rows, or ROWS; near adds what empty windows missed"
  edit         | ""              | "open the spec in your editor"
  discard      | ""              | "give up a refused draft"
  save         | "[force]"       | "write the spec to its file"
  history      | ""              | "list past sessions' commands"
  help         | ""              | "print this list"
  quit         | ""              | "leave, as Ctrl-D does"
}

pub type Command =
  | nothing
  | mistyped(Refusal)
  | change(Change)
  | features(typed: Text)
  | show
  | preview(rows: Int, is_near: Bool)
  | edit
  | discard
  | save(overwrites: Bool)
  | history
  | help
  | quit

// `has_as` is true for an `add` that gave its column's name.
pub type Change = state(Statement, has_as: Bool) | remove(Text)

// A line that's been parsed, so that the shell can see what it asks for before it runs.
pub type Request { pub readonly line: Str, pub readonly command: Command }
  claim @command == parse(@line)
  claim carries_any_leak(@command, @line)

// If the line seems to leak, its command either flags that, or adds a column that will be flagged.
pub spec fn carries_any_leak(command: Command, line: Str) -> Bool {
  if not seems_to_leak(line.word_list()) { return true }
  match command {
    :mistyped(refusal) => wording.has_leak_line(refusal)
    :change(:state(:add(_, formula), _)) => formula.window.end > 0
    else => false
  }
}

pub fn Request.new(line: Str) -> Request { Request { line, command: parse(line) } }

pub fn parse(line: Str) -> Command {
  claim every statement: Statement {
    if spec_text.means(line.word_list(), statement) {
      result is :change(:state(found, _)) and found == statement
    }
  }

  claim if result is not :mistyped(_) and line.word_list().first() == "add" {
    result is :change(:state(statement, _)) and spec_text.means(line.word_list(), statement)
  }

  claim if spec_text.is_ignored(line) { result == :nothing }
  claim if result is :discard { line.word_list().first() == "discard" }
  claim carries_any_leak(result, line)

  match spec_text.kind_of(line) {
    :blank | :comment => return :nothing
    :broken_comment => return :mistyped(Refusal.of_typo(SyntaxError.bad_comment.message, line))
    :command => {}
  }

  words = line.words().list()
  verb = Verb.from_name(words[0])
    else return :mistyped(Refusal.of_typo("there's no command {words[0]}; try help", line))
  match (verb, words[1..]) {
    (:labels | :key | :add, _) => {
      stated = spec_text.read_statement(words) catch e {
        return :mistyped(Refusal.of_typo(e.message, line))
      }

      :change(:state(stated.statement, stated.has_as))
    }
    (:remove, [name]) => :change(:remove(name))
    (:features, terms) => :features(terms.join(" "))
    (:show, []) => :show
    (:preview, [] | ["near"]) => :preview(5, words.last() == "near")
    (:preview, [count] | [count, "near"]) if count.to_int() is some(rows) and rows > 0 => {
      :preview(rows, words.last() == "near")
    }
    (:edit, []) => :edit
    (:discard, []) => :discard
    (:save, []) => :save(false)
    (:save, ["force"]) => :save(true)
    (:history, []) => :history
    (:help, []) => :help
    (:quit, []) => :quit
    else => :mistyped(Refusal.of("usage: {verb.usage()}"))
  }
}

// A report changes nothing, but may take long or print a lot.
pub fn Command.is_report(self) -> Bool {
  match self {
    :features(_) | :show | :preview(_, _) | :history | :help => true
    :nothing | :mistyped(_) | :change(_) | :edit | :discard | :save(_) | :quit => false
  }
}

pub fn Verb.usage(self) -> Text {
  if @operands.is_empty() { @name } else { "{@name} {@operands}" }
}

// Apart from the column that the change names, they're all as they were, and in the same order.
pub spec fn keeps_other_columns(change: Change, earlier: [Column], later: [Column]) -> Bool {
  match change {
    :state(:labels(_) | :key(_), _) => later == earlier
    :state(:add(name, _), _) => all_but(name, later) == all_but(name, earlier)
    :remove(name) => all_but(name, later) == all_but(name, earlier)
  }
}

spec fn all_but(name: Str, columns: [Column]) -> [Column] {
  columns.filter(column => column.name != name)
}

// Returns the spec with this change made. The workbench may still refuse it.
pub fn Change.propose(self, current: JoinSpec, catalog: Catalog) -> JoinSpec {
  claim if self is :state(statement, _) { succeeds and spec_text.has_statement(result, statement) }

  claim if succeeds { keeps_other_columns(self, current.columns, result.columns) }

  // Comments are only lost along with their line.
  claim if succeeds {
    result.labels_comments == current.labels_comments
      and result.last_comments == current.last_comments
      and (result.key_comments == current.key_comments
        or (self is :state(:labels(_), _) and result.key is none))
      and every had in current.columns {
        self == :remove(had.name)
          or result.columns.any(kept => kept.name == had.name and kept.comments == had.comments)
      }
  }

  var proposed = copy current
  match self {
    :state(:labels(labels), _) => {
      proposed.labels = labels

      // A key that no column uses mustn't stand in the way of another table.
      keeps_key = catalog.keys_of(labels).any(key => current.key == key)
      if current.columns.is_empty() and not keeps_key {
        proposed.key_comments = []
        proposed.key = none
      }
    }
    :state(:key(key), _) => proposed.key = key
    :state(:add(name, formula), _) => match current.find(name) {
      some(at) if current.columns[at].formula.feature == formula.feature => {
        proposed.columns[at].formula = formula
      }

      // If another feature has the name, the workbench refuses this, and still flags any leak.
      else => proposed.columns.push(Column { name, formula })
    }
    :remove(name) => {
      at = current.find(name) else fail Refusal.of(describe_missing(name, current))
      _ = proposed.columns.remove(at)
    }
  }

  proposed
}

fn describe_missing(name: Str, current: JoinSpec) -> Text {
  names =
    current.columns.filter(column => column.formula.feature == name).map(column => "{column.name}")
  if names.is_empty() { return "{name} isn't in the spec" }
  "no column is named {name}; that feature's columns are {names.join(", ")}"
}
