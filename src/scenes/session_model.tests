// Generated sessions of changes, edits and saves, against a slow model of the rules.
import server/scenarios { read_file, wait, write_file }
import ../main { edit_to, start_shell, texts_set_aside, with_tool }

with scenarios

// The model below has its own copy of the sample catalog, with delays in hours.
table Known   | entity: Str | least_delay: Int {
  user_spend  | "user"      | 1
  user_logins | "user"      | 0
  shop_spend  | "shop"      | 0
}

type Hours = Int where -2 <= it <= 2
type SafeDelay = Int where 1 <= it <= 2

table Remark | lines: Str {
  silent     | ""
  short      | "# why\n"
  long       | "  #key shop\n# add user_logins window 1d delay -1h \n"
}

type Alias = week | user | user_spend

data Wish {
  feature: Known,
  delay: Hours,
  end: Hours,
  remark: Remark = :silent,
  is_sum: Bool = false,
  alias: Alias? = none,
}

data Remarks { labels: Remark = :silent, key: Remark = :silent, last: Remark = :silent }

type Step =
  | add(Wish)
  // Few wishes are granted, so this fills the spec.
  | add_in_time(Known, SafeDelay, is_sum: Bool, alias: Alias?)
  | remove(Known, is_sum: Bool, alias: Alias?)
  | key(is_user: Bool)
  | edit(List<Wish>, Remarks)
  | empty_edit
  | discard
  | save

type Steps = List<Step> where it.size <= 12

data Model { key: Text = "user", wishes: List<Wish> = [], remarks: Remarks = Remarks {} }

fn Wish.lines(self) -> Text {
  delay = if @delay == 0 { "0s" } else { "{@delay}h" }
  end = if @end == 0 { "" } else if @end < 0 { "{@end}h" } else { "+{@end}h" }
  kind = if @is_sum { "sum" } else { "newest" }
  options = if @is_sum or @name() != @feature.name { " take {kind} as {@name()}" } else { "" }
  "{@remark.lines}add {@feature.name} window 1d delay {delay} ends label{end}{options}\n"
}

fn Wish.name(self) -> Text {
  if @alias is some(alias) { return alias.name }
  if @is_sum { "{@feature.name}_sum_1d" } else { @feature.name }
}

fn Model.text(self) -> Text {
  source = "{@remarks.labels.lines}labels fraud\n{@remarks.key.lines}key {@key}\n"
  "{source}{@wishes.map(wish => wish.lines()).join("")}{@remarks.last.lines}"
}

fn Model.is_allowed(self) -> Bool {
  @wishes.all(
    wish => wish.end + wish.delay <= 0
      and wish.delay >= wish.feature.least_delay
      and wish.feature.entity == @key
      and wish.name() != @key
      and @wishes.count(other => other.name() == wish.name()) == 1
  )
}

// The wish is piped, so its own remark is ignored.
fn Model.with_wish(self, wish: Wish) -> Model {
  var wishes = copy @wishes
  match wishes.find_where(other => other.feature == wish.feature and other.name() == wish.name()) {
    some(at) => wishes[at] = Wish { ..wish, remark: wishes[at].remark }
    none => wishes.push(Wish { ..wish, remark: :silent })
  }

  Model { ..self, wishes }
}

// A column is never lost in silence, unless the user named it.
fn Model.warning_for(self, wish: Wish, typed: Str) -> Text {
  had = @wishes.first_where(other => other.name() == wish.name()) else return ""
  lost = Wish { ..had, remark: :silent }.lines()
  if typed.contains(" as ") or lost == Wish { ..wish, remark: :silent }.lines() { return "" }
  "warning: replaced {lost}"
}

test "a session matches a plain model" (steps: Steps) {
  with_tool(() => {
    var model = Model {}, on_disk = Model {}, draft: Text? = none, has_refused = false
    write_file("my.join", model.text())
    app = start_shell()
    for step in steps {
      errors_before = app.stderr().size
      var proposed = copy model, is_refused = draft is not none, warning = ""
      match step {
        :add(wish) => {
          proposed = model.with_wish(wish)
          warning = model.warning_for(wish, wish.lines())
          app.type_text(wish.lines())
        }
        :add_in_time(feature, delay, is_sum, alias) => {
          wish = Wish { feature, delay, end: -delay, is_sum, alias }
          proposed = model.with_wish(wish)
          kind = if is_sum { " take sum" } else { "" }
          name = alias.map(given => " as {given.name}") else ""
          typed = "add {feature.name} window 24h delay {delay}h{kind}{name}\n"
          warning = model.warning_for(wish, typed)
          app.type_text(typed)
        }
        :remove(feature, is_sum, alias) => {
          name = Wish { feature, delay: 0, end: 0, is_sum, alias }.name()
          proposed.wishes.retain(wish => wish.name() != name)
          if proposed == model { is_refused = true }
          app.type_text("remove {name}\n")
        }
        :key(is_user) => {
          proposed.key = if is_user { "user" } else { "shop" }
          app.type_text("key {proposed.key}\n")
        }
        :edit(wishes, remarks) => {
          proposed.wishes = wishes
          proposed.remarks = remarks
          expect edit_to(app, proposed.text()).starts_with("{draft else model.text()}\n#: ")
          draft = if proposed.is_allowed() { none } else { proposed.text() }
          is_refused = false
        }
        :empty_edit => {
          _ = edit_to(app, "")
          is_refused = true
        }
        :discard => {
          is_refused = draft.take() is none
          app.type_text("discard\n")
        }
        :save => {
          if not is_refused { on_disk = model }
          app.type_text("save\n")
        }
      }

      wait(1s)
      if not proposed.is_allowed() { is_refused = true }
      errors = "{app.stderr()[errors_before..]}"
      if is_refused {
        expect not errors.is_empty() and not errors.contains("warning: ")
      } else {
        expect errors == warning
      }

      expect errors.count("LEAK: ") == proposed.wishes.count(wish => wish.end > 0)
      if is_refused { has_refused = true } else { model = proposed }

      printed_before = app.stdout().size
      app.type_text("show\n")
      wait(1s)
      expect app.stdout()[printed_before..] == model.text()
      expect read_file("my.join") == on_disk.text()
    }

    app.close_input()
    expect app.wait_for_exit(2s) == Int(has_refused)
    expect texts_set_aside().first() == draft
  })
}
