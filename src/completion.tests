import ./catalog { Entry }
import ./join_spec { JoinSpec }
import ./samples { by_user, column, named }

fn offered(accepted: JoinSpec, line: Str) -> List<Text> {
  var bench = Workbench.new(samples.catalog())
  bench.accept(accepted)
  complete(bench, line).candidates
}

test "every feature of the spec's key is offered, and no other" {
  expect offered(by_user([]), each("add ", "features ")) == ["user_spend", "user_logins"]
  expect offered(by_user([]), "add spend") == ["user_spend"]
  expect offered(by_user([]), "add shop_spend") == []
  expect offered(JoinSpec { labels: "fraud", key: "shop" }, "add spend") == ["shop_spend"]
  expect offered(JoinSpec { labels: "fraud" }, "add ") == []
}

test "in a long catalog, none of the key's features is left out" {
  var catalog = samples.catalog()
  for number in 0..1000 {
    catalog.features["f{number}"] = Entry {
      entity: if number % 2 == 0 { "user" } else { "shop" },
      delay: 0,
    }
  }

  var bench = Workbench.new(catalog)
  bench.accept(by_user([]))
  expect complete(bench, "add f").candidates.sorted()
    == List.filled_by(500, half => "f{half * 2}").sorted()
}

test "letters needn't be next to each other, and the best match comes first" {
  expect offered(by_user([]), "add ulg") == ["user_logins"]
  expect offered(by_user([]), "add ns") == ["user_logins"]
  expect offered(by_user([]), "add ss")[0] == "user_spend"
}

test "each word of a command has its own completions" {
  accepted = by_user([column("user_logins", 0, 0)])
  expect offered(accepted, "s") == ["show", "save"]
  expect offered(accepted, "labels fr") == ["fraud"]
  expect offered(accepted, "key ") == ["user", "shop"]
  expect offered(accepted, "remove ") == ["user_logins"]
  expect offered(accepted, "add user_spend ") == ["window"]
  expect offered(accepted, "add user_spend window ") == []
  expect offered(accepted, "add user_spend window 7d d") == ["delay"]
  expect offered(accepted, "add user_spend window 7d delay ") == ["1h"]
  expect offered(accepted, "add user_spend window 7d delay 1h ") == ["ends", "take", "as"]
  expect offered(accepted, "add user_spend window 7d delay 1h ends ") == ["label-"]
}

test "each option is offered wherever it may come, and nowhere else" {
  start = "add user_spend window 7d delay 1h{each("", " ends label-2h")}"
  (typed, words): (Str, List<Text>) = each(
    ("t", ["take"]),
    ("a", ["as"]),
    ("take ", ["newest", "count", "sum", "mean", "min", "max"]),
    ("take m", ["mean", "min", "max"]),
    ("take sum ", ["as"]),
    ("take sum as ", []),
    ("as ", []),
    ("as take ", []),
  )

  expect offered(by_user([]), "{start} {typed}") == words
  expect offered(by_user([]), "add user_spend window 7d delay 1h ends label ") == ["take", "as"]
}

test "near is offered as a preview's last word" {
  expect offered(by_user([]), each("preview ", "preview n", "preview 20 ", "preview 20 ne"))
    == ["near"]
  expect offered(by_user([]), each("preview 2", "preview near ", "preview 20 near ")) == []
}

test "remove is offered the columns' names" {
  accepted = by_user([named("week", "user_spend"), named("day", "user_spend")])
  expect offered(accepted, "remove ") == ["week", "day"]
  expect offered(accepted, "remove wk") == ["week"]
}

test "only the word at the cursor is replaced" {
  bench = Workbench.new(samples.catalog())
  expect complete(bench, "show\n  labels\tfr") == Offer { start: 14, candidates: ["fraud"] }
  expect complete(bench, "").start == 0
}

test "no line is offered another entity's feature" (typed: Text) {
  start = each("", "add ", "remove ", "features ", "key shop\nadd ")
  expect not offered(by_user([]), start + typed).has("shop_spend")
}
