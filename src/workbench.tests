import ./catalog { Entry }
import ./samples { by_user, column, named }

fn problems_of(proposed: JoinSpec) -> List<Problem> { find_problems(proposed, samples.catalog()) }

test "a window may end at the label time minus its delay, and not a second later" {
  expect problems_of(by_user([column("user_spend", 3600, each(-3600, -3601))])) == []
  expect problems_of(by_user([column("user_logins", 0, 0)])) == []

  late = column("user_spend", 3600, each(-3599, 0))
  expect problems_of(by_user([late])) == [:ends_inside_delay(late)]
}

test "a negative delay doesn't excuse a window that ends after the label" {
  leaking = column("user_logins", -60, 60)
  expect problems_of(by_user([leaking])) == [:leak(leaking)]
}

test "every leak is flagged, even of an unknown feature in a spec with no key" {
  first = column("typo", 0, 1)
  second = column("user_spend", 3600, 7200)
  expect problems_of(JoinSpec { columns: [first, second] }) == [:leak(first), :leak(second)]
}

test "a feature has to fit the catalog" {
  hasty = column("user_spend", 3599, -7200)
  logins = column("user_logins", 0, 0)
  expect problems_of(by_user([hasty])) == [:delay_too_short(hasty, 3600)]
  expect problems_of(by_user([column("typo", 0, 0)])) == [:unknown_feature(column("typo", 0, 0))]
  expect problems_of(by_user([column("shop_spend", 0, 0)]))
    == [:wrong_entity(column("shop_spend", 0, 0), "shop", "user")]
  expect problems_of(by_user([logins, logins])) == [:repeated_name("user_logins")]
  expect problems_of(JoinSpec { labels: "fraud", columns: [logins] }) == [:needs_key("user_logins")]
}

test "a feature may have many columns, but a name only one" {
  week = named("week", "user_spend")
  expect problems_of(by_user([week, named("user_logins", "user_spend")])) == []
  expect problems_of(by_user([week, week])) == [:repeated_name("week")]
  expect problems_of(by_user([week, named("week", "user_logins")]))
    == [:taken_name("week", "user_spend")]
}

test "only a feature's own name can be the key, label or label_time" {
  name: Name = each("user", "label", "label_time")
  var catalog = samples.catalog()
  catalog.features[name] = Entry { entity: "user", delay: 0 }
  expect find_problems(by_user([named(name, "user_spend")]), catalog) == [:reserved_name(name)]
  expect find_problems(by_user([named(name, name), named("shop", name)]), catalog) == []
}

test "the key has to be a column of the label table" {
  expect problems_of(JoinSpec {}) == []
  expect problems_of(JoinSpec { labels: "typo" }) == [:unknown_table("typo")]
  expect problems_of(JoinSpec { key: "user" }) == [:needs_labels("user")]
  expect problems_of(JoinSpec { labels: "closures", key: "user" })
    == [:unknown_key("user", "closures")]
}

test "a refused spec leaves the accepted one in place" {
  var bench = Workbench.new(samples.catalog())
  good = by_user([column("user_logins", 0, 0)])
  bench.accept(good)
  expect bench.accept(by_user([column("user_logins", 0, 1)])) fails Refused { .. }
  expect bench.accepted == good
}
