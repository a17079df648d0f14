import ./catalog { Entry }
import ./samples { by_user, column, named }

fn problems_of(proposed: JoinSpec) -> List<Problem> { find_problems(proposed, samples.catalog()) }

test "a window may end at the label time minus its delay, and not a second later" {
  expect problems_of(by_user([column("user_spend", 3600, each(-3600, -3601))])) == []
  expect problems_of(by_user([column("user_logins", 0, 0)])) == []

  late = column("user_spend", 3600, each(-3599, 0))
  expect problems_of(by_user([late])) == [:ends_inside_delay(late)]
}

test "a negative delay doesn't excuse a window that ends after the label" {
  leaking = column("user_logins", -60, 60)
  expect problems_of(by_user([leaking])) == [:leak(leaking)]
}

test "every leak is flagged, even of an unknown feature in a spec with no key" {
  first = column("typo", 0, 1)
  second = column("user_spend", 3600, 7200)
  expect problems_of(JoinSpec { columns: [first, second] }) == [:leak(first), :leak(second)]
}

test "a feature has to fit the catalog" {
  hasty = column("user_spend", 3599, -7200)
  logins = column("user_logins", 0, 0)
  expect problems_of(by_user([hasty])) == [:delay_too_short(hasty, 3600)]
  expect problems_of(by_user([column("typo", 0, 0)])) == [:unknown_feature(column("typo", 0, 0))]
  expect problems_of(by_user([column("shop_spend", 0, 0)]))
    == [:wrong_entity(column("shop_spend", 0, 0), "shop", "user")]
  expect problems_of(by_user([logins, logins])) == [:repeated_name("user_logins")]
  expect problems_of(JoinSpec { labels: "fraud", columns: [logins] }) == [:needs_key("user_logins")]
}

test "a feature may have many columns, but a name only one" {
  week = named("week", "user_spend")
  expect problems_of(by_user([week, named("user_logins", "user_spend")])) == []
  expect problems_of(by_user([week, week])) == [:repeated_name("week")]
  expect problems_of(by_user([week, named("week", "user_logins")]))
    == [:taken_name("week", "user_spend")]
}

test "only a feature's own name can be the key, label or label_time" {
  name: Name = each("user", "label", "label_time")
  var catalog = samples.catalog()
  catalog.features[name] = Entry { entity: "user", delay: 0 }
  expect find_problems(by_user([named(name, "user_spend")]), catalog) == [:reserved_name(name)]
  expect find_problems(by_user([named(name, name), named("shop", name)]), catalog) == []
}

test "only a feature's own name can have a space or a line end of any kind" {
  odd = each(
    "\u{85}\u{a0}\u{1680}\u{2000}\u{2001}\u{2002}\u{2003}\u{2004}\u{2005}\u{2006}\u{2007}".char_list()
      + "\u{2008}\u{2009}\u{200a}\u{200b}\u{2028}\u{2029}\u{202f}\u{205f}\u{3000}\u{feff}".char_list()
  )
  name = Name.of(each("{odd}", "{odd}a", "a{odd}b", "a{odd}")) else panic("it has no ASCII space")
  var catalog = samples.catalog()
  catalog.features[name] = Entry { entity: "user", delay: 0 }
  expect find_problems(by_user([named(name, "user_spend")]), catalog) == [:spaced_name(name)]
  expect find_problems(by_user([named(name, name, :sum), named("week", name)]), catalog) == []
}

test "a name may have letters whose bytes are also in a space's" {
  expect problems_of(by_user([named(each("voilà", "Åland", "週", "a\u{2027}b"), "user_spend")]))
    == []
}

test "the key has to be a column of the label table" {
  expect problems_of(JoinSpec {}) == []
  expect problems_of(JoinSpec { labels: "typo" }) == [:unknown_table("typo")]
  expect problems_of(JoinSpec { key: "user" }) == [:needs_labels("user")]
  expect problems_of(JoinSpec { labels: "closures", key: "user" })
    == [:unknown_key("user", "closures")]
}

test "a refused spec leaves the accepted one in place" {
  var bench = Workbench.new(samples.catalog())
  good = by_user([column("user_logins", 0, 0)])
  bench.accept(good)
  expect bench.accept(by_user([column("user_logins", 0, 1)])) fails Refused { .. }
  expect bench.accepted == good
}
