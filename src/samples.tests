// A small catalog and spec that several modules' tests share.
import ./catalog { Catalog, Entry, LabelTable }
import ./join_spec { Column, Formula, JoinSpec, Kind, Length, Name, Seconds, Window }

pub fn catalog() -> Catalog {
  Catalog {
    features: Map.of_pairs([
      ("user_spend", Entry { entity: "user", delay: 3600 }),
      ("user_logins", Entry { entity: "user", delay: 0 }),
      ("shop_spend", Entry { entity: "shop", delay: 0 }),
    ]),
    tables: Map.of_pairs([
      ("fraud", LabelTable { keys: ["user", "shop"] }),
      ("closures", LabelTable { keys: ["shop"] }),
    ]),
  }
}

pub fn column(name: Name, delay: Seconds, end: Seconds, length: Length = 86_400) -> Column {
  Column { name, formula: Formula { feature: name, window: Window { length, delay, end } } }
}

// A column of `feature` over the day that ends an hour before the label.
pub fn named(name: Name, feature: Name, kind: Kind = :newest) -> Column {
  window = Window { length: 86_400, delay: 3600, end: -3600 }
  Column { name, formula: Formula { feature, window, kind } }
}

pub fn by_user(columns: [Column]) -> JoinSpec {
  JoinSpec { labels: "fraud", key: "user", columns: copy columns }
}

// A data folder whose catalog is `catalog()`.
pub const files: [(Str, [u8])] = [
  (
    "data/catalog.csv",
    "feature,entity,delay\nuser_spend,user,1h\nuser_logins,user,0s\nshop_spend,shop,0s\n",
  ),
  (
    "data/features/user_spend.csv",
    """
      id,time,value
      ann,2026-03-01T11:00:00Z,42.50
      ann,2026-03-01T11:30:00Z,inside the delay
      ann,2026-03-01T13:00:00Z,after the label
      cy,2026-03-02T09:00:00Z,someone else's
      """,
  ),
  ("data/labels/closures.csv", "shop,label_time,label\n"),
  (
    "data/labels/fraud.csv",
    """
      user,shop,label_time,label
      ann,s1,2026-03-01T12:00:00Z,1
      bob,s1,2026-03-02T12:00:00Z,0
      """,
  ),
]
