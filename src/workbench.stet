// The accepted spec, and the one check that every change to it goes through.
import ./catalog { Catalog }
import ./join_spec { Feature, JoinSpec, Name, Seconds }

pub type Problem =
  | leak(Feature)
  | ends_inside_delay(Feature)
  | delay_too_short(Feature, least: Seconds)
  | unknown_feature(Name)
  | repeated_feature(Name)
  | needs_key(Name)
  | wrong_entity(feature: Name, entity: Name, key: Name)
  | needs_labels(key: Name)
  | unknown_table(Name)
  | unknown_key(key: Name, labels: Name)

pub data Refused { problems: List<Problem> }

pub type Workbench { pub readonly catalog: Catalog, pub readonly accepted: JoinSpec }
  // Every window ends no later than the label time minus its declared delay.
  claim every feature in @accepted.features { feature.window.end <= -feature.window.delay }
  // Whatever delay was declared, no window reaches past the label time.
  claim every feature in @accepted.features { feature.window.end <= 0 }
  // So a saved spec is accepted again, as long as the catalog stays the same.
  claim is_acceptable(@accepted, @catalog)

pub spec fn is_acceptable(proposed: JoinSpec, catalog: Catalog) -> Bool {
  has_known_source(proposed, catalog) and are_acceptable(proposed.features, proposed.key, catalog)
}

pub spec fn are_acceptable(features: [Feature], key: Name?, catalog: Catalog) -> Bool {
  (every feature in features {
    feature.window.end <= -feature.window.delay and fits_catalog(feature, key, catalog)
  })
    and every i in 0..features.size {
      every j in 0..i { features[j].name != features[i].name }
    }
}

// Any label table is in the catalog, and any key is one of that table's.
pub spec fn has_known_source(proposed: JoinSpec, catalog: Catalog) -> Bool {
  labels = proposed.labels else return proposed.key is none
  catalog.tables.get(labels) is some(table)
    and if proposed.key is some(key) { table.keys.has(key) } else { true }
}

// The catalog has this feature, for the entity `key`, and its delay has been allowed for.
pub spec fn fits_catalog(feature: Feature, key: Name?, catalog: Catalog) -> Bool {
  catalog.features.get(feature.name) is some(entry)
    and key == entry.entity
    and feature.window.delay >= entry.delay
}

pub fn Workbench.new(take catalog: Catalog) -> Workbench {
  Workbench { catalog, accepted: JoinSpec {} }
}

// Replaces the spec, or fails with all that's wrong with the new one.
pub fn Workbench.accept(edit self, proposed: JoinSpec) {
  claim succeeds == is_acceptable(proposed, old @catalog)
  claim @accepted == if succeeds { proposed } else { old @accepted }

  problems = find_problems(proposed, @catalog)
  if not problems.is_empty() { fail Refused { problems } }
  @accepted = proposed
}

pub fn find_problems(proposed: JoinSpec, catalog: Catalog) -> List<Problem> {
  // A window that ends after the label time is flagged, whatever else is wrong with the spec.
  claim every feature in proposed.features {
    if feature.window.end > 0 { result.has(:leak(feature)) }
  }

  claim result.is_empty() == is_acceptable(proposed, catalog)

  var problems = List<Problem>(), seen = Set<Text>()
  if source_problem(proposed, catalog) is some(problem) { problems.push(problem) }
  for index, feature in proposed.features {
    spec done = proposed.features[..index]

    invariant every earlier in done {
      if earlier.window.end > 0 { problems.has(:leak(earlier)) }
    }

    invariant every earlier in done { seen.has(earlier.name) }
    invariant every name in seen {
      any earlier in done { earlier.name == name }
    }

    invariant problems.is_empty()
      == (has_known_source(proposed, catalog) and are_acceptable(done, proposed.key, catalog))

    if feature_problem(feature, proposed.key, catalog) is some(problem) { problems.push(problem) }
    if seen.has(feature.name) { problems.push(:repeated_feature(feature.name)) }
    seen.add(feature.name)
  }

  problems
}

// Checks the label table and the key. A spec that's still being built may lack them.
fn source_problem(proposed: JoinSpec, catalog: Catalog) -> Problem? {
  claim (result is none) == has_known_source(proposed, catalog)

  labels = proposed.labels else return :needs_labels(try proposed.key)
  table = catalog.tables.get(labels) else return :unknown_table(labels)
  key = try proposed.key
  if table.keys.has(key) { none } else { :unknown_key(key, labels) }
}

fn feature_problem(feature: Feature, key: Name?, catalog: Catalog) -> Problem? {
  claim (result is none)
    == (feature.window.end <= -feature.window.delay and fits_catalog(feature, key, catalog))
  claim (result is some(:leak(_))) == (feature.window.end > 0)

  // This comes first, so that a lesser problem never hides a leak.
  if feature.window.end > 0 { return :leak(feature) }
  entry = catalog.features.get(feature.name) else return :unknown_feature(feature.name)
  chosen = key else return :needs_key(feature.name)
  if entry.entity != chosen { return :wrong_entity(feature.name, entry.entity, chosen) }
  if feature.window.delay < entry.delay { return :delay_too_short(feature, entry.delay) }
  if feature.window.end > -feature.window.delay { return :ends_inside_delay(feature) }
  none
}
