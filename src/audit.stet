// Reads every record, and so every page, and compares the forest with the readings.
import ./differences { Difference, MarkerId }
import ./evidence
import ./forest
import ./group_readings
import ./names
import ./nodes
import ./readings { ReadingNumber }
import ./storage/pages { Damaged }
import ./store { Store }

pub data Census { markers: Size, groups: Size, standing: Size, withdrawn: Size }

// What was found under one root.
data Tally { markers: Size = 0, readings: Size = 0 }

pub fn audit(edit store: Store) -> Census {
  store.tables.audit_ends()
  names.audit_index(edit store.tables, nodes.count(store.tables))

  var tallies = Map<MarkerId, Tally>()
  for index in 0..nodes.count(store.tables) {
    root = audit_marker(edit store, MarkerId(index))
    tallies.get_or_insert(root, Tally {}).markers += 1
  }

  var standing = 0
  for number in 1..=readings.count(store.tables) {
    reading = store.reading(number)

    // Even a withdrawn reading's markers have to exist, since it's still listed.
    first = forest.climb(edit store, reading.difference.marker).total
    second = forest.climb(edit store, reading.difference.base).total
    if reading.is_withdrawn { continue }

    known = differences.between(first, second)
    if known != reading.difference
        and not is_allowed_miss(edit store, number, reading.difference, known) {
      fail Damaged { what: "the forest disagrees with reading {number}" }
    }

    tallies[first.base].readings += 1
    standing += 1
  }

  for root, tally in tallies {
    group = forest.climb(edit store, root).group
    listed = group_readings.of_group(edit store, group.newest)
    if tally.markers != group.marker_count or tally.readings != listed.size {
      fail Damaged { what: "the group of {names.name_of(edit store.tables, root)} is miscounted" }
    }

    for (number, member) in listed {
      if forest.climb(edit store, member.marker).total.base != root {
        fail group_readings.wrongly_listed(number)
      }
    }
  }

  Census {
    markers: nodes.count(store.tables),
    groups: tallies.size,
    standing,
    withdrawn: readings.count(store.tables) - standing,
  }
}

// Only a reading whose markers were connected before it came can be out. The forest has to match
// any other exactly, or a wrong offset could hide within the tolerance.
fn is_allowed_miss(
  edit store: Store,
  number: ReadingNumber,
  reading: Difference,
  known: Difference?,
) -> Bool {
  known is some(given)
    and reading.gap(given) <= store.tolerance
    and evidence.bridge(edit store, reading.marker, reading.base).number < number
}

// Returns the marker's root.
fn audit_marker(edit store: Store, marker: MarkerId) -> MarkerId {
  name = names.name_of(edit store.tables, marker)
  if names.find(edit store.tables, name) != marker {
    fail Damaged { what: "{name} isn't in the index" }
  }

  if store.node(marker) is :child(child) {
    if store.reading(child.join.reading).is_withdrawn {
      fail Damaged { what: "{name} is joined by a withdrawn reading" }
    }

    if not evidence.is_true_join(edit store, marker, child.join) {
      fail Damaged { what: "{name} is joined by the wrong reading" }
    }
  }

  forest.climb(edit store, marker).total.base
}
