// Reads every record, and so every page, and compares the forest with the readings.
import ./differences { MarkerId }
import ./forest
import ./names
import ./nodes
import ./readings
import ./storage/pages { Damaged }
import ./storage/tables { Tables }

pub data Census { markers: Size, groups: Size, standing: Size, withdrawn: Size }

// What was found under one root.
data Tally { markers: Size = 0, readings: Size = 0 }

pub fn audit(edit tables: Tables) -> Census {
  var tallies = Map<MarkerId, Tally>()
  for index in 0..nodes.count(tables) {
    root = audit_marker(edit tables, MarkerId(index))
    tallies.get_or_insert(root, Tally {}).markers += 1
  }

  var standing = 0
  for number in 1..=readings.count(tables) {
    reading = readings.read(edit tables, number)
    if reading.is_withdrawn { continue }

    first = forest.climb(edit tables, reading.difference.marker).total
    second = forest.climb(edit tables, reading.difference.base).total
    if differences.between(first, second) != reading.difference {
      fail Damaged { what: "the forest disagrees with reading {number}" }
    }

    tallies[first.base].readings += 1
    standing += 1
  }

  for root, tally in tallies {
    group = forest.climb(edit tables, root).group
    listed = readings.of_group(edit tables, group.newest)
    if tally.markers != group.marker_count or tally.readings != listed.size {
      fail Damaged { what: "the group of {names.name_of(edit tables, root)} is miscounted" }
    }
  }

  Census {
    markers: nodes.count(tables),
    groups: tallies.size,
    standing,
    withdrawn: readings.count(tables) - standing,
  }
}

// Returns the marker's root.
fn audit_marker(edit tables: Tables, marker: MarkerId) -> MarkerId {
  name = names.name_of(edit tables, marker)
  if names.find(edit tables, name) != marker { fail Damaged { what: "{name} isn't in the index" } }

  if nodes.read(edit tables, marker) is :child(child)
      and readings.read(edit tables, child.join.reading).is_withdrawn {
    fail Damaged { what: "{name} is joined by a withdrawn reading" }
  }

  forest.climb(edit tables, marker).total.base
}
