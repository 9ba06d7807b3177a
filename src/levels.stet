// Every marker's level, given the level of one.
import ./differences { MarkerId }
import ./forest
import ./names { Name }
import ./nodes
import ./store { Store }

// `mm` is none if the marker is unrelated to the base.
pub data Level { marker: MarkerId, name: Name, mm: i128? }

// Returns a level for each marker, if `base` is at `base_mm`. It shortens nothing.
pub fn list(edit store: Store, base: MarkerId, base_mm: Int) -> List<Level> {
  var found = List<Level>()
  for index in 0..nodes.count(store.tables) {
    marker = MarkerId(index)
    above = forest.look_up(edit store, marker, base)
    name = names.name_of(edit store.tables, marker)
    found.push(Level { marker, name, mm: above.map(known => base_mm + known.mm) })
  }

  highest_first(found)
}

// The unrelated markers come last. Ties go by the names' UTF-8, which is in order of code point.
fn highest_first(take found: List<Level>) -> List<Level> {
  found.sort_by(level => (level.mm is none, -(level.mm else 0), level.name[..]))
  found
}
