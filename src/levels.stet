// Every marker's level, given the level of one.
import ./differences { MarkerId }
import ./forest
import ./names { Name }
import ./nodes
import ./soundness
import ./store { Standing, Store }

// `mm` is none if the marker is unrelated to the base.
pub data Level { marker: MarkerId, name: Name, mm: i128? }

// It's the base's level plus the difference that the readings imply, or none if they imply none.
spec fn Level.is_true(self, standing: Standing, base: MarkerId, base_mm: Int) -> Bool {
  match @mm {
    none => soundness.is_answer(standing, @marker, base, none)
    some(mm) =>
      i128.of(mm - base_mm) is some(above) and soundness.is_answer(standing, @marker, base, above)
  }
}

pub spec fn are_true(found: [Level], standing: Standing, base: MarkerId, base_mm: Int) -> Bool {
  every level in found { level.is_true(standing, base, base_mm) }
}

// These are the levels of the first `count` markers, with none left out and none repeated.
pub spec fn has_each_once(found: [Level], count: Int) -> Bool {
  found.size == count
    and every index in 0..count { found.count(level => level.marker.value == index) == 1 }
}

pub spec fn are_in_order(found: [Level]) -> Bool {
  every i in 1..found.size { found[i - 1].is_no_later_than(found[i]) }
}

spec fn Level.is_no_later_than(self, other: Level) -> Bool {
  if @mm == other.mm { return @name <= other.name }

  @mm is some(mine) and if other.mm is some(theirs) { mine > theirs }
}

// Returns a level for each marker, if `base` is at `base_mm`. It shortens nothing.
pub fn list(edit store: Store, base: MarkerId, base_mm: Int) -> List<Level> {
  spec was = old store
  claim store.is_unchanged_since(was)
  claim if succeeds {
    has_each_once(result, nodes.count(was.tables)) and are_in_order(result)
  }

  claim if succeeds and store.is_trusted_since(was) {
    are_true(result, was.standing, base, base_mm)
  }

  var found = List<Level>()
  for index in 0..nodes.count(store.tables) {
    invariant store.is_unchanged_since(was) and has_each_once(found, index)
    invariant every level in found { level.marker.value < index }

    // Each level so far is what the readings imply.
    invariant if store.is_trusted_since(was) { are_true(found, was.standing, base, base_mm) }

    marker = MarkerId(index)
    above = forest.look_up(edit store, marker, base)
    proof if store.is_trusted_since(was) {
      soundness.answers_by_the_readings(was.shape, was.standing, marker, base, above)
    }

    name = names.name_of(edit store.tables, marker)
    found.push(Level { marker, name, mm: above.map(known => base_mm + known.mm) })
  }

  highest_first(found)
}

// The unrelated markers come last. Ties go by the names' UTF-8, which is in order of code point.
fn highest_first(take found: List<Level>) -> List<Level> {
  claim is_permutation(result, old found) and are_in_order(result)

  found.sort_by(level => (level.mm is none, -(level.mm else 0), level.name[..]))
  found
}
