// The standing readings that are out, and the tolerance that they have to stay within.
import ./differences { Difference, distance }
import ./forest
import ./nodes
import ./readings { ReadingNumber }
import ./shapes { Shape }
import ./soundness
import ./storage/pages { Damaged }
import ./storage/tables { Tolerance }
import ./store { Standing, Store }

// `known` is the difference that the forest gives for the reading's two markers.
pub data Miss { number: ReadingNumber, reading: Difference, known: Difference }

// A change would leave readings beyond the tolerance. `worst` is the one that would be furthest
// out, and the oldest among equals.
pub data Overrun { worst: Miss }

pub fn Miss.gap(self) -> i128 { @reading.gap(@known) }

// It's a standing reading that's out, with the difference that the forest gives.
pub spec fn Miss.is_true(self, shape: Shape, standing: Standing) -> Bool {
  standing.get(@number)?.difference == @reading
    and forest.is_answer_in(shape, @reading.marker, @reading.base, @known)
    and @known.mm != @reading.mm
}

// `worst` is the oldest of the readings that are furthest out, or none if none is beyond the
// tolerance.
pub spec fn is_worst(shape: Shape, standing: Standing, tolerance: Int, worst: Miss?) -> Bool {
  match worst {
    none => soundness.are_tolerated(shape, standing, tolerance)
    some(miss) => miss.is_true(shape, standing)
      and shape.gap(miss.reading) > tolerance
      and every number, reading in standing {
        shape.gap(reading.difference) < shape.gap(miss.reading)
          or (shape.gap(reading.difference) == shape.gap(miss.reading) and number >= miss.number)
      }
  }
}

// These are the misses among the readings before `end`.
spec fn are_misses(found: [Miss], store: Store, end: Int) -> Bool {
  (every miss in found { miss.is_true(store.shape, store.standing) })
    and every number, reading in store.standing {
      if number < end and store.shape.gap(reading.difference) > 0 {
        any miss in found { miss.number == number }
      }
    }
}

// Returns the worst first, and the oldest first among equals. It shortens nothing.
pub fn list(edit store: Store) -> List<Miss> {
  spec was = old store
  claim store.is_unchanged_since(was)
  claim if succeeds and store.is_trusted_since(was) {
    are_misses(result, was, readings.max_number + 1)
      and is_worst(was.shape, was.standing, 0, result.first())
  }

  proof if was.is_sound() {
    soundness.readings_cover_their_groups(was.shape, was.standing)
  }

  var found = List<Miss>()
  end = store.next_number()
  spec counted = store
  for number in 1..end {
    invariant store.is_unchanged_since(counted)
    invariant if store.is_trusted_since(was) { are_misses(found, was, number) }

    reading = store.reading(number)
    if reading.is_withdrawn { continue }

    known = forest.look_up(edit store, reading.difference.marker, reading.difference.base)
      else fail Damaged { what: "the forest disagrees with reading {number}" }
    if known != reading.difference {
      found.push(Miss { number, reading: reading.difference, known })
    }
  }

  worst_first(found)
}

fn worst_first(take found: List<Miss>) -> List<Miss> {
  claim every miss in old found { result.has(miss) }
  claim every miss in result { (old found).has(miss) }
  claim every i in 0..result.size { result[0].is_no_later_than(result[i]) }

  found.sort_by(miss => (-miss.gap(), miss.number))
  found
}

spec fn Miss.is_no_later_than(self, other: Miss) -> Bool {
  (mine, theirs) = (distance(@reading.mm, @known.mm), distance(other.reading.mm, other.known.mm))
  mine > theirs or (mine == theirs and @number <= other.number)
}

// Only a lower tolerance has to look at the readings.
pub fn set_tolerance(edit store: Store, tolerance: Tolerance) {
  spec was = old store
  claim identical(store.shape, was.shape) and identical(store.standing, was.standing)
  claim was.is_faithful or not store.is_faithful
  claim if succeeds { store.tolerance == tolerance } else { store.tolerance == was.tolerance }
  claim if succeeds and store.is_trusted_since(was) { store.is_sound() }
  claim if fails Overrun(overrun) and store.is_trusted_since(was) {
    is_worst(was.shape, was.standing, tolerance, overrun.worst)
  }

  claim if tolerance >= was.tolerance { readings.read never called and nodes.read never called }

  if tolerance < store.tolerance {
    found = list(edit store)
    if found.first() is some(worst) and worst.gap() > tolerance { fail Overrun { worst } }
  }

  store.write_tolerance(tolerance)
}
