// The standing readings that are out, and the tolerance that they have to stay within.
import ./differences { Difference }
import ./forest
import ./readings { ReadingNumber }
import ./storage/pages { Damaged }
import ./storage/tables { Tolerance }
import ./store { Store }

// `known` is the difference that the forest gives for the reading's two markers.
pub data Miss { number: ReadingNumber, reading: Difference, known: Difference }

// A change would leave readings beyond the tolerance, and `list` would begin with this one.
pub data Overrun { worst: Miss }

pub fn Miss.gap(self) -> i128 { @reading.gap(@known) }

// Returns the worst first, and the oldest first among equals. It shortens nothing.
pub fn list(edit store: Store) -> List<Miss> {
  var found = List<Miss>()
  for number in 1..store.next_number() {
    reading = store.reading(number)
    if reading.is_withdrawn { continue }

    known = forest.look_up(edit store, reading.difference.marker, reading.difference.base)
      else fail Damaged { what: "the forest disagrees with reading {number}" }
    if known != reading.difference {
      found.push(Miss { number, reading: reading.difference, known })
    }
  }

  found.sort_by(miss => (-miss.gap(), miss.number))
  found
}

// Only a lower tolerance has to look at the readings.
pub fn set_tolerance(edit store: Store, tolerance: Tolerance) {
  if tolerance < store.tolerance {
    found = list(edit store)
    if found.first() is some(worst) and worst.gap() > tolerance { fail Overrun { worst } }
  }

  store.write_tolerance(tolerance)
}
