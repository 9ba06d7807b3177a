// Finds a group's readings, which form a tree below its newest.
import ./differences { Difference }
import ./readings { ReadingNumber }
import ./storage/pages { Damaged }
import ./store { Store }

// Returns the readings of the group that has this newest one, from the oldest on.
pub fn of_group(edit store: Store, newest: ReadingNumber?) -> List<(ReadingNumber, Difference)> {
  var found = List<(ReadingNumber, Difference)>(), waiting: List<ReadingNumber?> = [newest]
  while waiting.pop() is some(next) {
    number = next else continue
    reading = store.reading(number)
    if reading.is_withdrawn or found.size == readings.count(store.tables) {
      fail Damaged { what: "reading {number} is wrongly listed in a group" }
    }

    found.push((number, reading.difference))
    waiting.extend(reading.earlier)
  }

  found.sort_by_int(((number, _)) => number)
  found
}
