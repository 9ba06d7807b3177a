// Withdrawing a reading takes its group apart, and builds it again from the readings that are left.
import ./forest
import ./group_readings
import ./nodes { Group }
import ./readings { Reading, ReadingNumber }
import ./storage/pages { Damaged }
import ./store { Store }

// The group had `marker_count` markers. If `is_split`, they're now in two groups.
pub data Rebuilt { marker_count: Size, is_split: Bool }

pub fn withdraw(edit store: Store, withdrawn: ReadingNumber) -> Rebuilt {
  difference = store.reading(withdrawn).difference
  group = forest.climb(edit store, difference.marker).group
  members = group_readings.of_group(edit store, group.newest)
  if not members.any(((number, _)) => number == withdrawn) {
    fail Damaged { what: "reading {withdrawn} isn't in its group" }
  }

  for (_, member) in members {
    store.write_node(member.marker, :root(Group {}))
    store.write_node(member.base, :root(Group {}))
  }

  store.write_reading(withdrawn, Reading { difference, earlier: [none, none], is_withdrawn: true })

  for (number, member) in members {
    if number == withdrawn { continue }
    forest.admit(edit store, number, member) catch forest.Contradiction(_) {
      fail Damaged { what: "reading {number} contradicts the ones before it" }
    }
  }

  remaining = forest.climb(edit store, difference.marker).group
  Rebuilt {
    marker_count: group.marker_count,
    is_split: remaining.marker_count < group.marker_count,
  }
}
