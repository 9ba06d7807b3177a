// Withdrawing a reading takes its group apart, and builds it again from the readings that are left.
import ./forest
import ./nodes { Group }
import ./readings { Reading, ReadingNumber }
import ./storage/pages { Damaged }
import ./storage/tables { Tables }

// The group had `marker_count` markers. If `is_split`, they're now in two groups.
pub data Rebuilt { marker_count: Size, is_split: Bool }

pub fn withdraw(edit tables: Tables, withdrawn: ReadingNumber) -> Rebuilt {
  difference = readings.read(edit tables, withdrawn).difference
  group = forest.climb(edit tables, difference.marker).group
  members = readings.of_group(edit tables, group.newest)
  if not members.any(((number, _)) => number == withdrawn) {
    fail Damaged { what: "reading {withdrawn} isn't in its group" }
  }

  for (_, member) in members {
    nodes.write(edit tables, member.marker, :root(Group {}))
    nodes.write(edit tables, member.base, :root(Group {}))
  }

  readings.write(edit tables, withdrawn, Reading {
    difference,
    earlier: [none, none],
    is_withdrawn: true,
  })

  for (number, member) in members {
    if number == withdrawn { continue }
    forest.admit(edit tables, number, member) catch forest.Contradiction(_) {
      fail Damaged { what: "reading {number} contradicts the ones before it" }
    }
  }

  remaining = forest.climb(edit tables, difference.marker).group
  Rebuilt {
    marker_count: group.marker_count,
    is_split: remaining.marker_count < group.marker_count,
  }
}
