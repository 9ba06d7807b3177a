// Finds a group's readings, which form a tree below its newest.
import ./differences { Difference, MarkerId }
import ./readings { ReadingNumber }
import ./soundness { is_among, stays_in_group }
import ./storage/pages { Damaged }
import ./store { Store }

pub type Member = (ReadingNumber, Difference)

// These are the standing readings of the marker's group, each once and from the oldest on.
pub spec fn are_members(members: [Member], store: Store, marker: MarkerId) -> Bool {
  are_in_group(members, store, marker)
    and (every number, reading in store.standing {
      if store.shape.relates(reading.difference.marker, marker) {
        any member in members { member.0 == number }
      }
    })
    and every j in 0..members.size {
      every i in 0..j { members[i].0 < members[j].0 }
    }
}

spec fn are_in_group(members: [Member], store: Store, marker: MarkerId) -> Bool {
  every member in members {
    store.standing.get(member.0)?.difference == member.1
      and store.shape.relates(member.1.marker, marker)
  }
}

spec fn is_reached(
  link: ReadingNumber?,
  seen: SpecSet<ReadingNumber>,
  waiting: [ReadingNumber?],
) -> Bool {
  is_among(link, seen) or waiting.has(link)
}

// Returns the readings of the group that has this newest one.
pub fn of_group(edit store: Store, newest: ReadingNumber?) -> List<Member> {
  spec was = old store
  claim store.is_unchanged_since(was)
  claim every marker: MarkerId {
    if succeeds and store.is_trusted_since(was) and newest == was.shape.newest(marker) {
      are_members(result, was, marker)
    }
  }

  proof if was.is_sound() {
    soundness.lists_stay_in_their_groups(was.shape, was.standing)
  }

  var found = List<Member>(), waiting: List<ReadingNumber?> = [newest]
  spec var seen = SpecSet<ReadingNumber>()
  while waiting.pop() is some(next) {
    invariant every number: ReadingNumber {
      if seen.has(number) {
        any member in found { member.0 == number }
      }
    }

    invariant is_reached(newest, seen, waiting)
    invariant if store.is_faithful {
      every number, reading in was.standing {
        if seen.has(number) {
          is_reached(reading.earlier[0], seen, waiting)
            and is_reached(reading.earlier[1], seen, waiting)
        }
      }
    }

    invariant every marker: MarkerId {
      if store.is_trusted_since(was) and newest == was.shape.newest(marker) {
        are_in_group(found, was, marker)
          and every link in waiting { stays_in_group(was.shape, was.standing, link, marker) }
      }
    }

    number = next else continue
    reading = store.reading(number)
    if reading.is_withdrawn or found.size == readings.count(store.tables) {
      fail wrongly_listed(number)
    }

    found.push((number, reading.difference))
    waiting.extend(reading.earlier)
    spec seen = seen.with_key(number)
  }

  proof if store.is_trusted_since(was) {
    prove every number, reading in was.standing {
      if newest == was.shape.newest(reading.difference.marker) { seen.has(number) }
    } by {
      soundness.lists_reach(was.shape, was.standing, seen, number)
    }
  }

  // A reading that was replayed twice would lose the way to the ones before it.
  found.sort_by_int(((number, _)) => number)
  for at in 1..found.size {
    if found[at - 1].0 == found[at].0 { fail wrongly_listed(found[at].0) }
  }

  found
}

pub fn wrongly_listed(number: ReadingNumber) -> Damaged {
  Damaged { what: "reading {number} is wrongly listed in a group" }
}
