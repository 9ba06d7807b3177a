// Withdrawing a reading takes its group apart, and builds it again from the readings that are left.
part proofs/withdrawal

import ./differences { Difference, MarkerId }
import ./evidence
import ./forest
import ./group_readings { Member, are_members }
import ./misses { Miss, Overrun }
import ./nodes { Group }
import ./readings { Reading, ReadingNumber }
import ./shapes
import ./soundness
import ./storage/pages { Damaged }
import ./store { Standing, Store, tables_failed }

// The group had `marker_count` markers. If `is_split`, they're now in two groups.
pub data Rebuilt { marker_count: Size, is_split: Bool, shift: Shift? = none }

// The reading that took the withdrawn one's place had been `mm` millimeters out.
pub data Shift { successor: ReadingNumber, mm: i128 }

pub spec fn has_withdrawn(now: Store, was: Store, withdrawn: ReadingNumber) -> Bool {
  was.standing.get(withdrawn) is some(gone)
    and has_lost_just(now, was, withdrawn)
    and keeps_other_groups(now, was, gone.difference.marker)
}

// The standing readings say what they did, except that one is gone.
spec fn has_lost_just(now: Store, was: Store, withdrawn: ReadingNumber) -> Bool {
  not now.standing.has(withdrawn) and every number: ReadingNumber {
    number == withdrawn
      or now.standing.get(number)?.difference == was.standing.get(number)?.difference
  }
}

// Every node and reading outside the marker's group is as it was.
spec fn keeps_other_groups(now: Store, was: Store, group: MarkerId) -> Bool {
  (every marker: MarkerId {
    was.shape.relates(marker, group) or now.shape.node(marker) == was.shape.node(marker)
  })
    and every number, reading in was.standing {
      was.shape.relates(reading.difference.marker, group) or now.standing.get(number) == reading
    }
}

// An Overrun leaves the group rebuilt, so that the chain can be shown as it would be. The store
// mustn't be committed then.
pub fn withdraw(edit store: Store, withdrawn: ReadingNumber) -> Rebuilt {
  spec was = old store
  claim store.continues(was)

  // The forest then gives just what the other readings imply.
  claim if succeeds and store.is_trusted_since(was) {
    store.is_sound() and has_withdrawn(store, was, withdrawn)
  }

  // It's only refused for the worst reading that would then be beyond the tolerance.
  claim if fails Overrun(overrun) and store.is_trusted_since(was) {
    soundness.is_sound(store.shape, store.standing)
      and has_withdrawn(store, was, withdrawn)
      and misses.is_worst(store.shape, store.standing, was.tolerance, overrun.worst)
  }

  // With no tolerance, once a standing reading's group has been listed, only the tables can make it
  // fail.
  claim if fails
      and store.is_trusted_since(was)
      and was.standing.has(withdrawn)
      and was.tolerance == 0 {
    tables_failed() or group_readings.of_group failed _
  }

  difference = store.reading(withdrawn).difference
  group = forest.climb(edit store, difference.marker).group
  members = list_members(edit store, group, withdrawn)
  spec plan = Plan { was: store, group: difference.marker, members, withdrawn }

  take_apart(edit store, members)
  store.write_reading(withdrawn, Reading { difference, earlier: [none, none], is_withdrawn: true })
  worst = replay(edit store, members, withdrawn, proof_only(plan))
  if worst is some(miss) { fail Overrun { worst: miss } }

  outcome(edit store, group, withdrawn, difference)
}

fn list_members(edit store: Store, group: Group, withdrawn: ReadingNumber) -> List<Member> {
  members = group_readings.of_group(edit store, group.newest)
  if not members.any(((number, _)) => number == withdrawn) {
    fail Damaged { what: "reading {withdrawn} isn't in its group" }
  }

  members
}

// Puts each of the members' markers in a group of its own.
fn take_apart(edit store: Store, members: [Member]) {
  spec was = old store
  claim store.has_same_readings_as(was)
  claim every group: MarkerId {
    if succeeds and was.is_sound() and are_members(members, was, group) {
      store.shape.has_cleared(was.shape, group)
    }
  }

  proof if was.is_sound() {
    soundness.readings_cover_their_groups(was.shape, was.standing)
  }

  for at, (_, member) in members {
    invariant store.has_same_readings_as(was)
    invariant every done in members[..at] {
      store.shape.is_alone(done.1.marker) and store.shape.is_alone(done.1.base)
    }

    invariant every group: MarkerId {
      if was.is_sound() and are_members(members, was, group) {
        store.shape.is_clearing(was.shape, group)
      }
    }

    store.write_node(member.marker, :root(Group {}))
    store.write_node(member.base, :root(Group {}))
  }
}

// Admits each member again but the withdrawn one, from the oldest on. Returns the worst of those
// that are then beyond the tolerance.
fn replay(
  edit store: Store,
  members: [Member],
  withdrawn: ReadingNumber,
  plan: ProofOnly<Plan>,
) -> Miss? {
  spec was = plan.was
  proved require plan.members == members and plan.withdrawn == withdrawn and store.continues(was)
  proved require if store.is_trusted_since(was) { plan.is_ready(store) }
  claim store.continues(old store)
  claim if succeeds and store.is_trusted_since(was) { plan.is_done(store, result) }
  claim if fails and store.is_trusted_since(was) and was.tolerance == 0 { tables_failed() }

  proof if store.is_trusted_since(was) { replay_starts(plan, store) }
  var worst: Miss? = none
  for at, (number, reading) in members {
    invariant store.continues(old store)
    invariant if store.is_trusted_since(was) { plan.has_reached(store, at, worst) }

    spec before = store
    spec worst_before = worst
    if number != withdrawn { worst = readmit(edit store, number, reading, worst) }
    proof if store.is_trusted_since(was) {
      replay_steps(plan, before, store, at, worst_before, worst)
    }
  }

  proof if store.is_trusted_since(was) { replay_ends(plan, store, worst) }
  worst
}

// Returns the worst so far, which is this reading if it's further out than `worst` and than the
// tolerance.
fn readmit(edit store: Store, number: ReadingNumber, reading: Difference, worst: Miss?) -> Miss? {
  // No reading was out by more than the tolerance, and no difference shifts by more than that. So a
  // reading that's now out by over twice as much is damage.
  limit = 2 * i128(store.tolerance)
  known = forest.admit(edit store, number, reading, limit) catch forest.Contradiction(_) {
    fail Damaged { what: "reading {number} contradicts the ones before it" }
  }

  is_worse = reading.gap(known) > (worst?.gap() else store.tolerance)
  if is_worse { Miss { number, reading, known } } else { worst }
}

// `group` is as it was before the withdrawal.
fn outcome(
  edit store: Store,
  group: Group,
  withdrawn: ReadingNumber,
  reading: Difference,
) -> Rebuilt {
  remaining = forest.climb(edit store, reading.marker).group
  Rebuilt {
    marker_count: group.marker_count,
    is_split: remaining.marker_count < group.marker_count,
    shift: shift_without(edit store, withdrawn, reading),
  }
}

// The withdrawn reading and its successor were on one loop, so the first is now out by as much as
// the second was.
fn shift_without(edit store: Store, withdrawn: ReadingNumber, reading: Difference) -> Shift? {
  spec shape = old store.shape
  claim store.is_unchanged_since(old store)
  claim if fails and shape.is_balanced() and store.is_faithful {
    tables_failed() or (shape.relates(reading.marker, reading.base) and not shape.gives(reading))
  }

  known = try forest.look_up(edit store, reading.marker, reading.base)
  if known == reading { return none }

  // If older readings connect its markers, no chain used it.
  successor = evidence.bridge(edit store, reading.marker, reading.base).number
  if successor < withdrawn { return none }
  Shift { successor, mm: reading.gap(known) }
}
