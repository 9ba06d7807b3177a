// Partway through a replay, the forest is sound for the readings that have been admitted again and
// those of the other groups.
part of withdrawal

// The store before a withdrawal, a marker of the group, and that group's readings.
spec data Plan { was: Store, group: MarkerId, members: List<Member>, withdrawn: ReadingNumber }

spec fn Plan.has(self, marker: MarkerId) -> Bool { @was.shape.relates(marker, @group) }

spec fn Plan.is_valid(self) -> Bool {
  @was.is_sound()
    and are_members(@members, @was, @group)
    and any member in @members { member.0 == @withdrawn }
}

// The reading isn't among the members from `at` on.
spec fn Plan.is_settled(self, number: ReadingNumber, reading: Reading, at: Int) -> Bool {
  not @has(reading.difference.marker) or not 0 <= at < @members.size or number < @members[at].0
}

spec fn Plan.settled(self, standing: Standing, at: Int) -> Standing {
  opaque

  claim every number: ReadingNumber {
    result.get(number)
      == if standing.get(number) is some(reading) and @is_settled(number, reading, at) {
        standing.get(number)
      } else {
        none
      }
  }

  standing.filter((number, reading) => @is_settled(number, reading, at))
}

spec fn Plan.is_replayed(self, now: Store, at: Int) -> Bool {
  opaque

  claim if result { now.shape.is_balanced() }

  soundness.is_sound(now.shape, @settled(now.standing, at))
    and has_lost_just(now, @was, @withdrawn)
    and keeps_other_groups(now, @was, @group)
    and every marker: MarkerId { @has(now.shape.root(marker)) == @has(marker) }
}

proof fn replay_starts(plan: Plan, now: Store) {
  require plan.is_valid() and now.shape.has_cleared(plan.was.shape, plan.group)
  require identical(now.standing, plan.was.standing.without(plan.withdrawn))
  claim plan.is_replayed(now, 0)

  was = plan.was
  shapes.clearing_leaves_other_groups(was.shape, now.shape, plan.group)
  shapes.roots_are_roots(was.shape)
  prove every number, reading in was.standing {
    plan.is_settled(number, reading, 0) == not plan.has(reading.difference.marker)
  }

  prove was.standing.get(plan.withdrawn) is some(gone) and plan.has(gone.difference.marker)
  soundness.clearing_keeps_the_rest_sound(
    was.shape,
    now.shape,
    plan.group,
    was.standing,
    plan.settled(now.standing, 0),
  )
  unfold plan.is_replayed(now, 0)
}

// Only the member at `at` is settled by moving past it.
proof fn one_member_settles(plan: Plan, now: Store, at: Int) {
  require plan.is_valid()
    and has_lost_just(now, plan.was, plan.withdrawn)
    and 0 <= at < plan.members.size
  claim every number, reading in now.standing {
    if number == plan.members[at].0 {
      plan.is_settled(number, reading, at + 1) and not plan.is_settled(number, reading, at)
    } else {
      plan.is_settled(number, reading, at + 1) == plan.is_settled(number, reading, at)
    }
  }
}

proof fn replay_skips(plan: Plan, now: Store, at: Int) {
  require plan.is_valid() and plan.is_replayed(now, at)
  require 0 <= at < plan.members.size and plan.members[at].0 == plan.withdrawn
  claim plan.is_replayed(now, at + 1)

  soundness.equal_readings_are_as_sound(
    now.shape,
    plan.settled(now.standing, at),
    plan.settled(now.standing, at + 1),
  )
}

proof fn replay_advances(plan: Plan, before: Store, now: Store, at: Int) {
  require plan.is_valid() and plan.is_replayed(before, at)
  require 0 <= at < plan.members.size and plan.members[at].0 != plan.withdrawn
  require forest.has_admitted(now, before, plan.members[at].0, plan.members[at].1)
  claim plan.is_replayed(now, at + 1)

  (number, reading) = plan.members[at]
  settled = plan.settled(before.standing, at)
  unfold plan.is_replayed(before, at)
  soundness.readings_cover_their_groups(plan.was.shape, plan.was.standing)
  prove plan.was.standing.get(number)?.difference == reading
  prove plan.has(reading.marker) and plan.has(reading.base)
  prove every marker: MarkerId {
    if before.shape.is_touched_by(reading, marker) { plan.has(marker) }
  }

  prove has_lost_just(now, plan.was, plan.withdrawn)
  prove keeps_other_groups(now, plan.was, plan.group)
  prove every marker: MarkerId { plan.has(now.shape.root(marker)) == plan.has(marker) }
  one_member_settles(plan, before, at)
  one_member_settles(plan, now, at)
  soundness.admitting_keeps_it_sound(before.shape, now.shape, settled, number, reading)
  soundness.equal_readings_are_as_sound(
    now.shape,
    settled.with_entry(number, forest.as_stored(reading, before.shape)),
    plan.settled(now.standing, at + 1),
  )
  unfold plan.is_replayed(now, at + 1)
}

// The heights that fitted all of the readings fit those that have been replayed.
proof fn replay_agrees(plan: Plan, now: Store, at: Int, known: Difference) {
  require plan.is_valid() and plan.is_replayed(now, at) and now.shape.gives(known)
  require 0 <= at < plan.members.size
  claim if known.marker == plan.members[at].1.marker and known.base == plan.members[at].1.base {
    known.mm == plan.members[at].1.mm
  }

  settled = plan.settled(now.standing, at)
  heights = plan.was.shape.heights(raised: none)
  soundness.readings_cover_their_groups(plan.was.shape, plan.was.standing)
  prove every number, reading in settled {
    plan.was.standing.get(number)?.difference == reading.difference
  }

  prove soundness.readings_hold(settled, heights)

  // The forest gives only what the replayed readings imply.
  soundness.gives_just_what_the_readings_imply(now.shape, settled, known)
  prove known.holds(heights)
}

proof fn replay_ends(plan: Plan, now: Store) {
  require plan.is_replayed(now, plan.members.size)
  claim now.is_sound()
    and has_lost_just(now, plan.was, plan.withdrawn)
    and keeps_other_groups(now, plan.was, plan.group)

  soundness.equal_readings_are_as_sound(
    now.shape,
    plan.settled(now.standing, plan.members.size),
    now.standing,
  )
}
