// Partway through a replay, the forest is sound for the readings that have been admitted again and
// those of the other groups.
part of withdrawal

// The store before a withdrawal, a marker of the group, and that group's readings.
spec data Plan { was: Store, group: MarkerId, members: List<Member>, withdrawn: ReadingNumber }

spec fn Plan.has(self, marker: MarkerId) -> Bool { @was.shape.relates(marker, @group) }

spec fn Plan.is_valid(self) -> Bool {
  @was.is_sound()
    and are_members(@members, @was, @group)
    and any member in @members { member.0 == @withdrawn }
}

// The reading isn't among the members from `at` on.
spec fn Plan.is_settled(self, number: ReadingNumber, reading: Reading, at: Int) -> Bool {
  not @has(reading.difference.marker) or not 0 <= at < @members.size or number < @members[at].0
}

spec fn Plan.settled(self, standing: Standing, at: Int) -> Standing {
  opaque

  claim every number: ReadingNumber {
    result.get(number)
      == if standing.get(number) is some(reading) and @is_settled(number, reading, at) {
        standing.get(number)
      } else {
        none
      }
  }

  standing.filter((number, reading) => @is_settled(number, reading, at))
}

spec fn Plan.is_replayed(self, now: Store, at: Int) -> Bool {
  opaque

  claim if result { now.shape.is_balanced() }

  soundness.is_sound(now.shape, @settled(now.standing, at))
    and has_lost_just(now, @was, @withdrawn)
    and keeps_other_groups(now, @was, @group)
    and every marker: MarkerId { @has(now.shape.root(marker)) == @has(marker) }
}

// `worst` is the worst of the settled readings that are beyond the tolerance.
spec fn Plan.has_found(self, now: Store, at: Int, worst: Miss?) -> Bool {
  opaque

  misses.is_worst(now.shape, @settled(now.standing, at), @was.tolerance, worst)
    and if worst is some(miss) { @has(miss.reading.marker) }
}

// How far out a reading has to be to become the worst.
spec fn Plan.bound(self, worst: Miss?) -> Int {
  if worst is some(miss) {
    differences.distance(miss.reading.mm, miss.known.mm)
  } else {
    @was.tolerance
  }
}

// The group has been taken apart, and the withdrawn reading is gone.
spec fn Plan.is_ready(self, now: Store) -> Bool {
  @is_valid()
    and now.shape.has_cleared(@was.shape, @group)
    and identical(now.standing, @was.standing.without(@withdrawn))
}

// The members before `at` have been replayed.
spec fn Plan.has_reached(self, now: Store, at: Int, worst: Miss?) -> Bool {
  @is_replayed(now, at)
    and @has_found(now, at, worst)
    and if @was.tolerance == 0 { worst is none and @has_no_miss(now) }
}

spec fn Plan.is_done(self, now: Store, worst: Miss?) -> Bool {
  soundness.is_sound(now.shape, now.standing)
    and misses.is_worst(now.shape, now.standing, @was.tolerance, worst)
    and has_lost_just(now, @was, @withdrawn)
    and keeps_other_groups(now, @was, @group)
    and if @was.tolerance == 0 { worst is none and @has_no_miss(now) }
}

// No reading is out, be it replayed, withdrawn or still to come.
spec fn Plan.has_no_miss(self, now: Store) -> Bool {
  every _, reading in @was.standing {
    if now.shape.relates(reading.difference.marker, reading.difference.base) {
      now.shape.gives(reading.difference)
    }
  }
}

// The member at `at` has been admitted again, and is now the worst if it's beyond the bound.
spec fn Plan.has_readmitted(
  self,
  before: Store,
  now: Store,
  at: Size,
  worst_before: Miss?,
  worst: Miss?,
) -> Bool {
  @members.get(at) is some((number, reading))
    and forest.has_admitted(now, before, number, reading)
    and if now.shape.gap(reading) > @bound(worst_before) {
      worst is some(miss)
        and miss.number == number
        and miss.reading == reading
        and forest.is_answer_in(now.shape, reading.marker, reading.base, miss.known)
    } else {
      worst == worst_before
    }
}

proof fn replay_starts(plan: Plan, now: Store) {
  require plan.is_ready(now)
  claim plan.has_reached(now, 0, none)

  was = plan.was
  shapes.clearing_leaves_other_groups(was.shape, now.shape, plan.group)
  shapes.roots_are_roots(was.shape)
  prove every number, reading in was.standing {
    plan.is_settled(number, reading, 0) == not plan.has(reading.difference.marker)
  }

  prove was.standing.get(plan.withdrawn) is some(gone) and plan.has(gone.difference.marker)
  soundness.clearing_keeps_the_rest_sound(
    was.shape,
    now.shape,
    plan.group,
    was.standing,
    plan.settled(now.standing, 0),
  )
  unfold plan.is_replayed(now, 0)
  soundness.readings_cover_their_groups(was.shape, was.standing)
  prove every number, reading in plan.settled(now.standing, 0) {
    was.standing.get(number) == reading
      and now.shape.gap(reading.difference) == was.shape.gap(reading.difference)
  }

  unfold plan.has_found(now, 0, none)
  if was.tolerance == 0 { replay_agrees(plan, now, 0) }
}

proof fn replay_steps(
  plan: Plan,
  before: Store,
  now: Store,
  at: Size,
  worst_before: Miss?,
  worst: Miss?,
) {
  require plan.is_valid() and plan.has_reached(before, at, worst_before) and at < plan.members.size
  require if plan.members[at].0 == plan.withdrawn {
    identical(now, before) and worst == worst_before
  } else {
    plan.has_readmitted(before, now, at, worst_before, worst)
  }

  claim plan.has_reached(now, at + 1, worst)

  if plan.members[at].0 == plan.withdrawn {
    replay_skips(plan, now, at, worst)
  } else {
    replay_advances(plan, before, now, at)
    replay_finds(plan, before, now, at, worst_before, worst)
    if plan.was.tolerance == 0 { replay_agrees(plan, now, at + 1) }
  }
}

// Only the member at `at` is settled by moving past it.
proof fn one_member_settles(plan: Plan, now: Store, at: Int) {
  require plan.is_valid()
    and has_lost_just(now, plan.was, plan.withdrawn)
    and 0 <= at < plan.members.size
  claim every number, reading in now.standing {
    if number == plan.members[at].0 {
      plan.is_settled(number, reading, at + 1) and not plan.is_settled(number, reading, at)
    } else {
      plan.is_settled(number, reading, at + 1) == plan.is_settled(number, reading, at)
    }
  }
}

proof fn replay_skips(plan: Plan, now: Store, at: Int, worst: Miss?) {
  require plan.is_valid() and plan.is_replayed(now, at) and plan.has_found(now, at, worst)
  require 0 <= at < plan.members.size and plan.members[at].0 == plan.withdrawn
  claim plan.is_replayed(now, at + 1) and plan.has_found(now, at + 1, worst)

  one_member_settles(plan, now, at)

  soundness.equal_readings_are_as_sound(
    now.shape,
    plan.settled(now.standing, at),
    plan.settled(now.standing, at + 1),
  )
}

proof fn replay_advances(plan: Plan, before: Store, now: Store, at: Int) {
  require plan.is_valid() and plan.is_replayed(before, at)
  require 0 <= at < plan.members.size and plan.members[at].0 != plan.withdrawn
  require forest.has_admitted(now, before, plan.members[at].0, plan.members[at].1)
  claim plan.is_replayed(now, at + 1)

  (number, reading) = plan.members[at]
  settled = plan.settled(before.standing, at)
  unfold plan.is_replayed(before, at)
  soundness.readings_cover_their_groups(plan.was.shape, plan.was.standing)
  prove plan.was.standing.get(number)?.difference == reading
  prove plan.has(reading.marker) and plan.has(reading.base)
  prove every marker: MarkerId {
    if before.shape.is_touched_by(reading, marker) { plan.has(marker) }
  }

  prove has_lost_just(now, plan.was, plan.withdrawn)
  prove keeps_other_groups(now, plan.was, plan.group)
  prove every marker: MarkerId { plan.has(now.shape.root(marker)) == plan.has(marker) }
  one_member_settles(plan, before, at)
  one_member_settles(plan, now, at)
  soundness.admitting_keeps_it_sound(before.shape, now.shape, settled, number, reading)
  soundness.equal_readings_are_as_sound(
    now.shape,
    settled.with_entry(number, forest.as_stored(reading, before.shape)),
    plan.settled(now.standing, at + 1),
  )
  unfold plan.is_replayed(now, at + 1)
}

// A reading that's no worse than the worst so far is newer, and so doesn't take its place.
proof fn replay_finds(
  plan: Plan,
  before: Store,
  now: Store,
  at: Size,
  worst_before: Miss?,
  worst: Miss?,
) {
  require plan.is_valid()
    and plan.is_replayed(before, at)
    and plan.has_found(before, at, worst_before)
  require 0 <= at < plan.members.size and plan.members[at].0 != plan.withdrawn
  require plan.has_readmitted(before, now, at, worst_before, worst)
  claim plan.has_found(now, at + 1, worst)

  (number, reading) = plan.members[at]
  (settled, after) = (plan.settled(before.standing, at), plan.settled(now.standing, at + 1))
  soundness.readings_cover_their_groups(before.shape, settled)
  shapes.extending_moves_nothing(before.shape, now.shape, number, reading)
  one_member_settles(plan, before, at)
  prove after.get(number)?.difference == reading and not settled.has(number)
  prove every other: ReadingNumber { other == number or after.get(other) == settled.get(other) }
  prove every other, kept in after {
    other == number
      or (settled.get(other) == kept
        and now.shape.gap(kept.difference) == before.shape.gap(kept.difference))
  }

  prove misses.is_worst(now.shape, after, plan.was.tolerance, worst)
}

// With no tolerance, the heights that fitted all of the readings fit those that have been replayed.
proof fn replay_agrees(plan: Plan, now: Store, at: Int) {
  require plan.is_valid() and plan.is_replayed(now, at) and plan.was.tolerance == 0
  claim plan.has_no_miss(now)

  settled = plan.settled(now.standing, at)
  heights = plan.was.shape.heights(raised: none)

  prove soundness.readings_hold(plan.was.standing, heights)

  // The forest gives only what the replayed readings imply.
  soundness.fits_what_the_readings_fit(now.shape, settled, heights)
}

proof fn replay_ends(plan: Plan, now: Store, worst: Miss?) {
  require plan.has_reached(now, plan.members.size, worst)
  claim plan.is_done(now, worst)

  soundness.equal_readings_are_as_sound(
    now.shape,
    plan.settled(now.standing, plan.members.size),
    now.standing,
  )
}
