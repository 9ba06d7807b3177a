part of soundness

pub proof fn shortening_keeps_it_sound(was: Shape, now: Shape, standing: Standing) {
  require is_sound(was, standing) and now.means_the_same_as(was)
  claim is_sound(now, standing)

  prove every number, reading in standing {
    if is_overruled(was, standing, number, reading.difference) {
      is_overruled(now, standing, number, reading.difference)
    }
  } by {
    stays_overruled(was, now, standing, standing, number, reading.difference)
  }
}

// The exact readings are still there, and still exact.
spec fn keeps_exact_readings(was: Shape, now: Shape, before: Standing, after: Standing) -> Bool {
  every number, reading in before {
    if was.gives(reading.difference) {
      after.get(number) == reading and now.gives(reading.difference)
    }
  }
}

proof fn stays_overruled(
  was: Shape,
  now: Shape,
  before: Standing,
  after: Standing,
  number: ReadingNumber,
  reading: Difference,
) {
  require keeps_exact_readings(was, now, before, after)
  claim if is_overruled(was, before, number, reading) { is_overruled(now, after, number, reading) }
}

proof fn exact_readings_count(shape: Shape, standing: Standing) {
  require is_sound(shape, standing)
  claim every number, reading in standing {
    counts(standing, number) == shape.gives(reading.difference)
  } by {
    counts_if_exact(shape, standing, number, reading)
  }
}

proof fn counts_if_exact(
  shape: Shape,
  standing: Standing,
  number: ReadingNumber,
  reading: Reading,
) {
  require prefers_the_oldest(shape, standing) and standing.get(number) == reading
  decreases number
  claim counts(standing, number) == shape.gives(reading.difference)

  prove every older, other in standing {
    if older < number { counts(standing, older) == shape.gives(other.difference) }
  } by {
    counts_if_exact(shape, standing, older, other)
  }

  lists_what_counts(standing, number)
  counted = counted_before(standing, number)
  unfold counts(standing, number)
  prove every heights: Heights {
    readings_hold(counted, heights) == older_readings_hold(shape, standing, number, heights)
  }

  unfold could_be_true(reading.difference, counted)
  if shape.gives(reading.difference) {
    level = shape.heights(raised: none)
    prove reading.difference.holds(level) and older_readings_hold(shape, standing, number, level)
  } else {
    unfold is_overruled(shape, standing, number, reading.difference)
  }
}

proof fn lists_what_counts(standing: Standing, end: ReadingNumber) {
  decreases end
  claim every number: ReadingNumber {
    counted_before(standing, end).get(number)
      == if number < end and counts(standing, number) { standing.get(number) } else { none }
  }

  if end > 1 { lists_what_counts(standing, end - 1) }
}

proof fn hold_alike(first: Standing, second: Standing) {
  require say_the_same(first, second)
  claim every difference: Difference {
    could_be_true(difference, first) == could_be_true(difference, second)
  }
}

proof fn counts_alike(first: Standing, second: Standing, number: ReadingNumber) {
  require say_the_same(first, second)
  decreases number
  claim counts(first, number) == counts(second, number)

  prove every older: ReadingNumber {
    if older < number { counts(first, older) == counts(second, older) }
  } by {
    counts_alike(first, second, older)
  }

  lists_what_counts(first, number)
  lists_what_counts(second, number)
  hold_alike(counted_before(first, number), counted_before(second, number))
}

pub proof fn admitting_keeps_it_sound(
  was: Shape,
  now: Shape,
  standing: Standing,
  number: ReadingNumber,
  reading: Difference,
) {
  require is_sound(was, standing) and now.extends(was, number, reading) and not standing.has(number)
  require every other, kept in standing {
    other < number or not was.is_touched_by(reading, kept.difference.marker)
  }

  claim is_sound(now, standing.with_entry(number, as_stored(reading, was)))

  after = standing.with_entry(number, as_stored(reading, was))
  prove omits_nothing(now, after)
  admitting_keeps_the_lists(was, now, standing, number, reading)
  admitting_reaches_each_member(was, now, standing, number, reading)
  admitting_invents_nothing(was, now, standing, number, reading)
  admitting_prefers_the_oldest(was, now, standing, number, reading)
}

proof fn admitting_invents_nothing(
  was: Shape,
  now: Shape,
  standing: Standing,
  number: ReadingNumber,
  reading: Difference,
) {
  require was.is_balanced() and invents_nothing(was, standing)
  require now.extends(was, number, reading) and not standing.has(number)
  claim invents_nothing(now, standing.with_entry(number, as_stored(reading, was)))

  after = standing.with_entry(number, as_stored(reading, was))
  shapes.roots_are_roots(now)
  shapes.extending_moves_nothing(was, now, number, reading)
  prove every heights: Heights {
    if exact_readings_hold(now, after, heights) { now.fits(heights) }
  }
}

proof fn admitting_prefers_the_oldest(
  was: Shape,
  now: Shape,
  standing: Standing,
  number: ReadingNumber,
  reading: Difference,
) {
  require invents_nothing(was, standing) and prefers_the_oldest(was, standing)
  require now.extends(was, number, reading) and not standing.has(number)
  require every other, kept in standing {
    other < number or not was.is_touched_by(reading, kept.difference.marker)
  }

  claim prefers_the_oldest(now, standing.with_entry(number, as_stored(reading, was)))

  after = standing.with_entry(number, as_stored(reading, was))
  prove keeps_exact_readings(was, now, standing, after)
  prove every other, kept in standing {
    now.gives(kept.difference) or is_overruled(now, after, other, kept.difference)
  } by {
    stays_overruled(was, now, standing, after, other, kept.difference)
  }

  if not now.gives(reading) {
    newest_is_overruled(was, standing, number, reading)
    stays_overruled(was, now, standing, after, number, reading)
  }
}

proof fn newest_is_overruled(
  shape: Shape,
  standing: Standing,
  number: ReadingNumber,
  reading: Difference,
) {
  require invents_nothing(shape, standing)
  require shape.relates(reading.marker, reading.base) and not shape.gives(reading)
  require every other, kept in standing {
    other < number or not shape.relates(kept.difference.marker, reading.marker)
  }

  claim is_overruled(shape, standing, number, reading)

  prove every heights: Heights {
    if older_readings_hold(shape, standing, number, heights) { not reading.holds(heights) }
  } by {
    // Other groups may have newer readings, so their links supply that part.
    mixed = shape.heights_outside(reading.marker, heights)
    prove exact_readings_hold(shape, standing, mixed)
  }
}

proof fn admitting_keeps_the_lists(
  was: Shape,
  now: Shape,
  standing: Standing,
  number: ReadingNumber,
  reading: Difference,
) {
  require was.is_balanced() and lists_each_group(was, standing)
  require now.extends(was, number, reading) and not standing.has(number)
  require every other, kept in standing {
    other < number or not was.is_touched_by(reading, kept.difference.marker)
  }

  claim lists_each_group(now, standing.with_entry(number, as_stored(reading, was)))

  after = standing.with_entry(number, as_stored(reading, was))
  shapes.roots_are_roots(was)
  prove every marker: MarkerId {
    if was.is_touched_by(reading, marker) {
      now.newest(marker) == number
    } else {
      now.newest(marker) == was.newest(marker)
    }
  }

  prove every link: ReadingNumber? {
    every marker: MarkerId {
      if stays_in_group(was, standing, link, marker) { stays_in_group(now, after, link, marker) }
    }
  }
}

proof fn admitting_reaches_each_member(
  was: Shape,
  now: Shape,
  standing: Standing,
  number: ReadingNumber,
  reading: Difference,
) {
  require was.is_balanced() and reaches_each_member(was, standing)
  require now.extends(was, number, reading) and not standing.has(number)
  claim reaches_each_member(now, standing.with_entry(number, as_stored(reading, was)))

  // A root that has a child isn't alone.
  shapes.root_is_a_root(was, reading.marker)
  shapes.root_is_a_root(was, reading.base)
}

pub proof fn readings_cover_their_groups(shape: Shape, standing: Standing) {
  require is_sound(shape, standing)
  claim every marker: MarkerId { shape.is_alone(marker) or has_a_reading(standing, marker) }
  claim every _, reading in standing {
    not reading.is_withdrawn and shape.relates(reading.difference.marker, reading.difference.base)
  }
}

pub proof fn fits_what_the_readings_fit(shape: Shape, standing: Standing, heights: Heights) {
  require is_sound(shape, standing) and readings_hold(standing, heights)
  claim shape.fits(heights)
}

// `others` is `standing` without the readings of the group.
pub proof fn clearing_keeps_the_rest_sound(
  was: Shape,
  now: Shape,
  group: MarkerId,
  standing: Standing,
  others: Standing,
) {
  require is_sound(was, standing) and now.has_cleared(was, group)
  require every number: ReadingNumber {
    others.get(number)
      == if standing.get(number) is some(reading)
          and was.relates(reading.difference.marker, group) {
            none
          } else {
            standing.get(number)
          }
  }

  claim is_sound(now, others)

  shapes.clearing_leaves_other_groups(was, now, group)
  shapes.roots_are_roots(was)
  prove omits_nothing(was, standing)
  prove omits_nothing(now, others)
  prove every heights: Heights {
    if exact_readings_hold(now, others, heights) { now.fits(heights) }
  } by {
    // These heights say nothing of the cleared group, so its old links supply that part.
    mixed = was.heights_within(group, heights)
    prove exact_readings_hold(was, standing, mixed)
  }

  prove every number, reading in others {
    now.gives(reading.difference) or is_overruled(now, others, number, reading.difference)
  } by {
    if not was.gives(reading.difference) {
      overruled_within_its_group(was, now, group, standing, others, number, reading.difference)
    }
  }

  prove reaches_each_member(now, others) by {
    prove every number, reading in standing {
      was.relates(reading.difference.marker, group) or others.get(number) == reading
    }
  }

  prove lists_each_group(now, others) by {
    prove lists_each_group(was, standing)

    prove every marker: MarkerId {
      now.newest(marker) == if was.relates(marker, group) { none } else { was.newest(marker) }
    }

    prove every number, _ in others {
      if has_a_later(standing, number) { has_a_later(others, number) }
    }
  }
}

// It doesn't take another group's readings to overrule one.
proof fn overruled_within_its_group(
  was: Shape,
  now: Shape,
  group: MarkerId,
  standing: Standing,
  others: Standing,
  number: ReadingNumber,
  reading: Difference,
) {
  require is_overruled(was, standing, number, reading)
  require not was.relates(reading.marker, group) and not was.relates(reading.base, group)
  require every older, kept in standing {
    if was.gives(kept.difference) and not was.relates(kept.difference.marker, group) {
      others.get(older) == kept and now.gives(kept.difference)
    }
  }

  claim is_overruled(now, others, number, reading)

  prove every heights: Heights {
    if older_readings_hold(now, others, number, heights) { not reading.holds(heights) }
  } by {
    prove older_readings_hold(was, standing, number, was.heights_within(group, heights))
  }
}

pub proof fn equal_readings_are_as_sound(shape: Shape, standing: Standing, same: Standing) {
  require is_sound(shape, standing)
    and every number: ReadingNumber { same.get(number) == standing.get(number) }
  claim is_sound(shape, same)

  prove every number, reading in standing { same.get(number) == reading }
  prove every number, reading in same { standing.get(number) == reading }

  prove every number, _ in same {
    if has_a_later(standing, number) { has_a_later(same, number) }
  }

  prove lists_each_group(shape, same)
  prove every number, reading in same {
    shape.gives(reading.difference) or is_overruled(shape, same, number, reading.difference)
  } by {
    stays_overruled(shape, shape, standing, same, number, reading.difference)
  }
}

pub proof fn lists_stay_in_their_groups(shape: Shape, standing: Standing) {
  require is_sound(shape, standing)
  claim every marker: MarkerId {
    stays_in_group(shape, standing, shape.newest(marker), marker)
  }

  claim every _, reading in standing {
    stays_in_group(shape, standing, reading.earlier[0], reading.difference.marker)
      and stays_in_group(shape, standing, reading.earlier[1], reading.difference.marker)
  }
}

// Numbers that include a group's newest reading, and the earlier ones of each, include all of them.
pub proof fn lists_reach(
  shape: Shape,
  standing: Standing,
  found: SpecSet<ReadingNumber>,
  number: ReadingNumber,
) {
  require is_sound(shape, standing)
  require standing.get(number) is some(reading)
    and is_among(shape.newest(reading.difference.marker), found)
  require every other, reading in standing {
    if found.has(other) {
      is_among(reading.earlier[0], found) and is_among(reading.earlier[1], found)
    }
  }

  decreases readings.max_number - number
  claim found.has(number)

  prove every later, reading in standing {
    if later > number and (reading.earlier[0] == number or reading.earlier[1] == number) {
      found.has(later)
    }
  } by {
    lists_reach(shape, standing, found, later)
  }
}

pub spec fn is_among(link: ReadingNumber?, found: SpecSet<ReadingNumber>) -> Bool {
  if link is some(number) { found.has(number) }
}

pub proof fn answers_by_the_readings(
  shape: Shape,
  standing: Standing,
  marker: MarkerId,
  base: MarkerId,
  answer: Difference?,
) {
  require is_sound(shape, standing) and forest.is_answer_in(shape, marker, base, answer)
  claim is_answer(standing, marker, base, answer?.mm)

  prove every guess: i128 {
    implies(standing, Difference { marker, base, mm: guess }) == (answer?.mm == guess)
  } by {
    gives_just_what_the_readings_imply(shape, standing, Difference { marker, base, mm: guess })
  }
}
