part of soundness

pub proof fn shortening_keeps_it_sound(was: Shape, now: Shape, standing: Standing) {
  require is_sound(was, standing) and now.means_the_same_as(was)
  claim is_sound(now, standing)
}

pub proof fn admitting_keeps_it_sound(
  was: Shape,
  now: Shape,
  standing: Standing,
  number: ReadingNumber,
  reading: Difference,
) {
  require is_sound(was, standing) and now.extends(was, number, reading) and not standing.has(number)
  require every other, kept in standing {
    other < number or not was.is_touched_by(reading, kept.difference.marker)
  }

  claim is_sound(now, standing.with_entry(number, as_stored(reading, was)))

  after = standing.with_entry(number, as_stored(reading, was))
  shapes.roots_are_roots(now)
  prove omits_nothing(now, after)
  admitting_keeps_the_lists(was, now, standing, number, reading)
  admitting_keeps_the_names(was, now, standing, number, reading)
  prove every heights: Heights {
    if readings_hold(after, heights) { now.fits(heights) }
  }
}

proof fn admitting_keeps_the_lists(
  was: Shape,
  now: Shape,
  standing: Standing,
  number: ReadingNumber,
  reading: Difference,
) {
  require was.is_balanced() and lists_each_group(was, standing)
  require now.extends(was, number, reading) and not standing.has(number)
  require every other, kept in standing {
    other < number or not was.is_touched_by(reading, kept.difference.marker)
  }

  claim lists_each_group(now, standing.with_entry(number, as_stored(reading, was)))

  after = standing.with_entry(number, as_stored(reading, was))
  shapes.roots_are_roots(was)
  prove every marker: MarkerId {
    if was.is_touched_by(reading, marker) {
      now.newest(marker) == number
    } else {
      now.newest(marker) == was.newest(marker)
    }
  }

  prove every link: ReadingNumber? {
    every marker: MarkerId {
      if stays_in_group(was, standing, link, marker) { stays_in_group(now, after, link, marker) }
    }
  }
}

proof fn admitting_keeps_the_names(
  was: Shape,
  now: Shape,
  standing: Standing,
  number: ReadingNumber,
  reading: Difference,
) {
  require was.is_balanced() and names_each_member(was, standing)
  require now.extends(was, number, reading) and not standing.has(number)
  claim names_each_member(now, standing.with_entry(number, as_stored(reading, was)))

  // A root that has a child isn't alone.
  shapes.root_is_a_root(was, reading.marker)
  shapes.root_is_a_root(was, reading.base)
}

pub proof fn readings_cover_their_groups(shape: Shape, standing: Standing) {
  require is_sound(shape, standing)
  claim every marker: MarkerId { shape.is_alone(marker) or is_named(standing, marker) }
  claim every _, reading in standing { shape.gives(reading.difference) }
}

// `others` is `standing` without the readings of the group.
pub proof fn clearing_keeps_the_rest_sound(
  was: Shape,
  now: Shape,
  group: MarkerId,
  standing: Standing,
  others: Standing,
) {
  require is_sound(was, standing) and now.has_cleared(was, group)
  require every number: ReadingNumber {
    others.get(number)
      == if standing.get(number) is some(reading)
          and was.relates(reading.difference.marker, group) {
            none
          } else {
            standing.get(number)
          }
  }

  claim is_sound(now, others)

  shapes.clearing_leaves_other_groups(was, now, group)
  shapes.roots_are_roots(was)
  prove omits_nothing(was, standing)
  prove omits_nothing(now, others)
  prove every heights: Heights {
    if readings_hold(others, heights) { now.fits(heights) }
  } by {
    // These heights say nothing of the cleared group, so its old links supply that part.
    mixed = was.heights_within(group, heights)
    prove readings_hold(standing, mixed)
  }

  prove names_each_member(now, others) by {
    prove every number, reading in standing {
      was.relates(reading.difference.marker, group) or others.get(number) == reading
    }
  }

  prove lists_each_group(now, others) by {
    prove lists_each_group(was, standing)

    prove every marker: MarkerId {
      now.newest(marker) == if was.relates(marker, group) { none } else { was.newest(marker) }
    }

    prove every number, _ in others {
      if has_a_later(standing, number) { has_a_later(others, number) }
    }
  }
}

pub proof fn equal_readings_are_as_sound(shape: Shape, standing: Standing, same: Standing) {
  require is_sound(shape, standing)
    and every number: ReadingNumber { same.get(number) == standing.get(number) }
  claim is_sound(shape, same)

  prove every number, reading in standing { same.get(number) == reading }
  prove every number, reading in same { standing.get(number) == reading }

  prove every number, _ in same {
    if has_a_later(standing, number) { has_a_later(same, number) }
  }

  prove lists_each_group(shape, same)
}

pub proof fn lists_stay_in_their_groups(shape: Shape, standing: Standing) {
  require is_sound(shape, standing)
  claim every marker: MarkerId {
    stays_in_group(shape, standing, shape.newest(marker), marker)
  }

  claim every _, reading in standing {
    stays_in_group(shape, standing, reading.earlier[0], reading.difference.marker)
      and stays_in_group(shape, standing, reading.earlier[1], reading.difference.marker)
  }
}

// Numbers that include a group's newest reading, and the earlier ones of each, include all of them.
pub proof fn lists_reach(
  shape: Shape,
  standing: Standing,
  found: SpecSet<ReadingNumber>,
  number: ReadingNumber,
) {
  require is_sound(shape, standing)
  require standing.get(number) is some(reading)
    and is_among(shape.newest(reading.difference.marker), found)
  require every other, reading in standing {
    if found.has(other) {
      is_among(reading.earlier[0], found) and is_among(reading.earlier[1], found)
    }
  }

  decreases (1 << 56) - number
  claim found.has(number)

  prove every later, reading in standing {
    if later > number and (reading.earlier[0] == number or reading.earlier[1] == number) {
      found.has(later)
    }
  } by {
    lists_reach(shape, standing, found, later)
  }
}

pub spec fn is_among(link: ReadingNumber?, found: SpecSet<ReadingNumber>) -> Bool {
  if link is some(number) { found.has(number) }
}

pub proof fn answers_by_the_readings(
  shape: Shape,
  standing: Standing,
  marker: MarkerId,
  base: MarkerId,
  answer: Difference?,
) {
  require is_sound(shape, standing) and forest.is_answer_in(shape, marker, base, answer)
  claim is_answer(standing, marker, base, answer?.mm)

  prove every guess: i128 {
    implies(standing, Difference { marker, base, mm: guess }) == (answer?.mm == guess)
  } by {
    gives_just_what_the_readings_imply(shape, standing, Difference { marker, base, mm: guess })
  }
}
