part of soundness

pub proof fn shortening_keeps_it_sound(was: Shape, now: Shape, standing: Standing) {
  require is_sound(was, standing) and now.means_the_same_as(was)
  claim is_sound(now, standing)
}

pub proof fn admitting_keeps_it_sound(
  was: Shape,
  now: Shape,
  standing: Standing,
  number: ReadingNumber,
  reading: Difference,
) {
  require is_sound(was, standing) and now.extends(was, number, reading) and not standing.has(number)
  claim is_sound(now, standing.with_entry(number, as_stored(reading, was)))

  after = standing.with_entry(number, as_stored(reading, was))
  shapes.roots_are_roots(was)
  shapes.roots_are_roots(now)
  prove omits_nothing(now, after)
  prove every heights: Heights {
    if readings_hold(after, heights) { now.fits(heights) }
  } by {
    prove after.get(number) is some(stored) and stored.difference == reading
    prove reading.holds(heights)
    prove every other, kept in standing { after.get(other) == kept }
    prove readings_hold(standing, heights)
    prove was.fits(heights)
  }
}

pub proof fn answers_by_the_readings(
  shape: Shape,
  standing: Standing,
  marker: MarkerId,
  base: MarkerId,
  mm: i128?,
) {
  require is_sound(shape, standing)
  require match mm {
    some(found) => shape.gives(Difference { marker, base, mm: found })
    none => not shape.relates(marker, base)
  }

  claim is_answer(standing, marker, base, mm)

  prove every guess: i128 {
    implies(standing, Difference { marker, base, mm: guess }) == (mm == guess)
  } by {
    gives_just_what_the_readings_imply(shape, standing, Difference { marker, base, mm: guess })
  }
}
