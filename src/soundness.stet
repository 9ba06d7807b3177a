// What ties the forest to the readings. A new store is sound, and each change keeps it so.
part proofs/soundness, results/soundness

import ./chains
import ./differences { Difference, Heights, MarkerId, distance }
import ./forest { as_stored }
import ./readings { Reading, ReadingNumber }
import ./shapes { Shape }
import ./store { Standing, Store }

pub spec fn readings_hold(standing: Standing, heights: Heights) -> Bool {
  every _, reading in standing { reading.difference.holds(heights) }
}

// Going from the oldest on, a reading counts if it could be true along with those that have counted
// so far. So those that chains use count, and those that are out don't.
pub spec fn counts(standing: Standing, number: ReadingNumber) -> Bool {
  opaque

  standing.get(number) is some(reading)
    and could_be_true(reading.difference, counted_before(standing, number))
}

spec fn counted_before(standing: Standing, end: Int) -> Standing {
  opaque

  decreases end

  number = ReadingNumber.of(end - 1) else return SpecMap<ReadingNumber, Reading>()
  older = counted_before(standing, number)
  if standing.get(number) is some(reading) and could_be_true(reading.difference, older) {
    older.with_entry(number, reading)
  } else {
    older
  }
}

spec fn could_be_true(difference: Difference, others: Standing) -> Bool {
  opaque

  any heights: Heights { difference.holds(heights) and readings_hold(others, heights) }
}

spec fn counted_readings_hold(standing: Standing, heights: Heights) -> Bool {
  every number, reading in standing {
    if counts(standing, number) { reading.difference.holds(heights) }
  }
}

// Whatever the true heights are, if the readings that count are right then so is this difference.
// This is the meaning of the readings, and it doesn't mention the forest.
pub spec fn implies(standing: Standing, difference: Difference) -> Bool {
  opaque

  every heights: Heights {
    if counted_readings_hold(standing, heights) { difference.holds(heights) }
  }
}

// `mm` is the one difference that the readings imply for two markers, or none if they imply none.
pub spec fn is_answer(standing: Standing, marker: MarkerId, base: MarkerId, mm: i128?) -> Bool {
  opaque

  every guess: i128 {
    implies(standing, Difference { marker, base, mm: guess }) == (mm == guess)
  }
}

pub spec fn is_sound(shape: Shape, standing: Standing) -> Bool {
  opaque

  claim if result { shape.is_balanced() }

  shape.is_balanced()
    and omits_nothing(shape, standing)
    and invents_nothing(shape, standing)
    and prefers_the_oldest(shape, standing)
    and lists_each_group(shape, standing)
    and reaches_each_member(shape, standing)
}

pub spec fn are_tolerated(shape: Shape, standing: Standing, tolerance: Int) -> Bool {
  every _, reading in standing { shape.gap(reading.difference) <= tolerance }
}

spec fn omits_nothing(shape: Shape, standing: Standing) -> Bool {
  every _, reading in standing {
    not reading.is_withdrawn and shape.relates(reading.difference.marker, reading.difference.base)
  }
}

// A reading is exact if it isn't out.
spec fn exact_readings_hold(shape: Shape, standing: Standing, heights: Heights) -> Bool {
  every _, reading in standing {
    if shape.gives(reading.difference) { reading.difference.holds(heights) }
  }
}

spec fn invents_nothing(shape: Shape, standing: Standing) -> Bool {
  every heights: Heights {
    if exact_readings_hold(shape, standing, heights) { shape.fits(heights) }
  }
}

spec fn prefers_the_oldest(shape: Shape, standing: Standing) -> Bool {
  every number, reading in standing {
    shape.gives(reading.difference) or is_overruled(shape, standing, number, reading.difference)
  }
}

// The reading can't be true if the exact ones before it are.
spec fn is_overruled(
  shape: Shape,
  standing: Standing,
  number: ReadingNumber,
  reading: Difference,
) -> Bool {
  opaque

  every heights: Heights {
    if older_readings_hold(shape, standing, number, heights) { not reading.holds(heights) }
  }
}

spec fn older_readings_hold(
  shape: Shape,
  standing: Standing,
  number: ReadingNumber,
  heights: Heights,
) -> Bool {
  every older, reading in standing {
    if older < number and shape.gives(reading.difference) { reading.difference.holds(heights) }
  }
}

// From a group's newest reading, `earlier` leads to all of its readings and to no others.
spec fn lists_each_group(shape: Shape, standing: Standing) -> Bool {
  (every marker: MarkerId {
    stays_in_group(shape, standing, shape.newest(marker), marker)
  })
    and every number, reading in standing {
      marker = reading.difference.marker
      stays_in_group(shape, standing, reading.earlier[0], marker)
        and stays_in_group(shape, standing, reading.earlier[1], marker)
        and (shape.newest(marker) == number or has_a_later(standing, number))
    }
}

// If there's a number, it's that of a standing reading in the marker's group.
pub spec fn stays_in_group(
  shape: Shape,
  standing: Standing,
  link: ReadingNumber?,
  marker: MarkerId,
) -> Bool {
  if link is some(number) {
    standing.get(number) is some(reading) and shape.relates(reading.difference.marker, marker)
  }
}

spec fn has_a_later(standing: Standing, number: ReadingNumber) -> Bool {
  any later, reading in standing {
    later > number and (reading.earlier[0] == number or reading.earlier[1] == number)
  }
}

// So a group's readings lead to all of its markers.
spec fn reaches_each_member(shape: Shape, standing: Standing) -> Bool {
  every marker: MarkerId { shape.is_alone(marker) or has_a_reading(standing, marker) }
}

pub spec fn has_a_reading(standing: Standing, marker: MarkerId) -> Bool {
  any _, reading in standing {
    reading.difference.marker == marker or reading.difference.base == marker
  }
}

pub proof fn gives_just_what_the_readings_imply(
  shape: Shape,
  standing: Standing,
  difference: Difference,
) {
  require is_sound(shape, standing)
  claim shape.gives(difference) == implies(standing, difference)

  // If the markers have different roots, the readings can't tell whether one group has been raised.
  level = shape.heights(raised: none)
  raised = shape.heights(raised: shape.root(difference.marker))
  exact_readings_count(shape, standing)
  prove counted_readings_hold(standing, level) and counted_readings_hold(standing, raised)
}
