// What ties the forest to the readings. A new store is sound, and each change keeps it so.
part proofs/soundness

import ./chains
import ./differences { Difference, Heights, MarkerId }
import ./forest { as_stored }
import ./readings { Reading, ReadingNumber }
import ./shapes { Shape }
import ./store { Standing, Store }

pub spec fn readings_hold(standing: Standing, heights: Heights) -> Bool {
  every _, reading in standing { reading.difference.holds(heights) }
}

// Whatever the true heights are, if the readings are right then so is this difference. This is the
// meaning of the readings, and it doesn't mention the forest.
pub spec fn implies(standing: Standing, difference: Difference) -> Bool {
  opaque

  every heights: Heights {
    if readings_hold(standing, heights) { difference.holds(heights) }
  }
}

// `mm` is the one difference that the readings imply for two markers, or none if they imply none.
pub spec fn is_answer(standing: Standing, marker: MarkerId, base: MarkerId, mm: i128?) -> Bool {
  opaque

  every guess: i128 {
    implies(standing, Difference { marker, base, mm: guess }) == (mm == guess)
  }
}

pub spec fn is_sound(shape: Shape, standing: Standing) -> Bool {
  opaque

  claim if result { shape.is_balanced() }

  shape.is_balanced()
    and omits_nothing(shape, standing)
    and invents_nothing(shape, standing)
    and lists_each_group(shape, standing)
    and names_each_member(shape, standing)
}

spec fn omits_nothing(shape: Shape, standing: Standing) -> Bool {
  every _, reading in standing { shape.gives(reading.difference) }
}

spec fn invents_nothing(shape: Shape, standing: Standing) -> Bool {
  every heights: Heights {
    if readings_hold(standing, heights) { shape.fits(heights) }
  }
}

// From a group's newest reading, `earlier` leads to all of its readings and to no others.
spec fn lists_each_group(shape: Shape, standing: Standing) -> Bool {
  (every marker: MarkerId {
    stays_in_group(shape, standing, shape.newest(marker), marker)
  })
    and every number, reading in standing {
      marker = reading.difference.marker
      stays_in_group(shape, standing, reading.earlier[0], marker)
        and stays_in_group(shape, standing, reading.earlier[1], marker)
        and (shape.newest(marker) == number or has_a_later(standing, number))
    }
}

// If there's a number, it's that of a standing reading in the marker's group.
pub spec fn stays_in_group(
  shape: Shape,
  standing: Standing,
  link: ReadingNumber?,
  marker: MarkerId,
) -> Bool {
  if link is some(number) {
    standing.get(number) is some(reading) and shape.relates(reading.difference.marker, marker)
  }
}

spec fn has_a_later(standing: Standing, number: ReadingNumber) -> Bool {
  any later, reading in standing {
    later > number and (reading.earlier[0] == number or reading.earlier[1] == number)
  }
}

// So a group's readings lead to all of its markers.
spec fn names_each_member(shape: Shape, standing: Standing) -> Bool {
  every marker: MarkerId { shape.is_alone(marker) or is_named(standing, marker) }
}

pub spec fn is_named(standing: Standing, marker: MarkerId) -> Bool {
  any _, reading in standing {
    reading.difference.marker == marker or reading.difference.base == marker
  }
}

pub proof fn gives_just_what_the_readings_imply(
  shape: Shape,
  standing: Standing,
  difference: Difference,
) {
  require is_sound(shape, standing)
  claim shape.gives(difference) == implies(standing, difference)

  // If the markers have different roots, the readings can't tell whether one group has been raised.
  level = shape.heights(raised: none)
  raised = shape.heights(raised: shape.root(difference.marker))
  prove readings_hold(standing, level) and readings_hold(standing, raised)
}

// The answers depend only on what the standing readings say, and not on their order or on what was
// withdrawn or shortened. So withdrawing a reading is as good as never having taken it.
pub proof fn history_is_forgotten(first: Store, second: Store, difference: Difference) {
  require first.is_sound() and second.is_sound()
  require is_within(first.standing, second.standing) and is_within(second.standing, first.standing)
  claim first.shape.gives(difference) == second.shape.gives(difference)

  gives_just_what_the_readings_imply(first.shape, first.standing, difference)
  gives_just_what_the_readings_imply(second.shape, second.standing, difference)
}

spec fn is_within(some_readings: Standing, others: Standing) -> Bool {
  every _, reading in some_readings {
    any _, other in others { other.difference == reading.difference }
  }
}

// The standing readings never contradict each other, so they don't imply just anything.
pub proof fn readings_could_all_be_true(shape: Shape, standing: Standing) {
  require is_sound(shape, standing)
  claim any heights: Heights { readings_hold(standing, heights) }

  prove readings_hold(standing, shape.heights(raised: none))
}

// Markers that a chain of standing readings connects are never unrelated.
pub proof fn a_chain_relates_its_ends(shape: Shape, standing: Standing, chain: [Difference]) {
  require is_sound(shape, standing) and chains.is_chain(chain) and chain.size > 0
  require every link in chain {
    any _, reading in standing {
      ends = reading.difference
      (ends.marker == link.marker and ends.base == link.base)
        or (ends.marker == link.base and ends.base == link.marker)
    }
  }

  decreases chain.size
  claim shape.relates(chain[0].marker, chain[chain.size - 1].base)

  if chain.size > 1 {
    a_chain_relates_its_ends(shape, standing, chain[..chain.size - 1])
  }
}
