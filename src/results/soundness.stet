// What's true of any sound store. Each pub lemma here is a result that README.md reports, so it
// stays although no code calls it.
part of soundness

// No standing reading is further than the tolerance from the difference that a query gives.
pub proof fn no_reading_strays(store: Store, number: ReadingNumber, told: Difference) {
  require store.is_sound() and implies(store.standing, told)
  claim if store.standing.get(number)?.difference is some(reading)
      and reading.marker == told.marker
      and reading.base == told.base {
    distance(reading.mm, told.mm) <= store.tolerance
  }

  gives_just_what_the_readings_imply(store.shape, store.standing, told)
}

// With no tolerance, the answers are those that all of the standing readings imply.
pub proof fn every_reading_counts(store: Store) {
  require store.is_sound() and store.tolerance == 0
  claim every number, _ in store.standing { counts(store.standing, number) }

  exact_readings_count(store.shape, store.standing)
}

// The answers depend only on what the standing readings say, in their order, and not on the
// tolerance or on what was withdrawn or shortened. So withdrawing a reading is as good as never
// having taken it.
pub proof fn history_is_forgotten(first: Store, second: Store, difference: Difference) {
  require first.is_sound() and second.is_sound()
  require say_the_same(first.standing, second.standing)
  claim first.shape.gives(difference) == second.shape.gives(difference)

  prove every number: ReadingNumber {
    counts(first.standing, number) == counts(second.standing, number)
  } by {
    counts_alike(first.standing, second.standing, number)
  }

  gives_just_what_the_readings_imply(first.shape, first.standing, difference)
  gives_just_what_the_readings_imply(second.shape, second.standing, difference)
  prove every heights: Heights {
    counted_readings_hold(first.standing, heights)
      == counted_readings_hold(second.standing, heights)
  }
}

spec fn say_the_same(first: Standing, second: Standing) -> Bool {
  every number: ReadingNumber {
    first.get(number)?.difference == second.get(number)?.difference
  }
}

// With no tolerance, they don't depend on the readings' order either.
pub proof fn order_is_forgotten(first: Store, second: Store, difference: Difference) {
  require first.is_sound() and second.is_sound() and first.tolerance == 0 and second.tolerance == 0
  require is_within(first.standing, second.standing) and is_within(second.standing, first.standing)
  claim first.shape.gives(difference) == second.shape.gives(difference)

  every_reading_counts(first)
  every_reading_counts(second)
  gives_just_what_the_readings_imply(first.shape, first.standing, difference)
  gives_just_what_the_readings_imply(second.shape, second.standing, difference)
}

spec fn is_within(some_readings: Standing, others: Standing) -> Bool {
  every _, reading in some_readings {
    any _, other in others { other.difference == reading.difference }
  }
}

// The readings that count never contradict each other, so they don't imply just anything. With no
// tolerance, that's all of the standing readings.
pub proof fn readings_could_all_be_true(store: Store) {
  require store.is_sound()
  claim any heights: Heights { counted_readings_hold(store.standing, heights) }
  claim if store.tolerance == 0 {
    any heights: Heights { readings_hold(store.standing, heights) }
  }

  level = store.shape.heights(raised: none)
  exact_readings_count(store.shape, store.standing)
  readings_cover_their_groups(store.shape, store.standing)
  prove counted_readings_hold(store.standing, level)
  prove if store.tolerance == 0 { readings_hold(store.standing, level) }
}

// Markers that a chain of standing readings connects are never unrelated.
pub proof fn a_chain_relates_its_ends(shape: Shape, standing: Standing, chain: [Difference]) {
  require is_sound(shape, standing) and chains.is_chain(chain) and chain.size > 0
  require every link in chain {
    any _, reading in standing {
      ends = reading.difference
      (ends.marker == link.marker and ends.base == link.base)
        or (ends.marker == link.base and ends.base == link.marker)
    }
  }

  decreases chain.size
  claim shape.relates(chain[0].marker, chain[chain.size - 1].base)

  if chain.size > 1 {
    a_chain_relates_its_ends(shape, standing, chain[..chain.size - 1])
  }
}
