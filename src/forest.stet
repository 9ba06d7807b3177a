// The forest has a tree for each group of markers that readings connect.
//
// The claims about `shape` are for a balanced forest, whose tables give back what was written to
// them (store.stet). The ones about heights hold for whatever nodes a call reads, even damaged
// ones.
import ./chains
import ./differences { Difference, Heights, MarkerId, all_hold }
import ./nodes { Child, Group, Join, Node }
import ./readings { Reading, ReadingNumber }
import ./shapes { Shape }
import ./storage/pages { Damaged }
import ./store { Store, tables_failed }

// The smaller group always goes under the larger, so each link on the way to a root at least
// doubles the size of the group.
pub const max_depth = 64

// A chain of this many links is worth a write to shorten.
const long_chain = 3

// The way from a marker to its root. `total` is how far the marker lies above that root.
pub data Climb { links: List<Difference>, total: Difference, group: Group }

// A reading is too far from the difference that the forest already has for its two markers.
pub data Contradiction { known: Difference }

spec fn nodes_read_fit(heights: Heights) -> Bool {
  every nodes.read(_, marker) returned node { node.holds(marker, heights) }
}

spec fn nodes_written_fit(heights: Heights) -> Bool {
  every nodes.write(_, marker, node) returned _ { node.holds(marker, heights) }
}

// Each link is stored, and they lead from the marker to its root.
spec fn Climb.is_found_in(self, shape: Shape) -> Bool {
  @total.base == shape.root(@total.marker)
    and @total.mm == shape.height(@total.marker)
    and shape.node(@total.base) == :root(@group)
    and are_links_to(@links, @total.base, shape)
}

spec fn are_links_to(links: [Difference], end: MarkerId, shape: Shape) -> Bool {
  (links.is_empty() or links[links.size - 1].base == end) and every link in links {
    shape.node(link.marker) is :child(_) and shape.gives(link) and shape.relates(link.marker, end)
  }
}

pub fn climb(edit store: Store, marker: MarkerId) -> Climb {
  spec shape = old store.shape
  claim store.is_unchanged_since(old store)

  // In a balanced forest it never gives up, and a group of 2^n markers has no chain of over n
  // links.
  claim if shape.is_balanced() and store.is_faithful {
    if succeeds {
      result.is_found_in(shape) and 1 << result.links.size <= result.group.marker_count
    } else {
      tables_failed()
    }
  }

  claim if succeeds { result.total.marker == marker }
  claim every heights: Heights {
    if succeeds and nodes_read_fit(heights) {
      all_hold(result.links, heights) and result.total.holds(heights)
    }
  }

  var links = List<Difference>(), total = Difference.zero(marker)
  for depth in 0..max_depth {
    invariant store.is_unchanged_since(old store) and links.size == depth
    invariant if shape.is_balanced() and store.is_faithful {
      shape.gives(total)
        and are_links_to(links, total.base, shape)
        and 1 << depth <= shape.weight(total.base)
    }

    invariant every heights: Heights {
      if nodes_read_fit(heights) { all_hold(links, heights) and total.holds(heights) }
    }

    match store.node(total.base) {
      :root(group) => return Climb { links, total, group }
      :child(child) => {
        link = Difference { marker: total.base, base: child.parent, mm: child.offset }
        links.push(link)
        total = total.followed_by(link)
      }
    }
  }

  fail Damaged { what: "a marker's parents lead to no root" }
}

// The answer is what the links add up to, and there's one whenever the markers have the same root.
pub spec fn is_answer_in(
  shape: Shape,
  marker: MarkerId,
  base: MarkerId,
  answer: Difference?,
) -> Bool {
  match answer {
    some(found) => found.marker == marker and found.base == base and shape.gives(found)
    none => not shape.relates(marker, base)
  }
}

// Returns none if the markers are in separate groups. It shortens any long chain that it reads.
pub fn difference(edit store: Store, marker: MarkerId, base: MarkerId) -> Difference? {
  spec was = old store.shape
  claim store.has_same_readings_as(old store)

  // Shortening changes no difference, and loses none. That holds if the call fails too, which it
  // can do at any write.
  claim if was.is_balanced() and store.is_faithful { store.shape.means_the_same_as(was) }

  claim if succeeds and was.is_balanced() and store.is_faithful {
    is_answer_in(was, marker, base, result)
  }

  claim if fails and was.is_balanced() and store.is_faithful { tables_failed() }

  // Even in a damaged forest, the answer follows from the stored links.
  claim if succeeds and result is some(answer) {
    answer.marker == marker and answer.base == base and every heights: Heights {
      if nodes_read_fit(heights) { answer.holds(heights) }
    }
  }

  // So does each link that it writes, whether or not it gets to write the rest.
  claim before nodes.write(_, written, node) {
    every heights: Heights {
      if nodes_read_fit(heights) { node.holds(written, heights) }
    }
  }

  first = climb_and_shorten(edit store, marker)
  second = climb_and_shorten(edit store, base)
  differences.between(first, second)
}

// Like `difference`, but it shortens nothing.
pub fn look_up(edit store: Store, marker: MarkerId, base: MarkerId) -> Difference? {
  claim store.is_unchanged_since(old store)
  claim if store.shape.is_balanced() and store.is_faithful {
    if succeeds { is_answer_in(store.shape, marker, base, result) } else { tables_failed() }
  }

  first = climb(edit store, marker)
  second = climb(edit store, base)
  differences.between(first.total, second.total)
}

// Returns how far the marker lies above its root.
fn climb_and_shorten(edit store: Store, marker: MarkerId) -> Difference {
  spec was = old store.shape
  claim store.has_same_readings_as(old store)
  claim if was.is_balanced() and store.is_faithful { store.shape.means_the_same_as(was) }
  claim if succeeds and was.is_balanced() and store.is_faithful {
    result.marker == marker and result.base == was.root(marker) and result.mm == was.height(marker)
  }

  found = climb(edit store, marker)
  if found.links.size >= long_chain {
    // The last link goes to the root already.
    shortcuts = chains.shortened(found.links)
    prove if was.is_balanced() and store.is_faithful {
      every shortcut in shortcuts { was.has_shortcut(shortcut) }
    } by {
      shapes.root_is_a_root(was, marker)
      prove all_hold(found.links, was.heights(raised: none))
    }

    spec climbed = store
    for shortcut in shortcuts[..shortcuts.size - 1] {
      invariant store.has_same_readings_as(climbed)

      relink(edit store, shortcut)
    }
  }

  found.total
}

fn relink(edit store: Store, link: Difference) {
  spec was = old store.shape
  claim store.has_same_readings_as(old store)
  claim if was.is_balanced() and was.has_shortcut(link) { store.shape.means_the_same_as(was) }

  :child(child) = store.node(link.marker) else panic("only a child has a link")
  node: Node = :child(Child { ..child, parent: link.base, offset: link.mm })
  store.write_node(link.marker, node)
  proof if was.is_balanced() and was.has_shortcut(link) {
    shapes.shortcut_changes_nothing(was, link.marker, node)
  }
}

// A reading's record names the newest reading of each group that it touches.
pub spec fn as_stored(reading: Difference, shape: Shape) -> Reading {
  second = if shape.relates(reading.marker, reading.base) {
    none
  } else {
    shape.newest(reading.base)
  }

  Reading { difference: reading, earlier: [shape.newest(reading.marker), second] }
}

// The forest and the readings have gained this reading, and nothing else.
pub spec fn has_admitted(
  now: Store,
  was: Store,
  number: ReadingNumber,
  reading: Difference,
) -> Bool {
  now.shape.extends(was.shape, number, reading)
    and identical(now.standing, was.standing.with_entry(number, as_stored(reading, was.shape)))
}

// Stores a reading as its group's newest, unless it's out by more than the tolerance. That takes
// one write for the reading, and one for each root. To keep it so, it shortens nothing. Returns the
// difference that the forest then gives for the reading's markers.
pub fn admit(
  edit store: Store,
  number: ReadingNumber,
  reading: Difference,
  tolerance: i128,
) -> Difference {
  spec was = old store.shape
  require tolerance >= 0
  claim store.continues(old store)

  // An accepted reading is stored, the forest is within the tolerance of it, and no known
  // difference changes.
  claim if succeeds and was.is_balanced() and store.is_faithful {
    has_admitted(store, old store, number, reading)
      and is_answer_in(store.shape, reading.marker, reading.base, result)
      and store.shape.gap(reading) <= tolerance
  }

  // Unless the tables fail, it's only refused for a difference that the forest gives, beyond the
  // tolerance.
  claim if fails and was.is_balanced() and store.is_faithful {
    tables_failed() or fails Contradiction(_)
  }

  claim if fails Contradiction(found) {
    store.is_unchanged_since(old store)
      and if was.is_balanced() and store.is_faithful {
        was.gives(found.known)
          and found.known.marker == reading.marker
          and found.known.base == reading.base
          and was.gap(reading) > tolerance
      }
  }

  // A reading that could be within the tolerance of the truth isn't refused.
  claim every heights: Heights {
    if nodes_read_fit(heights) and reading.error(heights) <= tolerance {
      never fails Contradiction(_)
    }
  }

  claim if fails Contradiction(_) { nodes.write never called and readings.write never called }
  claim nodes.write.calls.size <= 2 and readings.write.calls.size <= 1

  // What it writes follows from the stored links and the reading.
  claim before nodes.write(_, written, node) {
    every heights: Heights {
      if nodes_read_fit(heights) and reading.holds(heights) { node.holds(written, heights) }
    }
  }

  // Once a reading is accepted, the forest is within the tolerance of it.
  claim every heights: Heights {
    if succeeds and nodes_read_fit(heights) and nodes_written_fit(heights) {
      reading.error(heights) <= tolerance
    }
  }

  first = climb(edit store, reading.marker)
  second = climb(edit store, reading.base)
  verdict = differences.judge(reading, first.total, second.total, tolerance)
  earlier: [ReadingNumber?; 2] = match verdict {
    :conflicts(known) => fail Contradiction { known }
    :agrees(_) => {
      store.write_node(first.total.base, :root(Group { ..first.group, newest: number }))
      proof if was.is_balanced() and store.is_faithful {
        shapes.agreeing_extends(was, store.shape, number, reading)
      }

      [first.group.newest, none]
    }
    :joins(roots) => {
      join(edit store, number, roots, first.group, second.group)
      proof if was.is_balanced() and store.is_faithful {
        shapes.joining_extends(was, store.shape, number, reading, roots)
      }

      [first.group.newest, second.group.newest]
    }
  }

  // The record that's written is the one that `has_admitted` expects.
  prove if was.is_balanced() and store.is_faithful {
    Reading { difference: reading, earlier } == as_stored(reading, was)
  }

  store.write_reading(number, Reading { difference: reading, earlier })
  if verdict is :agrees(known) { known } else { reading }
}

// `roots` says how far the first group's root lies above the second's.
fn join(edit store: Store, number: ReadingNumber, roots: Difference, first: Group, second: Group) {
  spec was = old store.shape
  spec is_join = was.is_balanced()
    and roots.marker != roots.base
    and was.node(roots.marker) == :root(first)
    and was.node(roots.base) == :root(second)
  claim store.has_same_readings_as(old store)
  claim if succeeds and is_join { store.shape.extends(was, number, roots) }

  first_goes_under = first.marker_count <= second.marker_count
  link = if first_goes_under { roots } else { roots.reversed() }
  child = Child {
    parent: link.base,
    offset: link.mm,
    join: Join { under: link.base, reading: number, starts_here: first_goes_under },
  }

  group = Group { marker_count: first.marker_count + second.marker_count, newest: number }
  store.write_node(link.marker, :child(child))
  store.write_node(link.base, :root(group))
  proof if is_join { shapes.linking_extends(was, store.shape, number, link) }
}
