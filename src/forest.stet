// The forest has a tree for each group of markers that readings connect.
//
// The claims hold for any heights that fit the nodes which a call reads. That the tables give back
// what was written to them is left to the tests.
import ./chains
import ./differences { Difference, Heights, MarkerId, all_hold }
import ./nodes { Child, Group, Join }
import ./readings { Reading, ReadingNumber }
import ./storage/pages { Damaged }
import ./store { Store }

// The smaller group always goes under the larger, so each link on the way to a root at least
// doubles the size of the group.
pub const max_depth = 64

// A chain of this many links is worth a write to shorten.
const long_chain = 3

// The way from a marker to its root. `total` is how far the marker lies above that root.
pub data Climb { links: List<Difference>, total: Difference, group: Group }

// The forest already has another difference for a reading's two markers.
pub data Contradiction { known: Difference }

spec fn nodes_read_fit(heights: Heights) -> Bool {
  every nodes.read(_, marker) returned node { node.holds(marker, heights) }
}

spec fn nodes_written_fit(heights: Heights) -> Bool {
  every nodes.write(_, marker, node) returned _ { node.holds(marker, heights) }
}

pub fn climb(edit store: Store, marker: MarkerId) -> Climb {
  claim if succeeds { result.total.marker == marker }
  claim every heights: Heights {
    if succeeds and nodes_read_fit(heights) {
      all_hold(result.links, heights) and result.total.holds(heights)
    }
  }

  var links = List<Difference>(), total = Difference.zero(marker)
  for _ in 0..max_depth {
    invariant every heights: Heights {
      if nodes_read_fit(heights) { all_hold(links, heights) and total.holds(heights) }
    }

    match store.node(total.base) {
      :root(group) => return Climb { links, total, group }
      :child(child) => {
        link = Difference { marker: total.base, base: child.parent, mm: child.offset }
        links.push(link)
        total = total.followed_by(link)
      }
    }
  }

  fail Damaged { what: "a marker's parents lead to no root" }
}

// Returns none if the markers are in separate groups. It shortens any long chain that it reads.
pub fn difference(edit store: Store, marker: MarkerId, base: MarkerId) -> Difference? {
  // The answer follows from the stored links.
  claim if succeeds and result is some(answer) {
    answer.marker == marker and answer.base == base and every heights: Heights {
      if nodes_read_fit(heights) { answer.holds(heights) }
    }
  }

  // So does each link that it writes, whether or not it gets to write the rest.
  claim before nodes.write(_, written, node) {
    every heights: Heights {
      if nodes_read_fit(heights) { node.holds(written, heights) }
    }
  }

  first = climb_and_shorten(edit store, marker)
  second = climb_and_shorten(edit store, base)
  differences.between(first, second)
}

// Returns how far the marker lies above its root.
fn climb_and_shorten(edit store: Store, marker: MarkerId) -> Difference {
  found = climb(edit store, marker)
  if found.links.size >= long_chain {
    // The last link goes to the root already.
    shortcuts = chains.shortened(found.links)
    for shortcut in shortcuts[..shortcuts.size - 1] { relink(edit store, shortcut) }
  }

  found.total
}

fn relink(edit store: Store, link: Difference) {
  :child(child) = store.node(link.marker) else panic("only a child has a link")
  store.write_node(link.marker, :child(Child { ..child, parent: link.base, offset: link.mm }))
}

// Stores a reading as its group's newest, unless it contradicts the forest. That takes one write
// for the reading, and one for each root. To keep it so, it shortens nothing.
pub fn admit(edit store: Store, number: ReadingNumber, reading: Difference) {
  // A reading that could be true isn't refused.
  claim every heights: Heights {
    if nodes_read_fit(heights) and reading.holds(heights) { never fails Contradiction(_) }
  }

  claim if fails Contradiction(_) { nodes.write never called and readings.write never called }
  claim nodes.write.calls.size <= 2 and readings.write.calls.size <= 1

  // What it writes follows from the stored links and the reading.
  claim before nodes.write(_, written, node) {
    every heights: Heights {
      if nodes_read_fit(heights) and reading.holds(heights) { node.holds(written, heights) }
    }
  }

  // Once a reading is accepted, it follows from the forest.
  claim every heights: Heights {
    if succeeds and nodes_read_fit(heights) and nodes_written_fit(heights) {
      reading.holds(heights)
    }
  }

  first = climb(edit store, reading.marker)
  second = climb(edit store, reading.base)
  earlier: [ReadingNumber?; 2] = match differences.judge(reading, first.total, second.total) {
    :conflicts(known) => fail Contradiction { known }
    :agrees => {
      store.write_node(first.total.base, :root(Group { ..first.group, newest: number }))
      [first.group.newest, none]
    }
    :joins(roots) => {
      join(edit store, number, roots, first.group, second.group)
      [first.group.newest, second.group.newest]
    }
  }

  store.write_reading(number, Reading { difference: reading, earlier })
}

// `roots` says how far the first group's root lies above the second's.
fn join(edit store: Store, number: ReadingNumber, roots: Difference, first: Group, second: Group) {
  first_goes_under = first.marker_count <= second.marker_count
  link = if first_goes_under { roots } else { roots.reversed() }
  child = Child {
    parent: link.base,
    offset: link.mm,
    join: Join { under: link.base, reading: number, starts_here: first_goes_under },
  }

  group = Group { marker_count: first.marker_count + second.marker_count, newest: number }
  store.write_node(link.marker, :child(child))
  store.write_node(link.base, :root(group))
}
