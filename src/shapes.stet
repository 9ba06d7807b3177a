// The whole forest as one value, for proofs.
part proofs/shapes

import ./differences { Difference, Heights, MarkerId, distance }
import ./nodes { Group, Node }
import ./readings { ReadingNumber }

// A MarkerId is a Size, so heights for the ids from 0 to this one cover every marker.
const max_id = Size.largest()

// A marker's weight is how many markers it counted when it was last a root.
pub spec data Shape { nodes: SpecMap<MarkerId, Node>, weights: SpecMap<MarkerId, Size> }

pub spec fn Shape.empty() -> Shape {
  Shape { nodes: SpecMap<MarkerId, Node>(), weights: SpecMap<MarkerId, Size>() }
}

// A marker that was never written is in a group of its own, as `nodes.add` makes it.
pub spec fn Shape.node(self, marker: MarkerId) -> Node { @nodes.get(marker) else :root(Group {}) }

pub spec fn Shape.weight(self, marker: MarkerId) -> Size { @weights.get(marker) else 1 }

// A weight is a Size, and grows on the way to a root. So this shrinks, which shows that the way
// ends.
spec fn Shape.room_above(self, marker: MarkerId) -> Int { Size.largest() - @weight(marker) }

pub spec fn Shape.with_node(self, marker: MarkerId, node: Node) -> Shape {
  Shape {
    nodes: @nodes.with_entry(marker, node),
    weights: match node {
      :root(group) => @weights.with_entry(marker, group.marker_count)
      :child(_) => @weights
    },
  }
}

// Each parent weighs at least twice what its child does. So no chain is long, and none is a loop.
pub spec fn Shape.is_balanced(self) -> Bool {
  every marker: MarkerId {
    @weight(marker) >= 1 and match @node(marker) {
      :root(group) => @weight(marker) == group.marker_count
      :child(child) => 2 * @weight(marker) <= @weight(child.parent)
    }
  }
}

// The test of the weights only ends the recursion. It always passes in a balanced forest.
pub spec fn Shape.root(self, marker: MarkerId) -> MarkerId {
  decreases @room_above(marker)

  if @node(marker) is :child(child) and @weight(marker) < @weight(child.parent) {
    @root(child.parent)
  } else {
    marker
  }
}

// How far the marker lies above its root.
pub spec fn Shape.height(self, marker: MarkerId) -> Int {
  decreases @room_above(marker)

  if @node(marker) is :child(child) and @weight(marker) < @weight(child.parent) {
    child.offset + @height(child.parent)
  } else {
    0
  }
}

pub spec fn Shape.relates(self, marker: MarkerId, base: MarkerId) -> Bool {
  @root(marker) == @root(base)
}

// The stored links add up to this difference.
pub spec fn Shape.gives(self, difference: Difference) -> Bool {
  @relates(difference.marker, difference.base)
    and @height(difference.marker) - @height(difference.base) == difference.mm
}

// How far a reading is out, if its markers are related.
pub spec fn Shape.gap(self, reading: Difference) -> Int {
  distance(@height(reading.marker) - @height(reading.base), reading.mm)
}

pub spec fn Shape.is_alone(self, marker: MarkerId) -> Bool { @node(marker) == :root(Group {}) }

// The newest reading of the marker's group.
pub spec fn Shape.newest(self, marker: MarkerId) -> ReadingNumber? {
  if @node(@root(marker)) is :root(group) { group.newest } else { none }
}

// In these heights, each marker is as far above its root as the links say.
pub spec fn Shape.fits(self, heights: Heights) -> Bool {
  every marker: MarkerId {
    heights.at(marker) - heights.at(@root(marker)) == @height(marker)
  }
}

// The heights that the markers have if each root is at 0, except that `raised` is at 1.
pub spec fn Shape.heights(self, raised: MarkerId?) -> Heights {
  opaque

  claim every marker: MarkerId { result.at(marker) == @height_raising(raised, marker) }

  Heights {
    by_marker: range_list(0, max_id + 1)
      .map(id => if 0 <= id <= max_id { @height_raising(raised, MarkerId(id)) } else { 0 }),
  }
}

// These heights for the markers outside a group, and the links' own for those in it.
pub spec fn Shape.heights_within(self, group: MarkerId, others: Heights) -> Heights {
  opaque

  claim every marker: MarkerId { result.at(marker) == @height_within(group, others, marker) }

  Heights {
    by_marker: range_list(0, max_id + 1)
      .map(id => if 0 <= id <= max_id { @height_within(group, others, MarkerId(id)) } else { 0 }),
  }
}

// These heights for the markers in a group, and the links' own for those outside it.
pub spec fn Shape.heights_outside(self, group: MarkerId, inside: Heights) -> Heights {
  opaque

  claim every marker: MarkerId { result.at(marker) == @height_outside(group, inside, marker) }

  Heights {
    by_marker: range_list(0, max_id + 1)
      .map(id => if 0 <= id <= max_id { @height_outside(group, inside, MarkerId(id)) } else { 0 }),
  }
}

spec fn Shape.height_outside(self, group: MarkerId, inside: Heights, marker: MarkerId) -> Int {
  if @relates(marker, group) { inside.at(marker) } else { @height(marker) }
}

spec fn Shape.height_within(self, group: MarkerId, others: Heights, marker: MarkerId) -> Int {
  if @relates(marker, group) { @height(marker) } else { others.at(marker) }
}

spec fn Shape.height_raising(self, raised: MarkerId?, marker: MarkerId) -> Int {
  @height(marker) + if @root(marker) == raised { 1 } else { 0 }
}

// Every marker is as far above the same root as it was, and the roots are untouched.
pub spec fn Shape.means_the_same_as(self, was: Shape) -> Bool {
  @is_balanced() and every marker: MarkerId {
    @root(marker) == was.root(marker)
      and @height(marker) == was.height(marker)
      and (@node(marker) == was.node(marker)
        or (@node(marker) is :child(_) and was.node(marker) is :child(_)))
  }
}

pub spec fn Shape.is_touched_by(self, reading: Difference, marker: MarkerId) -> Bool {
  @relates(marker, reading.marker) or @relates(marker, reading.base)
}

// The groups of the reading's two markers are now one, under one of their roots, and if they were
// two they give the reading. Each old group has moved as a whole, if at all, and only those two
// roots have changed.
pub spec fn Shape.extends(self, was: Shape, number: ReadingNumber, reading: Difference) -> Bool {
  (first, second, top) = (was.root(reading.marker), was.root(reading.base), @root(reading.marker))
  @is_balanced()
    and (first == second or @gives(reading))
    and (top == first or top == second)
    and @newest(top) == number
    and every marker: MarkerId {
      @root(marker) == (if was.is_touched_by(reading, marker) { top } else { was.root(marker) })
        and @height(marker) == was.height(marker) + @height(was.root(marker))
        and (marker == first or marker == second or @node(marker) == was.node(marker))
    }
}

// The marker's node is as it was.
pub spec fn Shape.keeps(self, was: Shape, marker: MarkerId) -> Bool {
  @node(marker) == was.node(marker) and @weight(marker) == was.weight(marker)
}

// Each marker is as it was, or else was in this group and is now alone.
pub spec fn Shape.is_clearing(self, was: Shape, group: MarkerId) -> Bool {
  every marker: MarkerId {
    @keeps(was, marker)
      or (was.relates(marker, group) and @is_alone(marker) and @weight(marker) == 1)
  }
}

pub spec fn Shape.has_cleared(self, was: Shape, group: MarkerId) -> Bool {
  @is_clearing(was, group) and every marker: MarkerId {
    if was.relates(marker, group) { @is_alone(marker) }
  }
}

// `link` is now the link of what was a root, and nothing else that leads anywhere has changed.
pub spec fn Shape.has_linked(self, was: Shape, link: Difference) -> Bool {
  @node(link.marker) is :child(child)
    and child.parent == link.base
    and child.offset == link.mm
    and @node(link.base) is :root(_)
    and every marker: MarkerId {
      marker == link.marker or marker == link.base or @node(marker) == was.node(marker)
    }
}

// The link goes from a marker that has a parent, straight to its root.
pub spec fn Shape.has_shortcut(self, link: Difference) -> Bool {
  @node(link.marker) is :child(_)
    and link.base == @root(link.marker)
    and link.mm == @height(link.marker)
}
