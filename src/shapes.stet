// The whole forest as one value, for proofs.
import ./differences { Difference, Heights, MarkerId }
import ./nodes { Group, Node }

// A marker's weight is how many markers it counted when it was last a root.
pub spec data Shape { nodes: SpecMap<MarkerId, Node>, weights: SpecMap<MarkerId, Size> }

pub spec fn Shape.empty() -> Shape {
  Shape { nodes: SpecMap<MarkerId, Node>(), weights: SpecMap<MarkerId, Size>() }
}

// A marker that was never written is in a group of its own, as `nodes.add` makes it.
pub spec fn Shape.node(self, marker: MarkerId) -> Node { @nodes.get(marker) else :root(Group {}) }

pub spec fn Shape.weight(self, marker: MarkerId) -> Size { @weights.get(marker) else 1 }

pub spec fn Shape.with_node(self, marker: MarkerId, node: Node) -> Shape {
  Shape {
    nodes: @nodes.with_entry(marker, node),
    weights: match node {
      :root(group) => @weights.with_entry(marker, group.marker_count)
      :child(_) => @weights
    },
  }
}

// Each parent weighs at least twice what its child does. So no chain is long, and none is a loop.
pub spec fn Shape.is_balanced(self) -> Bool {
  every marker: MarkerId {
    @weight(marker) >= 1 and match @node(marker) {
      :root(group) => @weight(marker) == group.marker_count
      :child(child) => 2 * @weight(marker) <= @weight(child.parent)
    }
  }
}

// The test of the weights only ends the recursion. It always passes in a balanced forest.
pub spec fn Shape.root(self, marker: MarkerId) -> MarkerId {
  decreases (1 << 56) - @weight(marker)

  if @node(marker) is :child(child) and @weight(marker) < @weight(child.parent) {
    @root(child.parent)
  } else {
    marker
  }
}

// How far the marker lies above its root.
pub spec fn Shape.height(self, marker: MarkerId) -> Int {
  decreases (1 << 56) - @weight(marker)

  if @node(marker) is :child(child) and @weight(marker) < @weight(child.parent) {
    child.offset + @height(child.parent)
  } else {
    0
  }
}

pub spec fn Shape.relates(self, marker: MarkerId, base: MarkerId) -> Bool {
  @root(marker) == @root(base)
}

// The stored links add up to this difference.
pub spec fn Shape.gives(self, difference: Difference) -> Bool {
  @relates(difference.marker, difference.base)
    and @height(difference.marker) - @height(difference.base) == difference.mm
}

// The heights that the markers have if each root is at 0.
pub spec fn Shape.heights(self) -> Heights {
  opaque

  claim every marker: MarkerId { result.at(marker) == @height(marker) }

  Heights {
    by_marker: range_list(0, (1 << 56) + 1)
      .map(id => if 0 <= id <= 1 << 56 { @height(MarkerId(id)) } else { 0 }),
  }
}

// Every marker is as far above the same root as it was, and the roots are untouched.
pub spec fn Shape.means_the_same_as(self, was: Shape) -> Bool {
  @is_balanced() and every marker: MarkerId {
    @root(marker) == was.root(marker)
      and @height(marker) == was.height(marker)
      and (@node(marker) == was.node(marker)
        or (@node(marker) is :child(_) and was.node(marker) is :child(_)))
  }
}

// The link goes from a marker that has a parent, straight to its root.
pub spec fn Shape.has_shortcut(self, link: Difference) -> Bool {
  @node(link.marker) is :child(_)
    and link.base == @root(link.marker)
    and link.mm == @height(link.marker)
}

pub proof fn root_is_a_root(shape: Shape, marker: MarkerId) {
  require shape.is_balanced()
  decreases (1 << 56) - shape.weight(marker)
  claim shape.node(shape.root(marker)) is :root(_)
  claim shape.root(shape.root(marker)) == shape.root(marker)
    and shape.height(shape.root(marker)) == 0
  claim shape.root(marker) == marker or 2 * shape.weight(marker) <= shape.weight(shape.root(marker))

  if shape.node(marker) is :child(child) { root_is_a_root(shape, child.parent) }
}

pub proof fn shortcut_changes_nothing(was: Shape, marker: MarkerId, node: Node) {
  require was.is_balanced() and was.node(marker) is :child(_)
  require node is :child(child)
    and child.parent == was.root(marker)
    and child.offset == was.height(marker)
  claim was.with_node(marker, node).means_the_same_as(was)

  now = was.with_node(marker, node)
  root_is_a_root(was, marker)
  prove every other: MarkerId {
    now.root(other) == was.root(other) and now.height(other) == was.height(other)
  } by {
    stays_put(was, now, other)
  }
}

// If each link of `now` is true of `was`, and they have the same roots, then no marker has moved.
proof fn stays_put(was: Shape, now: Shape, marker: MarkerId) {
  require was.is_balanced() and now.is_balanced()
  require every other: MarkerId {
    match now.node(other) {
      :root(_) => was.node(other) is :root(_)
      :child(child) => was.root(other) == was.root(child.parent)
        and was.height(other) == child.offset + was.height(child.parent)
    }
  }

  decreases (1 << 56) - now.weight(marker)
  claim now.root(marker) == was.root(marker) and now.height(marker) == was.height(marker)

  if now.node(marker) is :child(child) { stays_put(was, now, child.parent) }
}
