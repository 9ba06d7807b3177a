part of shapes

pub proof fn root_is_a_root(shape: Shape, marker: MarkerId) {
  require shape.is_balanced()
  decreases shape.room_above(marker)
  claim shape.node(shape.root(marker)) is :root(_)
  claim shape.root(shape.root(marker)) == shape.root(marker)
    and shape.height(shape.root(marker)) == 0
  claim shape.root(marker) == marker or 2 * shape.weight(marker) <= shape.weight(shape.root(marker))

  if shape.node(marker) is :child(child) { root_is_a_root(shape, child.parent) }
}

pub proof fn roots_are_roots(shape: Shape) {
  require shape.is_balanced()
  claim every marker: MarkerId {
    root = shape.root(marker)
    shape.node(root) is :root(_) and shape.root(root) == root and shape.height(root) == 0
  } by {
    root_is_a_root(shape, marker)
  }
}

pub proof fn shortcut_changes_nothing(was: Shape, marker: MarkerId, node: Node) {
  require was.is_balanced() and was.node(marker) is :child(_)
  require node is :child(child)
    and child.parent == was.root(marker)
    and child.offset == was.height(marker)
  claim was.with_node(marker, node).means_the_same_as(was)

  now = was.with_node(marker, node)
  root_is_a_root(was, marker)
  prove every other: MarkerId {
    now.root(other) == was.root(other) and now.height(other) == was.height(other)
  } by {
    stays_put(was, now, other)
  }
}

pub proof fn agreeing_extends(was: Shape, now: Shape, number: ReadingNumber, reading: Difference) {
  require was.is_balanced() and was.relates(reading.marker, reading.base)
  require was.node(was.root(reading.marker)) is :root(group)
    and identical(
      now,
      was.with_node(was.root(reading.marker), :root(Group { ..group, newest: number })),
    )
  claim now.extends(was, number, reading)

  prove every marker: MarkerId {
    now.root(marker) == was.root(marker) and now.height(marker) == was.height(marker)
  } by {
    stays_put(was, now, marker)
  }

  roots_are_roots(was)
}

// So no reading is out by more or less than it was.
pub proof fn extending_moves_nothing(
  was: Shape,
  now: Shape,
  number: ReadingNumber,
  reading: Difference,
) {
  require now.extends(was, number, reading)
  claim every other: Difference {
    if was.relates(other.marker, other.base) {
      now.relates(other.marker, other.base)
        and now.gap(other) == was.gap(other)
        and now.gives(other) == was.gives(other)
    }
  }
}

// Joining two roots by the right offset is as good as joining the reading's own markers.
pub proof fn joining_extends(
  was: Shape,
  now: Shape,
  number: ReadingNumber,
  reading: Difference,
  roots: Difference,
) {
  require was.is_balanced() and now.extends(was, number, roots)
  require roots.marker == was.root(reading.marker) and roots.base == was.root(reading.base)
  require roots.mm == reading.mm - was.height(reading.marker) + was.height(reading.base)
  claim now.extends(was, number, reading)

  roots_are_roots(was)
}

pub proof fn linking_extends(was: Shape, now: Shape, number: ReadingNumber, link: Difference) {
  require was.is_balanced() and now.is_balanced() and now.has_linked(was, link)
  require was.node(link.marker) is :root(_) and was.node(link.base) is :root(_)
  require now.newest(link.base) == number
  claim now.extends(was, number, link)
  claim every reversed: Difference {
    if reversed.marker == link.base and reversed.base == link.marker and reversed.mm == -link.mm {
      now.extends(was, number, reversed)
    }
  }

  prove every marker: MarkerId {
    if was.root(marker) == link.marker {
      now.root(marker) == link.base and now.height(marker) == was.height(marker) + link.mm
    } else {
      now.root(marker) == was.root(marker) and now.height(marker) == was.height(marker)
    }
  } by {
    linking_moves_one_group(was, now, link, marker)
  }

  roots_are_roots(was)
}

proof fn linking_moves_one_group(was: Shape, now: Shape, link: Difference, marker: MarkerId) {
  require was.is_balanced() and now.is_balanced() and now.has_linked(was, link)
  require was.node(link.marker) is :root(_) and was.node(link.base) is :root(_)
  decreases was.room_above(marker)
  claim if was.root(marker) == link.marker {
    now.root(marker) == link.base and now.height(marker) == was.height(marker) + link.mm
  } else {
    now.root(marker) == was.root(marker) and now.height(marker) == was.height(marker)
  }

  if was.node(marker) is :child(child) { linking_moves_one_group(was, now, link, child.parent) }
}

// If each link of `now` is true of `was`, and they have the same roots, then no marker has moved.
proof fn stays_put(was: Shape, now: Shape, marker: MarkerId) {
  require was.is_balanced() and now.is_balanced()
  require every other: MarkerId {
    match now.node(other) {
      :root(_) => was.node(other) is :root(_)
      :child(child) => was.root(other) == was.root(child.parent)
        and was.height(other) == child.offset + was.height(child.parent)
    }
  }

  decreases now.room_above(marker)
  claim now.root(marker) == was.root(marker) and now.height(marker) == was.height(marker)

  if now.node(marker) is :child(child) { stays_put(was, now, child.parent) }
}

pub proof fn clearing_leaves_other_groups(was: Shape, now: Shape, group: MarkerId) {
  require was.is_balanced() and now.has_cleared(was, group)
  claim now.is_balanced()
  claim every marker: MarkerId {
    if was.relates(marker, group) {
      now.root(marker) == marker and now.height(marker) == 0
    } else {
      now.root(marker) == was.root(marker) and now.height(marker) == was.height(marker)
    }
  } by {
    if not was.relates(marker, group) { is_left_alone(was, now, group, marker) }
  }
}

proof fn is_left_alone(was: Shape, now: Shape, group: MarkerId, marker: MarkerId) {
  require was.is_balanced() and now.is_clearing(was, group) and not was.relates(marker, group)
  decreases was.room_above(marker)
  claim now.root(marker) == was.root(marker) and now.height(marker) == was.height(marker)

  if was.node(marker) is :child(child) { is_left_alone(was, now, group, child.parent) }
}
