// Each marker's place in the forest, as it's stored.
import ./differences { Heights, MarkerId }
import ./readings { ReadingNumber }
import ./storage/pages { Damaged, load_size }
import ./storage/tables { Tables }

pub type Node = root(Group) | child(Child)

pub data Group { marker_count: Size = 1, newest: ReadingNumber? = none }

// The marker lies `offset` millimeters above `parent`. Shortening changes those two, and not
// `join`.
pub data Child { parent: MarkerId, offset: i128, join: Join }

// How a marker stopped being a root: `reading` put its group under the root `under`. If
// `starts_here`, the reading's marker was in its group, and otherwise the reading's base was.
pub data Join { under: MarkerId, reading: ReadingNumber, starts_here: Bool }

pub spec fn Node.holds(self, marker: MarkerId, heights: Heights) -> Bool {
  match self {
    :root(_) => true
    :child(child) => heights.at(marker) - heights.at(child.parent) == child.offset
  }
}

const root_tag = 0
const starts_here_tag = 1
const ends_here_tag = 2

pub fn count(tables: Tables) -> Size { tables.count(:markers) }

// Adds the next marker, in a group of its own.
pub fn add(edit tables: Tables) { _ = tables.append(:markers, encode(:root(Group {}))) }

pub fn read(edit tables: Tables, marker: MarkerId) -> Node {
  tables.read(:markers, marker.value, decode)
}

pub fn write(edit tables: Tables, marker: MarkerId, node: Node) {
  tables.write(:markers, marker.value, encode(node))
}

fn encode(node: Node) -> List<u8> {
  var record = List<u8>()
  match node {
    :root(group) => {
      record.push(root_tag)
      record.put_le64(u64(group.marker_count))
      record.put_le64(u64(group.newest else 0))
    }
    :child(child) => {
      record.push(if child.join.starts_here { starts_here_tag } else { ends_here_tag })
      record.put_le64(u64(child.parent.value))
      record.put_le64(u64.wrap(child.offset))
      record.put_le64(u64.wrap(child.offset >> 64))
      record.put_le64(u64(child.join.under.value))
      record.put_le64(u64(child.join.reading))
    }
  }

  record
}

fn decode(record: [u8]) -> Node {
  if record[0] == root_tag {
    return :root(Group {
      marker_count: load_size(record, 1),
      newest: ReadingNumber.of(load_size(record, 9)),
    })
  }

  reading = ReadingNumber.of(load_size(record, 33))
    else fail Damaged { what: "a join has no reading" }
  :child(Child {
    parent: MarkerId(load_size(record, 1)),
    offset: (i128(Int.wrap(record.load_le64(17))) << 64) + record.load_le64(9),
    join: Join {
      under: MarkerId(load_size(record, 25)),
      reading,
      starts_here: record[0] == starts_here_tag,
    },
  })
}

test "a node reads back as it was written" (node: Node) { expect decode(encode(node)) == node }
