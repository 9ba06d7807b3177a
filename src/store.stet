// The nodes and the readings in an open store, with a copy of them that only proofs can see.
//
// A proof can't follow a record through the pages and back. So each write is noted in `shape` or
// `standing`, and each read is compared with them. If `is_faithful` is still true after a call,
// every read gave what had been written, and that's the condition of the claims about the forest.
// None of this is computed.
import ./differences { MarkerId }
import ./nodes { Node }
import ./readings { Reading, ReadingNumber }
import ./shapes { Shape }
import ./soundness
import ./storage/tables { Tables, Tolerance }

// The readings that haven't been withdrawn.
pub type Standing = SpecMap<ReadingNumber, Reading>

// The defaults are right for a new store. The claims are proved for any values of these fields, so
// they also cover a store that's opened again, with the values that its last commit left.
pub type Store {
  pub tables: Tables,
  pub readonly tolerance: Tolerance,
  pub readonly shape: ProofOnly<Shape> = proof_only(Shape.empty()),
  pub readonly standing: ProofOnly<Standing> = proof_only(SpecMap<ReadingNumber, Reading>()),
  pub readonly is_faithful: ProofOnly<Bool> = proof_only(true),
}

pub fn Store.new(take tables: Tables) -> Store {
  claim if succeeds { result.is_sound() and result.is_faithful }

  tolerance = tables.tolerance()
  Store { tables, tolerance }
}

pub spec fn Store.is_sound(self) -> Bool {
  soundness.is_sound(@shape, @standing) and soundness.are_tolerated(@shape, @standing, @tolerance)
}

// The store was sound, and each read since then has given what had been written. Most claims about
// the readings have this condition.
pub spec fn Store.is_trusted_since(self, was: Store) -> Bool { was.is_sound() and @is_faithful }

// The tolerance is the same. Once a read has been unfaithful, no later one makes up for it.
pub spec fn Store.continues(self, was: Store) -> Bool {
  @tolerance == was.tolerance and (was.is_faithful or not @is_faithful)
}

pub spec fn Store.has_same_readings_as(self, was: Store) -> Bool {
  @continues(was) and identical(@standing, was.standing)
}

pub spec fn Store.is_unchanged_since(self, was: Store) -> Bool {
  @has_same_readings_as(was) and identical(@shape, was.shape)
}

// A record couldn't be read or written, as when the disk fails or a page is damaged.
pub spec fn tables_failed() -> Bool {
  nodes.read failed _ or nodes.write failed _ or readings.read failed _ or readings.write failed _
}

pub fn Store.node(edit self, marker: MarkerId) -> Node {
  node = nodes.read(edit @tables, marker)
  @is_faithful = proof_only(@is_faithful and node == @shape.node(marker))
  node
}

pub fn Store.write_node(edit self, marker: MarkerId, node: Node) {
  claim if succeeds { nodes.write(marker: marker, node: node) returned _ }

  nodes.write(edit @tables, marker, node)
  @shape = proof_only(@shape.with_node(marker, node))
}

pub fn Store.reading(edit self, number: ReadingNumber) -> Reading {
  reading = readings.read(edit @tables, number)
  @is_faithful = proof_only(
    @is_faithful and match @standing.get(number) {
      some(written) => reading == written
      none => reading.is_withdrawn
    }
  )

  reading
}

// Replaces a reading, or adds the next one.
pub fn Store.write_reading(edit self, number: ReadingNumber, reading: Reading) {
  claim if succeeds { readings.write(number: number, reading: reading) returned _ }
  claim readings.write.calls.size == 1

  readings.write(edit @tables, number, reading)
  @standing = proof_only(
    if reading.is_withdrawn {
      @standing.without(number)
    } else {
      @standing.with_entry(number, reading)
    },
  )
}

pub fn Store.write_tolerance(edit self, tolerance: Tolerance) {
  claim if succeeds { Tables.set_tolerance(tolerance: tolerance) returned _ }

  @tables.set_tolerance(tolerance)
  @tolerance = tolerance
}

pub fn Store.next_number(edit self) -> ReadingNumber {
  next = readings.count(@tables) + 1
  @is_faithful = proof_only(@is_faithful and every number, _ in @standing { number < next })
  next
}
