import system { FakeDisk, FakeLog }
import ./differences { Difference }
import ./helpers { empty_tables }
import ./nodes { Group }

with Fs, Disk, FileInfo, FileControl = FakeDisk.new(), Log = FakeLog {}

// There are 99 records on a page, so these are both ends of the first two, and the start of a
// third.
const places: List<Size> = [0, 1, 98, 99, 197, 198]

type Place = Int where 0 <= it < 6

type Write =
  | node(Place, Node)
  | reading(Place, sample: Reading, mm: Int)
  | tolerance(Tolerance)
  | reopen

// This is what the proofs take as given, by `is_faithful`.
test "each node, reading and tolerance reads back as it was last written" (writes: List<Write>) {
  var store = Store(empty_tables()), last_nodes = List<Node>(), last_readings = List<Reading>()
  for index in 0..200 {
    nodes.add(edit store.tables)
    last_nodes.push(:root(Group {}))
    reading = Reading { difference: helpers.above(index, index + 1, 7), earlier: [none, none] }
    expect store.next_number() == index + 1
    store.write_reading(index + 1, reading)
    last_readings.push(reading)
  }

  var last_tolerance = 0
  for write in writes {
    match write {
      :node(place, node) => {
        store.write_node(MarkerId(places[place]), node)
        last_nodes[places[place]] = node
      }
      :reading(place, sample, mm) => {
        reading = Reading { ..sample, difference: Difference { ..sample.difference, mm } }
        store.write_reading(places[place] + 1, reading)
        last_readings[places[place]] = reading
      }
      :tolerance(mm) => {
        store.write_tolerance(mm)
        last_tolerance = mm
      }
      :reopen => {
        store.tables.commit()
        _ = take store
        store = Store(Tables.open("dig", :writing))
      }
    }
  }

  expect List.filled_by(200, index => store.node(MarkerId(index))) == last_nodes
  expect List.filled_by(200, index => store.reading(index + 1)) == last_readings
  expect store.next_number() == 201 and store.tolerance == last_tolerance
}
