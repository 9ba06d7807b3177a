// The original readings, which are kept for good.
import ./differences { Difference, MarkerId }
import ./storage/pages { Damaged, load_size }
import ./storage/tables { Tables }

// A table counts its records in a Size, so no reading has a higher number.
pub const max_number = Size.largest()

// Readings are numbered from 1, in the order that they were accepted. This isn't made from Size,
// whose own range would be checked first, and would tell the user that 0 is allowed.
pub type ReadingNumber = Int where it >= 1, "must be 1 or more", it <= max_number, "is too large"

// `earlier` names the reading that was newest in each marker's group before this one came. So a
// group's readings form a tree below its newest, and a join puts two trees together without
// touching either.
pub data Reading {
  difference: Difference,
  earlier: [ReadingNumber?; 2],
  is_withdrawn: Bool = false,
}

pub fn count(tables: Tables) -> Size { tables.count(:readings) }

pub fn read(edit tables: Tables, number: ReadingNumber) -> Reading {
  tables.read(:readings, number - 1, decode)
}

// Replaces a reading, or adds the next one.
pub fn write(edit tables: Tables, number: ReadingNumber, reading: Reading) {
  if number == count(tables) + 1 {
    _ = tables.append(:readings, encode(reading))
  } else {
    tables.write(:readings, number - 1, encode(reading))
  }
}

fn encode(reading: Reading) -> List<u8> {
  var record = List<u8>()
  record.put_le64(u64(reading.difference.marker.value))
  record.put_le64(u64(reading.difference.base.value))
  record.put_le64(u64.wrap(Int(reading.difference.mm)))
  for number in reading.earlier { record.put_le64(u64(number else 0)) }
  record.push(u8(reading.is_withdrawn))
  record
}

fn decode(record: [u8]) -> Reading {
  Reading {
    difference: Difference {
      marker: MarkerId(load_size(record, 0)),
      base: MarkerId(load_size(record, 8)),
      mm: Int.wrap(record.load_le64(16)),
    },
    earlier: [ReadingNumber.of(load_size(record, 24)), ReadingNumber.of(load_size(record, 32))],
    is_withdrawn: record[40] != 0,
  }
}

test "a reading reads back as it was written" (sample: Reading, mm: Int) {
  reading = Reading { ..sample, difference: Difference { ..sample.difference, mm } }
  expect decode(encode(reading)) == reading
}
