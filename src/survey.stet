// The engine's interface, in which markers go by their names.
import ./differences { Difference, MarkerId }
import ./forest
import ./names { Name }
import ./nodes
import ./readings { ReadingNumber }
import ./storage/pager { Access }
import ./storage/tables { Tables }

// An open store. Nothing that's done to it reaches the disk until `commit`.
pub type Survey { tables: Tables }

// `marker` lies `mm` millimeters above `base`.
pub data Measurement { marker: Name, base: Name, mm: Int }

pub type Mistake = unknown_marker(Name) | same_marker

pub fn create(folder: Path) { tables.create(folder) }

pub fn Survey.open(folder: Path, access: Access) -> Survey {
  Survey { tables: Tables.open(folder, access) }
}

pub fn Survey.commit(edit self) { @tables.commit() }

// Adds a reading, and any marker that it's the first to name. A refusal changes nothing.
pub fn Survey.record(edit self, measurement: Measurement) -> ReadingNumber {
  if measurement.marker == measurement.base { fail Mistake.same_marker }

  marker = @find_or_add(measurement.marker)
  base = @find_or_add(measurement.base)
  number = readings.count(@tables) + 1
  forest.admit(edit @tables, number, Difference { marker, base, mm: measurement.mm })
  number
}

// Returns how far one marker lies above another, or none if they're unrelated.
pub fn Survey.compare(edit self, marker_name: Name, base_name: Name) -> i128? {
  marker = @find(marker_name)
  base = @find(base_name)
  forest.difference(edit @tables, marker, base)?.mm
}

fn Survey.find(edit self, name: Name) -> MarkerId {
  names.find(edit @tables, name) else fail Mistake.unknown_marker(name)
}

fn Survey.find_or_add(edit self, name: Name) -> MarkerId {
  marker = names.find_or_add(edit @tables, name)
  if marker.value == nodes.count(@tables) { nodes.add(edit @tables) }
  marker
}
