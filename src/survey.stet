// The engine's interface, in which markers go by their names.
import ./audit { Census }
import ./differences { Difference, MarkerId }
import ./evidence
import ./forest
import ./names { Name }
import ./nodes
import ./readings { ReadingNumber }
import ./storage/pager { Access }
import ./storage/tables { Tables }
import ./store { Store }
import ./withdrawal { Rebuilt }

// An open store. Nothing that's done to it reaches the disk until `commit`.
pub type Survey { store: Store }

// `marker` lies `mm` millimeters above `base`.
pub data Measurement { marker: Name, base: Name, mm: Int }

// The same, but it may be a sum of readings, or one that's turned around.
pub data Relation { marker: Name, base: Name, mm: i128 }

pub data Step { number: ReadingNumber, relation: Relation }

// A relation, with the readings that lead from its marker to its base.
pub data Finding { relation: Relation, steps: List<Step> }

pub data Original { relation: Relation, is_withdrawn: Bool }

pub data Conflict { refused: Measurement, known: Finding }

pub type Mistake =
  | unknown_marker(Name)
  | same_marker
  | unknown_reading(ReadingNumber)
  | already_withdrawn(ReadingNumber)

pub fn create(folder: Path) { tables.create(folder) }

pub fn Survey.open(folder: Path, access: Access) -> Survey {
  Survey { store: Store(Tables.open(folder, access)) }
}

pub fn Survey.commit(edit self) { @store.tables.commit() }

// Adds a reading, and any marker that it's the first to name. A refusal changes nothing.
pub fn Survey.record(edit self, measurement: Measurement) -> ReadingNumber {
  if measurement.marker == measurement.base { fail Mistake.same_marker }

  marker = @find_or_add(measurement.marker)
  base = @find_or_add(measurement.base)
  number = @store.next_number()
  forest.admit(edit @store, number, Difference {
    marker,
    base,
    mm: measurement.mm,
  }) catch forest.Contradiction(found) {
    fail Conflict { refused: measurement, known: @finding(found.known) }
  }

  number
}

pub fn Survey.reading_count(self) -> Size { readings.count(@store.tables) }

// Returns a reading as it was recorded.
pub fn Survey.original(edit self, number: ReadingNumber) -> Original {
  if number > @reading_count() { fail Mistake.unknown_reading(number) }

  reading = @store.reading(number)
  Original { relation: @named(reading.difference), is_withdrawn: reading.is_withdrawn }
}

pub fn Survey.withdraw(edit self, number: ReadingNumber) -> Rebuilt {
  if @original(number).is_withdrawn { fail Mistake.already_withdrawn(number) }
  withdrawal.withdraw(edit @store, number)
}

// Returns how far one marker lies above another, or none if they're unrelated.
pub fn Survey.compare(edit self, marker_name: Name, base_name: Name) -> i128? {
  @difference(marker_name, base_name)?.mm
}

// Like `compare`, with the readings that support the answer.
pub fn Survey.explain(edit self, marker_name: Name, base_name: Name) -> Finding? {
  answer = try @difference(marker_name, base_name)
  @finding(answer)
}

// Returns the stored links from a marker to its root, and leaves them as they are.
pub fn Survey.parents(edit self, name: Name) -> List<Relation> {
  marker = @find(name)
  climb = forest.climb(edit @store, marker)
  climb.links.map(link => @named(link))
}

pub fn Survey.audit(edit self) -> Census { audit.audit(edit @store) }

fn Survey.difference(edit self, marker_name: Name, base_name: Name) -> Difference? {
  marker = @find(marker_name)
  base = @find(base_name)
  forest.difference(edit @store, marker, base)
}

fn Survey.finding(edit self, answer: Difference) -> Finding {
  var steps = List<Step>()
  for step in evidence.support(edit @store, answer) {
    steps.push(Step { number: step.number, relation: @named(step.difference) })
  }

  Finding { relation: @named(answer), steps }
}

fn Survey.named(edit self, difference: Difference) -> Relation {
  Relation {
    marker: names.name_of(edit @store.tables, difference.marker),
    base: names.name_of(edit @store.tables, difference.base),
    mm: difference.mm,
  }
}

fn Survey.find(edit self, name: Name) -> MarkerId {
  names.find(edit @store.tables, name) else fail Mistake.unknown_marker(name)
}

fn Survey.find_or_add(edit self, name: Name) -> MarkerId {
  marker = names.find_or_add(edit @store.tables, name)
  if marker.value == nodes.count(@store.tables) { nodes.add(edit @store.tables) }
  marker
}
