// The engine's interface, in which markers go by their names. It takes a name in any spelling, and
// gives back the one that's kept.
//
// The core below it knows markers only by number, and is proved that way. Names are looked up here,
// and just for what's shown: a Difference becomes a Relation, a Step a NamedStep, and a Miss a
// NamedMiss.
import ./audit { Census }
import ./differences { Difference, MarkerId, distance }
import ./evidence { Step }
import ./forest
import ./levels { Level }
import ./misses { Miss, Overrun }
import ./names { Name }
import ./nodes
import ./readings { ReadingNumber }
import ./shapes
import ./soundness
import ./storage/pager { Access }
import ./storage/pages { Damaged }
import ./storage/tables { Tables, Tolerance }
import ./store { Standing, Store }
import ./withdrawal { Rebuilt }

// An open store. Nothing that's done to it reaches the disk until `commit`.
pub type Survey { store: Store }
  claim every pub method {
    if succeeds and @store.is_trusted_since(old @store) { @store.is_sound() }
  }

// `marker` lies `mm` millimeters above `base`. It may be one reading or a sum of them.
pub data Relation { marker: Name, base: Name, mm: i128 }

pub data NamedStep { number: ReadingNumber, relation: Relation }

// A relation, with the readings that lead from its marker to its base.
pub data Finding { relation: Relation, steps: List<NamedStep> }

pub data Original { relation: Relation, is_withdrawn: Bool }

// A reading, as it was recorded, that's `gap` millimeters out.
pub data NamedMiss { number: ReadingNumber, relation: Relation, gap: i128 }

pub data Recorded { number: ReadingNumber, miss: NamedMiss? = none }

// The refused reading is `gap` millimeters from what's known.
pub data Conflict { refused: Relation, gap: i128, known: Finding }

// A change would leave this standing reading in conflict, and no other would be further out.
pub data WouldRefuse { number: ReadingNumber, conflict: Conflict }

pub type Mistake =
  | unknown_marker(Name)
  | same_marker
  | invisible_char(Name, Char)
  | unknown_reading(ReadingNumber)
  | already_withdrawn(ReadingNumber)

pub fn create(folder: Path) { tables.create(folder) }

pub fn Survey.open(folder: Path, access: Access) -> Survey {
  var survey = Survey { store: Store(Tables.open(folder, access)) }

  // With no stamp to go by, only the records can show that the journal is beside a backup.
  if survey.store.tables.origin() is :unknown {
    _ = survey.audit() catch Damaged(damage) {
      fail Damaged { what: "page 0 fails its checksum, and with the journal, {damage.what}" }
    }
  }

  survey
}

pub fn Survey.commit(edit self) {
  claim if succeeds { Tables.commit returned _ }

  @store.tables.commit()
}

spec fn is_between(difference: Difference, marker_name: Name, base_name: Name) -> Bool {
  is_marker_for(difference.marker, marker_name) and is_marker_for(difference.base, base_name)
}

// It's the marker that the index gave for the name's kept spelling.
spec fn is_marker_for(marker: MarkerId, name: Name) -> Bool {
  any Survey.kept_spelling(_, typed) returned kept {
    typed == name
      and any Survey.find_or_add(_, asked) returned found { asked == kept and found == marker }
  }
}

// Adds a reading that one marker lies `mm` above another, and any marker that it's the first to
// name. A refusal changes nothing.
pub fn Survey.record(edit self, marker_name: Name, base_name: Name, mm: Int) -> Recorded {
  spec was = old @store

  // The reading is kept as it was given, under a number that no standing one has.
  claim if succeeds and @store.is_trusted_since(was) {
    @store.standing.get(result.number) is some(kept)
      and is_between(kept.difference, marker_name, base_name)
      and kept.difference.mm == mm
      and not was.standing.has(result.number)
      and identical(@store.standing, was.standing.with_entry(result.number, kept))
  }

  // No difference that was known changes, and a miss is reported as just what it is.
  claim if succeeds and @store.is_trusted_since(was) {
    (every known: Difference {
      if was.shape.gives(known) { @store.shape.gives(known) }
    })
      and @store.standing.get(result.number) is some(kept)
      and (result.miss?.gap else 0) == @store.shape.gap(kept.difference)
  }

  // It's only a conflict if the standing readings imply a difference that's beyond the tolerance.
  claim if fails Conflict(conflict) {
    @store.is_unchanged_since(was)
      and if @store.is_trusted_since(was) {
        conflict.gap == distance(conflict.known.relation.mm, mm)
          and conflict.gap > was.tolerance
          and any known: Difference {
            soundness.implies(was.standing, known)
              and known.mm == conflict.known.relation.mm
              and is_between(known, marker_name, base_name)
          }
      }
  }

  relation = Relation { marker: @kept_spelling(marker_name), base: @kept_spelling(base_name), mm }
  if relation.marker == relation.base { fail Mistake.same_marker }
  @refuse_invisible(relation.marker)
  @refuse_invisible(relation.base)

  marker = @find_or_add(relation.marker)
  base = @find_or_add(relation.base)
  number = @store.next_number()
  reading = Difference { marker, base, mm }
  given = forest.admit(
    edit @store,
    number,
    reading,
    @tolerance(),
  ) catch forest.Contradiction(found) {
    // What the forest gives for these markers is what the readings imply.
    proof if @store.is_trusted_since(was) {
      soundness.gives_just_what_the_readings_imply(was.shape, was.standing, found.known)
      prove is_between(found.known, marker_name, base_name)
    }

    fail Conflict { refused: relation, gap: reading.gap(found.known), known: @finding(found.known) }
  }

  proof if @store.is_trusted_since(was) {
    soundness.admitting_keeps_it_sound(was.shape, @store.shape, was.standing, number, reading)
    shapes.extending_moves_nothing(was.shape, @store.shape, number, reading)
    soundness.readings_cover_their_groups(was.shape, was.standing)
  }

  gap = reading.gap(given)
  if gap == 0 { return Recorded { number } }

  Recorded { number, miss: NamedMiss { number, relation, gap } }
}

pub fn Survey.kept_spelling(edit self, name: Name) -> Name {
  claim @store.is_unchanged_since(old @store)

  names.kept_spelling(edit @store.tables, name)
}

pub fn Survey.tolerance(self) -> Tolerance { @store.tolerance }

pub fn Survey.set_tolerance(edit self, tolerance: Tolerance) {
  misses.set_tolerance(edit @store, tolerance) catch Overrun(overrun) { fail @refusal(overrun) }
}

// Returns the standing readings that are out, the worst first, and the oldest first among equals.
pub fn Survey.misses(edit self) -> List<NamedMiss> {
  found = misses.list(edit @store)
  found.map(miss => @named_miss(miss))
}

pub fn Survey.reading_count(self) -> Size { readings.count(@store.tables) }

// Returns a reading as it was recorded.
pub fn Survey.original(edit self, number: ReadingNumber) -> Original {
  if number > @reading_count() { fail Mistake.unknown_reading(number) }

  reading = @store.reading(number)
  Original { relation: @named(reading.difference), is_withdrawn: reading.is_withdrawn }
}

// After a WouldRefuse, the survey is as the withdrawal would have left it, and mustn't be
// committed.
pub fn Survey.withdraw(edit self, number: ReadingNumber) -> Rebuilt {
  claim if succeeds and @store.is_trusted_since(old @store) {
    withdrawal.has_withdrawn(@store, old @store, number)
  }

  if @original(number).is_withdrawn { fail Mistake.already_withdrawn(number) }
  withdrawal.withdraw(edit @store, number) catch Overrun(overrun) { fail @refusal(overrun) }
}

// It's what the standing readings imply for the markers that the index gave for these names.
spec fn is_answer(standing: Standing, marker_name: Name, base_name: Name, mm: i128?) -> Bool {
  any Survey.find(_, first) returned marker {
    first == marker_name
      and any Survey.find(_, second) returned base {
        second == base_name and soundness.is_answer(standing, marker, base, mm)
      }
  }
}

// Returns how far one marker lies above another, or none if they're unrelated.
pub fn Survey.compare(edit self, marker_name: Name, base_name: Name) -> i128? {
  claim @store.has_same_readings_as(old @store)
  claim if succeeds and @store.is_trusted_since(old @store) {
    is_answer(@store.standing, marker_name, base_name, result)
  }

  @difference(marker_name, base_name)?.mm
}

// Like `compare`, with the readings that support the answer.
pub fn Survey.explain(edit self, marker_name: Name, base_name: Name) -> Finding? {
  claim @store.has_same_readings_as(old @store)
  claim if succeeds and @store.is_trusted_since(old @store) {
    is_answer(@store.standing, marker_name, base_name, result?.relation.mm)
  }

  answer = try @difference(marker_name, base_name)
  @finding(answer)
}

// Returns every marker's level if the base is at `mm`, from the highest down, and then the markers
// that are unrelated to the base.
pub fn Survey.levels(edit self, base_name: Name, mm: Int) -> List<Level> {
  spec was = old @store
  claim @store.is_unchanged_since(was)
  claim if succeeds {
    levels.has_each_once(result, nodes.count(was.tables)) and levels.are_in_order(result)
  }

  claim if succeeds and @store.is_trusted_since(was) {
    any Survey.find(_, name) returned base {
      name == base_name and levels.are_true(result, was.standing, base, mm)
    }
  }

  base = @find(base_name)
  levels.list(edit @store, base, mm)
}

// Returns the stored links from a marker to its root, and leaves them as they are.
pub fn Survey.parents(edit self, name: Name) -> List<Relation> {
  marker = @find(name)
  climb = forest.climb(edit @store, marker)
  climb.links.map(link => @named(link))
}

pub fn Survey.audit(edit self) -> Census { audit.audit(edit @store) }

fn Survey.difference(edit self, marker_name: Name, base_name: Name) -> Difference? {
  spec was = old @store
  claim @store.has_same_readings_as(was)
  claim if succeeds and @store.is_trusted_since(was) {
    @store.is_sound() and is_answer(was.standing, marker_name, base_name, result?.mm)
  }

  marker = @find(marker_name)
  base = @find(base_name)
  answer = forest.difference(edit @store, marker, base)
  proof if @store.is_trusted_since(was) {
    soundness.shortening_keeps_it_sound(was.shape, @store.shape, was.standing)
    soundness.answers_by_the_readings(was.shape, was.standing, marker, base, answer)
  }

  answer
}

fn Survey.finding(edit self, answer: Difference) -> Finding {
  claim @store.is_unchanged_since(old @store)
  claim if succeeds { result.relation.mm == answer.mm }

  var steps = List<NamedStep>()
  for step in evidence.support(edit @store, answer) { steps.push(@named_step(step)) }

  Finding { relation: @named(answer), steps }
}

fn Survey.refusal(edit self, overrun: Overrun) -> WouldRefuse {
  NamedMiss { number, relation, gap } = @named_miss(overrun.worst)
  known = @finding(overrun.worst.known)
  WouldRefuse { number, conflict: Conflict { refused: relation, gap, known } }
}

fn Survey.named(edit self, difference: Difference) -> Relation {
  Relation {
    marker: names.name_of(edit @store.tables, difference.marker),
    base: names.name_of(edit @store.tables, difference.base),
    mm: difference.mm,
  }
}

fn Survey.named_step(edit self, step: Step) -> NamedStep {
  NamedStep { number: step.number, relation: @named(step.difference) }
}

fn Survey.named_miss(edit self, miss: Miss) -> NamedMiss {
  NamedMiss { number: miss.number, relation: @named(miss.reading), gap: miss.gap() }
}

fn Survey.find(edit self, name: Name) -> MarkerId {
  kept = @kept_spelling(name)
  names.find(edit @store.tables, kept) else fail Mistake.unknown_marker(kept)
}

// This isn't a rule of Name, since a store from an earlier build may have such a marker.
fn Survey.refuse_invisible(edit self, name: Name) {
  claim @store.is_unchanged_since(old @store)

  if names.invisible_char(name) is some(char) and names.find(edit @store.tables, name) is none {
    fail Mistake.invisible_char(name, char)
  }
}

fn Survey.find_or_add(edit self, name: Name) -> MarkerId {
  claim @store.is_unchanged_since(old @store)

  marker = names.find_or_add(edit @store.tables, name)
  if marker.value == nodes.count(@store.tables) { nodes.add(edit @store.tables) }
  marker
}
