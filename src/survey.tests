import system { FakeDisk, FakeLog }
import ./model { Note, Notebook }
import ./storage/pages { Damaged, page_size }

with Fs, Disk, FileInfo, FileControl = FakeDisk.new(), Log = FakeLog {}

fn empty_survey() -> Survey {
  create("dig")
  Survey.open("dig", :writing)
}

fn Survey.note(edit self, marker: Name, base: Name, mm: Int) {
  _ = @record(Measurement { marker, base, mm })
}

// Joins 2^depth markers in pairs, then pairs of pairs and so on, which makes the deepest tree that
// they can. Marker n is n * n millimeters high. The first is the deepest, and the last is the root.
fn Survey.note_deep_group(edit self, prefix: Str, depth: Int) {
  for level in 0..depth {
    half = 1 << level
    for low in 0..1 << depth by 2 * half {
      high = low + half
      @note("{prefix}{low}", "{prefix}{high}", low * low - high * high)
    }
  }
}

// Commits, and returns how many pages that changed or added.
fn Survey.pages_written(edit self) -> Int {
  before = copy Fs.files["dig/pages"]
  @commit()
  after = copy Fs.files["dig/pages"]
  var count = 0
  for at in 0..after.size by page_size {
    if before.slice(at, at + page_size) != after[at..at + page_size] { count += 1 }
  }

  count
}

test "markers are unrelated until a reading joins their groups" {
  var survey = empty_survey()
  survey.note("a", "b", 10)
  survey.note("c", "d", 200)
  expect survey.compare("a", "d") is none
  survey.note("c", "b", -3000)
  expect survey.compare("a", "d") == 3210
  expect survey.compare("d", "a") == -3210
  expect survey.compare("a", "a") == 0
}

test "a mistake adds no marker" {
  var survey = empty_survey()
  expect survey.note("a", "a", each(0, 5)) fails Mistake.same_marker
  expect survey.compare("a", "a") fails Mistake.unknown_marker("a")
  expect survey.pages_written() == 0
}

test "a sum may be larger than any one reading can be" {
  var survey = empty_survey()
  survey.note("a", "b", Int.max_value())
  survey.note("c", "b", Int.min_value())
  expect survey.compare("a", "c") == 18_446_744_073_709_551_615
  expect survey.note("a", "c", -1) fails Conflict { .. }
}

test "joining two large groups writes their roots, the reading and the header" {
  var survey = empty_survey()
  survey.note_deep_group("east", 10)
  survey.note_deep_group("west", 10)
  survey.commit()
  survey.note("east0", "west0", 7)
  expect survey.pages_written() == 4
  expect survey.compare("east1000", "west10") == 1_000_000 + 7 - 100
}

test "the smaller group goes under the larger, whichever a reading names first" {
  var survey = empty_survey()
  survey.note_deep_group("large", 2)
  survey.note("large4", "large3", 7)
  survey.note_deep_group("small", 2)
  if each(true, false) {
    survey.note("small0", "large0", 5)
  } else {
    survey.note("large0", "small0", -5)
  }

  expect survey.parents("large3").is_empty()
  expect survey.parents("small3") == [Relation { marker: "small3", base: "large3", mm: 5 }]
}

test "a line of markers that's longer than any chain may be stays shallow" {
  var survey = empty_survey()
  is_forward = each(true, false)
  for n in 0..100 {
    if is_forward {
      survey.note("m{n}", "m{n + 1}", 3)
    } else {
      survey.note("m{n + 1}", "m{n}", -3)
    }
  }

  for n in 0..=100 { expect survey.parents("m{n}").size <= 1 }
  finding = survey.explain("m0", "m100")
  expect finding?.relation.mm == 300 and finding?.steps.size == 100
}

fn Finding.notes(self) -> List<Note> {
  @steps.map(step => Note {
    number: step.number,
    marker: step.relation.marker,
    base: step.relation.base,
    mm: step.relation.mm,
  })
}

test "a reading that's 1 mm out is refused with the chain against it, and changes nothing" {
  var survey = empty_survey()
  survey.note("a", "b", 10)
  survey.note("b", "x", 1)
  survey.note("c", "b", 4)
  survey.commit()
  expect survey.note("a", "c", 7) fails Conflict { .. }
  survey.note("a", "c", 7) catch Conflict(conflict) {
    expect conflict.known.relation == Relation { marker: "a", base: "c", mm: 6 }
    expect conflict.known.notes().map(note => (note.number, note.mm)) == [(1, 10), (3, -4)]
  }

  expect survey.pages_written() == 0
}

test "reading a long chain shortens it once, and changes no answer" {
  var survey = empty_survey()
  survey.note_deep_group("m", 4)
  survey.commit()
  expect survey.parents("m0").map(link => link.base) == ["m1", "m3", "m7", "m15"]

  expect survey.compare("m0", "m15") == -225 and survey.pages_written() == 1
  for n in [0, 1, 3, 7] {
    expect survey.parents("m{n}") == [Relation { marker: "m{n}", base: "m15", mm: n * n - 225 }]
  }

  expect survey.compare("m0", "m15") == -225 and survey.pages_written() == 0
  for a in 0..16 {
    for b in 0..16 {
      expect survey.explain("m{a}", "m{b}")?.relation.mm == a * a - b * b
    }
  }
}

test "reading a short chain writes nothing" {
  var survey = empty_survey()
  survey.note_deep_group("m", 2)
  survey.commit()
  expect survey.compare("m0", "m3") == -9 and survey.pages_written() == 0
}

test "a group holds together until the last reading across it is withdrawn" {
  var survey = empty_survey()
  survey.note("a", "b", 10)
  survey.note("b", "c", 5)
  survey.note("a", "c", 15)
  expect survey.withdraw(1) == Rebuilt { marker_count: 3, is_split: false }
  expect survey.compare("a", "b") == 10
  expect survey.withdraw(3) == Rebuilt { marker_count: 3, is_split: true }
  expect survey.compare("a", "b") is none
  expect survey.withdraw(3) fails Mistake.already_withdrawn(3)
  expect survey.withdraw(4) fails Mistake.unknown_reading(4)

  survey.note("a", "b", 11)
  expect survey.compare("a", "c") == 16
}

test "a withdrawal leaves another group's pages alone" {
  var survey = empty_survey()
  survey.note_deep_group("large", 10)
  survey.note_deep_group("small", 2)
  _ = survey.compare("large0", "large500")  // A rebuild would undo this shortening.
  survey.commit()
  expect survey.withdraw(1026) == Rebuilt { marker_count: 4, is_split: true }
  expect survey.pages_written() == 2 and survey.parents("large0").size == 1
}

test "an offset that the readings don't bear out is reported as damage" {
  var survey = empty_survey()
  survey.note("a", "b", 10)
  :child(child) = nodes.read(edit survey.tables, MarkerId(0)) else panic("a went under b")
  nodes.write(edit survey.tables, MarkerId(0), :child(nodes.Child { ..child, offset: 11 }))
  expect survey.audit() fails Damaged { .. }
  expect survey.explain("a", "b") fails Damaged { .. }
  expect survey.note("a", "b", 10) fails Damaged { .. }
}

// The engine and the model, side by side.
data Pair { survey: Survey, model: Notebook = Notebook {} }

type Peg = Int where 0 <= it < 12

type Action =
  | record(marker: Peg, base: Peg, mm: Int)
  | confirm(marker: Peg, base: Peg)  // Records what's known already, which closes a loop.
  | explain(marker: Peg, base: Peg)
  | withdraw(choice: u8)
  | commit

fn peg(number: Peg) -> Name { "peg{number}" }

fn Pair.record(edit self, marker: Name, base: Name, mm: Int) {
  if marker == base { return }

  expected = @model.record(marker, base, mm)
  number = @survey.record(Measurement { marker, base, mm }) catch Conflict(conflict) {
    expect expected is none and conflict.known.relation.mm == @model.height(marker, base)
    expect conflict.known.notes() == @model.chain(marker, base)
    return
  }

  expect number == expected
}

fn Pair.explain(edit self, marker: Name, base: Name) {
  if not (@model.markers.has(marker) and @model.markers.has(base)) {
    expect @survey.explain(marker, base) fails Mistake.unknown_marker(_)
    return
  }

  finding = @survey.explain(marker, base)
  expect finding?.relation == @model.height(marker, base).map(mm => Relation { marker, base, mm })
  expect finding?.notes() == @model.chain(marker, base)
}

fn Pair.withdraw(edit self, choice: Int) {
  if @model.standing.is_empty() { return }

  position = choice % @model.standing.size
  note = copy @model.standing[position]
  marker_count = @model.markers.count(other => @model.height(note.marker, other) is not none)
  _ = @model.standing.remove(position)
  is_split = @model.height(note.marker, note.base) is none
  expect @survey.withdraw(note.number) == Rebuilt { marker_count, is_split }
}

fn Pair.act(edit self, action: Action) {
  match action {
    :record(marker, base, mm) => @record(peg(marker), peg(base), mm)
    :confirm(marker, base) => if @model.height(peg(marker), peg(base)) is some(known)
        and Int.of(known) is some(mm) {
      @record(peg(marker), peg(base), mm)
    }
    :explain(marker, base) => @explain(peg(marker), peg(base))
    :withdraw(choice) => @withdraw(choice)
    :commit => @survey.commit()
  }
}

test "the engine agrees with a plain list of readings" (starts_deep: Bool, actions: List<Action>) {
  var pair = Pair { survey: empty_survey() }
  if starts_deep {
    for index, (marker, base) in [(0, 1), (2, 3), (4, 5), (6, 7), (0, 2), (7, 4), (1, 6)] {
      pair.record(peg(marker), peg(base), 1 << index)
    }
  }

  for action in actions { pair.act(action) }
  census = pair.survey.audit()
  expect census.markers == pair.model.markers.size and census.standing == pair.model.standing.size
  for marker in 0..12 {
    for base in 0..=marker { pair.explain(peg(marker), peg(base)) }
  }
}
