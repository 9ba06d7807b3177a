import random
import unicode
import ./helpers { while_stuck }
import ./model { Note, Notebook, spelled_names }
import ./nodes { Child, Group }
import ./readings { Reading }
import ./storage/pages { page_size }
import ./withdrawal { Shift }

with survey

test "markers are unrelated until a reading joins their groups" {
  var survey = empty_survey()
  _ = survey.record("a", "b", 10)
  _ = survey.record("c", "d", 200)
  expect survey.compare("a", "d") is none
  _ = survey.record("c", "b", -3000)
  expect survey.compare("a", "d") == 3210
  expect survey.compare("d", "a") == -3210
  expect survey.compare("a", "a") == 0
}

test "a mistake adds no marker" {
  var survey = empty_survey()
  expect survey.record("a", "a", each(0, 5)) fails Mistake.same_marker
  expect survey.compare("a", "a") fails Mistake.unknown_marker("a")
  expect pages_written(edit survey) == 0
}

test "no invisible character makes a second marker that looks like the first" {
  var survey = empty_survey()
  _ = survey.record("nail", "hearth", 420)
  for code in u32(0)..0x11_0000 {
    char = Char.of(code) else continue
    if not unicode.is_default_ignorable(char) { continue }

    for spelling in ["{char}nail", "na{char}il", "nail{char}"] {
      twin = Name.of(spelling) else continue
      expect survey.record(twin, "hearth", 999) fails Mistake(_)
      expect survey.record("floor", twin, 999) fails Mistake(_)
    }
  }

  expect survey.audit() == Census { markers: 2, groups: 1, standing: 1, withdrawn: 0 }
}

test "an invisible character is judged by the name's composed form" {
  var survey = empty_survey()
  typed: Name = each("K\u{200d}", "\u{212a}\u{200d}")
  expect survey.record(typed, "hearth", 1) fails Mistake.invisible_char("K\u{200d}", '\u{200d}')
}

test "a marker that an earlier build let have an invisible character can still be used" {
  var survey = empty_survey()
  add_as_spelled(edit survey, "\u{feff}nail")
  _ = survey.record("\u{feff}nail", "hearth", 420)
  expect survey.explain("hearth", "\u{feff}nail")?.relation.mm == -420
  expect survey.audit() == Census { markers: 2, groups: 1, standing: 1, withdrawn: 0 }
}

test "a sum may be larger than any one reading can be" {
  var survey = empty_survey()
  _ = survey.record("a", "b", Int.max_value())
  _ = survey.record("c", "b", Int.min_value())
  expect survey.compare("a", "c") == 18_446_744_073_709_551_615
  expect survey.record("a", "c", -1) fails Conflict { .. }
}

test "the largest tolerance still refuses a reading that's further out" {
  var survey = empty_survey()
  survey.set_tolerance(Int.max_value())
  _ = survey.record("a", "b", Int.max_value())
  expect survey.record("a", "b", 0).miss?.gap == Int.max_value()
  expect survey.record("a", "b", each(-1, Int.min_value())) fails Conflict { .. }
}

test "a reading is judged by the oldest chain, and not by other check readings" {
  var survey = empty_survey()
  survey.set_tolerance(5)
  for mm in [100, 105, 95] { _ = survey.record("a", "b", mm) }
  expect survey.record("a", "b", each(106, 94)) fails Conflict { .. }
  expect survey.compare("a", "b") == 100
}

test "a reading that's out writes its root, itself and the header" {
  var survey = empty_survey()
  survey.set_tolerance(5)
  record_deep_group(edit survey, "m", 10)
  survey.commit()
  _ = survey.record("m1000", "m0", 1_000_003)
  expect pages_written(edit survey) == 3
}

test "the tolerance is printed and raised without reading any page but the header" {
  var survey = empty_survey()
  record_deep_group(edit survey, "m", 8)
  survey.set_tolerance(5)
  survey.commit()
  _ = take survey
  for at in page_size..Fs.files["dig/pages"].size by page_size { Fs.files["dig/pages"][at] ^= 1 }

  var reopened = Survey.open("dig", :writing)
  expect reopened.tolerance() == 5
  reopened.set_tolerance(each(5, 6))
  expect pages_written(edit reopened) == 1
  expect reopened.set_tolerance(4) fails Damaged { .. }
}

test "listing the misses or lowering the tolerance shortens nothing" {
  var survey = empty_survey()
  survey.set_tolerance(5)
  record_deep_group(edit survey, "m", 4)
  _ = survey.record("m0", "m15", -227)
  expect survey.misses().map(miss => miss.gap) == [2]
  survey.set_tolerance(2)
  expect survey.parents("m0").size == 4
}

test "a level may lie beyond the range of a reading" {
  var survey = empty_survey()
  _ = survey.record("top", "b", Int.max_value())
  _ = survey.record("pit", "b", Int.min_value())
  expect level_rows(edit survey, "pit", Int.max_value()) == [
    ("top", 27_670_116_110_564_327_422),
    ("b", 18_446_744_073_709_551_615),
    ("pit", 9_223_372_036_854_775_807),
  ]

  expect level_rows(edit survey, "top", Int.min_value()) == [
    ("top", -9_223_372_036_854_775_808),
    ("b", -18_446_744_073_709_551_615),
    ("pit", -27_670_116_110_564_327_423),
  ]
}

// UTF-16 would put the last two the other way around. More than 20 items are sorted another way.
test "markers at one level go by code point, and so do the unrelated ones" {
  var ordered: List<Name> = ["10", "9", "S", "Sz", "S\u{fc}d", "floor", "floor2"]
  for n in 0..each(0, 50) { ordered.push("peg-with-a-long-name-{n.zero_pad(2)}") }
  ordered.append(["\u{e9}", "\u{ff5e}", "\u{1f4cd}"])

  var survey = empty_survey(), shuffled = copy ordered, rng = random.new(1)
  rng.shuffle(edit shuffled)
  for at in 1..shuffled.size { _ = survey.record(shuffled[at], shuffled[at - 1], 0) }
  _ = survey.record("b", "a", -1)
  expect survey.levels("floor", -7).map(level => copy level.name) == ordered + ["a", "b"]
  expect survey.levels("a", -7).map(level => copy level.name) == ["a", "b"] + ordered
}

test "listing the levels shortens nothing" {
  var survey = empty_survey()
  record_deep_group(edit survey, "m", 4)
  survey.commit()
  expect level_rows(edit survey, "m0", 5).first() == ("m15", 230)
  expect pages_written(edit survey) == 0 and survey.parents("m0").size == 4
}

test "joining two large groups writes their roots, the reading and the header" {
  var survey = empty_survey()
  record_deep_group(edit survey, "east", 10)
  record_deep_group(edit survey, "west", 10)
  survey.commit()
  _ = survey.record("east0", "west0", 7)
  expect pages_written(edit survey) == 4
  expect survey.compare("east1000", "west10") == 1_000_000 + 7 - 100
}

test "the smaller group goes under the larger, whichever a reading names first" {
  var survey = empty_survey()
  record_deep_group(edit survey, "large", 2)
  _ = survey.record("large4", "large3", 7)
  record_deep_group(edit survey, "small", 2)
  if each(true, false) {
    _ = survey.record("small0", "large0", 5)
  } else {
    _ = survey.record("large0", "small0", -5)
  }

  expect survey.parents("large3").is_empty()
  expect survey.parents("small3") == [Relation { marker: "small3", base: "large3", mm: 5 }]
}

test "a line of markers that's longer than any chain may be stays shallow" {
  var survey = empty_survey()
  is_forward = each(true, false)
  for n in 0..100 {
    if is_forward {
      _ = survey.record("m{n}", "m{n + 1}", 3)
    } else {
      _ = survey.record("m{n + 1}", "m{n}", -3)
    }
  }

  for n in 0..=100 { expect survey.parents("m{n}").size <= 1 }
  finding = survey.explain("m0", "m100")
  expect finding?.relation.mm == 300 and finding?.steps.size == 100
}

fn Finding.notes(self) -> List<Note> {
  @steps.map(step => Note {
    number: step.number,
    marker: step.relation.marker,
    base: step.relation.base,
    mm: step.relation.mm,
  })
}

test "a reading that's 1 mm out is refused with the chain against it, and changes nothing" {
  var survey = empty_survey()
  _ = survey.record("a", "b", 10)
  _ = survey.record("b", "x", 1)
  _ = survey.record("c", "b", 4)
  survey.commit()
  expect survey.record("a", "c", 7) fails Conflict { .. }
  _ = survey.record("a", "c", 7) catch Conflict(conflict) {
    expect conflict.known.relation == Relation { marker: "a", base: "c", mm: 6 }
    expect conflict.known.steps.map(step => (step.number, step.relation.mm)) == [(1, 10), (3, -4)]
  }

  expect pages_written(edit survey) == 0
}

test "reading a long chain shortens it once, and changes no answer" {
  var survey = empty_survey()
  record_deep_group(edit survey, "m", 4)
  survey.commit()
  expect survey.parents("m0").map(link => link.base) == ["m1", "m3", "m7", "m15"]

  expect survey.compare("m0", "m15") == -225
  expect pages_written(edit survey) == 2  // the markers' page and the header
  for n in [0, 1, 3, 7] {
    expect survey.parents("m{n}") == [Relation { marker: "m{n}", base: "m15", mm: n * n - 225 }]
  }

  expect survey.compare("m0", "m15") == -225 and pages_written(edit survey) == 0
  for a in 0..16 {
    for b in 0..16 {
      expect survey.explain("m{a}", "m{b}")?.relation.mm == a * a - b * b
    }
  }
}

test "reading a short chain writes nothing" {
  var survey = empty_survey()
  record_deep_group(edit survey, "m", 2)
  survey.commit()
  expect survey.compare("m0", "m3") == -9 and pages_written(edit survey) == 0
}

test "a group holds together until the last reading across it is withdrawn" {
  var survey = empty_survey()
  _ = survey.record("a", "b", 10)
  _ = survey.record("b", "c", 5)
  _ = survey.record("a", "c", 15)
  expect survey.withdraw(1) == Rebuilt { marker_count: 3, is_split: false }
  expect survey.compare("a", "b") == 10
  expect survey.withdraw(3) == Rebuilt { marker_count: 3, is_split: true }
  expect survey.compare("a", "b") is none
  expect survey.withdraw(3) fails Mistake.already_withdrawn(3)
  expect survey.withdraw(4) fails Mistake.unknown_reading(4)

  _ = survey.record("a", "b", 11)
  expect survey.compare("a", "c") == 16
}

test "a refused withdrawal names the worst reading, and the oldest among equals" {
  var survey = empty_survey()
  survey.set_tolerance(5)
  for mm in [100, 104, 98, 96, 96] { _ = survey.record("a", "b", mm) }
  expect survey.withdraw(1) fails WouldRefuse { number: 4, .. }
}

test "a withdrawal can leave a reading twice the largest tolerance out, and is then refused" {
  var survey = empty_survey()
  survey.set_tolerance(Int.max_value())
  for mm in [0, Int.max_value(), -Int.max_value()] { _ = survey.record("a", "b", mm) }
  expect survey.withdraw(1) fails WouldRefuse { number: 3, .. }
}

test "a withdrawal leaves another group's pages alone" {
  var survey = empty_survey()
  record_deep_group(edit survey, "large", 10)
  record_deep_group(edit survey, "small", 2)
  _ = survey.compare("large0", "large500")  // A rebuild would undo this shortening.
  survey.commit()
  expect survey.withdraw(1026) == Rebuilt { marker_count: 4, is_split: true }
  expect pages_written(edit survey) == 3  // the small group's markers, its readings and the header
  expect survey.parents("large0").size == 1
}

test "a backup that's copied in beside a later journal gives no answer" {
  var survey = empty_survey()
  _ = survey.record("a", "b", 10)
  record_deep_group(edit survey, "m", 7)
  survey.commit()
  backup = copy Fs.files["dig/pages"]
  _ = survey.withdraw(1)
  _ = survey.record("a", "b", 20)
  survey.commit()

  _ = survey.record("m0", "m1", -1)
  while_stuck(() => survey.commit())
  _ = take survey

  Fs.files["dig/pages"] = backup
  expect Survey.open("dig", :reading) fails Damaged { .. }
}

// Each test of damage makes one record wrong, as a bug could, so every checksum still passes.
// Markers 0 to 2 are a, b and c. Reading 1 put a under b, and reading 2 put c there.
fn triangle() -> Survey {
  var survey = empty_survey()
  _ = survey.record("a", "b", 10)
  _ = survey.record("b", "c", 5)
  _ = survey.record("a", "c", 15)
  expect survey.audit() == Census { markers: 3, groups: 1, standing: 3, withdrawn: 0 }
  survey
}

fn Survey.damage_link(edit self, marker: Size, change: fn(edit Child)) {
  :child(child) = store_of(edit self).node(MarkerId(marker)) else panic("it has a parent")
  var changed = child
  change(edit changed)
  store_of(edit self).write_node(MarkerId(marker), :child(changed))
}

fn Survey.damage_root(edit self, marker: Size, group: Group) {
  store_of(edit self).write_node(MarkerId(marker), :root(group))
}

fn Survey.damage_reading(edit self, number: ReadingNumber, change: fn(edit Reading)) {
  var reading = store_of(edit self).reading(number)
  change(edit reading)
  store_of(edit self).write_reading(number, reading)
}

test "an offset that the readings don't bear out is reported as damage" {
  var survey = triangle()
  survey.damage_link(0, (edit child) => child.offset = 11)
  expect survey.audit() fails Damaged { what: "the forest disagrees with reading 1" }
  expect survey.explain("a", "b") fails Damaged { what: "the forest disagrees with the readings" }
  expect survey.record("a", "b", 10) fails Damaged {
    what: "the forest disagrees with the readings",
  }
}

test "a wrong offset can't hide within the tolerance" {
  var survey = triangle()
  survey.set_tolerance(5)
  survey.damage_link(0, (edit child) => child.offset = 11)
  expect survey.audit() fails Damaged { what: "the forest disagrees with reading 1" }
}

test "a miss is only damage if it's beyond the tolerance" {
  var survey = triangle()
  survey.set_tolerance(5)
  survey.damage_reading(3, (edit reading) => reading.difference.mm = each(10, 20))
  expect survey.audit() == Census { markers: 3, groups: 1, standing: 3, withdrawn: 0 }
  survey.damage_reading(3, (edit reading) => reading.difference.mm = each(9, 21))
  expect survey.audit() fails Damaged { what: "the forest disagrees with reading 3" }
}

test "a reading between separate groups is damage, and not a miss" {
  var survey = triangle()
  _ = survey.record("x", "y", 1)
  survey.damage_reading(3, (edit reading) => reading.difference.base = MarkerId(3))
  expect survey.misses() fails Damaged { what: "the forest disagrees with reading 3" }
}

test "a withdrawn reading is never shown in a chain, even one that adds up" {
  var survey = triangle()
  survey.damage_reading(1, (edit reading) => reading.is_withdrawn = true)
  expect survey.explain("a", "c") fails Damaged { what: "withdrawn reading 1 is still in use" }
  expect survey.record("a", "b", 11) fails Damaged { what: "withdrawn reading 1 is still in use" }
  expect survey.audit() fails Damaged { what: "a is joined by a withdrawn reading" }
  expect survey.withdraw(2) fails Damaged { what: "reading 1 is wrongly listed in a group" }
}

test "a group that miscounts its markers is reported as damage" {
  var survey = triangle()
  survey.damage_root(1, Group { marker_count: each(2, 4), newest: 3 })
  expect survey.audit() fails Damaged { what: "the group of b is miscounted" }
}

test "a group that has lost a reading is reported as damage" {
  var survey = triangle()
  survey.damage_root(1, Group { marker_count: 3, newest: 2 })
  expect survey.audit() fails Damaged { what: "the group of b is miscounted" }
  expect survey.withdraw(3) fails Damaged { what: "reading 3 isn't in its group" }
}

test "a group that lists another's reading is reported as damage" {
  var survey = triangle()
  _ = survey.record("x", "y", 1)
  survey.damage_reading(1, (edit reading) => reading.earlier[0] = 4)
  expect survey.audit() fails Damaged { what: "the group of b is miscounted" }
}

test "a reading that's listed twice is reported as damage, and not replayed twice" {
  var survey = triangle()
  _ = survey.record("x", "y", 1)
  survey.damage_reading(3, (edit reading) => reading.earlier[1] = 1)
  expect survey.withdraw(2) fails Damaged { what: "reading 1 is wrongly listed in a group" }
}

test "readings that contradict each other are reported as damage" {
  var survey = triangle()
  _ = survey.record("c", "a", -15)
  survey.damage_reading(3, (edit reading) => reading.difference.mm = 16)
  expect survey.audit() fails Damaged { what: "the forest disagrees with reading 3" }
  expect survey.withdraw(4) fails Damaged { what: "reading 3 contradicts the ones before it" }
}

test "a loop of parents, of joins or of readings is reported as damage" {
  var survey = triangle()
  survey.damage_reading(1, (edit reading) => reading.earlier[0] = 3)
  expect survey.withdraw(1) fails Damaged { what: "reading 3 is wrongly listed in a group" }
  survey.damage_link(0, (edit child) => child.join.under = MarkerId(0))
  expect survey.explain("a", "b") fails Damaged { what: "a marker's joins lead to no root" }
  survey.damage_link(0, (edit child) => child.parent = MarkerId(0))
  expect survey.compare("a", "b") fails Damaged { what: "a marker's parents lead to no root" }
}

test "a join that faces the wrong way is reported as damage" {
  var survey = triangle()
  survey.damage_link(0, (edit child) => child.join.starts_here = false)
  expect survey.explain("a", "b") fails Damaged { what: "a chain of readings has a loop" }
  expect survey.audit() fails Damaged { what: "a is joined by the wrong reading" }
}

test "a name that the index has lost is reported as damage" {
  var survey = triangle()
  store_of(edit survey).tables.write(:name_text, 2, "x")
  expect survey.audit() fails Damaged { what: "x isn't in the index" }
}

// Two groups of four markers and four readings each. Reading 9 named a ninth, and is withdrawn.
fn two_squares() -> Survey {
  var survey = empty_survey()
  record_deep_group(edit survey, "east", 2)
  record_deep_group(edit survey, "west", 2)
  _ = survey.record("east3", "east0", 9)
  _ = survey.record("west1", "west2", -3)
  _ = survey.record("stray", "west0", 1)
  _ = survey.withdraw(9)
  survey
}

type Field =
  | parent
  | offset
  | join_under
  | join_reading
  | join_direction
  | marker_count
  | newest
  | reading_marker
  | reading_base
  | first_earlier
  | second_earlier
  | is_withdrawn

// Sets a field of the nth node or reading, if it has that field.
fn Survey.damage(edit self, field: Field, nth: Size, value: Size) {
  (marker, number) = (MarkerId(value), ReadingNumber.of(value))
  var node = store_of(edit self).node(MarkerId(nth)), reading = store_of(edit self).reading(nth + 1)
  if edit node is :child(child) {
    if field is :parent { child.parent = marker }
    if field is :offset { child.offset = value }
    if field is :join_under { child.join.under = marker }
    if field is :join_reading { child.join.reading = value + 1 }
    if field is :join_direction { child.join.starts_here = value % 2 == 0 }
  }

  if edit node is :root(group) {
    if field is :marker_count { group.marker_count = value }
    if field is :newest { group.newest = number }
  }

  if field is :reading_marker { reading.difference.marker = marker }
  if field is :reading_base { reading.difference.base = marker }
  if field is :first_earlier { reading.earlier[0] = number }
  if field is :second_earlier { reading.earlier[1] = number }
  if field is :is_withdrawn { reading.is_withdrawn = value % 2 == 0 }
  store_of(edit self).write_node(MarkerId(nth), node)
  store_of(edit self).write_reading(nth + 1, reading)
}

test "if the audit passes a store with a wrong field, it still answers by its readings" {
  var survey = two_squares()
  survey.set_tolerance(each(0, 3))
  survey.damage(each(Field.all), each(0..9), each(0..=9))
  census = survey.audit() catch Damaged(_) { return }

  var model = Notebook {}
  for number in 1..=survey.reading_count() {
    Original { relation, is_withdrawn } = survey.original(number)
    if not is_withdrawn {
      Relation { marker, base, mm } = relation
      model.standing.push(Note { number, marker, base, mm })
    }
  }

  all_names = List.filled_by(
    census.markers,
    id => names.name_of(edit store_of(edit survey).tables, MarkerId(id)),
  )
  loop {
    for marker in all_names {
      for base in all_names {
        expect survey.explain(marker, base)?.relation.mm == model.height(marker, base)
      }
    }

    note = model.standing.pop() else return
    _ = survey.withdraw(note.number)
  }
}

// The engine and the model, side by side. `saved` is the model as it was at the last commit.
data Pair { survey: Survey, model: Notebook = Notebook {}, saved: Notebook = Notebook {} }

type Peg = Int where 0 <= it < 12

type Slip = Int where -9 <= it <= 9
type Allowance = Int where 0 <= it <= 9

type Action =
  | record(marker: Peg, base: Peg, mm: Int)
  | confirm(marker: Peg, base: Peg)  // Records what's known already, which closes a loop.
  | miss(marker: Peg, base: Peg, out_by: Slip)  // Records nearly that.
  | set_tolerance(Allowance)
  | explain(marker: Peg, base: Peg)
  | levels(base: Peg, mm: Int)
  | withdraw(choice: u8)
  | commit
  | reopen(commits_first: Bool)

fn peg(number: Int) -> Name { "peg{number}" }

fn Pair.record(edit self, typed_marker: Name, typed_base: Name, mm: Int) {
  (marker, base) = (@model.meaning(typed_marker), @model.meaning(typed_base))
  if marker == base {
    expect @survey.record(typed_marker, typed_base, mm) fails Mistake.same_marker
    return
  }

  expected = @model.record(marker, base, mm)
  recorded = @survey.record(typed_marker, typed_base, mm) catch Conflict(conflict) {
    expect expected is none and conflict.known.relation.mm == @model.height(marker, base)
    expect conflict.known.notes() == @model.chain(marker, base)
    expect conflict.refused == Relation { marker, base, mm }
    expect conflict.gap == @model.gap(Note { number: 0, marker, base, mm })
    return
  }

  expect recorded.number == expected
  gap = @model.gap(Note { number: recorded.number, marker, base, mm })
  miss = NamedMiss { number: recorded.number, relation: Relation { marker, base, mm }, gap }
  expect recorded.miss == if gap > 0 { miss } else { none }
}

fn Pair.explain(edit self, typed_marker: Name, typed_base: Name) {
  (marker, base) = (@model.meaning(typed_marker), @model.meaning(typed_base))
  for name in [marker, base] {
    if not @model.markers.has(name) {
      expect @survey.explain(typed_marker, typed_base) fails Mistake.unknown_marker(name)
      return
    }
  }

  finding = @survey.explain(typed_marker, typed_base)
  expect finding?.relation == @model.height(marker, base).map(mm => Relation { marker, base, mm })
  expect finding?.notes() == @model.chain(marker, base)
}

fn Pair.levels(edit self, typed_base: Name, mm: Int) {
  base = @model.meaning(typed_base)
  if @model.markers.has(base) {
    expect level_rows(edit @survey, typed_base, mm) == @model.levels(base, mm)
  } else {
    expect level_rows(edit @survey, typed_base, mm) fails Mistake.unknown_marker(base)
  }
}

fn Pair.confirm(edit self, marker: Name, base: Name, out_by: Int = 0) {
  known = @model.height(@model.meaning(marker), @model.meaning(base)) else return
  if Int.of(known + out_by) is some(mm) { @record(marker, base, mm) }
}

fn WouldRefuse.expect_from(self, would_be: Notebook) {
  note = would_be.objection() else panic("the model allows the change")
  refused = Relation { marker: note.marker, base: note.base, mm: note.mm }
  expect @number == note.number and @conflict.refused == refused
  expect @conflict.gap == would_be.gap(note)
  expect @conflict.known.relation.mm == would_be.height(note.marker, note.base)
  expect @conflict.known.notes() == would_be.chain(note.marker, note.base)
}

fn Pair.set_tolerance(edit self, tolerance: Tolerance) {
  would_be = Notebook { ..@model, tolerance }
  @survey.set_tolerance(tolerance) catch WouldRefuse(refusal) {
    refusal.expect_from(would_be)
    return
  }

  expect would_be.objection() is none
  @model = would_be
}

// A refusal spoils the open survey, so all that came before one is saved, and then opened again.
fn Pair.after_withdrawing(take self, choice: Int) -> Pair {
  if @model.standing.is_empty() { return self }

  position = choice % @model.standing.size
  var would_be = copy @model
  number = would_be.standing.remove(position).number
  if would_be.objection() is none {
    @withdraw(position)
    return self
  }

  @commit()
  _ = @survey.withdraw(number) catch WouldRefuse(refusal) {
    refusal.expect_from(would_be)
    return @reopened()
  }

  panic("the model refuses the withdrawal")
}

fn Pair.withdraw(edit self, position: Size) {
  note = copy @model.standing[position]
  group = @model.heights_above(note.marker)
  others = @model.markers.filter(other => not group.has(other))
  links_before = others.map(other => @survey.parents(other))

  shift = @model.successor(position)
    .map(successor => Shift { successor: successor.number, mm: @model.gap(successor) })
  _ = @model.standing.remove(position)
  is_split = @model.height(note.marker, note.base) is none
  expect @survey.withdraw(note.number) == Rebuilt {
    marker_count: group.size,
    is_split,
    shift: if shift?.mm == 0 { none } else { shift },
  }

  expect others.map(other => @survey.parents(other)) == links_before
}

fn Pair.commit(edit self) {
  @survey.commit()
  @saved = @model
}

// Whatever wasn't committed is lost, as it is when a command fails.
fn Pair.reopened(take self) -> Pair {
  Pair { survey, saved, .. } = take self
  _ = take survey
  Pair { survey: Survey.open("dig", :writing), model: saved, saved }
}

fn Pair.expect_same_misses(edit self) {
  expect @survey.tolerance() == @model.tolerance
  expect @survey.misses() == @model.misses().map(((note, gap)) => NamedMiss {
    number: note.number,
    relation: Relation { marker: note.marker, base: note.base, mm: note.mm },
    gap,
  })
}

// Compares the stored chains with the model's groups, and shortens none of them.
fn Pair.expect_same_groups(edit self) {
  var roots = Set<Text>(), seen = Set<Text>()
  for start in @model.markers {
    if seen.has(start) { continue }

    root: Text = @survey.parents(start).last()?.base else start
    expect not roots.has(root)
    roots.add(root)
    group = @model.heights_above(root)
    expect group.has(start)
    for marker, height in group {
      seen.add(marker)
      links = @survey.parents(marker)
      expect (links.last()?.base else marker) == root and links.sum(link => link.mm) == height
      expect 1 << links.size <= group.size
    }
  }

  @expect_same_misses()
  expect @survey.audit() == Census {
    markers: @model.markers.size,
    groups: roots.size,
    standing: @model.standing.size,
    withdrawn: @model.count - @model.standing.size,
  }
}

// Takes each action on both sides, and then compares all that they know.
fn play(take start: Pair, pegs: [Name], actions: [Action]) {
  var pair = start
  for action in actions {
    match action {
      :record(marker, base, mm) => pair.record(pegs[marker], pegs[base], mm)
      :confirm(marker, base) => pair.confirm(pegs[marker], pegs[base])
      :explain(marker, base) => pair.explain(pegs[marker], pegs[base])
      :levels(base, mm) => pair.levels(pegs[base], mm)
      :miss(marker, base, out_by) => pair.confirm(pegs[marker], pegs[base], out_by)
      :set_tolerance(mm) => pair.set_tolerance(mm)
      :withdraw(choice) => pair = pair.after_withdrawing(choice)
      :commit => pair.commit()
      :reopen(commits_first) => {
        if commits_first { pair.commit() }
        pair = pair.reopened()
      }
    }
  }

  pair.expect_same_groups()
  for marker in 0..12 {
    for base in 0..=marker { pair.explain(pegs[marker], pegs[base]) }
  }
}

test "the engine agrees with a plain list of readings" (starts_deep: Bool, actions: List<Action>) {
  var pair = Pair { survey: empty_survey() }
  if starts_deep {
    for index, (marker, base) in [(0, 1), (2, 3), (4, 5), (6, 7), (0, 2), (7, 4), (1, 6)] {
      pair.record(peg(marker), peg(base), 1 << index)
    }
  }

  play(pair, List.filled_by(12, number => peg(number)), actions)
}

// Returns what a user is told for each pair of these markers.
fn Survey.differences_among(edit self, markers: [Name]) -> Map<(Text, Text), i128> {
  var told = Map<(Text, Text), i128>()
  for marker in markers {
    for base in markers {
      if (@compare(marker, base) catch Mistake(_) { none }) is some(mm) {
        told[(marker, base)] = mm
      }
    }
  }

  told
}

// Few pegs and small readings make many loops, ties, shifts and refusals.
test "on noisy loops the engine agrees with the list, and no reading strays or moves a difference" {
  var rng = random.new(each(0..12)), pair = Pair { survey: empty_survey() }
  pegs = List.filled_by(3 + rng.below(5), number => peg(number))
  pair.set_tolerance(5)
  for _ in 0..120 {
    match rng.below(10) {
      0 => pair.set_tolerance(rng.below(8))
      1..=4 => pair = pair.after_withdrawing(rng.below(1 + pair.model.standing.size / 2))
      else => {
        before = pair.survey.differences_among(pegs)
        pair.record(pegs[rng.below(pegs.size)], pegs[rng.below(pegs.size)], rng.below(7) - 3)
        after = pair.survey.differences_among(pegs)
        for markers, mm in before { expect after.get(markers) == mm }
      }
    }

    pair.expect_same_groups()
    for base in pegs { pair.levels(base, 2) }
    told = pair.survey.differences_among(pegs)
    for note in pair.model.standing {
      expect (told[(note.marker, note.base)] - note.mm).abs() <= pair.survey.tolerance()
    }
  }
}

// Each bit of `earlier` says whether an earlier build made a marker with one of the spellings.
test "the engine agrees with the list on names that are spelled in several ways" (
  earlier: u16,
  actions: List<Action>,
) {
  var pair = Pair { survey: empty_survey() }, spellings = List<Name>()
  for name in spelled_names[..4] {
    for spelling in name.all() { spellings.push_unique(spelling) }
  }

  for index, spelling in spellings {
    if (earlier >> index) % 2 == 0 { continue }

    add_as_spelled(edit pair.survey, spelling)
    pair.model.markers.add(spelling)
  }

  pair.commit()
  play(pair, spellings, actions)
}

// Each table takes several pages here. A trench's pegs are numbered in steps of `trench_count`, so
// every group has markers on every page, among those of the other groups.
test "the engine agrees with the list on a store of many pages, as it's closed and opened" {
  (trench_count, trench_size) = (8, 32)
  var rng = random.new(each(1, 2, 3)), pair = Pair { survey: empty_survey() }
  for half in [1, 2, 4, 8, 16] {
    for low in 0..trench_size by 2 * half {
      for trench in 0..trench_count {
        marker = trench + trench_count * (low + rng.below(half))
        base = trench + trench_count * (low + half + rng.below(half))
        pair.record(peg(marker), peg(base), rng.below(2000) - 1000)
      }
    }
  }

  pair.commit()
  expect Fs.files["dig/pages"].size >= 16 * page_size
  for _ in 0..12 {
    pair = pair.reopened()
    pair.expect_same_groups()
    for _ in 0..12 {
      // Now and then the base is in another trench, or is a new marker.
      marker = rng.below(trench_count * trench_size)
      is_near = rng.below(8) > 0
      trench = if is_near { marker % trench_count } else { rng.below(2 * trench_count) }
      base = trench + trench_count * rng.below(trench_size)
      match rng.below(4) {
        0 => pair.record(peg(marker), peg(base), rng.below(2000) - 1000)
        1 => pair.confirm(peg(marker), peg(base))
        2 => pair.explain(peg(marker), peg(base))
        else => pair = pair.after_withdrawing(rng.below(1000))
      }
    }

    if rng.below(4) > 0 { pair.commit() }
  }

  pair = pair.reopened()
  pair.expect_same_groups()
  for trench in 0..trench_count { pair.levels(peg(trench), 45_230) }
}
