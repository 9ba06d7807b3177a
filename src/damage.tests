// A wrong page or record has to be reported. audit.tests has the pages that are only stale.
import server/scenarios { run_command }
import ./audit { Census }
import ./differences { MarkerId }
import ./main { complained, read_pages, with_trenches, write_damaged_pages }
import ./model { Note, Notebook }
import ./names
import ./nodes { Child, Group }
import ./readings { Reading, ReadingNumber }
import ./storage/pages { Damaged }
import ./survey { Original, Relation, Survey, empty_survey, record_deep_group, store_of }

test "damage exits with 3" with scenarios {
  with_trenches(() => {
    write_damaged_pages(read_pages(), 100)
    expect run_command("dig diff nail floor")
      == complained("the store is damaged: page 0 fails its checksum", exit_code: 3)
  })
}

test "a damaged page gives no table, not even part of one" with scenarios {
  page = each(1, 2, 3)  // the names' text, their index and the markers
  with_trenches(() => {
    write_damaged_pages(read_pages(), page * 4096 + 100)
    expect run_command("dig levels nail")
      == complained("the store is damaged: page {page} fails its checksum", exit_code: 3)
  })
}

test "a load that meets damage stops there, and doesn't skip the line" with scenarios {
  with_trenches(() => {
    write_damaged_pages(read_pages(), read_pages().size - 100)
    before = read_pages()
    expect run_command("dig load", input: "wall nail 5\n")
      == complained("the store is damaged: page 4 fails its checksum", exit_code: 3)
    expect read_pages() == before
  })
}

// Each test from here on makes one record wrong, as a bug could, so every checksum still passes.
// Markers 0 to 2 are a, b and c. Reading 1 put a under b, and reading 2 put c there.
fn triangle() -> Survey {
  var survey = empty_survey()
  _ = survey.record("a", "b", 10)
  _ = survey.record("b", "c", 5)
  _ = survey.record("a", "c", 15)
  expect survey.audit() == Census { markers: 3, groups: 1, standing: 3, withdrawn: 0 }
  survey
}

fn Survey.damage_link(edit self, marker: Size, change: fn(edit Child)) {
  :child(child) = store_of(edit self).node(MarkerId(marker)) else panic("it has a parent")
  var changed = child
  change(edit changed)
  store_of(edit self).write_node(MarkerId(marker), :child(changed))
}

fn Survey.damage_root(edit self, marker: Size, group: Group) {
  store_of(edit self).write_node(MarkerId(marker), :root(group))
}

fn Survey.damage_reading(edit self, number: ReadingNumber, change: fn(edit Reading)) {
  var reading = store_of(edit self).reading(number)
  change(edit reading)
  store_of(edit self).write_reading(number, reading)
}

test "an offset that the readings don't bear out is reported as damage" with survey {
  var survey = triangle()
  survey.damage_link(0, (edit child) => child.offset = 11)
  expect survey.audit() fails Damaged { what: "the forest disagrees with reading 1" }
  expect survey.explain("a", "b") fails Damaged { what: "the forest disagrees with the readings" }
  expect survey.record("a", "b", 10) fails Damaged {
    what: "the forest disagrees with the readings",
  }
}

test "a wrong offset can't hide within the tolerance" with survey {
  var survey = triangle()
  survey.set_tolerance(5)
  survey.damage_link(0, (edit child) => child.offset = 11)
  expect survey.audit() fails Damaged { what: "the forest disagrees with reading 1" }
}

test "a miss is only damage if it's beyond the tolerance" with survey {
  var survey = triangle()
  survey.set_tolerance(5)
  survey.damage_reading(3, (edit reading) => reading.difference.mm = each(10, 20))
  expect survey.audit() == Census { markers: 3, groups: 1, standing: 3, withdrawn: 0 }
  survey.damage_reading(3, (edit reading) => reading.difference.mm = each(9, 21))
  expect survey.audit() fails Damaged { what: "the forest disagrees with reading 3" }
}

test "a reading between separate groups is damage, and not a miss" with survey {
  var survey = triangle()
  _ = survey.record("x", "y", 1)
  survey.damage_reading(3, (edit reading) => reading.difference.base = MarkerId(3))
  expect survey.misses() fails Damaged { what: "the forest disagrees with reading 3" }
}

test "a withdrawn reading is never shown in a chain, even one that adds up" with survey {
  var survey = triangle()
  survey.damage_reading(1, (edit reading) => reading.is_withdrawn = true)
  expect survey.explain("a", "c") fails Damaged { what: "withdrawn reading 1 is still in use" }
  expect survey.record("a", "b", 11) fails Damaged { what: "withdrawn reading 1 is still in use" }
  expect survey.audit() fails Damaged { what: "a is joined by a withdrawn reading" }
  expect survey.withdraw(2) fails Damaged { what: "reading 1 is wrongly listed in a group" }
}

test "a group that miscounts its markers is reported as damage" with survey {
  var survey = triangle()
  survey.damage_root(1, Group { marker_count: each(2, 4), newest: 3 })
  expect survey.audit() fails Damaged { what: "the group of b is miscounted" }
}

test "a group that has lost a reading is reported as damage" with survey {
  var survey = triangle()
  survey.damage_root(1, Group { marker_count: 3, newest: 2 })
  expect survey.audit() fails Damaged { what: "the group of b is miscounted" }
  expect survey.withdraw(3) fails Damaged { what: "reading 3 isn't in its group" }
}

test "a group that lists another's reading is reported as damage" with survey {
  var survey = triangle()
  _ = survey.record("x", "y", 1)
  survey.damage_reading(1, (edit reading) => reading.earlier[0] = 4)
  expect survey.audit() fails Damaged { what: "the group of b is miscounted" }
}

test "a reading that's listed twice is reported as damage, and not replayed twice" with survey {
  var survey = triangle()
  _ = survey.record("x", "y", 1)
  survey.damage_reading(3, (edit reading) => reading.earlier[1] = 1)
  expect survey.withdraw(2) fails Damaged { what: "reading 1 is wrongly listed in a group" }
}

test "readings that contradict each other are reported as damage" with survey {
  var survey = triangle()
  _ = survey.record("c", "a", -15)
  survey.damage_reading(3, (edit reading) => reading.difference.mm = 16)
  expect survey.audit() fails Damaged { what: "the forest disagrees with reading 3" }
  expect survey.withdraw(4) fails Damaged { what: "reading 3 contradicts the ones before it" }
}

test "a loop of parents, of joins or of readings is reported as damage" with survey {
  var survey = triangle()
  survey.damage_reading(1, (edit reading) => reading.earlier[0] = 3)
  expect survey.withdraw(1) fails Damaged { what: "reading 3 is wrongly listed in a group" }
  survey.damage_link(0, (edit child) => child.join.under = MarkerId(0))
  expect survey.explain("a", "b") fails Damaged { what: "a marker's joins lead to no root" }
  survey.damage_link(0, (edit child) => child.parent = MarkerId(0))
  expect survey.compare("a", "b") fails Damaged { what: "a marker's parents lead to no root" }
}

test "a join that faces the wrong way is reported as damage" with survey {
  var survey = triangle()
  survey.damage_link(0, (edit child) => child.join.starts_here = false)
  expect survey.explain("a", "b") fails Damaged { what: "a chain of readings has a loop" }
  expect survey.audit() fails Damaged { what: "a is joined by the wrong reading" }
}

test "a name that the index has lost is reported as damage" with survey {
  var survey = triangle()
  store_of(edit survey).tables.write(:name_text, 2, "x")
  expect survey.audit() fails Damaged { what: "x isn't in the index" }
}

// Two groups of four markers and four readings each. Reading 9 named a ninth, and is withdrawn.
fn two_squares() -> Survey {
  var survey = empty_survey()
  record_deep_group(edit survey, "east", 2)
  record_deep_group(edit survey, "west", 2)
  _ = survey.record("east3", "east0", 9)
  _ = survey.record("west1", "west2", -3)
  _ = survey.record("stray", "west0", 1)
  _ = survey.withdraw(9)
  survey
}

type Field =
  | parent
  | offset
  | join_under
  | join_reading
  | join_direction
  | marker_count
  | newest
  | reading_marker
  | reading_base
  | first_earlier
  | second_earlier
  | is_withdrawn

// Sets a field of the nth node or reading, if it has that field.
fn Survey.damage(edit self, field: Field, nth: Size, value: Size) {
  (marker, number) = (MarkerId(value), ReadingNumber.of(value))
  var node = store_of(edit self).node(MarkerId(nth)), reading = store_of(edit self).reading(nth + 1)
  if edit node is :child(child) {
    if field is :parent { child.parent = marker }
    if field is :offset { child.offset = value }
    if field is :join_under { child.join.under = marker }
    if field is :join_reading { child.join.reading = value + 1 }
    if field is :join_direction { child.join.starts_here = value % 2 == 0 }
  }

  if edit node is :root(group) {
    if field is :marker_count { group.marker_count = value }
    if field is :newest { group.newest = number }
  }

  if field is :reading_marker { reading.difference.marker = marker }
  if field is :reading_base { reading.difference.base = marker }
  if field is :first_earlier { reading.earlier[0] = number }
  if field is :second_earlier { reading.earlier[1] = number }
  if field is :is_withdrawn { reading.is_withdrawn = value % 2 == 0 }
  store_of(edit self).write_node(MarkerId(nth), node)
  store_of(edit self).write_reading(nth + 1, reading)
}

test "if the audit passes a store with a wrong field, it still answers by its readings"
    with survey {
  var survey = two_squares()
  survey.set_tolerance(each(0, 3))
  survey.damage(each(Field.all), each(0..9), each(0..=9))
  census = survey.audit() catch Damaged(_) { return }

  var model = Notebook {}
  for number in 1..=survey.reading_count() {
    Original { relation, is_withdrawn } = survey.original(number)
    if not is_withdrawn {
      Relation { marker, base, mm } = relation
      model.standing.push(Note { number, marker, base, mm })
    }
  }

  all_names = List.filled_by(
    census.markers,
    id => names.name_of(edit store_of(edit survey).tables, MarkerId(id)),
  )
  loop {
    for marker in all_names {
      for base in all_names {
        expect survey.explain(marker, base)?.relation.mm == model.height(marker, base)
      }
    }

    note = model.standing.pop() else return
    _ = survey.withdraw(note.number)
  }
}
