// The engine has to give the same answers as model.tests, on whatever history.
import random
import ./audit { Census }
import ./model { Note, Notebook, spelled_names }
import ./names { Name }
import ./storage/pages { page_size }
import ./storage/tables { Tolerance }
import ./survey {
  Conflict, Finding, Mistake, NamedMiss, Relation, Survey, WouldRefuse, add_as_spelled,
  empty_survey, level_rows,
}
import ./withdrawal { Rebuilt, Shift }

with survey

// The engine and the model, side by side. `saved` is the model as it was at the last commit.
data Pair { survey: Survey, model: Notebook = Notebook {}, saved: Notebook = Notebook {} }

type Peg = Int where 0 <= it < 12

type Slip = Int where -9 <= it <= 9
type Allowance = Int where 0 <= it <= 9

type Action =
  | record(marker: Peg, base: Peg, mm: Int)
  | confirm(marker: Peg, base: Peg)  // Records what's known already, which closes a loop.
  | miss(marker: Peg, base: Peg, out_by: Slip)  // Records nearly that.
  | set_tolerance(Allowance)
  | explain(marker: Peg, base: Peg)
  | levels(base: Peg, mm: Int)
  | withdraw(choice: u8)
  | commit
  | reopen(commits_first: Bool)

fn peg(number: Int) -> Name { "peg{number}" }

fn Finding.notes(self) -> List<Note> {
  @steps.map(step => Note {
    number: step.number,
    marker: step.relation.marker,
    base: step.relation.base,
    mm: step.relation.mm,
  })
}

fn Pair.record(edit self, typed_marker: Name, typed_base: Name, mm: Int) {
  (marker, base) = (@model.meaning(typed_marker), @model.meaning(typed_base))
  if marker == base {
    expect @survey.record(typed_marker, typed_base, mm) fails Mistake.same_marker
    return
  }

  expected = @model.record(marker, base, mm)
  recorded = @survey.record(typed_marker, typed_base, mm) catch Conflict(conflict) {
    expect expected is none and conflict.known.relation.mm == @model.height(marker, base)
    expect conflict.known.notes() == @model.chain(marker, base)
    expect conflict.refused == Relation { marker, base, mm }
    expect conflict.gap == @model.gap(Note { number: 0, marker, base, mm })
    return
  }

  expect recorded.number == expected
  gap = @model.gap(Note { number: recorded.number, marker, base, mm })
  miss = NamedMiss { number: recorded.number, relation: Relation { marker, base, mm }, gap }
  expect recorded.miss == if gap > 0 { miss } else { none }
}

fn Pair.explain(edit self, typed_marker: Name, typed_base: Name) {
  (marker, base) = (@model.meaning(typed_marker), @model.meaning(typed_base))
  for name in [marker, base] {
    if not @model.markers.has(name) {
      expect @survey.explain(typed_marker, typed_base) fails Mistake.unknown_marker(name)
      return
    }
  }

  finding = @survey.explain(typed_marker, typed_base)
  expect finding?.relation == @model.height(marker, base).map(mm => Relation { marker, base, mm })
  expect finding?.notes() == @model.chain(marker, base)
}

fn Pair.levels(edit self, typed_base: Name, mm: Int) {
  base = @model.meaning(typed_base)
  if @model.markers.has(base) {
    expect level_rows(edit @survey, typed_base, mm) == @model.levels(base, mm)
  } else {
    expect level_rows(edit @survey, typed_base, mm) fails Mistake.unknown_marker(base)
  }
}

fn Pair.confirm(edit self, marker: Name, base: Name, out_by: Int = 0) {
  known = @model.height(@model.meaning(marker), @model.meaning(base)) else return
  if Int.of(known + out_by) is some(mm) { @record(marker, base, mm) }
}

fn WouldRefuse.expect_from(self, would_be: Notebook) {
  note = would_be.objection() else panic("the model allows the change")
  refused = Relation { marker: note.marker, base: note.base, mm: note.mm }
  expect @number == note.number and @conflict.refused == refused
  expect @conflict.gap == would_be.gap(note)
  expect @conflict.known.relation.mm == would_be.height(note.marker, note.base)
  expect @conflict.known.notes() == would_be.chain(note.marker, note.base)
}

fn Pair.set_tolerance(edit self, tolerance: Tolerance) {
  would_be = Notebook { ..@model, tolerance }
  @survey.set_tolerance(tolerance) catch WouldRefuse(refusal) {
    refusal.expect_from(would_be)
    return
  }

  expect would_be.objection() is none
  @model = would_be
}

// A refusal spoils the open survey, so all that came before one is saved, and then opened again.
fn Pair.after_withdrawing(take self, choice: Int) -> Pair {
  if @model.standing.is_empty() { return self }

  position = choice % @model.standing.size
  var would_be = copy @model
  number = would_be.standing.remove(position).number
  if would_be.objection() is none {
    @withdraw(position)
    return self
  }

  @commit()
  _ = @survey.withdraw(number) catch WouldRefuse(refusal) {
    refusal.expect_from(would_be)
    return @reopened()
  }

  panic("the model refuses the withdrawal")
}

fn Pair.withdraw(edit self, position: Size) {
  note = copy @model.standing[position]
  group = @model.heights_above(note.marker)
  others = @model.markers.filter(other => not group.has(other))
  links_before = others.map(other => @survey.parents(other))

  shift = @model.successor(position)
    .map(successor => Shift { successor: successor.number, mm: @model.gap(successor) })
  _ = @model.standing.remove(position)
  is_split = @model.height(note.marker, note.base) is none
  expect @survey.withdraw(note.number) == Rebuilt {
    marker_count: group.size,
    is_split,
    shift: if shift?.mm == 0 { none } else { shift },
  }

  expect others.map(other => @survey.parents(other)) == links_before
}

fn Pair.commit(edit self) {
  @survey.commit()
  @saved = @model
}

// Whatever wasn't committed is lost, as it is when a command fails.
fn Pair.reopened(take self) -> Pair {
  Pair { survey, saved, .. } = take self
  _ = take survey
  Pair { survey: Survey.open("dig", :writing), model: saved, saved }
}

fn Pair.expect_same_misses(edit self) {
  expect @survey.tolerance() == @model.tolerance
  expect @survey.misses() == @model.misses().map(((note, gap)) => NamedMiss {
    number: note.number,
    relation: Relation { marker: note.marker, base: note.base, mm: note.mm },
    gap,
  })
}

// Compares the stored chains with the model's groups, and shortens none of them.
fn Pair.expect_same_groups(edit self) {
  var roots = Set<Text>(), seen = Set<Text>()
  for start in @model.markers {
    if seen.has(start) { continue }

    root: Text = @survey.parents(start).last()?.base else start
    expect not roots.has(root)
    roots.add(root)
    group = @model.heights_above(root)
    expect group.has(start)
    for marker, height in group {
      seen.add(marker)
      links = @survey.parents(marker)
      expect (links.last()?.base else marker) == root and links.sum(link => link.mm) == height
      expect 1 << links.size <= group.size
    }
  }

  @expect_same_misses()
  expect @survey.audit() == Census {
    markers: @model.markers.size,
    groups: roots.size,
    standing: @model.standing.size,
    withdrawn: @model.count - @model.standing.size,
  }
}

// Takes each action on both sides, and then compares all that they know.
fn play(take start: Pair, pegs: [Name], actions: [Action]) {
  var pair = start
  for action in actions {
    match action {
      :record(marker, base, mm) => pair.record(pegs[marker], pegs[base], mm)
      :confirm(marker, base) => pair.confirm(pegs[marker], pegs[base])
      :explain(marker, base) => pair.explain(pegs[marker], pegs[base])
      :levels(base, mm) => pair.levels(pegs[base], mm)
      :miss(marker, base, out_by) => pair.confirm(pegs[marker], pegs[base], out_by)
      :set_tolerance(mm) => pair.set_tolerance(mm)
      :withdraw(choice) => pair = pair.after_withdrawing(choice)
      :commit => pair.commit()
      :reopen(commits_first) => {
        if commits_first { pair.commit() }
        pair = pair.reopened()
      }
    }
  }

  pair.expect_same_groups()
  for marker in 0..12 {
    for base in 0..=marker { pair.explain(pegs[marker], pegs[base]) }
  }
}

test "the engine agrees with a plain list of readings" (starts_deep: Bool, actions: List<Action>) {
  var pair = Pair { survey: empty_survey() }
  if starts_deep {
    for index, (marker, base) in [(0, 1), (2, 3), (4, 5), (6, 7), (0, 2), (7, 4), (1, 6)] {
      pair.record(peg(marker), peg(base), 1 << index)
    }
  }

  play(pair, List.filled_by(12, number => peg(number)), actions)
}

// Returns what a user is told for each pair of these markers.
fn Survey.differences_among(edit self, markers: [Name]) -> Map<(Text, Text), i128> {
  var told = Map<(Text, Text), i128>()
  for marker in markers {
    for base in markers {
      if (@compare(marker, base) catch Mistake(_) { none }) is some(mm) {
        told[(marker, base)] = mm
      }
    }
  }

  told
}

// Few pegs and small readings make many loops, ties, shifts and refusals.
test "on noisy loops the engine agrees with the list, and no reading strays or moves a difference" {
  var rng = random.new(each(0..12)), pair = Pair { survey: empty_survey() }
  pegs = List.filled_by(3 + rng.below(5), number => peg(number))
  pair.set_tolerance(5)
  for _ in 0..120 {
    match rng.below(10) {
      0 => pair.set_tolerance(rng.below(8))
      1..=4 => pair = pair.after_withdrawing(rng.below(1 + pair.model.standing.size / 2))
      else => {
        before = pair.survey.differences_among(pegs)
        pair.record(pegs[rng.below(pegs.size)], pegs[rng.below(pegs.size)], rng.below(7) - 3)
        after = pair.survey.differences_among(pegs)
        for markers, mm in before { expect after.get(markers) == mm }
      }
    }

    pair.expect_same_groups()
    for base in pegs { pair.levels(base, 2) }
    told = pair.survey.differences_among(pegs)
    for note in pair.model.standing {
      expect (told[(note.marker, note.base)] - note.mm).abs() <= pair.survey.tolerance()
    }
  }
}

// Each bit of `earlier` says whether an earlier build made a marker with one of the spellings.
test "the engine agrees with the list on names that are spelled in several ways" (
  earlier: u16,
  actions: List<Action>,
) {
  var pair = Pair { survey: empty_survey() }, spellings = List<Name>()
  for name in spelled_names[..4] {
    for spelling in name.all() { spellings.push_unique(spelling) }
  }

  for index, spelling in spellings {
    if (earlier >> index) % 2 == 0 { continue }

    add_as_spelled(edit pair.survey, spelling)
    pair.model.markers.add(spelling)
  }

  pair.commit()
  play(pair, spellings, actions)
}

// Each table takes several pages here. A trench's pegs are numbered in steps of `trench_count`, so
// every group has markers on every page, among those of the other groups.
test "the engine agrees with the list on a store of many pages, as it's closed and opened" {
  (trench_count, trench_size) = (8, 32)
  var rng = random.new(each(1, 2, 3)), pair = Pair { survey: empty_survey() }
  for half in [1, 2, 4, 8, 16] {
    for low in 0..trench_size by 2 * half {
      for trench in 0..trench_count {
        marker = trench + trench_count * (low + rng.below(half))
        base = trench + trench_count * (low + half + rng.below(half))
        pair.record(peg(marker), peg(base), rng.below(2000) - 1000)
      }
    }
  }

  pair.commit()
  expect Fs.files["dig/pages"].size >= 16 * page_size
  for _ in 0..12 {
    pair = pair.reopened()
    pair.expect_same_groups()
    for _ in 0..12 {
      // Now and then the base is in another trench, or is a new marker.
      marker = rng.below(trench_count * trench_size)
      is_near = rng.below(8) > 0
      trench = if is_near { marker % trench_count } else { rng.below(2 * trench_count) }
      base = trench + trench_count * rng.below(trench_size)
      match rng.below(4) {
        0 => pair.record(peg(marker), peg(base), rng.below(2000) - 1000)
        1 => pair.confirm(peg(marker), peg(base))
        2 => pair.explain(peg(marker), peg(base))
        else => pair = pair.after_withdrawing(rng.below(1000))
      }
    }

    if rng.below(4) > 0 { pair.commit() }
  }

  pair = pair.reopened()
  pair.expect_same_groups()
  for trench in 0..trench_count { pair.levels(peg(trench), 45_230) }
}
