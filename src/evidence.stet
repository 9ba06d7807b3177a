// Finds the readings that connect two markers, without searching their group.
//
// Each marker keeps the join that ended its time as a root, and those joins form a shallow tree
// that shortening never touches. The newest join between two markers in that tree is the reading
// that first connected them, and what's left is to connect each of them to its own end of that
// reading. This is Nieuwenhuis and Oliveras's way to explain a union-find.
import ./chains
import ./differences { Difference, MarkerId }
import ./forest
import ./nodes { Join }
import ./readings { ReadingNumber }
import ./storage/pages { Damaged }
import ./store { Store }

// A reading, turned to face the way that its chain runs.
pub data Step { number: ReadingNumber, difference: Difference }

// The step is a standing reading, as it was recorded or else turned around.
spec fn Step.stands_in(self, store: Store) -> Bool {
  store.standing.get(@number) is some(reading)
    and (@difference == reading.difference
      or (@difference.marker == reading.difference.base
        and @difference.base == reading.difference.marker
        and @difference.mm == -reading.difference.mm))
}

// Returns a chain of standing readings that adds up to a difference that the forest gave.
pub fn support(edit store: Store, answer: Difference) -> List<Step> {
  claim if succeeds { chains.supports(result.map(step => step.difference), answer) }
  claim if succeeds and store.is_faithful {
    every step in result { step.stands_in(store) }
  }

  claim store.is_unchanged_since(old store)

  steps = connect(edit store, answer.marker, answer.base)
  if not chains.supports(steps.map(step => step.difference), answer) {
    fail Damaged { what: "the forest disagrees with the readings" }
  }

  steps
}

fn connect(edit store: Store, start: MarkerId, end: MarkerId) -> List<Step> {
  // `ahead` has the steps that are known but not yet reached, with the nearest last.
  var steps = List<Step>(), ahead = List<Step>(), reached = start
  while steps.size + ahead.size < nodes.count(store.tables) {
    invariant if store.is_faithful {
      (every step in steps { step.stands_in(old store) })
        and every step in ahead { step.stands_in(old store) }
    }

    target = ahead.last()?.difference.marker else end
    if reached != target {
      ahead.push(bridge(edit store, reached, target))
    } else {
      step = ahead.pop() else return steps
      reached = step.difference.base
      steps.push(step)
    }
  }

  fail Damaged { what: "a chain of readings has a loop" }
}

// Returns the reading that first put two different markers in one group.
pub fn bridge(edit store: Store, start: MarkerId, end: MarkerId) -> Step {
  claim if succeeds and store.is_faithful { result.stands_in(store) }
  claim store.is_unchanged_since(old store)

  var near = joins_above(edit store, start), far = joins_above(edit store, end)
  while not near.is_empty() and near.last() == far.last() {
    _ = near.pop()
    _ = far.pop()
  }

  if near.last() is some(join) and join.reading > (far.last()?.reading else 0) {
    return read_step(edit store, join.reading, is_forward: join.starts_here)
  }

  join = far.last() else fail Damaged { what: "no join connects two markers of a group" }
  read_step(edit store, join.reading, is_forward: not join.starts_here)
}

// Returns whether the join's reading really put this marker's group under the root that it names.
pub fn is_true_join(edit store: Store, marker: MarkerId, join: Join) -> Bool {
  claim store.is_unchanged_since(old store)

  ends = read_step(edit store, join.reading, is_forward: join.starts_here).difference
  root_before(edit store, ends.marker, join.reading) == marker
    and root_before(edit store, ends.base, join.reading) == join.under
}

// Returns the root that a marker had just before a reading came.
fn root_before(edit store: Store, marker: MarkerId, number: ReadingNumber) -> MarkerId {
  claim store.is_unchanged_since(old store)

  var root = marker
  for join in joins_above(edit store, marker) {
    if join.reading >= number { break }
    root = join.under
  }

  root
}

// Returns the joins from a marker up to its root, which is from the oldest to the newest.
fn joins_above(edit store: Store, marker: MarkerId) -> List<Join> {
  claim store.is_unchanged_since(old store)

  var joins = List<Join>(), reached = marker
  for _ in 0..forest.max_depth {
    :child(child) = store.node(reached) else return joins
    joins.push(child.join)
    reached = child.join.under
  }

  fail Damaged { what: "a marker's joins lead to no root" }
}

fn read_step(edit store: Store, number: ReadingNumber, is_forward: Bool) -> Step {
  claim if succeeds and store.is_faithful { result.stands_in(store) }
  claim store.is_unchanged_since(old store)

  reading = store.reading(number)
  if reading.is_withdrawn {
    fail Damaged { what: "withdrawn reading {number} is still in use" }
  }

  Step {
    number,
    difference: if is_forward { reading.difference } else { reading.difference.reversed() },
  }
}
