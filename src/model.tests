// A slow and obvious model of the spec: a list of readings, which is searched for each answer. It
// shares no code with the engine.

// `marker` lies `mm` above `base`.
pub data Note { number: Int, marker: Text, base: Text, mm: i128 }

pub data Notebook {
  standing: List<Note> = [],
  markers: Set<Text> = Set(),
  count: Int = 0,
  tolerance: Int = 0,
}

// The ways to spell one name, written out by hand.
pub data Spellings { composed: Text, decomposed: Text, others: List<Text> = [] }

pub fn Spellings.all(self) -> List<Text> { [@composed, @decomposed] + @others }

// No two of these are one name, however alike they look.
pub const spelled_names: List<Spellings> = [
  Spellings {
    composed: "Vi\u{1ec7}t",
    decomposed: "Vie\u{323}\u{302}t",
    others: ["Vie\u{302}\u{323}t", "Vi\u{ea}\u{323}t"],
  },
  Spellings { composed: "\u{c5}s", decomposed: "A\u{30a}s", others: ["\u{212b}s"] },
  Spellings {
    composed: "\u{d55c}",
    decomposed: "\u{1112}\u{1161}\u{11ab}",
    others: ["\u{d558}\u{11ab}"],
  },
  Spellings { composed: "K2", decomposed: "K2", others: ["\u{212a}2"] },  // the Kelvin sign
  Spellings { composed: "k2", decomposed: "k2" },
  Spellings { composed: "K\u{b2}", decomposed: "K\u{b2}" },
  Spellings { composed: "\u{41a}2", decomposed: "\u{41a}2" },  // Cyrillic
]

// Returns the marker that a name means, or else the one that it would make.
pub fn Notebook.meaning(self, typed: Text) -> Text {
  name = spelled_names.first_where(listed => listed.all().has(typed)) else return typed
  for spelling in [typed, name.composed, name.decomposed] {
    if @markers.has(spelling) { return spelling }
  }

  name.composed
}

// Returns the chain of the oldest readings that connect two markers.
pub fn Notebook.chain(self, start: Str, end: Str) -> List<Note>? {
  for count in 0..=@standing.size {
    if connects(@standing[..count], start, end) {
      if count == 0 { return [] }

      // The chain needs this reading, and older ones on each side of it.
      note = @standing[count - 1]
      is_forward = connects(@standing[..count - 1], start, note.marker)
      step = if is_forward { note } else { note.turned() }
      return (try @chain(start, step.marker)) + [step] + (try @chain(step.base, end))
    }
  }

  none
}

// Returns the reading's number, or none if it's refused.
pub fn Notebook.record(edit self, marker: Str, base: Str, mm: Int) -> Int? {
  if @height(marker, base) is some(known) and (known - mm).abs() > @tolerance { return none }

  @count += 1
  @standing.push(Note { number: @count, marker, base, mm })
  @markers.add(marker)
  @markers.add(base)
  @count
}

pub fn Notebook.height(self, marker: Str, base: Str) -> i128? { @heights_above(base).get(marker) }

// Returns the height of each marker in the base's group. It calls the base's height 0, and each
// time goes on by the oldest reading that leads to another marker.
pub fn Notebook.heights_above(self, base: Str) -> Map<Text, i128> {
  var heights = Map<Text, i128>(), unused = copy @standing
  heights[base] = 0
  while unused.find_where(note => heights.has(note.marker) != heights.has(note.base)) is some(at) {
    note = unused.remove(at)
    step = if heights.has(note.base) { note } else { note.turned() }
    heights[step.marker] = heights[step.base] + step.mm
  }

  heights
}

// Returns each marker with its level, or with none if it's unrelated to the base.
pub fn Notebook.levels(self, base: Str, mm: Int) -> List<(Text, i128?)> {
  heights = @heights_above(base)
  var rows = List<(Text, i128?)>()
  for marker in @markers {
    row = (copy marker, heights.get(marker).map(height => height + mm))
    rows.insert(rows.count(other => is_listed_before(other, row)), row)
  }

  rows
}

fn is_listed_before(first: (Text, i128?), second: (Text, i128?)) -> Bool {
  if first.1 == second.1 { return code_points(first.0) < code_points(second.0) }

  level = first.1 else return false
  other = second.1 else return true
  level > other
}

fn code_points(name: Str) -> List<Int> { name.char_list().map(char => Int(char)) }

// Returns how far a standing reading is out.
pub fn Notebook.gap(self, note: Note) -> i128 {
  known = @height(note.marker, note.base) else panic("the reading itself connects them")
  (note.mm - known).abs()
}

// Returns each reading that's out with its gap, the worst first, and the oldest first among equals.
pub fn Notebook.misses(self) -> List<(Note, i128)> {
  var heights = Map<Text, i128>(), found = List<(Note, i128)>()
  for note in @standing {
    if not heights.has(note.base) {
      for marker, height in @heights_above(note.base) { heights[marker] = height }
    }

    gap = (heights[note.marker] - heights[note.base] - note.mm).abs()
    if gap > 0 {
      found.insert(found.count(((_, other)) => other >= gap), (note, gap))
    }
  }

  found
}

// Returns the reading that a change is refused for, if it would leave the notebook like this.
pub fn Notebook.objection(self) -> Note? {
  (note, gap) = try @misses().first()
  if gap > @tolerance { note } else { none }
}

// Returns the oldest reading that reconnects the group, if chains used the one at this position.
pub fn Notebook.successor(self, position: Size) -> Note? {
  gone = @standing[position]
  var others = copy @standing[..position]
  if connects(others, gone.marker, gone.base) { return none }

  for note in @standing[position + 1..] {
    others.push(note)
    if connects(others, gone.marker, gone.base) { return note }
  }

  none
}

// Spreads along the readings until no more markers are found.
fn connects(notes: [Note], start: Str, end: Str) -> Bool {
  var reached = Set<Text>()
  reached.add(end)
  loop {
    known = reached.size
    for note in notes {
      if reached.has(note.base) { reached.add(note.marker) }
      if reached.has(note.marker) { reached.add(note.base) }
    }

    if reached.size == known { return reached.has(start) }
  }
}

fn Note.turned(self) -> Note {
  Note { number: @number, marker: @base, base: @marker, mm: -@mm }
}
