// A slow and obvious model of the spec: a list of readings, which is searched for each answer. It
// shares no code with the engine.

// `marker` lies `mm` above `base`.
pub data Note { number: Int, marker: Text, base: Text, mm: i128 }

pub data Notebook { standing: List<Note> = [], markers: Set<Text> = Set(), count: Int = 0 }

// The ways to spell one name, written out by hand.
pub data Spellings { composed: Text, decomposed: Text, others: List<Text> = [] }

pub fn Spellings.all(self) -> List<Text> { [@composed, @decomposed] + @others }

// No two of these are one name, however alike they look.
pub const spelled_names: List<Spellings> = [
  Spellings {
    composed: "Vi\u{1ec7}t",
    decomposed: "Vie\u{323}\u{302}t",
    others: ["Vie\u{302}\u{323}t", "Vi\u{ea}\u{323}t"],
  },
  Spellings { composed: "\u{c5}s", decomposed: "A\u{30a}s", others: ["\u{212b}s"] },
  Spellings {
    composed: "\u{d55c}",
    decomposed: "\u{1112}\u{1161}\u{11ab}",
    others: ["\u{d558}\u{11ab}"],
  },
  Spellings { composed: "K2", decomposed: "K2", others: ["\u{212a}2"] },  // the Kelvin sign
  Spellings { composed: "k2", decomposed: "k2" },
  Spellings { composed: "K\u{b2}", decomposed: "K\u{b2}" },
  Spellings { composed: "\u{41a}2", decomposed: "\u{41a}2" },  // Cyrillic
]

// Returns the marker that a name means, or else the one that it would make.
pub fn Notebook.meaning(self, typed: Text) -> Text {
  name = spelled_names.first_where(listed => listed.all().has(typed)) else return typed
  for spelling in [typed, name.composed, name.decomposed] {
    if @markers.has(spelling) { return spelling }
  }

  name.composed
}

// Returns the chain of the oldest readings that connect two markers.
pub fn Notebook.chain(self, start: Str, end: Str) -> List<Note>? {
  for count in 0..=@standing.size {
    if search(@standing[..count], start, end) is not none {
      if count == 0 { return [] }

      // The chain needs this reading, and older ones on each side of it.
      note = @standing[count - 1]
      is_forward = search(@standing[..count - 1], start, note.marker) is not none
      step = if is_forward { note } else { note.turned() }
      return (try @chain(start, step.marker)) + [step] + (try @chain(step.base, end))
    }
  }

  none
}

// Returns the reading's number, or none if it's refused.
pub fn Notebook.record(edit self, marker: Str, base: Str, mm: Int) -> Int? {
  if @height(marker, base) is some(known) and known != mm { return none }

  @count += 1
  @standing.push(Note { number: @count, marker, base, mm })
  @markers.add(marker)
  @markers.add(base)
  @count
}

pub fn Notebook.height(self, marker: Str, base: Str) -> i128? { search(@standing, marker, base) }

// Returns the height of each marker in the base's group.
pub fn Notebook.heights_above(self, base: Str) -> Map<Text, i128> { spread(@standing, base) }

fn search(notes: [Note], marker: Str, base: Str) -> i128? { spread(notes, base).get(marker) }

// Calls the base's height 0, and spreads heights along the readings until no more are found.
fn spread(notes: [Note], base: Str) -> Map<Text, i128> {
  var heights = Map<Text, i128>()
  heights[base] = 0
  loop {
    known = heights.size
    for note in notes {
      if heights.get(note.base) is some(height) { heights[note.marker] = height + note.mm }
      if heights.get(note.marker) is some(height) { heights[note.base] = height - note.mm }
    }

    if heights.size == known { return heights }
  }
}

fn Note.turned(self) -> Note {
  Note { number: @number, marker: @base, base: @marker, mm: -@mm }
}
