// A slow and obvious model of the spec: a list of readings, which is searched for each answer. It
// shares no code with the engine.

// `marker` lies `mm` above `base`.
pub data Note { number: Int, marker: Text, base: Text, mm: i128 }

pub data Notebook { standing: List<Note> = [], markers: Set<Text> = Set(), count: Int = 0 }

// Returns the chain of the oldest readings that connect two markers.
pub fn Notebook.chain(self, start: Str, end: Str) -> List<Note>? {
  for count in 0..=@standing.size {
    if search(@standing[..count], start, end) is not none {
      if count == 0 { return [] }

      // The chain needs this reading, and older ones on each side of it.
      note = @standing[count - 1]
      is_forward = search(@standing[..count - 1], start, note.marker) is not none
      step = if is_forward { note } else { note.turned() }
      return (try @chain(start, step.marker)) + [step] + (try @chain(step.base, end))
    }
  }

  none
}

// Returns the reading's number, or none if it's refused.
pub fn Notebook.record(edit self, marker: Str, base: Str, mm: Int) -> Int? {
  if @height(marker, base) is some(known) and known != mm { return none }

  @count += 1
  @standing.push(Note { number: @count, marker, base, mm })
  @markers.add(marker)
  @markers.add(base)
  @count
}

pub fn Notebook.height(self, marker: Str, base: Str) -> i128? { search(@standing, marker, base) }

// Returns the height of each marker in the base's group.
pub fn Notebook.heights_above(self, base: Str) -> Map<Text, i128> { spread(@standing, base) }

fn search(notes: [Note], marker: Str, base: Str) -> i128? { spread(notes, base).get(marker) }

// Calls the base's height 0, and spreads heights along the readings until no more are found.
fn spread(notes: [Note], base: Str) -> Map<Text, i128> {
  var heights = Map<Text, i128>()
  heights[base] = 0
  loop {
    known = heights.size
    for note in notes {
      if heights.get(note.base) is some(height) { heights[note.marker] = height + note.mm }
      if heights.get(note.marker) is some(height) { heights[note.base] = height - note.mm }
    }

    if heights.size == known { return heights }
  }
}

fn Note.turned(self) -> Note {
  Note { number: @number, marker: @base, base: @marker, mm: -@mm }
}
