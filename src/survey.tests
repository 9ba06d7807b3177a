import system { FakeDisk, FakeLog }
import ./storage/pages { page_size }

with Fs, Disk, FileInfo, FileControl = FakeDisk.new(), Log = FakeLog {}

fn empty_survey() -> Survey {
  create("dig")
  Survey.open("dig", :writing)
}

fn Survey.note(edit self, marker: Name, base: Name, mm: Int) {
  _ = @record(Measurement { marker, base, mm })
}

// Joins 2^depth markers in pairs, then pairs of pairs and so on, which makes the deepest tree that
// they can. Marker n is n * n millimeters high. The first is the deepest, and the last is the root.
fn Survey.note_deep_group(edit self, prefix: Str, depth: Int) {
  for level in 0..depth {
    half = 1 << level
    for low in 0..1 << depth by 2 * half {
      high = low + half
      @note("{prefix}{low}", "{prefix}{high}", low * low - high * high)
    }
  }
}

// Commits, and returns how many pages that changed or added.
fn Survey.pages_written(edit self) -> Int {
  before = copy Fs.files["dig/pages"]
  @commit()
  after = copy Fs.files["dig/pages"]
  var count = 0
  for at in 0..after.size by page_size {
    if before.slice(at, at + page_size) != after[at..at + page_size] { count += 1 }
  }

  count
}

test "markers are unrelated until a reading joins their groups" {
  var survey = empty_survey()
  survey.note("a", "b", 10)
  survey.note("c", "d", 200)
  expect survey.compare("a", "d") is none
  survey.note("c", "b", -3000)
  expect survey.compare("a", "d") == 3210
  expect survey.compare("d", "a") == -3210
  expect survey.compare("a", "a") == 0
}

test "a mistake adds no marker" {
  var survey = empty_survey()
  expect survey.note("a", "a", each(0, 5)) fails Mistake.same_marker
  expect survey.compare("a", "a") fails Mistake.unknown_marker("a")
  expect survey.pages_written() == 0
}

test "a sum may be larger than any one reading can be" {
  var survey = empty_survey()
  survey.note("a", "b", Int.max_value())
  survey.note("c", "b", Int.min_value())
  expect survey.compare("a", "c") == 18_446_744_073_709_551_615
  expect survey.note("a", "c", -1) fails forest.Contradiction { .. }
}

test "joining two large groups writes their roots, the reading and the header" {
  var survey = empty_survey()
  survey.note_deep_group("east", 10)
  survey.note_deep_group("west", 10)
  survey.commit()
  survey.note("east0", "west0", 7)
  expect survey.pages_written() == 4
  expect survey.compare("east1000", "west10") == 1_000_000 + 7 - 100
}
