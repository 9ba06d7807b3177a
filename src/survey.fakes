// Helpers for tests `with survey`, which call the engine on a fake disk.
import system { FakeDisk, FakeLog }
import ./storage/pages { page_size }

with Fs, Disk, FileInfo, FileControl = FakeDisk.new(), Log = FakeLog {}

pub fn empty_survey() -> Survey {
  create("dig")
  Survey.open("dig", :writing)
}

// Joins 2^depth markers in pairs, then pairs of pairs and so on, which makes the deepest tree that
// they can. Marker n is n * n millimeters high. The first is the deepest, and the last is the root.
pub fn record_deep_group(edit survey: Survey, prefix: Str, depth: Int) {
  for level in 0..depth {
    half = 1 << level
    for low in 0..1 << depth by 2 * half {
      high = low + half
      _ = survey.record("{prefix}{low}", "{prefix}{high}", low * low - high * high)
    }
  }
}

// Commits, and returns how many pages that changed or added.
pub fn pages_written(edit survey: Survey) -> Int {
  before = copy Fs.files["dig/pages"]
  survey.commit()
  after = copy Fs.files["dig/pages"]
  var count = 0
  for at in 0..after.size by page_size {
    if before.slice(at, at + page_size) != after[at..at + page_size] { count += 1 }
  }

  count
}

pub fn level_rows(edit survey: Survey, base: Name, mm: Int) -> List<(Text, i128?)> {
  survey.levels(base, mm).map(level => (copy level.name, level.mm))
}

// Adds a marker as an earlier build would, whatever its spelling.
pub fn add_as_spelled(edit survey: Survey, name: Name) { _ = survey.find_or_add(name) }

// Lets a test write what no command would.
pub fn store_of(survey: Survey) -> edit Store { survey.store }
