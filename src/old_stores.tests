// A store that an earlier build wrote has to mean the same to this one. Each of those in
// old_stores/ has a script beside it, which says what's in it.
import system { FakeDisk, FakeLog }
import ./audit { Census }
import ./names { Name }
import ./survey { Conflict, Original, Recorded, Relation, Survey }
import ./withdrawal { Rebuilt }

with Fs, Disk, FileInfo, FileControl = FakeDisk.new(), Log = FakeLog {}

// The first build's, with a change that's in its journal and only partly written in place.
const half_written_pages: [u8] = embed "old_stores/half_written/pages"
pub const half_written_journal: [u8] = embed "old_stores/half_written/journal"

// The first build's too, with two readings and no stamp.
pub const old_backup: [u8] = embed "old_stores/backup/pages"

// A later build's, in which two spellings of one name are two markers.
pub const twins: [u8] = embed "old_stores/twins/pages"

const long_name: Name = "Süd/a-name-that-fills-three-records"

pub fn restore_half_written() {
  Fs.files["dig/pages"] = copy half_written_pages
  Fs.files["dig/journal"] = copy half_written_journal
}

fn old_survey() -> Survey {
  restore_half_written()
  Survey.open("dig", :writing)
}

fn chain(edit site: Survey, marker: Name, base: Name) -> List<Int>? {
  site.explain(marker, base)?.steps.map(step => Int(step.number))
}

test "an earlier build's store has its markers, its differences and the readings behind them" {
  var site = old_survey()
  expect site.audit() == Census { markers: 135, groups: 3, standing: 133, withdrawn: 1 }
  expect site.tolerance() == 0
  expect site.parents("peg2").map(link => link.base) == ["peg3", "peg127"]
  for n in 0..128 {
    expect site.explain("peg{n}", "peg5")?.relation.mm == n * n - 25
  }

  expect site.compare("pit", "peg100") == -18_446_744_073_709_551_615
  expect chain(edit site, "pit", "peg3") == [129, 128, 109, 126, 127, 65, 2]
  expect site.compare("wall", "nail") == -448
    and chain(edit site, "wall", "nail") == [134, 131, 130]
  expect site.compare("stray", "nail") is none and site.compare("nail", "peg0") is none

  expect site.original(129) == Original {
    relation: Relation { marker: "pit", base: long_name, mm: Int.min_value() },
    is_withdrawn: false,
  }

  expect site.original(133)
    == Original { relation: Relation { marker: "stray", base: "nail", mm: 1 }, is_withdrawn: true }
}

test "an earlier build's store refuses a reading that contradicts it" {
  var site = old_survey()
  for n in 1..128 {
    expect site.record("peg{n}", "peg0", n * n + 1) fails Conflict { .. }
  }
}

test "an earlier build's store can be changed" {
  var site = old_survey()
  expect site.withdraw(130) == Rebuilt { marker_count: 4, is_split: false }
  expect site.withdraw(127) == Rebuilt { marker_count: 130, is_split: true }
  expect site.record("nail", "peg1", 9) == Recorded { number: 135 }
  expect site.record("new", "hearth", 2) == Recorded { number: 136 }
  site.commit()
  _ = take site

  var reopened = Survey.open("dig", :reading)
  expect not Fs.files.has("dig/journal")
  expect reopened.audit() == Census { markers: 136, groups: 3, standing: 133, withdrawn: 3 }
  expect reopened.compare("new", "peg10") == 2 - 420 + 9 + 1 - 100
  expect reopened.compare("peg63", "peg64") is none
}
