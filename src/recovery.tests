// A journal has to recover its own pages, whatever a crash did to the first.
import io
import random
import ./helpers { leave_journal_of_init, while_stuck }
import ./names { Name }
import ./old_stores { restore_half_written }
import ./storage/journal { Journal }
import ./storage/ownership { stamp_at }
import ./storage/pages { page_size }
import ./survey { Survey }

with survey

pub const sector_size = 512

pub fn commit_reading(marker: Name, base: Name, mm: Int) {
  var site = Survey.open("dig", :writing)
  _ = site.record(marker, base, mm)
  site.commit()
}

pub fn left_journal() -> Journal {
  journal.load(io.Folder.open_to_read("dig")) else panic("a journal was left")
}

pub fn noise(size: Size) -> List<u8> {
  var rng = random.new(size)
  List.filled_by(size, _ => u8(rng.below(256)))
}

pub fn spliced(page: [u8], at: Size, bytes: [u8]) -> List<u8> {
  concat([page[..at], bytes, page[at + bytes.size..]])
}

// Returns the page with each byte wrong in turn, and then with each run of 8 bytes near its end,
// each sector and the whole of it turned to zeros or to noise.
pub fn damaged_copies(page: [u8]) -> List<List<u8>> {
  var copies = List.filled_by(page_size, at => spliced(page, at, [page[at] ^ 'X']))
  var runs: List<(Size, Size)> = [(0, page_size)]
  for at in page_size - 32..=page_size - 8 { runs.push((at, 8)) }
  for at in 0..page_size by sector_size { runs.push((at, sector_size)) }
  for (at, size) in runs {
    copies.push(spliced(page, at, List.filled(size, u8(0))))
    copies.push(spliced(page, at, noise(size)))
  }

  copies
}

// Returns what a crash could leave of a write of `new` over `was`, if it stops at any byte.
fn torn_copies(was: [u8], new: [u8]) -> List<List<u8>> {
  var copies = damaged_copies(was) + damaged_copies(new)
  for at in 0..page_size {
    copies.push(concat([new[..at], was[at..]]))
    copies.push(concat([was[..at], new[at..]]))
  }

  copies
}

type Writer = this_build | first_build | first_build_then_this

test "however a store's own first page is torn, its journal recovers it" {
  writer = each(Writer.all)
  if writer is :this_build {
    survey.create("dig")
    commit_reading("nail", "hearth", 420)
  } else {
    restore_half_written()
  }

  if writer is not :first_build { while_stuck(() => commit_reading("peg", "ditch", 900)) }
  (was, left) = (copy Fs.files["dig/pages"], copy Fs.files["dig/journal"])
  pending = left_journal()
  Survey.open("dig", :writing).commit()
  recovered = copy Fs.files["dig/pages"]
  for first in torn_copies(was[..page_size], pending.changed[0]) {
    Fs.files["dig/pages"] = spliced(was, 0, first)
    Fs.files["dig/journal"] = left
    Survey.open("dig", :writing).commit()
    expect Fs.files["dig/pages"] == recovered and not Fs.files.has("dig/journal")
  }
}

// Takes away the stamps, which leaves the journal as the first build would have written it.
pub fn unstamp_journal() {
  var left = left_journal()
  left.stamps = :unlisted
  left.changed[0].store_le64(stamp_at, 0)
  left.save(io.Folder.open_to_edit("dig"))
}

test "the journal of an init recovers whatever a crash left of its page" {
  leave_journal_of_init()
  if each(false, true) { unstamp_journal() }
  pending = left_journal()
  first = pending.changed[0]
  var copies = damaged_copies(first)
  for at in 0..=page_size {
    copies.push(copy first[..at])
    copies.push(spliced(pages.blank(), 0, first[..at]))
  }

  for file in copies {
    Fs.files["dig/pages"] = file
    expect Survey.open("dig", :reading).reading_count() == 0
  }
}
