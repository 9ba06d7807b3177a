// A journal has to recover its own pages, whatever a crash did to the first, and no others.
import io
import random
import system { FakeDisk, FakeLog }
import ./helpers { back_up_and_correct_nail, leave_journal_of_init, while_stuck }
import ./names { Name }
import ./old_stores { old_backup, restore_half_written, twins }
import ./storage/journal
import ./storage/ownership { stamp_at }
import ./storage/pages { Damaged, page_size }
import ./survey { Survey }

with Fs, Disk, FileInfo, FileControl = FakeDisk.new(), Log = FakeLog {}

const sector_size = 512

fn record(marker: Name, base: Name, mm: Int) {
  var site = Survey.open("dig", :writing)
  _ = site.record(marker, base, mm)
  site.commit()
}

fn noise(size: Size) -> List<u8> {
  var rng = random.new(size)
  List.filled_by(size, _ => u8(rng.below(256)))
}

fn spliced(page: [u8], at: Size, bytes: [u8]) -> List<u8> {
  concat([page[..at], bytes, page[at + bytes.size..]])
}

// Returns the page with each byte wrong in turn, and then with each run of 8 bytes near its end,
// each sector and the whole of it turned to zeros or to noise.
fn damaged_copies(page: [u8]) -> List<List<u8>> {
  var copies = List.filled_by(page_size, at => spliced(page, at, [page[at] ^ 'X']))
  var runs: List<(Size, Size)> = [(0, page_size)]
  for at in page_size - 32..=page_size - 8 { runs.push((at, 8)) }
  for at in 0..page_size by sector_size { runs.push((at, sector_size)) }
  for (at, size) in runs {
    copies.push(spliced(page, at, List.filled(size, u8(0))))
    copies.push(spliced(page, at, noise(size)))
  }

  copies
}

test "wherever a backup's first page is damaged, it isn't mixed with a journal" {
  older = back_up_and_correct_nail()
  while_stuck(() => record("p200", "q200", 1))
  left = copy Fs.files["dig/journal"]
  record("peg", "ditch", 900)
  backup: List<u8> = if each(true, false) { older } else { Fs.files["dig/pages"] }

  Fs.files["dig/journal"] = left
  for first in damaged_copies(backup[..page_size]) {
    Fs.files["dig/pages"] = spliced(backup, 0, first)
    expect Survey.open("dig", :reading) fails Damaged { .. }
  }
}

test "a damaged backup that's copied in during a change isn't written over" {
  older = back_up_and_correct_nail()
  backup = spliced(older, each(0, 2000, page_size - sector_size), noise(sector_size))
  var site = Survey.open("dig", :writing)
  _ = site.record("p200", "q200", 1)
  io.save("dig/pages", backup)
  site.commit()
  expect Fs.files["dig/pages"] == backup and Fs.files.has("dig/journal")
}

// Returns what a crash could leave of a write of `new` over `was`, if it stops at any byte.
fn torn_copies(was: [u8], new: [u8]) -> List<List<u8>> {
  var copies = damaged_copies(was) + damaged_copies(new)
  for at in 0..page_size {
    copies.push(concat([new[..at], was[at..]]))
    copies.push(concat([was[..at], new[at..]]))
  }

  copies
}

type Writer = this_build | first_build | first_build_then_this

test "however a store's own first page is torn, its journal recovers it" {
  writer = each(Writer.all)
  if writer is :this_build {
    survey.create("dig")
    record("nail", "hearth", 420)
  } else {
    restore_half_written()
  }

  if writer is not :first_build { while_stuck(() => record("peg", "ditch", 900)) }
  (was, left) = (copy Fs.files["dig/pages"], copy Fs.files["dig/journal"])
  pending = journal.load(io.Folder.open_to_read("dig")) else panic("a journal was left")
  Survey.open("dig", :writing).commit()
  recovered = copy Fs.files["dig/pages"]
  for first in torn_copies(was[..page_size], pending.changed[0]) {
    Fs.files["dig/pages"] = spliced(was, 0, first)
    Fs.files["dig/journal"] = left
    Survey.open("dig", :writing).commit()
    expect Fs.files["dig/pages"] == recovered and not Fs.files.has("dig/journal")
  }
}

// Takes away the stamps, which leaves the journal as the first build would have written it.
fn unstamp_journal() {
  folder = io.Folder.open_to_edit("dig")
  var left = journal.load(folder) else panic("a journal was left")
  left.stamps = :unlisted
  left.changed[0].store_le64(stamp_at, 0)
  left.save(folder)
}

test "the journal of an init is mixed with no build's backup, damaged or not" {
  leave_journal_of_init()
  if each(false, true) { unstamp_journal() }
  backup = each(old_backup, twins)
  for first in [copy backup[..page_size]] + damaged_copies(backup[..page_size]) {
    Fs.files["dig/pages"] = spliced(backup, 0, first)
    expect Survey.open("dig", :reading) fails Damaged { .. }
  }
}

test "the journal of an init that has grown as large as a backup isn't mixed with it" {
  leave_journal_of_init()
  while_stuck(() => record("peg", "ditch", 900))
  Fs.files["dig/pages"] = copy each(old_backup, twins)
  if each(false, true) { Fs.files["dig/pages"][2000] ^= 1 }
  expect Survey.open("dig", :reading) fails Damaged { .. }
}

test "the journal of an init recovers whatever a crash left of its page" {
  leave_journal_of_init()
  if each(false, true) { unstamp_journal() }
  pending = journal.load(io.Folder.open_to_read("dig")) else panic("a journal was left")
  first = pending.changed[0]
  var copies = damaged_copies(first)
  for at in 0..=page_size {
    copies.push(copy first[..at])
    copies.push(spliced(pages.blank(), 0, first[..at]))
  }

  for file in copies {
    Fs.files["dig/pages"] = file
    expect Survey.open("dig", :reading).reading_count() == 0
  }
}
