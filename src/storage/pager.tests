import system { FakeDisk, FakeLog }
import /src/helpers { while_stuck }

with Fs, Disk, FileInfo, FileControl = FakeDisk.new(), Log = FakeLog {}

// Grows the store to `count` pages, and begins each with `mark`.
pub fn mark_pages(count: Size, mark: u8) {
  var pager = Pager.create("dig")
  while pager.page_count < count { _ = pager.add() }
  for number in 0..count { pager.write(number, 0, [mark]) }
  pager.commit()
}

// Like `mark_pages`, but it makes nothing, so it works while the store is stuck.
pub fn change_marks(count: Size, mark: u8) {
  var pager = Pager.open("dig", :writing)
  for number in 0..count { pager.write(number, 0, [mark]) }
  pager.commit()
}

pub fn marks(folder: Path = "dig") -> List<u8> {
  var pager = Pager.open(folder, :reading)
  List.filled_by(pager.page_count, number => pager.read(number, page => page[0]))
}

test "only what's committed is kept" {
  mark_pages(2, 7)
  var pager = Pager.open("dig", :writing)
  pager.write(1, 0, [8])
  expect pager.add() == 2 and pager.read(1, page => page[0]) == 8
  _ = take pager
  expect marks() == [7, 7] and not Fs.files.has("dig/journal")
}

test "a full cache drops no change" {
  mark_pages(6, 7)
  var pager = Pager.open("dig", :writing, cache_size: 2)
  expect pager.read(3, page => page[0]) == 7
  pager.write(3, 0, [8])
  expect List.filled_by(6, number => pager.read(number, page => page[0])) == [7, 7, 7, 8, 7, 7]
  expect pager.cache.size <= 2
}

test "a power cut leaves the old pages or the new ones" {
  mark_pages(2, 7)
  Disk.garbles_torn_writes = true
  Disk.power_loss_after = each(0..16)
  var is_saved = true
  mark_pages(3, 8) catch _ { is_saved = false }
  Disk.restart(each(0..10))
  expect marks() == [8, 8, 8] or (marks() == [7, 7] and not is_saved)
}

test "a change that only fits in the journal can be read, and the next one finishes it" {
  mark_pages(1, 7)
  Fs.free_bytes = 4 * page_size
  mark_pages(3, 8)
  expect Fs.files.has("dig/journal") and marks() == [8, 8, 8]

  Fs.free_bytes = 100 * page_size
  mark_pages(1, 9)
  expect not Fs.files.has("dig/journal") and marks() == [9, 8, 8]
}

test "a change that failed, but was then seen, survives a power cut" {
  mark_pages(2, 7)
  Fs.failing_changes = [6]  // the sync of the journal's name
  expect mark_pages(2, 8) fails io.Error { .. }
  expect marks() == [8, 8]
  Disk.restart(each(0..10))
  expect marks() == [8, 8]
}

test "a journal whose name can't be synced is still read" {
  mark_pages(1, 7)
  Fs.free_bytes = 4 * page_size
  mark_pages(3, 8)
  Fs.failing_syncs = 1
  expect marks() == [8, 8, 8]
  expect Log.lines.last()?.contains("a power cut could still undo the last change") == true
}

test "more changes can wait in the journal than its title page has stamps for" {
  mark_pages(2, 0)
  for count in 1..=600 { while_stuck(() => change_marks(1, u8.wrap(count))) }
  expect marks() == [u8.wrap(600), 0]

  mark_pages(1, 9)
  expect not Fs.files.has("dig/journal") and marks() == [9, 0]
}

test "a damaged journal is reported and not skipped" {
  mark_pages(1, 7)
  Fs.free_bytes = 4 * page_size
  mark_pages(3, 8)
  at = each(0, page_size, 4 * page_size - 1)
  if each(true, false) {
    Fs.files["dig/journal"][at] ^= 1
  } else {
    Fs.files["dig/journal"].truncate(at)
  }

  expect marks() fails Damaged { .. }
}

test "a page that's damaged, cut short or in the wrong place is reported" {
  mark_pages(2, 7)
  var bytes = copy Fs.files["dig/pages"]
  match each(0..3) {
    0 => bytes[5000] ^= 1
    1 => bytes.truncate(5000)
    else => bytes.copy_items(0, page_size, page_size)
  }

  Fs.files["dig/pages"] = bytes
  expect marks() fails Damaged { .. }
}

test "a store that's moved while it's open gets its change, and one put in its place doesn't" {
  mark_pages(3, 5)
  io.rename("dig", "other")
  mark_pages(2, 7)
  var pager = Pager.open("dig", :writing)
  pager.write(1, 0, [8])
  io.rename("dig", "moved")
  io.rename("other", "dig")
  pager.commit()
  _ = take pager
  expect marks() == [5, 5, 5] and marks("moved") == [7, 8]
}
