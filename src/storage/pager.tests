import system { FakeDisk, FakeLog }
import /src/helpers { while_stuck }

with Fs, Disk, FileInfo, FileControl = FakeDisk.new(), Log = FakeLog {}

// Grows the store to `count` pages, and begins each with `mark`.
fn mark_pages(count: Size, mark: u8) {
  var pager = Pager.create("dig")
  while pager.page_count < count { _ = pager.add() }
  for number in 0..count { pager.write(number, 0, [mark]) }
  pager.commit()
}

// Like `mark_pages`, but it makes nothing, so it works while the store is stuck.
fn change_marks(count: Size, mark: u8) {
  var pager = Pager.open("dig", :writing)
  for number in 0..count { pager.write(number, 0, [mark]) }
  pager.commit()
}

fn marks(folder: Path = "dig") -> List<u8> {
  var pager = Pager.open(folder, :reading)
  List.filled_by(pager.page_count, number => pager.read(number, page => page[0]))
}

test "only what's committed is kept" {
  mark_pages(2, 7)
  var pager = Pager.open("dig", :writing)
  pager.write(1, 0, [8])
  expect pager.add() == 2 and pager.read(1, page => page[0]) == 8
  _ = take pager
  expect marks() == [7, 7] and not Fs.files.has("dig/journal")
}

test "a full cache drops no change" {
  mark_pages(6, 7)
  var pager = Pager.open("dig", :writing, cache_size: 2)
  expect pager.read(3, page => page[0]) == 7
  pager.write(3, 0, [8])
  expect List.filled_by(6, number => pager.read(number, page => page[0])) == [7, 7, 7, 8, 7, 7]
  expect pager.cache.size <= 2
}

test "a power cut leaves the old pages or the new ones" {
  mark_pages(2, 7)
  Disk.garbles_torn_writes = true
  Disk.power_loss_after = each(0..16)
  var is_saved = true
  mark_pages(3, 8) catch _ { is_saved = false }
  Disk.restart(each(0..10))
  expect marks() == [8, 8, 8] or (marks() == [7, 7] and not is_saved)
}

test "a change that only fits in the journal can be read, and the next one finishes it" {
  mark_pages(1, 7)
  Fs.free_bytes = 4 * page_size
  mark_pages(3, 8)
  expect Fs.files.has("dig/journal") and marks() == [8, 8, 8]

  Fs.free_bytes = 100 * page_size
  mark_pages(1, 9)
  expect not Fs.files.has("dig/journal") and marks() == [9, 8, 8]
}

test "a change that failed, but was then seen, survives a power cut" {
  mark_pages(2, 7)
  Fs.failing_changes = [6]  // the sync of the journal's name
  expect mark_pages(2, 8) fails io.Error { .. }
  expect marks() == [8, 8]
  Disk.restart(each(0..10))
  expect marks() == [8, 8]
}

test "a journal whose name can't be synced is still read" {
  mark_pages(1, 7)
  Fs.free_bytes = 4 * page_size
  mark_pages(3, 8)
  Fs.failing_syncs = 1
  expect marks() == [8, 8, 8]
  expect Log.lines.last()?.contains("a power cut could still undo the last change") == true
}

test "more changes can wait in the journal than its title page has stamps for" {
  mark_pages(2, 0)
  for count in 1..=600 { while_stuck(() => change_marks(1, u8.wrap(count))) }
  expect marks() == [u8.wrap(600), 0]

  mark_pages(1, 9)
  expect not Fs.files.has("dig/journal") and marks() == [9, 0]
}

// Leaves two pages that begin with 7 and a journal that changes one, as the first build would.
fn leave_unstamped_journal(changed: Size) {
  var page: Page = pages.blank(), file = List<u8>()
  page[0] = 7
  for number in 0..2 {
    pages.seal(edit page, number)
    file.extend(page)
  }

  Fs.files["dig/pages"] = file
  page[0] = 8
  var left = Journal {
    settled_count: 2,
    stamps: :unlisted,
    changed: Map.of_pairs([(changed, page)]),
  }

  left.save(io.Folder.open_to_edit("dig"))
}

test "however long a journal is stuck, it knows each state of its own pages and no later one" {
  if each(true, false) { mark_pages(2, 7) } else { leave_unstamped_journal(each(0, 1)) }
  settled = copy Fs.files["dig/pages"]
  var first_pages: List<List<u8>> = [settled[..page_size]]
  for count in 1..=1100 {
    while_stuck(() => change_marks(2, u8.wrap(count)))
    stuck = copy Fs.files["dig/journal"]
    first_pages.push(Pager.open("dig", :reading).pending.changed[0])

    mark_pages(2, 9)
    Fs.files["dig/journal"] = stuck
    expect marks() fails Damaged { .. }
    Fs.files["dig/pages"] = settled
  }

  // Any of those commits might have written page 0 before it failed.
  for first in first_pages {
    Fs.files["dig/pages"] = concat([first, settled[page_size..]])
    expect marks() == [u8.wrap(1100), u8.wrap(1100)]
  }
}

test "a damaged journal is reported and not skipped" {
  mark_pages(1, 7)
  Fs.free_bytes = 4 * page_size
  mark_pages(3, 8)
  at = each(0, page_size, 4 * page_size - 1)
  if each(true, false) {
    Fs.files["dig/journal"][at] ^= 1
  } else {
    Fs.files["dig/journal"].truncate(at)
  }

  expect marks() fails Damaged { .. }
}

test "a page that's damaged, cut short or in the wrong place is reported" {
  mark_pages(2, 7)
  var bytes = copy Fs.files["dig/pages"]
  match each(0..3) {
    0 => bytes[5000] ^= 1
    1 => bytes.truncate(5000)
    else => bytes.copy_items(0, page_size, page_size)
  }

  Fs.files["dig/pages"] = bytes
  expect marks() fails Damaged { .. }
}

test "a store that's moved while it's open gets its change, and one put in its place doesn't" {
  mark_pages(3, 5)
  io.rename("dig", "other")
  mark_pages(2, 7)
  var pager = Pager.open("dig", :writing)
  pager.write(1, 0, [8])
  io.rename("dig", "moved")
  io.rename("other", "dig")
  pager.commit()
  _ = take pager
  expect marks() == [5, 5, 5] and marks("moved") == [7, 8]
}

type PageNumber = Int where 0 <= it < 4
type FaultAt = Int where 0 <= it < 12

type Event =
  | change(PageNumber, FaultAt)  // One of its file operations may fail, and leave the journal.
  | back_up
  | restore(choice: u8)
  | restore_during_change(choice: u8, PageNumber)

data Backup { pages: List<u8>, journal: List<u8>?, marks: List<u8> }

fn back_up() -> Backup {
  Backup { pages: Fs.files["dig/pages"], journal: Fs.files.get("dig/journal"), marks: marks() }
}

// The store is then as it was or as the backup was, or else it's refused until the journal goes.
fn expect_unmixed(was: [u8], backup: Backup) {
  now = marks() catch Damaged(_) {
    expect backup.journal is none
    io.remove("dig/journal")
    expect marks() == backup.marks
    return
  }

  expect now == backup.marks or now == was
}

test "whenever a backup is copied in, the store is never a mixture" (events: List<Event>) {
  mark_pages(4, 0)
  var backups: List<Backup> = [back_up()]
  for index, event in events {
    was = marks()
    mark = u8.wrap(index + 1)
    var changed = copy was
    match event {
      :change(page, fault_at) => {
        changed[page] = mark
        var pager = Pager.open("dig", :writing), is_saved = true
        pager.write(page, 0, [mark])
        Fs.failing_changes = [fault_at]
        pager.commit() catch _ { is_saved = false }
        Fs.failing_changes = []
        _ = take pager
        expect marks() == changed or (marks() == was and not is_saved)
      }
      :back_up => backups.push(back_up())
      :restore(choice) => {
        backup = backups[Int(choice) % backups.size]
        Fs.files["dig/pages"] = backup.pages
        if backup.journal is some(bytes) { Fs.files["dig/journal"] = bytes }
        expect_unmixed(was, backup)
      }
      :restore_during_change(choice, page) => {
        backup = backups[Int(choice) % backups.size]
        if backup.journal is not none { continue }  // The change would replace that journal.

        changed[page] = mark
        var pager = Pager.open("dig", :writing)
        pager.write(page, 0, [mark])
        io.save("dig/pages", backup.pages)
        pager.commit()
        _ = take pager
        expect_unmixed(changed, backup)
      }
    }
  }
}
