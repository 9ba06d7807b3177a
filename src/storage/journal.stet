// The journal holds the new pages of one change. It appears whole or not at all, and from then on
// the change counts as made. It's a title page, followed by those pages as they were sealed,
// and then by pages of any stamps that the title page has no room for.
import io
import xxh
import ./pages { Damaged, Page, page_size }

pub const file_name = "journal"

const title = "heights journal 1"
const settled_at = 24
const changed_at = 32
const stamp_count_at = 40
const stamps_at = 48
const extra_count_at = pages.content_size - 4
const max_stamps = (extra_count_at - stamps_at) / 8  // on the title page
const stamps_per_page = pages.content_size / 8

pub data Journal {
  settled_count: Size,  // how many pages the page file is known to have on the disk
  stamps: List<u64>,    // the page file's stamp when the journal began, and one for each change
  changed: Map<Size, Page> = Map(),
}

// Returns how many pages the page file has once the journal is written in place.
pub fn Journal.page_count(self) -> Size {
  @settled_count + @changed.count((number, _) => number >= @settled_count)
}

// Returns the stamps that the journal's own page file can have. If that began empty, the first
// stamp only stands in for one.
pub fn Journal.own_stamps(self) -> [u64] {
  if @settled_count == 0 and not @stamps.is_empty() { @stamps[1..] } else { @stamps[..] }
}

// Returns whether the journal was written for a page file that has this stamp. An earlier build's
// journal may have no stamps, and then has to be trusted.
pub fn Journal.belongs_to(self, stamp: u64) -> Bool {
  @stamps.is_empty() or @own_stamps().has(stamp)
}

// Returns a stamp for the changes so far, which is a hash of them and of all the ones before.
// Returns none if the journal has no stamps.
pub fn Journal.add_stamp(edit self) -> u64? {
  var stamp = try @stamps.last()
  for number, page in @changed { stamp = xxh.xxh64(page, seed: stamp ^ u64(number)) }
  @stamps.push(stamp)
  stamp
}

pub fn Journal.save(edit self, folder: io.Folder) {
  // Earlier builds only read the title page's stamps. So that keeps the first and the newest, which
  // are the ones that the page file is likely to have.
  var listed = copy @stamps, extra = List<u64>()
  if listed.size > max_stamps {
    extra = copy listed[1..listed.size - max_stamps + 1]
    listed.remove_range(1, 1 + extra.size)
  }

  var first: Page = pages.blank()
  first[..title.size].copy_from(title)
  pages.store_size(edit first, settled_at, @settled_count)
  pages.store_size(edit first, changed_at, @changed.size)
  pages.store_size(edit first, stamp_count_at, listed.size)
  store_stamps(edit first, stamps_at, listed)
  first.store_le32(extra_count_at, u32(extra.size))
  pages.seal(edit first, 0)
  for number, edit page in @changed { pages.seal(edit page, number) }

  folder.save_with(file_name, add => {
    add(first)
    for _, page in @changed { add(page) }
    for stamps in extra.chunks(stamps_per_page) {
      var page: Page = pages.blank()
      store_stamps(edit page, 0, stamps)
      pages.seal(edit page, 0)
      add(page)
    }
  })
}

fn store_stamps(edit page: Page, at: Size, stamps: [u64]) {
  for index, stamp in stamps { page.store_le64(at + 8 * index, stamp) }
}

fn load_stamps(page: Page, at: Size, count: Size) -> List<u64> {
  List.filled_by(count, index => page.load_le64(at + 8 * index))
}

pub fn load(folder: io.Folder) -> Journal? {
  file = folder.open(file_name) catch io.Error { reason: :missing, .. } { return none }

  // Its writer may have stopped before syncing its name, and what we show from it has to last.
  folder.sync() catch e {
    Log.line("heights: a power cut could still undo the last change: {e}")
  }

  (_, first) = read_page(file, 0)
  if not first.starts_with(title) { fail Damaged { what: "the journal is in an unknown format" } }

  stamp_count = pages.load_size(first, stamp_count_at)
  if stamp_count > max_stamps { fail Damaged { what: "the journal has too many stamps" } }

  var journal = Journal {
    settled_count: pages.load_size(first, settled_at),
    stamps: load_stamps(first, stamps_at, stamp_count),
  }

  changed_count = pages.load_size(first, changed_at)
  for position in 1..=changed_count {
    (number, page) = read_page(file, position)
    journal.changed[number] = page
  }

  extra_count = Int(first.load_le32(extra_count_at))
  var extra = List<u64>()
  for nth in 1..=extra_count.ceil_div(stamps_per_page) {
    (_, page) = read_page(file, changed_count + nth)
    extra.append(load_stamps(page, 0, min(stamps_per_page, extra_count - extra.size)))
  }

  if stamp_count > 0 {
    journal.stamps = journal.stamps[..1] + extra + journal.stamps[1..]
  }

  journal
}

// Returns whether something that isn't a journal has the journal's name.
pub fn is_name_taken(folder: io.Folder) -> Bool {
  stat = folder.stat(file_name) else return false
  if stat.kind is not :file { return true }

  (_, first) = read_page(folder.open(file_name), 0) catch Damaged(_) { return true }
  not first.starts_with(title)
}

fn read_page(file: io.File, position: Size) -> (Size, Page) {
  page = file.read_exact(position * page_size, page_size)
    else fail Damaged { what: "the journal is cut short" }
  number = pages.sealed_number(page) else fail Damaged { what: "the journal fails its checksum" }
  (number, page)
}
