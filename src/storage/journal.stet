// The journal holds the new pages of one change. It appears whole or not at all, and from then on
// the change counts as made. It's a title page, followed by those pages as they were sealed,
// and then by pages of any stamps that the title page has no room for.
import io
import ./pages { Damaged, Page, page_size }

pub const file_name = "journal"

const title = "heights journal 1"
const settled_at = 24
const changed_at = 32
const stamp_count_at = 40
const stamps_at = 48
const extra_count_at = pages.content_size - 4
const max_stamps = (extra_count_at - stamps_at) / 8  // on the title page
const stamps_per_page = pages.content_size / 8

pub data Journal {
  settled_count: Size,  // how many pages the page file is known to have on the disk
  stamps: Stamps,
  changed: Map<Size, Page> = Map(),
}

// ownership.stet makes these, and judges a page file by them.
pub type Stamps =
  | listed(List<u64>)  // each stamp that the journal's own page file can have, from the oldest on
  | unlisted           // An earlier build began the journal, and didn't list them.

// The same, as the journal's file has them. Earlier builds only read the title page's. So that
// keeps the first and the newest, which are the ones that the page file is likely to have.
data StoredStamps { on_title_page: List<u64>, extra: List<u64> = [] }

// A saved journal's first stamp is the one that the page file had when the journal began. An empty
// page file had none, so this fills its place.
const stand_in: u64 = 0

// Returns how many pages the page file has once the journal is written in place.
pub fn Journal.page_count(self) -> Size {
  @settled_count + @changed.count((number, _) => number >= @settled_count)
}

pub fn Journal.save(edit self, folder: io.Folder) {
  stored = StoredStamps.of(@stamps, began_empty: @settled_count == 0)
  first = @title_page(stored)
  for number, edit page in @changed { pages.seal(edit page, number) }

  folder.save_with(file_name, add => {
    add(first)
    for _, page in @changed { add(page) }
    for stamps in stored.extra.chunks(stamps_per_page) { add(extra_page(stamps)) }
  })
}

fn Journal.title_page(self, stored: StoredStamps) -> Page {
  var page: Page = pages.blank()
  page[..title.size].copy_from(title)
  pages.store_size(edit page, settled_at, @settled_count)
  pages.store_size(edit page, changed_at, @changed.size)
  pages.store_size(edit page, stamp_count_at, stored.on_title_page.size)
  store_stamps(edit page, stamps_at, stored.on_title_page)
  page.store_le32(extra_count_at, u32(stored.extra.size))
  pages.seal(edit page, 0)
  page
}

fn extra_page(stamps: [u64]) -> Page {
  var page: Page = pages.blank()
  store_stamps(edit page, 0, stamps)
  pages.seal(edit page, 0)
  page
}

pub fn load(folder: io.Folder) -> Journal? {
  file = folder.open(file_name) catch io.Error { reason: :missing, .. } { return none }

  // Its writer may have stopped before syncing its name, and what we show from it has to last.
  folder.sync() catch e {
    Log.line("heights: a power cut could still undo the last change: {e}")
  }

  (_, first) = read_page(file, 0)
  if not first.starts_with(title) { fail Damaged { what: "the journal is in an unknown format" } }

  stamp_count = pages.load_size(first, stamp_count_at)
  if stamp_count > max_stamps { fail Damaged { what: "the journal has too many stamps" } }

  settled_count = pages.load_size(first, settled_at)
  changed_count = pages.load_size(first, changed_at)
  var changed = Map<Size, Page>()
  for position in 1..=changed_count {
    (number, page) = read_page(file, position)
    changed[number] = page
  }

  stored = StoredStamps {
    on_title_page: load_stamps(first, stamps_at, stamp_count),
    extra: read_extra_stamps(file, changed_count + 1, Int(first.load_le32(extra_count_at))),
  }

  Journal { settled_count, stamps: stored.stamps(began_empty: settled_count == 0), changed }
}

// Returns whether something that isn't a journal has the journal's name.
pub fn is_name_taken(folder: io.Folder) -> Bool {
  stat = folder.stat(file_name) else return false
  if stat.kind is not :file { return true }

  (_, first) = read_page(folder.open(file_name), 0) catch Damaged(_) { return true }
  not first.starts_with(title)
}

fn read_page(file: io.File, position: Size) -> (Size, Page) {
  page = file.read_exact(position * page_size, page_size)
    else fail Damaged { what: "the journal is cut short" }
  number = pages.sealed_number(page) else fail Damaged { what: "the journal fails its checksum" }
  (number, page)
}

// `start` is the position of their first page.
fn read_extra_stamps(file: io.File, start: Size, count: Size) -> List<u64> {
  var extra = List<u64>()
  for position in start..start + count.ceil_div(stamps_per_page) {
    (_, page) = read_page(file, position)
    extra.append(load_stamps(page, 0, min(stamps_per_page, count - extra.size)))
  }

  extra
}

fn StoredStamps.of(stamps: Stamps, began_empty: Bool) -> StoredStamps {
  :listed(own) = stamps else return StoredStamps { on_title_page: [] }
  all: List<u64> = if began_empty { [stand_in] + own } else { own }
  if all.size <= max_stamps { return StoredStamps { on_title_page: all } }

  newest_at = all.size - max_stamps + 1
  StoredStamps { on_title_page: all[..1] + all[newest_at..], extra: all[1..newest_at] }
}

fn StoredStamps.stamps(self, began_empty: Bool) -> Stamps {
  if @on_title_page.is_empty() { return :unlisted }

  later = @extra + @on_title_page[1..]
  :listed(if began_empty { later } else { @on_title_page[..1] + later })
}

fn store_stamps(edit page: Page, at: Size, stamps: [u64]) {
  for index, stamp in stamps { page.store_le64(at + 8 * index, stamp) }
}

fn load_stamps(page: Page, at: Size, count: Size) -> List<u64> {
  List.filled_by(count, index => page.load_le64(at + 8 * index))
}
