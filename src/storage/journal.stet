// The journal holds the new pages of one change. It appears whole or not at all, and from then on
// the change counts as made. It's a title page, followed by those pages as they were sealed.
import io
import ./pages { Damaged, Page, page_size }

pub const file_name = "journal"

const title = "heights journal 1"
const settled_at = 24
const changed_at = 32

// `settled_count` is how many pages the page file is known to have on the disk.
pub data Journal { settled_count: Size, changed: Map<Size, Page> = Map() }

pub fn Journal.save(edit self, folder: io.Folder) {
  var first: Page = pages.blank()
  first[..title.size].copy_from(title)
  pages.store_size(edit first, settled_at, @settled_count)
  pages.store_size(edit first, changed_at, @changed.size)
  pages.seal(edit first, 0)
  for number, edit page in @changed { pages.seal(edit page, number) }

  folder.save_with(file_name, add => {
    add(first)
    for _, page in @changed { add(page) }
  })
}

pub fn load(folder: io.Folder) -> Journal? {
  file = folder.open(file_name) catch io.Error { reason: :missing, .. } { return none }
  (_, first) = read_page(file, 0)
  if not first.starts_with(title) { fail Damaged { what: "the journal is in an unknown format" } }

  var journal = Journal { settled_count: pages.load_size(first, settled_at) }
  for position in 1..=pages.load_size(first, changed_at) {
    (number, page) = read_page(file, position)
    journal.changed[number] = page
  }

  journal
}

fn read_page(file: io.File, position: Size) -> (Size, Page) {
  page = file.read_exact(position * page_size, page_size)
    else fail Damaged { what: "the journal is cut short" }
  number = pages.sealed_number(page) else fail Damaged { what: "the journal fails its checksum" }
  (number, page)
}
