import system { FakeDisk, FakeLog }
import ./journal { Stamps }

with Fs, Disk, FileInfo, FileControl = FakeDisk.new(), Log = FakeLog {}

fn stamped_page(stamp: u64) -> Page {
  var page: Page = pages.blank()
  page.store_le64(stamp_at, stamp)
  pages.seal(edit page, 0)
  page
}

// Judges a file of one page, beside a journal that would give it the stamp `new_stamp`.
fn origin_with(first: Page, stamps: Stamps, new_stamp: u64) -> Origin {
  Fs.files["dig/pages"] = copy first
  folder = io.Folder.open_to_edit("dig")
  var left = Journal { settled_count: 1, stamps }
  left.changed[0] = stamped_page(new_stamp)
  left.save(folder)

  file = folder.open("pages")
  origin_of(file, journal_for(folder, file))
}

test "a journal's own page file has a stamp that it lists" {
  expect origin_with(stamped_page(each(5, 6)), :listed([5, 6]), 6) == :own
  expect origin_with(stamped_page(each(0, 7)), :listed([5, 6]), 6) == :foreign
}

test "a journal that lists no stamps is trusted, unless its store never had one" {
  expect origin_with(stamped_page(each(0, 5, 7)), :unlisted, 5) == :own
  expect origin_with(stamped_page(0), :unlisted, 0) == :own
  expect origin_with(stamped_page(7), :unlisted, 0) == :foreign
}

test "whatever a journal lists, it can't tell whose a ruined first page is" {
  expect origin_with(pages.blank(), each(Stamps.listed([5, 6]), Stamps.unlisted), 6) == :unknown
}
