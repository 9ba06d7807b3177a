import system { FakeDisk, FakeLog }
import xxh

with Fs, Disk, FileInfo, FileControl = FakeDisk.new(), Log = FakeLog {}

test "tables that grow side by side keep their records, through two levels of directories" {
  count = directory_size * Table.name_index.per_page() + 100
  create("dig")
  var tables = Tables.open("dig", :writing)
  for index in 0..count {
    expect tables.append(:name_index, u64(index).le_bytes()) == index
    if index < 1000 {
      expect tables.append(:markers, u64(2 * index).le_bytes()) == index
    }
  }

  tables.commit()
  _ = take tables

  // A store this large is too big to keep beside old_stores.tests, so this stands in for one. It's
  // the hash of what the first build wrote, which the rest of this test reads. That build left
  // zeros in place of the stamp.
  var unstamped = copy Fs.files["dig/pages"]
  var header: pages.Page = copy unstamped[..pages.page_size]
  store_size(edit header, content_size - 8, 0)
  pages.seal(edit header, 0)
  unstamped[..pages.page_size].copy_from(header)
  expect xxh.xxh64(unstamped) == 7_113_559_934_137_300_928

  var reopened = Tables.open("dig", :reading)
  expect Table.all.map(table => reopened.count(table)) == [1000, 0, count, 0]
  for index in 0..count {
    expect reopened.read(:name_index, index, record => load_size(record, 0)) == index
    if index < 1000 {
      expect reopened.read(:markers, index, record => load_size(record, 0)) == 2 * index
    }
  }

  expect reopened.read(:markers, 1000, record => record.size) fails Damaged { .. }
}

test "a store is made once, and has to be made before it's opened" {
  expect Tables.open("dig", each(Access.all)) fails OpenError.no_store
  create("dig")
  expect create("dig") fails OpenError.already_exists
}

test "a file that has lost whole pages is reported" {
  create("dig")
  var tables = Tables.open("dig", :writing)
  _ = tables.append(:markers, [1])
  tables.commit()
  _ = take tables
  Fs.files["dig/pages"].truncate(pages.page_size)
  expect Tables.open("dig", :reading) fails Damaged { .. }
}

test "a page file or a journal in a later build's format is refused, and not misread" {
  create("dig")
  var header: pages.Page = copy Fs.files["dig/pages"]
  header[title.size - 1] = '3'
  pages.seal(edit header, 0)
  Fs.files["dig/pages"] = header
  expect Tables.open("dig", :reading) fails Damaged { what: "the pages are in an unknown format" }

  var first: pages.Page = pages.blank()
  first[..17].copy_from("heights journal 2")
  pages.seal(edit first, 0)
  Fs.files["dig/journal"] = first
  expect Tables.open("dig", :reading) fails Damaged { what: "the journal is in an unknown format" }
}

test "a store keeps the title that earlier builds know until it has had a tolerance" {
  create("dig")
  var tables = Tables.open("dig", :writing)
  for (tolerance, version) in [(0, 1), (5, 2), (0, 2)] {
    tables.set_tolerance(tolerance)
    tables.commit()
    expect Fs.files["dig/pages"].starts_with("heights pages {version}")
  }
}

test "the tolerance is where existing stores have it" {
  create("dig")
  var tables = Tables.open("dig", :writing)
  tables.set_tolerance(5)
  tables.commit()
  expect Fs.files["dig/pages"].load_le64(88) == 5
}

test "a tolerance that no command could have set is reported as damage" {
  create("dig")
  var tables = Tables.open("dig", :writing)
  tables.pager.write(0, tolerance_at, (u64(1) << 63).le_bytes())
  expect tables.tolerance() fails Damaged { what: "the tolerance is out of range" }
}
