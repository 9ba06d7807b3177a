import system { FakeDisk, FakeLog }

with Fs, Disk, FileInfo, FileControl = FakeDisk.new(), Log = FakeLog {}

// Checks that the journal reads back, and returns the numbers at these places in its title page.
fn saved_numbers(settled_count: Size, stamps: Stamps, places: [Size]) -> List<Int> {
  folder = io.Folder.open_or_create("dig")
  var saved = Journal { settled_count, stamps }
  saved.changed[0] = pages.blank()
  saved.save(folder)
  expect load(folder) == saved

  title_page = Fs.files["dig/journal"][..page_size]
  places.map(at => Int(title_page.load_le64(at)))
}

test "a long journal's stamps read back in order, and an earlier build finds the first and newest" {
  count = each(504, 505, 1014, 1015)
  stamps = List.filled_by(count, index => u64(index + 1))
  expect saved_numbers(1, :listed(stamps), [40, 48, 56, 4072]) == [504, 1, count - 502, count]
}

test "a journal whose page file began empty is saved with a stand-in for its first stamp" {
  count = each(503, 504)
  stamps = List.filled_by(count, index => u64(index + 1))
  expect saved_numbers(0, :listed(stamps), [40, 48, 56, 4072]) == [504, 0, count - 502, count]
}

test "a journal that lists no stamps is saved with none" {
  expect saved_numbers(each(0, 1), :unlisted, [40, 48]) == [0, 0]
}
