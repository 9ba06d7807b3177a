import file_details
import io
import system { FakeDisk, FakeLog }
import ./differences { Difference, MarkerId }
import ./storage/pages { page_size }
import ./storage/tables { Tables }
import ./survey { Survey }

pub fn above(marker: Size, base: Size, mm: i128) -> Difference {
  Difference { marker: MarkerId(marker), base: MarkerId(base), mm }
}

pub fn empty_tables() -> Tables {
  tables.create("dig")
  Tables.open("dig", :writing)
}

// What `change` commits is saved in the journal, and nothing is written in place, as if it were
// killed in between.
pub fn while_stuck(change: fn()) {
  file_details.chmod("dig/pages", 0o444)
  change()
  file_details.chmod("dig/pages", 0o644)
}

// Leaves what an init does if the disk has room for the journal, but not for the page file. That
// happens on a disk of its own, so that this can be called on a scenario's machine too.
pub fn leave_journal_of_init() {
  (file, journal) = with Fs, Disk, FileInfo, FileControl = FakeDisk.new(), Log = FakeLog {} {
    Fs.free_bytes = 2 * page_size
    tables.create("dig")
    (io.read("dig/pages"), io.read("dig/journal"))
  }

  io.make_folders("dig")
  io.save("dig/pages", file)
  io.save("dig/journal", journal)
}

// Makes a store in which nail was at 420 and is now at 402, and returns its pages from before that.
// Nail and reading 1 are on other pages than a later reading between p200 and q200.
pub fn back_up_and_correct_nail() -> List<u8> {
  survey.create("dig")
  var site = Survey.open("dig", :writing)
  _ = site.record("nail", "hearth", 420)
  for n in 1..=200 { _ = site.record("p{n}", "q{n}", 1) }
  site.commit()
  backup = io.read("dig/pages")

  _ = site.withdraw(1)
  expect site.record("nail", "hearth", 402).number == 202
  site.commit()
  backup
}
