import file_details
import ./differences { Difference, MarkerId }
import ./storage/tables { Tables }

pub fn above(marker: Size, base: Size, mm: i128) -> Difference {
  Difference { marker: MarkerId(marker), base: MarkerId(base), mm }
}

pub fn empty_tables() -> Tables {
  tables.create("dig")
  Tables.open("dig", :writing)
}

// What `change` commits is saved in the journal, and nothing is written in place, as if it were
// killed in between.
pub fn while_stuck(change: fn()) {
  file_details.chmod("dig/pages", 0o444)
  change()
  file_details.chmod("dig/pages", 0o644)
}
