import ./differences { Difference, MarkerId }
import ./storage/tables { Tables }

pub fn above(marker: Size, base: Size, mm: i128) -> Difference {
  Difference { marker: MarkerId(marker), base: MarkerId(base), mm }
}

pub fn empty_tables() -> Tables {
  tables.create("dig")
  Tables.open("dig", :writing)
}
