import ./differences { Difference, MarkerId }

pub fn above(marker: Size, base: Size, mm: i128) -> Difference {
  Difference { marker: MarkerId(marker), base: MarkerId(base), mm }
}
