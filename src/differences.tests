import ./helpers { above }

test "markers are compared through their root" {
  expect between(above(1, 0, 30), above(2, 0, 100)) == above(1, 2, -70)
  expect between(above(1, 0, 30), above(2, 9, 100)) is none
}

test "with no tolerance, a reading within a group has to agree exactly" {
  (first, second) = (above(1, 0, 130), above(2, 0, 100))
  expect judge(above(1, 2, 30), first, second, 0) == :agrees(above(1, 2, 30))
  expect judge(above(1, 2, each(29, 31, -30)), first, second, 0) == :conflicts(above(1, 2, 30))
}

test "a reading may be out by the tolerance in either direction, and by no more" {
  (first, second) = (above(1, 0, 130), above(2, 0, 100))
  expect judge(above(1, 2, each(25..=35)), first, second, 5) == :agrees(above(1, 2, 30))
  expect judge(above(1, 2, each(24, 36, -30)), first, second, 5) == :conflicts(above(1, 2, 30))
}

test "a reading across groups says how their roots differ" {
  expect judge(above(1, 2, 5), above(1, 0, 30), above(2, 9, 100), each(0, 5))
    == :joins(above(0, 9, 75))
}
