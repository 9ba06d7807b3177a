import ./helpers { above }

test "every marker of a shortened chain hangs from its end" {
  expect shortened([above(1, 2, 10), above(2, 3, -4), above(3, 4, 100)])
    == [above(1, 4, 106), above(2, 4, 96), above(3, 4, 100)]
  expect shortened([above(1, 2, 10)]) == [above(1, 2, 10)]
  expect shortened([]).is_empty()
}

test "a chain supports only the difference that it adds up to" {
  links = [above(1, 2, 10), above(2, 3, -4)]
  expect supports(links, above(1, 3, 6))
  expect not supports(links, each(above(1, 3, 7), above(1, 4, 6), above(2, 3, 6), above(3, 1, 6)))
}

test "links with a gap support nothing, and no links only a marker against itself" {
  expect not supports([above(1, 2, 10), above(5, 3, -4)], above(1, 3, 6))
  expect supports([], above(1, 1, 0)) and not supports([], above(1, 2, 0))
}
