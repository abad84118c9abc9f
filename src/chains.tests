test "a chain has only the versions that lead to its end" {
  bases: List<Base> = [2, none, 3, none, 3]
  expect leading_to(bases, 0) == [3, 2, 0]
  expect leading_to(bases, 1) == [1]
  expect bases_first(bases) == [3, 2, 0, 1, 4]
}

test "a loop or a missing base has no order" {
  bases: List<Base> = [none, 2, each(1, 2, 3)]
  expect bases_first(bases) is none and leading_to(bases, 1) is none
}

test "a chain may be of any length" {
  count = 100_000
  bases: List<Base> = List.filled_by(count, at => if at + 1 < count { at + 1 } else { none })
  expect (try bases_first(bases)).size == count
  expect leading_to(bases, 0) == bases_first(bases)
}
