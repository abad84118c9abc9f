test "a gap in a table is filled with a straight line" {
  var entries = List<Int?>.filled(256, none)
  (entries[10], entries[14]) = (20, 10)
  expect [0, 5, 10, 11, 13, 14, 255].map(sample => seen_or_between(entries, sample))
    == [0, 10, 20, 18, 13, 10, 255]
}
