import /src/picture

test "a new backdrop leaves the face alone" {
  original_file = sitting.photograph(20, 30)
  original = picture.parse(original_file)
  file = with_backdrop(original_file, original_file, 0, 0, 1)
  expect picture.parse(file).span(8, 12, 4) == original.span(8, 12, 4)
  expect picture.parse(file).span(0, 0, 1) != original.span(0, 0, 1)
}
