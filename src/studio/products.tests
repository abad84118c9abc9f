test "sharpening, worked by hand" {
  grays: List<u8> = [80, 80, 80, 80, 120, 80, 80, 80, 80]
  soft = picture.to_file(3, 3, grays.flat_map(gray => List.filled(3, gray)))
  sharp = sharpen(picture.parse(soft))
  expect picture.parse(sharp).pixels.chunks(3).map(pixel => pixel[1])
    == [80, 75, 80, 75, 140, 75, 80, 75, 80]
}

test "a new backdrop leaves the face alone" {
  original_file = sitting.photograph(20, 30)
  original = picture.parse(original_file)
  file = with_backdrop(original, original, 0, 0, 1)
  expect picture.parse(file).span(8, 12, 4) == original.span(8, 12, 4)
  expect picture.parse(file).span(0, 0, 1) != original.span(0, 0, 1)
}
