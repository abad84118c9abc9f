test "sharpening, worked by hand" {
  grays: List<u8> = [80, 80, 80, 80, 120, 80, 80, 80, 80]
  soft = picture.to_file(3, 3, grays.flat_map(gray => List.filled(3, gray)))
  sharp = sharpened(soft)
  expect picture.parse(sharp).pixels.chunks(3).map(pixel => pixel[1])
    == [80, 75, 80, 75, 140, 75, 80, 75, 80]
}
