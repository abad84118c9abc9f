test "a header may have comments and any blanks" {
  header = "P6 # from the lab\r\n2\t1\n#\n255\n"
  file = concat([header, "\n #abc"])
  picture = parse(file)
  expect picture.width == 2 and picture.height == 1
  expect picture.header == header.bytes and picture.pixels == "\n #abc".bytes
  expect picture.span(1, 0, 1) == "abc".bytes
}

test "a file that this program makes reads back" (width: u8, height: u8) {
  (columns, rows) = (Int(width % 8) + 1, Int(height % 8) + 1)
  pixels = List.filled_by(3 * columns * rows, i => u8(i))
  file = to_file(columns, rows, pixels)
  picture = parse(file)
  expect picture.width == columns and picture.height == rows and picture.pixels == pixels
}

test "each kind of bad file is named" {
  expect parse("") fails :not_ppm
  expect parse("P3 1 1 255 1 2 3") fails :not_ppm
  expect parse("P61 1 255 abc") fails :bad_header
  expect parse("P6 1 -1 255 abc") fails :bad_header
  expect parse("P6 1 1 0 abc") fails :bad_header
  expect parse("P6 1 1 255") fails :bad_header
  expect parse("P6 1 1 # never ends") fails :bad_header
  expect parse("P6 99999999999999999999 1 255 abc") fails :bad_header
  expect parse("P6 0 1 255 ") fails :bad_size
  expect parse("P6 1 16777217 255 abc") fails :bad_size
  expect parse("P6 1 1 65535 aabbcc") fails :deep_samples
  expect parse("P6 16777216 16777216 255 abc") fails :too_few_pixels
  expect parse("P6 1 1 255 abcd") fails :trailing_bytes
}
