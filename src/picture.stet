// Reads a picture from a binary PPM file: "P6", the width, the height and the largest sample value,
// and then a byte each of red, green and blue for every pixel, row by row from the top left.

must not panic

// This is far more than any camera makes, and keeps every product of sides well inside an Int.
pub const max_side = 1 << 24

pub type Side = Int where 1 <= it <= max_side

// A view of a file's bytes. The header is kept, comments and all, so that the file can be rebuilt.
pub data Picture { width: Side, height: Side, header: [u8], pixels: [u8] }
  where pixels.size == 3 * width * height

// The part of a PPM file that comes before the pixels.
pub data Header { width: Side, height: Side, size: Size }

pub table Problem | message: Str {
  not_ppm         | "it isn't a binary PPM (P6) picture"
  bad_header      | "its PPM header is damaged"
  bad_size        | "its width and height must be from 1 to 16,777,216"
  deep_samples    | "it has 16-bit samples, and only 8-bit ones are supported"
  too_few_pixels  | "it ends before its last pixel"
  trailing_bytes  | "it has more bytes after its last pixel"
}

pub fn parse(file: [u8]) -> Picture fails Problem {
  // No byte of the file is dropped.
  claim if succeeds { result.header + result.pixels == file }

  header = parse_header(file)
  pixels = file[header.size..]
  needed = 3 * header.width * header.height
  if pixels.size < needed { fail :too_few_pixels }
  if pixels.size > needed { fail :trailing_bytes }
  Picture { width: header.width, height: header.height, header: file[..header.size], pixels }
}

pub fn parse_header(file: [u8]) -> Header fails Problem {
  claim if succeeds { result.size <= file.size }

  if not file.starts_with("P6") { fail :not_ppm }
  (width, after_width) = read_number(file, 2)
  (height, after_height) = read_number(file, after_width)
  (largest_sample, end) = read_number(file, after_height)
  if largest_sample < 1 or largest_sample > 65535 { fail :bad_header }
  if largest_sample > 255 { fail :deep_samples }

  // Exactly one blank ends the header, since the first pixel may look like another.
  if end == file.size or not blanks.has(file[end]) { fail :bad_header }
  Header {
    width: Side.of(width) else fail :bad_size,
    height: Side.of(height) else fail :bad_size,
    size: end + 1,
  }
}

const blanks = ascii_set(" \t\n\r\u{b}\u{c}")
const line_ends = ascii_set("\n\r")
const digits = ascii_set("0123456789")

// Reads the number that follows some blanks and comments, and returns it with its end.
fn read_number(file: [u8], from: Size) -> (Int, Size) fails Problem {
  require from <= file.size
  claim if succeeds { result.1 <= file.size }

  var start = file.skip(from, blanks)
  while start < file.size and file[start] == '#' {
    start = file.skip(start + file[start..].find_in_or_end(line_ends), blanks)
  }

  if start == from { fail :bad_header }
  end = file.skip(start, digits)
  (file[start..end].parse_digits(10) else fail :bad_header, end)
}

// Returns the file of a picture that this program made.
pub fn to_file(width: Side, height: Side, pixels: [u8]) -> List<u8> {
  concat(["P6\n{width} {height}\n255\n", pixels])
}

// Returns `count` pixels of row y, from column x on.
pub fn Picture.span(self, x: Int, y: Int, count: Int) -> [u8] {
  require 0 <= x <= @width, 0 <= count <= @width - x, 0 <= y < @height
  claim result.size == 3 * count

  start = 3 * (y * @width + x)
  @pixels[start..start + 3 * count]
}
