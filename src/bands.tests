import random

fn noise(seed: Int, width: Side, rows: Side) -> List<u8> {
  var rng = random.new(u64(seed))
  rng.bytes(3 * width * rows)
}

fn source_of(width: Side, rows: Side, pixels: [u8], crop: Crop?) -> Source {
  original = Picture { width, height: rows, header: [], pixels }
  Source { original, crop, painter: Painter.new(colors.Adjustment.unchanged()) }
}

// Returns the size of the stream and the tiles' modes, once the pixels have come back.
fn round_trip(source: Source, width: Side, top: Size, pixels: [u8]) -> (Size, List<Mode>) {
  stream = encode(source, width, top, pixels)
  var decoded = List.filled(pixels.size, u8(0))
  found = decode(source, width, top, stream, edit decoded)
  expect decoded == pixels

  // The tiles account for the whole stream, apart from the padding in its last word.
  expect found.tiles.sum(tile => tile.spent) + found.padding == stream.size * coder.parts_per_byte
  expect 0 <= found.padding <= 4 * coder.parts_per_byte
  (stream.size, found.tiles.map(tile => tile.mode))
}

type SmallSide = Int where 1 <= it <= 35

test "a band of any shape reads back" (
  width: SmallSide,
  rows: SmallSide,
  edits: List<(u16, u8)>,
  has_crop: Bool,
) {
  original = noise(1, 40, 40)
  source = source_of(40, 40, original, if has_crop { Crop { x: 5, y: 2 } } else { none })
  var pixels = List<u8>()
  for y in 0..rows { pixels.extend(source.original.span(5, 2 + 3 + y, width)) }
  for (place, sample) in edits { pixels[Int(place) % pixels.size] = sample }
  (_, modes) = round_trip(source, width, 3, pixels)
  expect modes.size == tiles.count(width) * tiles.count(rows)
}

test "a replaced backdrop uses its neighbors, and the rest uses the original" {
  original = noise(2, 64, 32)
  var pixels = copy original
  for y in 0..32 { pixels.chunk(y, 3 * 64)[3 * 32..].fill(90) }
  (size, modes) = round_trip(source_of(64, 32, original, Crop { x: 0, y: 0 }), 64, 0, pixels)
  row: List<predictors.Predictor> = [:original, :original, :neighbors, :neighbors]
  expect modes.map(mode => mode.predictor) == row + row

  // The columns on each side of the seam have 192 noisy samples. The old backdrop has 3,072.
  expect size < 300
}

test "a tile can't use an original that has no crop" {
  original = noise(3, 4, 4)
  stream = encode(source_of(4, 4, original, Crop { x: 0, y: 0 }), 4, 0, original)
  var decoded = copy original
  expect decode(
    source_of(4, 4, original, none),
    4,
    0,
    stream,
    edit decoded,
  ) fails coder.BadStream {}
}
