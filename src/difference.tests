import random
import ./audit
import ./crop { Crop }
import ./helpers { noisy_file }
import ./studio/canvas { Rectangle, whole_of }
import ./studio/scenes
import ./studio/sitting { Look, Order }
import ./studio/trials

fn round_trip(original: [u8], finished: [u8]) -> List<u8> {
  unpack(original, pack(original, finished).file).finished_file
}

type SmallSide = Int where 1 <= it <= 20

test "any two pictures give the finished one back" (
  seeds: (u8, u8),
  before: (SmallSide, SmallSide),
  after: (SmallSide, SmallSide),
) {
  original = noisy_file(seeds.0, before.0, before.1)
  finished = noisy_file(seeds.1, after.0, after.1)
  expect round_trip(original, finished) == finished
}

test "a picture of several bands comes back" {
  (original, finished) = (noisy_file(1, 3, 600), noisy_file(2, 2, each(256, 257, 513)))
  expect round_trip(original, finished) == finished
}

test "the finished picture's header comes back as it was" {
  original = noisy_file(1, 2, 2)
  finished = "P6\t# retouched by Ann\n01 1\r\n200 abc"
  expect round_trip(original, finished) == finished.bytes
}

test "an original that differs in any one byte is refused" {
  original = noisy_file(1, 4, 4)
  file = pack(original, noisy_file(2, 1, 1)).file
  for at in 0..original.size {
    var other = copy original
    other[at] ^= 1
    expect unpack(other, file) fails :wrong_original
  }
}

test "the refusal says which input is at fault" {
  good = noisy_file(1, 1, 1)
  expect pack("GIF89a", good) fails :bad_original(:not_ppm)
  expect pack(good, good[..good.size - 1]) fails :bad_finished(:too_few_pixels)
  expect unpack(good, good) fails :not_a_difference
  expect unpack(good, pack(good, good).file[..40]) fails :damaged
}

// This mends the file's own checksum, so that the damage reaches the decoder.
test "a forged difference is refused, or gives the right picture" (changes: List<(u16, u8)>) {
  (original, finished) = (noisy_file(1, 20, 4), noisy_file(1, 18, 3))
  var file = encode(original, finished)
  end = file.size - 8
  for (place, byte) in changes { file[Int(place) % end] = byte }
  file.store_le64(end, container.checksum(file[..end]))
  restored = unpack(original, file) catch _ { return }
  expect restored.finished_file == finished
}

test "forged sizes are refused before they're used" {
  original = noisy_file(1, 4, 4)
  file = pack(original, original).file
  honest = container.parse(file).contents
  forged = each(
    Contents { ..honest, header: "P6 16777216 256 255\n", crop: none },
    Contents { ..honest, header: "P6 4 4 255\n!" },
    Contents { ..honest, crop: Crop { x: 1, y: 0 } },
    Contents { ..honest, bands: honest.bands + honest.bands },
    Contents { ..honest, finished_checksum: 0 },
  )
  expect unpack(original, forged.to_file()) fails :damaged
}

test "the framing is only the header, the checksums and a few bytes for each band" {
  (original, finished) = (noisy_file(1, 20, 600), noisy_file(each(u8(1), 2), 20, 600))
  packed = pack(original, finished)
  totals = packed.ledger.totals()
  expect totals.colors + totals.original + totals.neighbors + totals.framing == packed.file.size

  // 28 fixed bytes, 15 for the PPM header and 3 for the crop. The colors and each of three bands
  // have a size of 1 to 3 bytes, and a band has up to 4 of padding. Rounding down loses up to 2.
  expect 46 + 4 <= totals.framing <= 46 + 4 * 3 + 3 * 4 + 2
}

test "the plain decoder agrees, on any two small pictures" (
  seeds: (Bool, Bool),
  before: (SmallSide, SmallSide),
  after: (SmallSide, SmallSide),
) {
  original = noisy_file(u8(Int(seeds.0)), before.0, before.1)
  finished = noisy_file(u8(Int(seeds.1)), after.0, after.1)
  expect audit.agreed_picture(original, pack(original, finished).file) == finished
}

// This is two bands high. It has a crop, a mix, and an area that suits each of the six modes.
fn patchwork() -> (List<u8>, List<u8>) {
  original_file = noisy_file(7, 20, 280)
  original = picture.parse(original_file) catch _ { panic("it's a picture") }
  var rng = random.new(8), pixels = List<u8>()
  for y in 0..272 {
    for x in 0..18 {
      pixel = original.span(1 + x, 5 + y, 1)
      shared = u8(rng.below(9))
      for channel in 0..3 {
        painted = pixel[(channel + 1) % 3]
        pixels.push(match y / 16 {
          1 => painted +% u8(Int(rng.chance(0.1)))
          3 => painted +% shared
          5 | 6 => 77
          7 => 77 + u8(rng.below(3))
          8 | 16 => 77 + shared
          else => painted
        })
      }
    }
  }

  (original_file, picture.to_file(18, 272, pixels))
}

test "the plain decoder agrees, on a picture that uses every mode" {
  set_time_limit(120s)
  (original, finished) = patchwork()
  packed = pack(original, finished)
  expect Set.of(packed.ledger.tiles.map(tile => "{tile.mode}")).size == 6
  expect audit.agreed_picture(original, packed.file) == finished
}

fn ledger_for(order: Order) -> Ledger {
  original = sitting.photograph(240, 360)
  pack(original, sitting.finish(original, order)).ledger
}

const close_up = Rectangle { x: 21, y: 30, width: 192, height: 240 }

test "a crop alone costs next to nothing" {
  ledger = ledger_for(Order { area: close_up })
  expect ledger.crop == Crop { x: 21, y: 30 }
  expect ledger.file_size <= 150
}

// The finished picture has 138,240 bytes.
test "a change of colors costs little more than its tables" {
  set_time_limit(120s)
  ledger = ledger_for(Order { area: close_up, look: each(Look.contrast, :warm, :film, :sepia) })
  totals = ledger.totals()
  expect totals.colors <= 1500 and totals.original + totals.neighbors <= 2000
}

test "a tone curve that turns back costs only its tables" {
  set_time_limit(120s)
  original = sitting.photograph(120, 180)
  pixels = picture.parse(original).pixels.map(sample => u8((Int(sample) - 110).abs()))
  expect pack(original, picture.to_file(120, 180, pixels)).file.size <= 400
}

test "a new backdrop with the old one's stripes leaves the sitter nearly free" {
  set_time_limit(120s)
  original = scenes.scene(1, 160, 160, :even, :striped)
  sitter = scenes.Grade.new(1, :curves).finish(original, whole_of(original))
  backdrop = scenes.scene(2, 160, 160, :even, :striped)
  ledger = pack(original, trials.cut_out(sitter, backdrop)).ledger

  // These are the 16 tiles in the middle of the oval.
  sitter_tiles = [3, 4, 5, 6].flat_map(row => copy ledger.tiles.chunk(row, 10)[3..7])
  expect sitter_tiles.sum(tile => tile.spent) <= 16 * coder.parts_per_byte
}

test "healed spots cost bytes in their own tiles and nowhere else" {
  ledger = ledger_for(Order { area: close_up, heals_spots: true })
  costly = ledger.tiles.filter(tile => tile.mode.form is not :exact)
  expect 4 <= costly.size <= 4 * 4
  expect costly.sum(tile => tile.spent) * 10 > ledger.tiles.sum(tile => tile.spent) * 9
}

test "a new backdrop costs the same, whatever the old one was" {
  set_time_limit(120s)
  original_file = sitting.photograph(240, 360)
  order = Order { area: close_up, has_new_backdrop: true }
  finished = sitting.finish(original_file, order)

  // The first 50 columns of these rows are all backdrop, and hold the crop's first column of tiles.
  var scribbled = copy original_file, rng = random.new(1)
  for y in 0..220 {
    scribbled.last_items(3 * 240 * 360).chunk(y, 3 * 240)[..150].copy_from(rng.bytes(150))
  }

  (usual, other) = (pack(original_file, finished).ledger, pack(scribbled, finished).ledger)
  for row in 0..11 {
    expect usual.tiles[12 * row].mode.predictor == :neighbors
    expect usual.tiles[12 * row] == other.tiles[12 * row]
  }

  expect usual.tiles[12 * 7 + 6].mode.predictor == :original  // the nose
}
