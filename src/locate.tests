import random
import ./studio/canvas { Rectangle }
import ./studio/scenes { Grade, Style, Texture }
import ./studio/sitting { Look, Order }
import ./studio/trials { Trial }

fn crop_found(original_file: [u8], order: Order) -> Crop? {
  finished_file = sitting.finish(original_file, order)
  find_crop(picture.parse(original_file), picture.parse(finished_file))
}

test "a crop is found under any look, with retouching and a new backdrop" {
  original_file = sitting.photograph(120, 180)
  for look in Look.all {
    (x, y) = (7 * (Int(look) % 5) + 1, 19 - 3 * (Int(look) % 5))
    area = Rectangle { x, y, width: 85, height: 120 }
    order = Order { area, look, heals_spots: true, has_new_backdrop: true }
    expect crop_found(original_file, order) == Crop { x, y }
  }
}

test "a crop is found in each corner" {
  original_file = sitting.photograph(101, 111)
  (x, y) = (each(0, 20), each(0, 30))
  area = Rectangle { x, y, width: 81, height: 81 }
  expect crop_found(original_file, Order { area }) == Crop { x, y }
}

test "a crop is found among stripes that drown out the rest, and in a negative" {
  (texture, style) = each(
    (Texture.striped, Style.untouched),
    (Texture.striped, Style.mix),
    (Texture.fine_grain, Style.negative),
  )
  original_file = scenes.scene(each(u64(8), 72), 160, 200, :flat, texture)
  original = picture.parse(original_file)
  area = Rectangle { x: 27, y: 41, width: 100, height: 120 }
  finished_file = Grade.new(1, style).finish(original_file, area)
  expect find_crop(original, picture.parse(finished_file)) == Crop { x: 27, y: 41 }
}

fn expect_found(trial: Trial) {
  drawn = trial.draw()
  expect find_crop(picture.parse(drawn.original), picture.parse(drawn.finished)) == drawn.crop
}

test "a crop is found in a picture with no grain" {
  set_time_limit(120s)
  expect_found(Trial { seed: 2777, style: :curves, lighting: :even, texture: :smooth })
}

test "a crop is found though a new backdrop matches the old one somewhere else" {
  set_time_limit(120s)
  expect_found(Trial {
    seed: 7010,
    style: :mix_then_curves,
    lighting: :high_key,
    texture: :fine_grain,
    new_backdrop: :fine_grain,
  })
}

type Offset = Int where 0 <= it <= 12

test "a small crop of pure noise is found" (seed: u8, x: Offset, y: Offset, extra: Offset) {
  var rng = random.new(seed)
  original_file = picture.to_file(36, 24, rng.bytes(3 * 36 * 24))
  order = Order { area: Rectangle { x, y, width: 12 + extra, height: 12 }, look: :contrast }
  expect crop_found(original_file, order) == Crop { x, y }
}

test "a picture that doesn't fit has no crop, and a blank one gets some crop that fits" {
  pixels = List.filled(3 * 90 * 90, u8(128))
  blank = Picture { width: 90, height: 90, header: [], pixels }
  wide = Picture { width: 91, height: 1, header: [], pixels: pixels[..3 * 91] }
  expect find_crop(blank, wide) is none and find_crop(wide, blank) is none

  side = each(1, 4, 5, 81)
  part = Picture { width: side, height: side, header: [], pixels: pixels[..3 * side * side] }
  expect find_crop(blank, part) is some(crop) and crop.fits(blank, side, side)
}
