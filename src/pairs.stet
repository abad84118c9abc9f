// Collects the pixels that the colors are learned from. A replaced backdrop can be most of a
// picture, so they come only from patches where both pictures show the same fine detail.
import parallel
import ./crop { Crop }
import ./picture { Picture }

// The same pixel in both pictures.
pub data Pair { original: [u8; 3], finished: [u8; 3] }

// A patch is a square of this many pixels.
const side = 4

// A large picture's patches are spaced out, so that there are about this many.
const wanted_patches = 1 << 14

pub fn collect(original: Picture, crop: Crop, finished: Picture) -> List<Pair> {
  spacing = max((finished.width * finished.height / wanted_patches).isqrt(), side)
  (across, down) = (finished.width - side + spacing, finished.height - side + spacing)
  rows = parallel.filled_by(down / spacing, row => {
    var same = List<Pair>(), reversed = List<Pair>()
    for column in 0..across / spacing {
      patch = patch_at(original, crop, finished, column * spacing, row * spacing)
      match compare_detail(patch) {
        :same => same.extend(patch)
        :reversed => reversed.extend(patch)
        :unrelated => {}
      }
    }

    Found { same, reversed }
  })

  // Reversed patches are only there by chance, unless the picture is a negative.
  if rows.sum(row => row.reversed.size) > rows.sum(row => row.same.size) {
    rows.flat_map(row => row.reversed)
  } else {
    rows.flat_map(row => row.same)
  }
}

data Found { same: List<Pair>, reversed: List<Pair> }

type Patch = [Pair; side * side]

fn patch_at(original: Picture, crop: Crop, finished: Picture, x: Int, y: Int) -> Patch {
  var patch = [Pair { original: [0; 3], finished: [0; 3] }; side * side]
  for row in 0..side {
    before = original.span(crop.x + x, crop.y + y + row, side)
    after = finished.span(x, y + row, side)
    for column in 0..side {
      patch[row * side + column].original.copy_from(before.chunk(column, 3))
      patch[row * side + column].finished.copy_from(after.chunk(column, 3))
    }
  }

  patch
}

type Likeness = same | reversed | unrelated

// Tests whether the changes in brightness from pixel to pixel have a correlation beyond ±0.7.
fn compare_detail(patch: Patch) -> Likeness {
  var products = 0, original_squares = 0, finished_squares = 0
  for line in 0..side {
    for step in 1..side {
      (along, down) = (line * side + step, step * side + line)
      for (from, to) in [(along - 1, along), (down - side, down)] {
        before = brightness(patch[to].original) - brightness(patch[from].original)
        after = brightness(patch[to].finished) - brightness(patch[from].finished)
        products += before * after
        original_squares += before * before
        finished_squares += after * after
      }
    }
  }

  if 2 * products * products <= original_squares * finished_squares { return :unrelated }
  if products > 0 { :same } else { :reversed }
}

pub fn brightness(pixel: [u8; 3]) -> Int { Int(pixel[0]) + 2 * Int(pixel[1]) + Int(pixel[2]) }
