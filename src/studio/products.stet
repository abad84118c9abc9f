// Sharpens a retouched picture into a master, and cuts and tones that into a lab's products.
import random
import /src/picture { Picture }
import ./sitting { Color, Order, blend, draw, per_channel }

fn color_at(from: Picture, x: Int, y: Int) -> Color {
  pixel = from.span(x.clamp(0, from.width - 1), y.clamp(0, from.height - 1), 1)
  [F64(pixel[0]), F64(pixel[1]), F64(pixel[2])]
}

// Each sample becomes 1.5 times itself, less half the mean of its four neighbors.
pub fn sharpen(soft: Picture) -> List<u8> {
  draw(soft.width, soft.height, 0, (x, y, edit _rng) => {
    across = blend(color_at(soft, x - 1, y), color_at(soft, x + 1, y), 0.5)
    down = blend(color_at(soft, x, y - 1), color_at(soft, x, y + 1), 0.5)
    blend(color_at(soft, x, y), blend(across, down, 0.5), -0.5)
  })
}

// Two crops, a gray and a sepia, with their names.
pub fn orders(master: Picture) -> List<(Text, Order)> {
  (width, height) = (master.width, master.height)
  whole = Order { x: 0, y: 0, width, height }
  [
    ("5x7", Order { ..whole, x: width / 20, width: 9 * width / 10 }),
    ("head", Order { x: width / 7, y: height / 23, width: 7 * width / 10, height: 4 * height / 5 }),
    ("gray", Order { ..whole, look: :linear_gray }),
    ("sepia", Order { ..whole, look: :sepia }),
  ]
}

// Puts the seed's own backdrop behind the sitter of a picture that was cut from the original at
// (left, top).
pub fn with_backdrop(
  original: Picture,
  cut: Picture,
  left: Size,
  top: Size,
  seed: u64,
) -> List<u8> {
  var layout = random.new(seed)
  middle = per_channel([0.0; 3], _ => 90.0 + 150.0 * layout.float())
  rim = per_channel(middle, sample => sample * (0.3 + 0.5 * layout.float()))
  draw(cut.width, cut.height, 0, (x, y, edit _rng) => {
    (across, down) = (F64(x) / F64(cut.width) - 0.5, F64(y) / F64(cut.height) - 0.4)
    cover = sitting.sitter_cover(original, left + x, top + y)
    blend(blend(middle, rim, across * across + down * down), color_at(cut, x, y), cover)
  })
}
