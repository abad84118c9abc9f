// Cuts and tones a master into a lab's products.
import random
import ./canvas { Rectangle, blend, color_at, draw, per_channel, picture_of, whole_of }
import ./sitting { Order }

// Two crops, a gray and a sepia, with their names.
pub fn orders(master: [u8]) -> List<(Text, Order)> {
  whole = whole_of(master)
  (width, height) = (whole.width, whole.height)
  head = Rectangle { x: width / 7, y: height / 23, width: 7 * width / 10, height: 4 * height / 5 }
  [
    ("5x7", Order { area: Rectangle { ..whole, x: width / 20, width: 9 * width / 10 } }),
    ("head", Order { area: head }),
    ("gray", Order { area: whole, look: :linear_gray }),
    ("sepia", Order { area: whole, look: :sepia }),
  ]
}

// Puts the seed's own backdrop behind the sitter of a picture that was cut from the original at
// (left, top).
pub fn with_backdrop(
  original_file: [u8],
  cut_file: [u8],
  left: Size,
  top: Size,
  seed: u64,
) -> List<u8> {
  (original, cut) = (picture_of(original_file), picture_of(cut_file))
  var layout = random.new(seed)
  middle = per_channel([0.0; 3], _ => 90.0 + 150.0 * layout.float())
  rim = per_channel(middle, sample => sample * (0.3 + 0.5 * layout.float()))
  draw(cut.width, cut.height, 0, (x, y, edit _rng) => {
    (across, down) = (F64(x) / F64(cut.width) - 0.5, F64(y) / F64(cut.height) - 0.4)
    cover = sitting.sitter_cover(original, left + x, top + y)
    blend(blend(middle, rim, across * across + down * down), color_at(cut, x, y), cover)
  })
}
