// Compares the finest texture of two pictures. Shapes, shading and patterns can look alike by
// coincidence, but grain matches only where one picture was made from the other.
import ./crop { Crop }
import ./mono { Masks, Mono, brightness }

// Grain is one diagonal of a square of four pixels minus the other, which cancels even shading.
// Nothing is rounded, since a smooth picture's only grain is its own rounding.
pub inline fn between(upper: [u8], lower: [u8], x: Size, masks: Masks) -> i16 {
  falling = brightness(upper, x, masks) + brightness(lower, x + 1, masks)
  rising = brightness(lower, x, masks) + brightness(upper, x + 1, masks)
  falling - rising
}

// The grain of the square whose top left pixel is (x, y).
pub fn at(view: Mono, x: Int, y: Int) -> i16 {
  between(view.picture.span(x, y, 2), view.picture.span(x, y + 1, 2), 0, view.masks)
}

// Some of the finished picture's pixels. The right and the bottom are just past them.
pub data Area { left: Size, top: Size, right: Size, bottom: Size }

// A square has a vote if it has grain in both pictures: 1 for the same sign, and otherwise -1.
// `lead` is their sum, which is far below zero in a negative. By chance, its square is about the
// same as `count`.
pub data Votes { lead: Int, count: Int }

pub inline fn Votes.add(edit self, first_grain: Int, second_grain: Int) {
  vote = (first_grain * second_grain).sign()
  @lead += vote
  @count += vote.abs()
}

// Whether the lead is further below zero than chance would put it.
pub fn Votes.is_reversed(self) -> Bool { @lead < 0 and @lead * @lead > 16 * @count }

pub fn compare(original: Mono, crop: Crop, finished: Mono, area: Area) -> Votes {
  (x, width) = (area.left, area.right - area.left)
  var votes = Votes { lead: 0, count: 0 }
  for y in area.top..area.bottom - 1 {
    old_upper = original.picture.span(crop.x + x, crop.y + y, width)
    old_lower = original.picture.span(crop.x + x, crop.y + y + 1, width)
    (upper, lower) = (finished.picture.span(x, y, width), finished.picture.span(x, y + 1, width))
    for column in 0..width - 1 {
      before = between(old_upper, old_lower, column, original.masks)
      votes.add(before, between(upper, lower, column, finished.masks))
    }
  }

  votes
}
