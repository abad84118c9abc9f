// A picture seen in one tone, which is how crops and shared grain are found.
//
// In a duotone, one channel may fall as another rises, so that their sum is flat. Such a channel is
// inverted before they're added. The result may be a negative.
import ./crop { Crop }
import ./grain { Shade, Votes }
import ./picture { Picture }

// A channel has 255 if it's inverted, and otherwise 0.
pub type Masks = [u8; 3]

pub data Mono { picture: Picture, masks: Masks }

pub fn Mono.of(picture: Picture) -> Mono {
  inverts_red = are_opposed(picture, 0, 1)
  inverts_blue = are_opposed(picture, 2, 1) or (not inverts_red and are_opposed(picture, 2, 0))
  Mono { picture, masks: [u8(255 * Int(inverts_red)), 0, u8(255 * Int(inverts_blue))] }
}

// The brightness of a row's pixel, in quarters of a sample value.
pub inline fn brightness(row: [u8], x: Size, masks: Masks) -> Shade {
  (red, green, blue) = (row[3 * x] ^ masks[0], row[3 * x + 1] ^ masks[1], row[3 * x + 2] ^ masks[2])
  i16(red) + 2 * i16(green) + i16(blue)
}

// The grain of the square whose top left pixel is at x in the upper row.
pub inline fn grain_between(upper: [u8], lower: [u8], x: Size, masks: Masks) -> i16 {
  grain.of_square(
    brightness(upper, x, masks),
    brightness(upper, x + 1, masks),
    brightness(lower, x, masks),
    brightness(lower, x + 1, masks),
  )
}

pub fn Mono.grain_at(self, x: Int, y: Int) -> i16 {
  grain_between(@picture.span(x, y, 2), @picture.span(x, y + 1, 2), 0, @masks)
}

// Some of the finished picture's pixels. The right and the bottom are just past them.
pub data Area { left: Size, top: Size, right: Size, bottom: Size }

pub fn compare_grain(original: Mono, crop: Crop, finished: Mono, area: Area) -> Votes {
  (x, width) = (area.left, area.right - area.left)
  var votes = Votes { lead: 0, count: 0 }
  for y in area.top..area.bottom - 1 {
    old_upper = original.picture.span(crop.x + x, crop.y + y, width)
    old_lower = original.picture.span(crop.x + x, crop.y + y + 1, width)
    (upper, lower) = (finished.picture.span(x, y, width), finished.picture.span(x, y + 1, width))
    for column in 0..width - 1 {
      before = grain_between(old_upper, old_lower, column, original.masks)
      votes.add(before, grain_between(upper, lower, column, finished.masks))
    }
  }

  votes
}

// Channels are compared at up to this many squares each way.
const grid = 32

// Strong saturation sets some of two channels' grain against each other, but a duotone does that to
// most of the fainter one's. In a smooth or faint duotone, much of the grain is rounding, but its
// shades still run opposite ways from nearly every square to the next.
fn are_opposed(picture: Picture, first: Int, second: Int) -> Bool {
  var by_grain = Votes { lead: 0, count: 0 }, by_shade = Votes { lead: 0, count: 0 }
  var in_first = 0, in_second = 0, previous = picture.span(0, 0, 1)
  for y in 0..picture.height - 1 by picture.height / grid + 1 {
    for x in 0..picture.width - 1 by picture.width / grid + 1 {
      (upper, lower) = (picture.span(x, y, 2), picture.span(x, y + 1, 2))
      (one, other) = (channel_grain(upper, lower, first), channel_grain(upper, lower, second))
      by_grain.add(one, other)
      in_first += Int(one != 0)
      in_second += Int(other != 0)
      by_shade.add(Int(upper[first]) - previous[first], Int(upper[second]) - previous[second])
      previous = upper
    }
  }

  by_grain.is_reversed()
    and (-5 * by_grain.lead > 3 * min(in_first, in_second)
      or -10 * by_shade.lead > 9 * by_shade.count)
}

fn channel_grain(upper: [u8], lower: [u8], channel: Int) -> Int {
  grain.of_square(upper[channel], upper[3 + channel], lower[channel], lower[3 + channel])
}
