// How samples stand for light. A change of color profile decodes the samples, mixes the light, and
// encodes it again, by curves that are too steep near black to be learned from a straight start.
//
// Light is measured as tones are, with black at -128 and white at 127.
import ./colors { middle_gray }

pub type Encoding =
  | plain  // The samples are mixed as they are.
  | srgb   // Display P3 has this curve too.
  | adobe
  | prophoto

pub const black = F64(-middle_gray)
pub const white = black + span
const span = 255.0

// These two run from 0 to 1. A tone table may overshoot, so decoding goes on past both ends.
fn Encoding.decode(self, part: F64) -> F64 {
  match self {
    :plain => part
    :srgb => if part <= 0.04045 { part / 12.92 } else { ((part + 0.055) / 1.055).pow(2.4) }
    :adobe => part * part.abs().pow(1.2)
    :prophoto => part * part.abs().pow(0.8)
  }
}

fn Encoding.encode(self, part: F64) -> F64 {
  match self {
    :plain => part
    :srgb => if part <= 0.0031308 { 12.92 * part } else { 1.055 * part.pow(1.0 / 2.4) - 0.055 }
    :adobe => part.pow(1.0 / 2.2)
    :prophoto => part.pow(1.0 / 1.8)
  }
}

// A place on one of these curves.
pub data Point { value: F64, slope: F64 }

pub fn Encoding.to_light(self, tone: F64) -> Point {
  part = (tone - black) / span
  Point {
    value: black + span * @decode(part),
    slope: span * (@decode(part + 0.5 / span) - @decode(part - 0.5 / span)),
  }
}

// Light is encoded for every pair at every step of a fit, so it's looked up.
const cells = 1 << 14

const tone_tables: List<List<F64>> = Encoding.all.map(encoding => {
  List.filled_by(cells + 1, cell => black + span * encoding.encode(F64(cell) / F64(cells)))
})

// A gamma curve is vertical at black, so below that they all go on as sRGB's does.
const slope_below_black = 12.92

pub inline fn Encoding.to_tone(self, light: F64) -> Point {
  if self is :plain { return Point { value: light, slope: 1.0 } }
  if light < black {
    return Point { value: black + slope_below_black * (light - black), slope: slope_below_black }
  }

  tones = tone_tables[Int(self)]
  position = (light - black) * (F64(cells) / span)
  cell = position.to_int_clamped(0, cells - 1)
  rise = tones[cell + 1] - tones[cell]
  Point { value: tones[cell] + (position - F64(cell)) * rise, slope: rise * (F64(cells) / span) }
}
