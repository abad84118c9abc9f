// Draws a made-up school portrait, and finishes it as a lab would. It's for the demo and the tests,
// and shares none of the coder's arithmetic.
import random
import /src/picture { Picture, Side }
import ./canvas { Color, Rectangle, blend, color_at, draw, per_channel, picture_of }
import ./profiles { Conversion, in_linear_light }

// A place in the portrait. y runs from 0 at the top to 1, and x is 0 in the middle.
data Point { x: F64, y: F64 }

fn point_at(x: Int, y: Int, width: Side, height: Side) -> Point {
  Point { x: F64(2 * x - width) / F64(2 * height), y: F64(y) / F64(height) }
}

// Returns 1 inside an ellipse and 0 outside, with a soft edge.
fn Point.oval(self, x: F64, y: F64, half_width: F64, half_height: F64) -> F64 {
  (across, down) = ((@x - x) / half_width, (@y - y) / half_height)
  distance = (across * across + down * down).sqrt()
  ((1.0 - distance) * min(half_width, half_height) * 400.0 + 0.5).clamp(0.0, 1.0)
}

fn lit(color: Color, light: F64) -> Color { per_channel(color, sample => sample * light) }

fn Point.hair(self) -> F64 { @oval(0.0, 0.36, 0.175, 0.215) }
fn Point.face(self) -> F64 { @oval(0.0, 0.42, 0.135, 0.18) }
fn Point.neck(self) -> F64 { @oval(0.0, 0.6, 0.06, 0.1) }
fn Point.blazer(self) -> F64 { @oval(0.0, 1.0, 0.3, 0.36) }
fn Point.sitter(self) -> F64 { max(max(@hair(), @face()), max(@neck(), @blazer())) }

// Returns how much of the original's pixel is the sitter, and not the backdrop.
pub fn sitter_cover(original: Picture, x: Int, y: Int) -> F64 {
  point_at(x, y, original.width, original.height).sitter()
}

// Returns how much of this point is under the spots, when they're `size` across.
fn Point.spots(self, size: F64) -> F64 {
  radius = size / 2.0
  cheeks = max(@oval(-0.07, 0.47, radius, radius), @oval(0.085, 0.45, radius, radius))
  max(cheeks, max(@oval(0.02, 0.3, radius, radius), @oval(0.03, 0.565, radius, radius)))
}

fn Point.color(self, has_spots: Bool) -> Color {
  mottle = (23.0 * @x + 3.0 * (9.0 * @y).sin()).sin() * (17.0 * @y + 5.0 * @x).sin()
  var color = lit([70.0, 100.0, 150.0], 1.1 - 2.0 * @x * @x - 0.3 * @y + 0.08 * mottle)
  if @sitter() == 0.0 { return color }

  light = 1.0 - 1.3 * @x - 4.0 * @x * @x
  mirrored = Point { x: @x.abs(), y: @y }
  skin = lit([205.0, 150.0, 120.0], light)
  strands = (700.0 * @x + 6.0 * (20.0 * @y).sin()).sin()
  color = blend(color, lit([85.0, 55.0, 35.0], light + 0.15 * strands), @hair())
  color = blend(color, lit([30.0, 70.0, 50.0], light), @blazer())
  color = blend(color, lit([215.0, 215.0, 222.0], light), @blazer() * @oval(0.0, 0.62, 0.09, 0.3))
  color = blend(color, lit([160.0, 30.0, 40.0], light), @oval(0.0, 0.82, 0.022, 0.13))
  color = blend(color, lit(skin, 0.8), @neck())
  color = blend(color, skin, @face())
  color = blend(color, lit(skin, 0.85), @oval(0.003, 0.46, 0.02, 0.014))
  color = blend(color, [75.0, 50.0, 35.0], mirrored.oval(0.057, 0.355, 0.032, 0.005))
  color = blend(color, [235.0, 232.0, 228.0], mirrored.oval(0.055, 0.39, 0.026, 0.013))
  color = blend(color, [45.0, 35.0, 25.0], mirrored.oval(0.055, 0.39, 0.011, 0.012))
  smile = @oval(0.0, 0.51, 0.05, 0.027) * (1.0 - @oval(0.0, 0.495, 0.06, 0.022))
  color = blend(color, lit([175.0, 80.0, 80.0], light), smile)
  if has_spots { blend(color, [185.0, 85.0, 75.0], 0.6 * @spots(0.012)) } else { color }
}

// Adds a sensor's noise, which is partly shared by the three channels.
fn with_grain(color: Color, edit rng: random.Rng) -> Color {
  shared = 4.0 * (rng.float() - rng.float())
  per_channel(color, sample => sample + shared + 4.0 * (rng.float() - 0.5))
}

// Returns the PPM file of an original.
pub fn photograph(width: Side, height: Side) -> List<u8> {
  draw(width, height, 1, (x, y, edit rng) => {
    with_grain(point_at(x, y, width, height).color(true), edit rng)
  })
}

pub type Look =
  | as_shot
  | contrast      // a tone curve for each channel
  | warm          // more saturation and warmth, and then a curve
  | film          // a curve, and then less saturation
  | sepia         // a curve, then gray, and then a curve for each channel
  | converted     // from Adobe RGB to sRGB
  | linear_vivid  // more saturation, in linear light
  | linear_gray   // gray, in linear light
  | punchy        // levels that clip, and then more saturation

pub fn s_curve(sample: F64, strength: F64) -> F64 {
  part = sample.clamp(0.0, 255.0) / 255.0
  255.0 * (part + strength * part * (1.0 - part) * (2.0 * part - 1.0))
}

// Stretches the range from `black` to `white`, and rounds to 8 bits.
pub fn levels(sample: F64, black: F64, white: F64) -> F64 {
  (255.0 * (sample - black) / (white - black)).clamp(0.0, 255.0).round()
}

pub fn saturate(color: Color, amount: F64) -> Color {
  gray = 0.299 * color[0] + 0.587 * color[1] + 0.114 * color[2]
  blend([gray, gray, gray], color, amount)
}

fn Look.apply(self, color: Color) -> Color {
  match self {
    :as_shot => color
    :contrast => [s_curve(color[0] + 6.0, 0.6), s_curve(color[1], 0.5), s_curve(color[2], 0.3)]
    :warm => {
      vivid = saturate([1.07 * color[0], color[1], 0.94 * color[2]], 1.23)
      per_channel(vivid, sample => s_curve(sample + 5.0, 0.4))
    }
    :film => saturate(per_channel(color, sample => 12.0 + 0.93 * s_curve(sample, 0.7)), 0.72)
    :sepia => {
      gray = saturate(per_channel(color, sample => s_curve(sample, 0.3)), 0.0)[0] / 255.0
      [255.0 * gray.pow(0.75), 255.0 * gray.pow(0.95), 255.0 * gray.pow(1.3)]
    }
    :converted => Conversion.adobe_to_srgb.apply(color)
    :linear_vivid => in_linear_light(color, light => saturate(light, 1.2))
    :linear_gray => in_linear_light(color, light => saturate(light, 0.0))
    :punchy => saturate(per_channel(color, sample => levels(sample, 70.0, 200.0)), 1.2)
  }
}

// What a family ordered: a rectangle of the original, and the work to do on it.
pub data Order {
  area: Rectangle,
  look: Look = :as_shot,
  heals_spots: Bool = false,
  has_new_backdrop: Bool = false,
}

// Returns the PPM file of a finished picture.
pub fn finish(original_file: [u8], order: Order) -> List<u8> {
  (original, area) = (picture_of(original_file), order.area)
  draw(area.width, area.height, 2, (x, y, edit rng) => {
    point = point_at(area.x + x, area.y + y, original.width, original.height)
    var color = color_at(original, area.x + x, area.y + y)
    if order.heals_spots and point.spots(0.025) > 0.0 {
      color = blend(color, with_grain(point.color(false), edit rng), point.spots(0.025))
    }

    color = order.look.apply(color)
    if not order.has_new_backdrop { return color }
    glow = 1.0 - 1.2 * point.x * point.x - 0.7 * (point.y - 0.4) * (point.y - 0.4)
    blend(lit([228.0, 205.0, 170.0], glow), color, point.sitter())
  })
}
