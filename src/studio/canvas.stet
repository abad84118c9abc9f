// What the studio draws with. Every picture that it's given or returns is a PPM file, so one edit
// can follow another, with rounding after each. It shares none of the coder's arithmetic.
import random
import /src/picture { Picture, Side }

pub type Color = [F64; 3]

pub fn blend(under: Color, over: Color, cover: F64) -> Color {
  [
    under[0] + cover * (over[0] - under[0]),
    under[1] + cover * (over[1] - under[1]),
    under[2] + cover * (over[2] - under[2]),
  ]
}

pub fn per_channel(color: Color, change: fn(F64) -> F64) -> Color {
  [change(color[0]), change(color[1]), change(color[2])]
}

pub fn weighted(weights: Color, color: Color) -> F64 {
  weights[0] * color[0] + weights[1] * color[1] + weights[2] * color[2]
}

pub fn mixed(weights: [Color; 3], color: Color) -> Color {
  [weighted(weights[0], color), weighted(weights[1], color), weighted(weights[2], color)]
}

// Part of a picture, whose top left pixel is (x, y).
pub data Rectangle { x: Size, y: Size, width: Side, height: Side }

pub fn whole_of(file: [u8]) -> Rectangle {
  whole = picture_of(file)
  Rectangle { x: 0, y: 0, width: whole.width, height: whole.height }
}

pub fn picture_of(file: [u8]) -> Picture {
  picture.parse(file) catch _ { panic("it's a picture") }
}

pub inline fn color_at(from: Picture, x: Int, y: Int) -> Color {
  pixel = from.span(x, y, 1)
  [F64(pixel[0]), F64(pixel[1]), F64(pixel[2])]
}

// Returns the PPM file of a new picture. Each row gets its own random numbers, from the seed.
pub fn draw(
  width: Side,
  height: Side,
  seed: u64,
  paint: pure fn(Int, Int, edit random.Rng) -> Color,
) -> List<u8> {
  var pixels = List.filled(3 * width * height, u8(0))
  pixels.parallel_chunks(3 * width, (start, edit row) => {
    y = start / (3 * width)
    var rng = random.stream(seed, y)
    for x in 0..width {
      for channel, sample in paint(x, y, edit rng) {
        row[3 * x + channel] = u8(sample.round().to_int_clamped(0, 255))
      }
    }
  })

  picture.to_file(width, height, pixels)
}
