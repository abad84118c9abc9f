// Everyday edits that are made to a picture one after another, with rounding after each. Each takes
// a PPM file and returns one. They share none of the coder's arithmetic.
import /src/picture { Picture }
import ./products
import ./sitting { Color, Order, blend, draw, per_channel, s_curve, saturate }

fn picture_of(file: [u8]) -> Picture {
  picture.parse(file) catch _ { panic("it's a picture") }
}

// `change` also gets the pixel's place, from 0 to 1 each way.
fn redraw(file: [u8], change: pure fn(Color, F64, F64) -> Color) -> List<u8> {
  before = picture_of(file)
  draw(before.width, before.height, 0, (x, y, edit _rng) => {
    pixel = before.span(x, y, 1)
    color = [F64(pixel[0]), F64(pixel[1]), F64(pixel[2])]
    change(color, F64(x) / F64(before.width), F64(y) / F64(before.height))
  })
}

pub fn cut(file: [u8], order: Order) -> List<u8> { sitting.finish(picture_of(file), order) }

pub fn sharpened(file: [u8]) -> List<u8> { products.sharpen(picture_of(file)) }

// Gives each pixel of the area the color that's `across` to its right and `down` below it.
pub fn moved(file: [u8], area: Order, across: Int, down: Int) -> List<u8> {
  before = picture_of(file)
  draw(before.width, before.height, 0, (x, y, edit _rng) => {
    is_inside = area.x <= x < area.x + area.width and area.y <= y < area.y + area.height
    pixel = if is_inside { before.span(x + across, y + down, 1) } else { before.span(x, y, 1) }
    [F64(pixel[0]), F64(pixel[1]), F64(pixel[2])]
  })
}

pub type Curve = gamma | s_shaped | contrast

pub fn with_curve(file: [u8], curve: Curve) -> List<u8> {
  redraw(file, (color, _, _) => per_channel(color, sample => match curve {
    :gamma => 255.0 * (sample / 255.0).pow(0.8)
    :s_shaped => s_curve(sample, 0.5)
    :contrast => 128.0 + 1.2 * (sample - 128.0)
  }))
}

// Dodging and burning. The box and the oval are over the studio's face.
pub type Shading = dark_corners | light_box | dark_box | light_oval

pub fn shaded(file: [u8], shading: Shading) -> List<u8> {
  redraw(file, (color, x, y) => {
    box = if 0.3 <= x < 0.7 and 0.24 <= y < 0.6 { 8.0 } else { 0.0 }
    oval = 8.0 * ((1.15 - length((x - 0.5) / 0.2, (y - 0.42) / 0.18)) / 0.3).clamp(0.0, 1.0)
    corner = max(length(2.0 * x - 1.0, 2.0 * y - 1.0) - 0.9, 0.0)
    per_channel(color, sample => match shading {
      :dark_corners => sample * (1.0 - 0.6 * corner)
      :light_box => sample + box
      :dark_box => sample - box
      :light_oval => sample + oval
    })
  })
}

fn length(across: F64, down: F64) -> F64 { (across * across + down * down).sqrt() }

// Maps each pixel's gray along a straight line, from the color for black to the one for white.
pub fn duotone(file: [u8], black: Color, white: Color) -> List<u8> {
  redraw(file, (color, _, _) => blend(black, white, saturate(color, 0.0)[0].round() / 255.0))
}
