// Everyday edits of a picture. They share none of the coder's arithmetic.
import /src/picture { Picture }
import ./canvas { Color, Rectangle, blend, color_at, draw, per_channel, picture_of }
import ./sitting { s_curve, saturate }

// `change` also gets the pixel's place, from 0 to 1 each way.
fn redraw(file: [u8], change: pure fn(Color, F64, F64) -> Color) -> List<u8> {
  before = picture_of(file)
  draw(before.width, before.height, 0, (x, y, edit _rng) => {
    change(color_at(before, x, y), F64(x) / F64(before.width), F64(y) / F64(before.height))
  })
}

pub fn cut(file: [u8], area: Rectangle) -> List<u8> {
  whole = picture_of(file)
  draw(area.width, area.height, 0, (x, y, edit _rng) => color_at(whole, area.x + x, area.y + y))
}

// Each sample becomes 1.5 times itself, less half the mean of its four neighbors.
pub fn sharpened(file: [u8]) -> List<u8> {
  soft = picture_of(file)
  draw(soft.width, soft.height, 0, (x, y, edit _rng) => {
    across = blend(nearest_color(soft, x - 1, y), nearest_color(soft, x + 1, y), 0.5)
    down = blend(nearest_color(soft, x, y - 1), nearest_color(soft, x, y + 1), 0.5)
    blend(color_at(soft, x, y), blend(across, down, 0.5), -0.5)
  })
}

fn nearest_color(from: Picture, x: Int, y: Int) -> Color {
  color_at(from, x.clamp(0, from.width - 1), y.clamp(0, from.height - 1))
}

// Gives each pixel of the area the color that's `across` to its right and `down` below it.
pub fn moved(file: [u8], area: Rectangle, across: Int, down: Int) -> List<u8> {
  before = picture_of(file)
  draw(before.width, before.height, 0, (x, y, edit _rng) => {
    is_inside = area.x <= x < area.x + area.width and area.y <= y < area.y + area.height
    if is_inside { color_at(before, x + across, y + down) } else { color_at(before, x, y) }
  })
}

pub type Curve = gamma | s_shaped | contrast

pub fn with_curve(file: [u8], curve: Curve) -> List<u8> {
  redraw(file, (color, _, _) => per_channel(color, sample => match curve {
    :gamma => 255.0 * (sample / 255.0).pow(0.8)
    :s_shaped => s_curve(sample, 0.5)
    :contrast => 128.0 + 1.2 * (sample - 128.0)
  }))
}

// Dodging and burning. The box and the oval are over the studio's face.
pub type Shading = dark_corners | light_box | dark_box | light_oval

pub fn shaded(file: [u8], shading: Shading) -> List<u8> {
  redraw(file, (color, x, y) => {
    box = if 0.3 <= x < 0.7 and 0.24 <= y < 0.6 { 8.0 } else { 0.0 }
    oval = 8.0 * ((1.15 - length((x - 0.5) / 0.2, (y - 0.42) / 0.18)) / 0.3).clamp(0.0, 1.0)
    corner = max(length(2.0 * x - 1.0, 2.0 * y - 1.0) - 0.9, 0.0)
    per_channel(color, sample => match shading {
      :dark_corners => sample * (1.0 - 0.6 * corner)
      :light_box => sample + box
      :dark_box => sample - box
      :light_oval => sample + oval
    })
  })
}

fn length(across: F64, down: F64) -> F64 { (across * across + down * down).sqrt() }

// Maps each pixel's gray along a straight line, from the color for black to the one for white.
pub fn duotone(file: [u8], black: Color, white: Color) -> List<u8> {
  redraw(file, (color, _, _) => blend(black, white, saturate(color, 0.0)[0].round() / 255.0))
}
