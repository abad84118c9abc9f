// Checks that a color profile, a mix in linear light or levels that clip cost little on the
// studio's original, at its usual size and at 24 megapixels.
import /src/difference
import /src/studio/canvas { whole_of }
import /src/studio/sitting { Look, Order }

// The whole file has to be under this share of what the picture takes with no original.
const max_percent = 4

fn main() -> u8 {
  var exit_code: u8 = 0
  for (width, height) in [(1000, 1500), (4000, 6000)] {
    original = sitting.photograph(width, height)
    for look in [Look.converted, :linear_vivid, :linear_gray, :punchy] {
      finished = sitting.finish(original, Order { area: whole_of(original), look })
      size = difference.pack(original, finished).file.size
      alone = difference.pack("P6 1 1 255\nabc", finished).file.size
      if 100 * size >= max_percent * alone {
        Console.print("{look} at {width} x {height} takes {size} bytes, and {alone} alone")
        exit_code = 1
      }
    }
  }

  exit_code
}
