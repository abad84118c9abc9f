// Crops and adjusts many scenes, with no retouching, and checks how little each one costs.
import random
import /src/crop { Crop }
import /src/difference
import /src/picture
import /src/studio/scenes { Grade, Lighting, Style, Texture }

data Trial { seed: u64, style: Style, lighting: Lighting, texture: Texture }

// `tiles` is in thousandths of what the finished picture takes with no original to lean on.
data Cost { is_crop_found: Bool, colors: Int, tiles: Int }

fn Trial.cost(self) -> Cost {
  var rng = random.new(@seed)
  (width, height) = (rng.between(160, 280), rng.between(200, 360))
  (x, y) = (rng.below(321 - width), rng.below(401 - height))
  original = scenes.scene(@seed, 320, 400, @lighting, @texture)
  finished = Grade.new(@seed, @style).finish(picture.parse(original), x, y, width, height)

  ledger = difference.pack(original, finished).ledger
  alone = difference.pack("P6 1 1 255\nabc", finished).file.size
  totals = ledger.totals()
  Cost {
    is_crop_found: ledger.crop == Crop { x, y },
    colors: totals.colors,
    tiles: 1000 * (totals.original + totals.neighbors) / alone,
  }
}

// The most bytes for the colors, and the most thousandths for the tiles in the median scene and the
// worst. They're a little above today's costs, so that a worse fit is noticed.
data Limits { colors: Int, usual: Int, worst: Int }

table limits(style: Style) -> Limits {
  :untouched or :swapped_channels => Limits { colors: 80, usual: 0, worst: 0 }
  :curves or :negative            => Limits { colors: 300, usual: 0, worst: 15 }
  :posterized                     => Limits { colors: 300, usual: 5, worst: 300 }
  :mix                            => Limits { colors: 700, usual: 6, worst: 80 }
  :mix_then_curves or :toned_gray => Limits { colors: 1200, usual: 20, worst: 150 }
  :curves_then_mix                => Limits { colors: 1500, usual: 20, worst: 150 }
  :curves_around_mix              => Limits { colors: 1500, usual: 40, worst: 250 }
}

// Posterizing leaves only a few flat patches of this dark, grainless scene, and its crop is put a
// few pixels off. NOTES.md has that limit. Remove this if the crop is ever found.
fn Trial.is_known_miss(self) -> Bool {
  @style is :posterized and @lighting is :low_key and @texture is :smooth
}

// Returns a line for each thing that's wrong with a style's costs.
fn faults(style: Style) -> List<Text> {
  var found = List<Text>(), shares = List<Int>(), seed = u64(16 * Int(style))
  limit = limits(style)
  for lighting in Lighting.all {
    for texture in Texture.all {
      seed += 1
      trial = Trial { seed, style, lighting, texture }
      cost = trial.cost()
      shares.push(cost.tiles)
      is_cheap = cost.is_crop_found and cost.tiles <= limit.worst
      if is_cheap == trial.is_known_miss() or cost.colors > limit.colors {
        found.push("{trial} has {cost}")
      }
    }
  }

  median = shares.sorted()[shares.size / 2]
  if median > limit.usual { found.push("{style} usually costs {median} thousandths") }
  found
}

fn main() -> u8 {
  all_faults = Style.all.flat_map(style => faults(style))
  for fault in all_faults { Console.print(fault) }
  if all_faults.is_empty() { 0 } else { 1 }
}
