// Crops and adjusts many scenes, with no retouching, and checks how little each one costs.
import parallel
import /src/difference
import /src/studio/scenes { Lighting, Style, Texture }
import /src/studio/trials { Trial }
import ./harness

// `tiles` is in thousandths of what the finished picture takes with no original to lean on.
data Cost { is_crop_found: Bool, colors: Int, tiles: Int }

fn cost_of(trial: Trial) -> Cost {
  drawn = trial.draw()
  ledger = difference.pack(drawn.original, drawn.finished).ledger
  totals = ledger.totals()
  Cost {
    is_crop_found: ledger.crop == drawn.crop,
    colors: totals.colors,
    tiles: 1000 * (totals.original + totals.neighbors) / harness.size_alone(drawn.finished),
  }
}

// The most bytes for the colors, and the most thousandths for the tiles in the median scene and the
// worst. They're a little above today's costs, so that a worse fit is noticed.
data Limits { colors: Int, usual: Int, worst: Int }

table limits(style: Style) -> Limits {
  :untouched or :swapped_channels => Limits { colors: 80, usual: 0, worst: 0 }
  :curves or :negative            => Limits { colors: 300, usual: 0, worst: 15 }
  :posterized                     => Limits { colors: 300, usual: 5, worst: 300 }
  :mix                            => Limits { colors: 700, usual: 4, worst: 15 }
  :mix_then_curves or :toned_gray => Limits { colors: 1200, usual: 10, worst: 80 }
  :curves_then_mix                => Limits { colors: 1500, usual: 10, worst: 100 }
  :curves_around_mix              => Limits { colors: 1500, usual: 20, worst: 150 }
  :profile or :linear_saturation  => Limits { colors: 900, usual: 4, worst: 15 }
  :linear_mix or :linear_gray     => Limits { colors: 900, usual: 6, worst: 40 }
  :levels_then_saturation         => Limits { colors: 1500, usual: 8, worst: 50 }
  :levels_then_mix                => Limits { colors: 1500, usual: 8, worst: 150 }
  :levels_then_profile            => Limits { colors: 1500, usual: 8, worst: 80 }
}

// Levels turn nine tenths of this scene black, which leaves too little to learn its mix from. Its
// whole file is under 900 bytes.
const nearly_black_seed = 237
const nearly_black_worst = 350

// Returns a line for each thing that's wrong with a style's costs.
fn faults(style: Style) -> List<Text> {
  var found = List<Text>(), shares = List<Int>(), seed = u64(16 * Int(style))
  limit = limits(style)
  for lighting in Lighting.all {
    for texture in Texture.all {
      seed += 1
      trial = Trial { seed, style, lighting, texture }
      cost = cost_of(trial)
      shares.push(cost.tiles)
      worst = if seed == nearly_black_seed { nearly_black_worst } else { limit.worst }
      if not cost.is_crop_found or cost.tiles > worst or cost.colors > limit.colors {
        found.push("{trial} has {cost}")
      }
    }
  }

  median = shares.sorted()[shares.size / 2]
  if median > limit.usual { found.push("{style} usually costs {median} thousandths") }
  found
}

fn main() -> u8 {
  harness.report(parallel.map(Style.all, style => faults(style)).flat_map(found => found))
}
