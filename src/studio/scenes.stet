// Draws pictures and color adjustments from a seed, so that the tests see more than one face and
// its few looks. It shares none of the coder's arithmetic.
import random { Rng }
import /src/picture { Side }
import ./canvas {
  Color, Rectangle, blend, color_at, draw, mixed, per_channel, picture_of, weighted,
}
import ./profiles { Conversion, in_linear_light }
import ./sitting { levels, s_curve, saturate }

// The range of a scene's samples. The last two run into white and black.
pub table Lighting | darkest: F64 | brightest: F64 {
  even             | 15.0         | 240.0
  flat             | 100.0        | 160.0
  high_key         | 140.0        | 290.0
  low_key          | -20.0        | 90.0
}

pub table Texture | grain: F64 | stripes: F64 {
  smooth          | 0.0        | 0.0
  fine_grain      | 2.0        | 0.0
  coarse_grain    | 12.0       | 0.0
  striped         | 2.0        | 25.0  // It looks much the same at many positions.
}

fn between(edit rng: Rng, low: F64, high: F64) -> F64 { low + (high - low) * rng.float() }

fn three(edit rng: Rng, low: F64, high: F64) -> Color {
  [between(edit rng, low, high), between(edit rng, low, high), between(edit rng, low, high)]
}

// A disc that's shaded from its middle to its rim. The picture's sides run from 0 to 1.
data Disc { x: F64, y: F64, radius: F64, middle: Color, rim: Color }

// Returns the PPM file of some overlapping discs. The first fills the picture, as its backdrop.
pub fn scene(
  seed: u64,
  width: Side,
  height: Side,
  lighting: Lighting,
  texture: Texture,
) -> List<u8> {
  var layout = random.new(seed)
  discs = List.filled_by(12, number => Disc {
    x: layout.float(),
    y: layout.float(),
    radius: if number == 0 { 1.5 } else { between(edit layout, 0.08, 0.3) },
    middle: three(edit layout, lighting.darkest, lighting.brightest),
    rim: three(edit layout, lighting.darkest, lighting.brightest),
  })

  draw(width, height, seed, (x, y, edit rng) => {
    var color = [0.0; 3]
    for disc in discs {
      (across, down) = (F64(x) / F64(width) - disc.x, F64(y) / F64(height) - disc.y)
      distance = (across * across + down * down).sqrt() / disc.radius
      if distance < 1.0 { color = blend(disc.middle, disc.rim, distance) }
    }

    shared =
      texture.grain * between(edit rng, -1.0, 1.0) + texture.stripes * F64((x + y / 2) / 4 % 2)
    per_channel(color, sample => sample + shared + texture.grain * between(edit rng, -1.0, 1.0))
  })
}

pub type Style =
  | untouched
  | curves      // gain, lift and gamma, for each channel
  | posterized  // 16 levels
  | negative
  | mix
  | mix_then_curves
  | curves_then_mix
  | curves_around_mix
  | toned_gray
  | swapped_channels
  | profile            // a conversion from one color profile to another
  | linear_saturation  // These three are done in linear light.
  | linear_mix
  | linear_gray
  | levels_then_saturation  // These three begin with levels that clip.
  | levels_then_mix
  | levels_then_profile

// An adjustment of some style, with amounts of its own.
pub type Grade {
  style: Style,
  before: Curves,
  weights: [Color; 3],
  after: Curves,
  conversion: Conversion,
  saturation: F64,
  black: F64,
  white: F64,
}

data Curves { gain: Color, lift: Color, gamma: Color, contrast: F64 }

pub fn Grade.new(seed: u64, style: Style) -> Grade {
  var rng = random.new(seed)
  var weights = [[0.0; 3]; 3]
  for channel, edit row in weights {
    row = three(edit rng, -0.2, 0.25)
    row[channel] += 1.0 - row[0] - row[1] - row[2]
  }

  Grade {
    style,
    before: Curves.new(edit rng),
    weights,
    after: Curves.new(edit rng),
    conversion: Conversion.all[rng.below(Conversion.all.size)],
    saturation: between(edit rng, 0.6, 1.5),
    black: between(edit rng, 10.0, 70.0),
    white: between(edit rng, 190.0, 245.0),
  }
}

fn Curves.new(edit rng: Rng) -> Curves {
  Curves {
    gain: three(edit rng, 0.85, 1.15),
    lift: three(edit rng, -8.0, 8.0),
    gamma: three(edit rng, 0.75, 1.3),
    contrast: between(edit rng, -0.3, 0.6),
  }
}

fn Curves.apply(self, color: Color) -> Color {
  var curved = color
  for channel, edit sample in curved {
    part = (s_curve(sample, @contrast) / 255.0).pow(@gamma[channel])
    sample = (255.0 * @gain[channel] * part + @lift[channel]).clamp(0.0, 255.0)
  }

  curved
}

fn Grade.leveled(self, color: Color) -> Color {
  per_channel(color, sample => levels(sample, @black, @white))
}

fn Grade.apply(self, color: Color) -> Color {
  match @style {
    :untouched => color
    :curves => @before.apply(color)
    :posterized => per_channel(color, sample => 17.0 * (sample / 17.0).round())
    :negative => per_channel(color, sample => 255.0 - sample)
    :mix => mixed(@weights, color)
    :mix_then_curves => @after.apply(mixed(@weights, color))
    :curves_then_mix => mixed(@weights, @before.apply(color))
    :curves_around_mix => @after.apply(mixed(@weights, @before.apply(color)))
    :toned_gray => @after.apply([weighted([0.299, 0.587, 0.114], color); 3])
    :swapped_channels => [color[2], color[1], color[0]]
    :profile => @conversion.apply(color)
    :linear_saturation => in_linear_light(color, light => saturate(light, @saturation))
    :linear_mix => in_linear_light(color, light => mixed(@weights, light))
    :linear_gray => in_linear_light(color, light => saturate(light, 0.0))
    :levels_then_saturation => saturate(@leveled(color), @saturation)
    :levels_then_mix => mixed(@weights, @leveled(color))
    :levels_then_profile => @conversion.apply(@leveled(color))
  }
}

// Returns the PPM file of a rectangle of the original, with its colors adjusted.
pub fn Grade.finish(self, original_file: [u8], area: Rectangle) -> List<u8> {
  original = picture_of(original_file)
  draw(area.width, area.height, 0, (x, y, edit _rng) => {
    @apply(color_at(original, area.x + x, area.y + y))
  })
}
