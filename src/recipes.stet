// The kinds of adjustment that are tried. They're all stored in the same way, but a fit with fewer
// unknowns is more precise whenever it's enough, and less likely to settle on a wrong answer.
import ./light { Encoding }

// Whether there are tone tables to learn before the mix, and curves after it.
pub table Shape | has_tones: Bool | has_curves: Bool {
  mix_only      | false           | false
  after_mix     | false           | true
  before_mix    | true            | false
  both_sides    | true            | true
}

// The tones are decoded `from` one encoding just before the mix, and encoded `to` another after it.
// With `clips`, they stop at black and white, so a straight table can stand for levels that clip.
pub data Recipe {
  shape: Shape,
  from: Encoding = :plain,
  to: Encoding = :plain,
  clips: Bool = false,
}

const profiles = [Encoding.srgb, :adobe, :prophoto]

// A table can make up for a wrong profile on its own side of the mix, so only one is tried there.
pub fn all() -> List<Recipe> {
  var recipes = Shape.all.map(shape => Recipe { shape })
  recipes.push(Recipe { shape: :before_mix, clips: true })
  for from in profiles {
    recipes.push(Recipe { shape: :before_mix, from, to: from, clips: true })
    recipes.push(Recipe { shape: :after_mix, from, to: :srgb })
    for to in profiles { recipes.push(Recipe { shape: :mix_only, from, to }) }
  }

  recipes
}
