// The kinds of adjustment that are tried. They're all stored in the same way, but a fit with fewer
// unknowns is more precise whenever it's enough, and less likely to settle on a wrong answer.

// Whether there are tone tables to learn before the mix, and curves after it.
pub table Shape | has_tones: Bool | has_curves: Bool {
  mix_only      | false           | false
  after_mix     | false           | true
  before_mix    | true            | false
  both_sides    | true            | true
}

pub data Recipe { shape: Shape }

pub fn all() -> List<Recipe> { Shape.all.map(shape => Recipe { shape }) }
