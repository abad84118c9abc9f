// Learns the color adjustment from pairs of pixels. It fits several, and keeps the one that should
// make the smallest file. A poor fit only costs bytes, since every error is stored.
import parallel
import ./colors { Adjustment }
import ./evidence { Evidence, Pair }
import ./fit { Aim, Fit, Stiffness }
import ./mono
import ./pairs { grain_votes }
import ./recipes { Recipe, Shape }
import ./rehearsal
import ./tables

pub fn adjustment(evidence: Evidence) -> Adjustment {
  if evidence.pair_count() == 0 { return Adjustment.unchanged() }

  // This goes by the grain, since a picture's bluer parts can be its darker ones with no
  // adjustment.
  blocks = evidence.blocks()
  falling = [0, 1, 2].filter(channel => grain_votes(blocks, channel).is_reversed())
  if falling.size is 0 | 3 { return one_way_adjustment(evidence) }

  // A channel that's mostly clipped, or whose curve turns back, can seem to fall. So unless this
  // leaves under a byte for each 250 pixels, it has to be plainly better than the other way.
  both_ways = Candidate.of(two_way_adjustment(evidence, falling), evidence)
  if both_ways.bytes_for_errors() < F64(evidence.pixel_count) / 250.0 {
    return both_ways.adjustment
  }

  one_way = Candidate.of(one_way_adjustment(evidence), evidence)
  if both_ways.bytes < 0.9 * one_way.bytes { both_ways.adjustment } else { one_way.adjustment }
}

// A mix is fitted with rising curves. So if only some channels fall, as in a duotone, they're
// inverted while it's learned.
fn two_way_adjustment(evidence: Evidence, falling: [Int]) -> Adjustment {
  var upright = copy evidence
  upright.edit_pairs((edit pair) => {
    for channel in falling { pair.finished[channel] = 255 - pair.finished[channel] }
  })

  var learned = positive_adjustment(upright)
  for channel in falling { learned.invert(channel) }
  learned
}

fn one_way_adjustment(evidence: Evidence) -> Adjustment {
  if not is_negative(evidence.pairs()) { return positive_adjustment(evidence) }

  // A negative is learned from the original's own negative, and then its first tables are turned
  // around.
  var flipped = copy evidence
  flipped.edit_pairs((edit pair) => {
    for edit sample in pair.original { sample = 255 - sample }
  })

  var learned = positive_adjustment(flipped)
  for edit tones in learned.tones { tones.reverse() }
  cheaper(
    Candidate.of(Adjustment.unchanged(), evidence),
    Candidate.of(learned, evidence),
  ).adjustment
}

// Whether the original's brighter pixels tend to be the finished picture's darker ones. Clipping a
// channel can give that impression, so the channels have to bear it out one by one too.
fn is_negative(pairs: [Pair]) -> Bool {
  trend(pairs, pixel => Int(mono.brightness(pixel, 0, [0; 3]))) < 0.0
    and [0, 1, 2].sum(channel => trend(pairs, pixel => Int(pixel[channel]))) < 0.0
}

// Returns a multiple of the covariance between a measure of the two pictures' pixels.
fn trend(pairs: [Pair], measure: fn([u8; 3]) -> Int) -> F64 {
  mean = F64(pairs.sum(pair => measure(pair.original))) / F64(pairs.size)
  pairs.sum(pair => (F64(measure(pair.original)) - mean) * F64(measure(pair.finished)))
}

fn positive_adjustment(evidence: Evidence) -> Adjustment {
  unmixed = best_unmixed(evidence)
  if unmixed.bytes < worth_a_mix { return unmixed.adjustment }

  // Each round has fewer fits and more pairs.
  (few, more) = (evidence.scattered(4000), evidence.scattered(20_000))
  rough = best_rough_fits(few.loose, more.loose)

  // A rough fit doesn't round well yet, so within a patch, tables can beat a mix that's really
  // there. They can't across pairs that are spread out.
  (_, promise) = cheapest(rough, more)
  if estimated_bytes(unmixed.adjustment, more) <= promise.bytes { return unmixed.adjustment }

  fits =
    parallel.map(rough, fit => close_fit(fit, more.loose)).flat_map(fit => fit.with_smooth_rival())
  (best, close) = cheapest(fits, evidence)
  if unmixed.bytes <= close.bytes { return unmixed.adjustment }

  pairs = evidence.pairs()
  exact = exact_fit(best, pairs)
  var found = cheaper(close, Candidate.of(exact.rounded(pairs), evidence))
  if exact.recipe.shape is :before_mix {
    whole = exact_fit(exact.with_whole_tones(), more.loose)
    found = cheaper(found, Candidate.of(whole.rounded(pairs), evidence))
  }

  found.adjustment
}

fn best_unmixed(evidence: Evidence) -> Candidate {
  plain = cheaper(
    Candidate.of(Adjustment.unchanged(), evidence),
    Candidate.of(tables.from_medians(evidence), evidence),
  )
  if plain.bytes_for_errors() < 1.0 { return plain }
  cheaper(plain, Candidate.of(tables.from_rises(evidence), evidence))
}

// A mix's tables take up to this many bytes, so there's no point in fitting one to save less.
const worth_a_mix = 1500.0

// An adjustment, and the size of file that it should give.
data Candidate { adjustment: Adjustment, bytes: F64 }

fn Candidate.of(take adjustment: Adjustment, evidence: Evidence) -> Candidate {
  Candidate { adjustment, bytes: estimated_bytes(adjustment, evidence) }
}

fn Candidate.bytes_for_errors(self) -> F64 { @bytes - F64(@adjustment.encode().size) }

fn cheaper(take first: Candidate, take second: Candidate) -> Candidate {
  if second.bytes < first.bytes { second } else { first }
}

// Returns the first fit that's about as cheap as any. A later one has more unknowns, so it can seem
// a little cheaper just by following retouched pairs.
fn cheapest(fits: [Fit], evidence: Evidence) -> (Fit, Candidate) {
  pairs = evidence.pairs()
  candidates = parallel.map(fits, fit => Candidate.of(fit.rounded(pairs), evidence))
  best = candidates.find_where(own => candidates.all(other => own.bytes <= 1.015 * other.bytes))
    else panic("one of the fits is the cheapest")
  (fits[best], candidates[best])
}

// Fits every recipe to a few pairs, and returns the best of each shape, as judged by more. The
// simplest come first.
fn best_rough_fits(few: [Pair], more: [Pair]) -> List<Fit> {
  fits = parallel.map(recipes.all(), recipe => {
    fit = rough_fit(recipe, few)
    (fit, fit.error(more))
  })

  var best = List<Fit>()
  for shape in Shape.all {
    rivals = fits.filter(((fit, _)) => fit.recipe.shape == shape)
    (fit, _) = rivals.min_by(((_, error)) => error) else panic("there's a recipe for each shape")
    best.push(fit)
    if shape is :before_mix { best.push(with_curves(fit, few)) }
  }

  best
}

// A table that's this stiff stays straight.
const rigid = 1e3

// Starts with straight tables and a wide tolerance, and then lets the tables bend more and more.
fn rough_fit(recipe: Recipe, pairs: [Pair]) -> Fit {
  var fit = Fit.unchanged(recipe), tolerance = 512.0
  if recipe.shape is :before_mix {
    // With no curves to compete for a bend, the tables can loosen sooner. But they may have far to
    // go, and a tone that overshoots into black stays there, so the steps are short.
    for tones in [rigid, 0.1, 0.003, 1e-4, 1e-5, 1e-5, 1e-5, 1e-5] {
      stiffness = Stiffness { tones, curves: rigid, friction: tolerance / 16.0 }
      for _ in 0..2 {
        fit.improve(pairs, fit.aim_close(pairs, tolerance), stiffness)
      }

      tolerance /= 2.0
    }
  } else {
    for amount in [rigid, rigid, 3.0, 0.3, 0.03, 0.01, 0.003, 0.001] {
      stiffness = Stiffness { tones: amount, curves: amount }
      fit.improve(pairs, fit.aim_close(pairs, tolerance), stiffness)
      tolerance /= 2.0
    }
  }

  fit.refine(pairs, fit.aim_close(pairs, 16.0), supple)
  fit
}

const supple = Stiffness { tones: 1e-4, curves: 0.001 }

// If both sides are fitted from the start, the curves can take a corner that belongs before the
// mix. So they're also added to a fit that has learned its tone tables.
fn with_curves(rough: Fit, pairs: [Pair]) -> Fit {
  var fit = rough.on_both_sides()
  for curves in [0.1, 0.01, 0.001, 0.001] {
    fit.improve(pairs, fit.aim_close(pairs, 8.0), Stiffness { ..supple, curves })
  }

  fit
}

// Goes far enough to tell which fit will round best.
fn close_fit(take rough: Fit, pairs: [Pair]) -> Fit {
  var fit = rough
  for tolerance in [16.0, 8.0, 4.0, 2.0] {
    fit.refine(pairs, fit.aim_close(pairs, tolerance), supple)
  }

  for margin in [0.1, 0.05, 0.02] {
    fit.refine(pairs, Aim.to_round(margin), stiffness_at(margin))
  }

  fit
}

// Goes on until the fit rounds as the editor did, if the editor's arithmetic follows its recipe.
fn exact_fit(take close: Fit, pairs: [Pair]) -> Fit {
  var fit = close
  if fit.recipe.shape.has_tones {
    for _ in 0..2 {
      fit.refine(pairs, fit.aim_close(pairs, 12.0), Stiffness { tones: 1e-6, curves: 0.003 })
    }
  }

  for margin in [0.1, 0.05, 0.05, 0.02, 0.02, 0.01, 0.01, 0.005] {
    fit.refine(pairs, fit.aim_exact(pairs, margin), stiffness_at(margin))
  }

  fit
}

// The smaller the margin, the fewer pairs there are to pull on a curve.
fn stiffness_at(margin: F64) -> Stiffness { Stiffness { ..supple, curves: 1e-4 * margin } }

// Adds the adjustment's own size to that of its errors over the whole picture.
fn estimated_bytes(candidate: Adjustment, evidence: Evidence) -> F64 {
  bits = rehearsal.bits(candidate, evidence)
  F64(candidate.encode().size) + bits / 8.0 * F64(evidence.pixel_count) / F64(evidence.pair_count())
}
