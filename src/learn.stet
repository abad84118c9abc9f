// Learns the color adjustment from pairs of pixels. It fits several, and keeps the one that should
// make the smallest file. A poor fit only costs bytes, since every error is stored.
import parallel
import ./candidate { Candidate, cheaper }
import ./colors { Adjustment }
import ./directions
import ./evidence { Evidence, Pair }
import ./fit { Fit }
import ./recipes { Shape }
import ./schedules { close_fit, exact_fit, rough_fit, with_curves }
import ./tables

// A mix's tables take up to this many bytes, so there's no point in fitting one to save less.
const worth_a_mix = 1500.0

// Learns tone tables alone, and then a mix if that should make a smaller file.
pub fn adjustment(evidence: Evidence) -> Adjustment {
  if evidence.pair_count() == 0 { return Adjustment.unchanged() }

  best = directions.learn_upright(evidence, upright => {
    unmixed = best_unmixed(upright)
    if unmixed.bytes < worth_a_mix { unmixed } else { mix_to_beat(unmixed, upright) else unmixed }
  })

  best.adjustment
}

fn best_unmixed(evidence: Evidence) -> Candidate {
  plain = cheaper(
    Candidate.of(Adjustment.unchanged(), evidence),
    Candidate.of(tables.from_medians(evidence), evidence),
  )
  if plain.bytes_for_errors() < 1.0 { return plain }
  cheaper(plain, Candidate.of(tables.from_rises(evidence), evidence))
}

// Each round has fewer fits and more pairs. It gives up once the best of them loses to `unmixed`.
fn mix_to_beat(unmixed: Candidate, evidence: Evidence) -> Candidate? {
  (few, more) = (evidence.scattered(4000), evidence.scattered(20_000))
  rough = best_rough_fits(few.loose, more.loose)

  // A rough fit doesn't round well yet, so within a patch, tables can beat a mix that's really
  // there. They can't across pairs that are scattered.
  (_, promise) = simplest_good_fit(rough, more)
  if Candidate.of(unmixed.adjustment, more).bytes <= promise.bytes { return none }

  fits =
    parallel.map(rough, fit => close_fit(fit, more.loose)).flat_map(fit => fit.with_smooth_rival())
  (best, close) = simplest_good_fit(fits, evidence)
  if unmixed.bytes <= close.bytes { return none }

  pairs = evidence.pairs()
  exact = exact_fit(best, pairs)
  found = cheaper(close, Candidate.of(exact.rounded(pairs), evidence))
  if exact.recipe.shape is not :before_mix { return found }

  whole = exact_fit(exact.with_whole_tones(), more.loose)
  cheaper(found, Candidate.of(whole.rounded(pairs), evidence))
}

// Fits every recipe to a few pairs, and returns the best of each shape, as judged by more. The
// simplest come first.
fn best_rough_fits(few: [Pair], more: [Pair]) -> List<Fit> {
  fits = parallel.map(recipes.all(), recipe => {
    fit = rough_fit(recipe, few)
    (fit, fit.error(more))
  })

  var best = List<Fit>()
  for shape in Shape.all {
    rivals = fits.filter(((fit, _)) => fit.recipe.shape == shape)
    (fit, _) = rivals.min_by(((_, error)) => error) else panic("there's a recipe for each shape")
    best.push(fit)
    if shape is :before_mix { best.push(with_curves(fit, few)) }
  }

  best
}

// A fit with more unknowns can seem a little cheaper just by following retouched pairs. So a
// simpler one may cost up to this many times as much.
const simpler_fit_allowance = 1.015

// Returns the first of the fits that's about as cheap as any. The simplest come first.
fn simplest_good_fit(fits: [Fit], evidence: Evidence) -> (Fit, Candidate) {
  pairs = evidence.pairs()
  candidates = parallel.map(fits, fit => Candidate.of(fit.rounded(pairs), evidence))
  best = candidates.find_where(
    own => candidates.all(other => own.bytes <= simpler_fit_allowance * other.bytes)
  ) else panic("one of the fits is the cheapest")
  (fits[best], candidates[best])
}
