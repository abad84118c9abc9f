// Learns the color adjustment from pairs of pixels. It fits several, and keeps the one that should
// make the smallest file. A poor fit only costs bytes, since every error is stored.
import parallel
import ./candidate { Candidate, cheaper }
import ./colors { Adjustment }
import ./evidence { Evidence, Pair }
import ./fit { Fit }
import ./mono
import ./pairs { grain_votes }
import ./recipes { Shape }
import ./schedules { close_fit, exact_fit, rough_fit, with_curves }
import ./tables

pub fn adjustment(evidence: Evidence) -> Adjustment {
  if evidence.pair_count() == 0 { return Adjustment.unchanged() }

  // This goes by the grain, since a picture's bluer parts can be its darker ones with no
  // adjustment.
  blocks = evidence.blocks()
  falling = [0, 1, 2].filter(channel => grain_votes(blocks, channel).is_reversed())
  if falling.size is 0 | 3 { return one_way_adjustment(evidence) }

  // A channel that's mostly clipped, or whose curve turns back, can seem to fall. So unless this
  // leaves under a byte for each 250 pixels, it has to be plainly better than the other way.
  both_ways = Candidate.of(two_way_adjustment(evidence, falling), evidence)
  if both_ways.bytes_for_errors() < F64(evidence.pixel_count) / 250.0 {
    return both_ways.adjustment
  }

  one_way = Candidate.of(one_way_adjustment(evidence), evidence)
  if both_ways.bytes < 0.9 * one_way.bytes { both_ways.adjustment } else { one_way.adjustment }
}

// A mix is fitted with rising curves. So if only some channels fall, as in a duotone, they're
// inverted while it's learned.
fn two_way_adjustment(evidence: Evidence, falling: [Int]) -> Adjustment {
  var upright = copy evidence
  upright.edit_pairs((edit pair) => {
    for channel in falling { pair.finished[channel] = 255 - pair.finished[channel] }
  })

  var learned = positive_adjustment(upright)
  for channel in falling { learned.invert(channel) }
  learned
}

fn one_way_adjustment(evidence: Evidence) -> Adjustment {
  if not is_negative(evidence.pairs()) { return positive_adjustment(evidence) }

  // A negative is learned from the original's own negative, and then its first tables are turned
  // around.
  var flipped = copy evidence
  flipped.edit_pairs((edit pair) => {
    for edit sample in pair.original { sample = 255 - sample }
  })

  var learned = positive_adjustment(flipped)
  for edit tones in learned.tones { tones.reverse() }
  cheaper(
    Candidate.of(Adjustment.unchanged(), evidence),
    Candidate.of(learned, evidence),
  ).adjustment
}

// Whether the original's brighter pixels tend to be the finished picture's darker ones. Clipping a
// channel can give that impression, so the channels have to bear it out one by one too.
fn is_negative(pairs: [Pair]) -> Bool {
  trend(pairs, pixel => Int(mono.brightness(pixel, 0, [0; 3]))) < 0.0
    and [0, 1, 2].sum(channel => trend(pairs, pixel => Int(pixel[channel]))) < 0.0
}

// Returns a multiple of the covariance between a measure of the two pictures' pixels.
fn trend(pairs: [Pair], measure: fn([u8; 3]) -> Int) -> F64 {
  mean = F64(pairs.sum(pair => measure(pair.original))) / F64(pairs.size)
  pairs.sum(pair => (F64(measure(pair.original)) - mean) * F64(measure(pair.finished)))
}

fn positive_adjustment(evidence: Evidence) -> Adjustment {
  unmixed = best_unmixed(evidence)
  if unmixed.bytes < worth_a_mix { return unmixed.adjustment }

  // Each round has fewer fits and more pairs.
  (few, more) = (evidence.scattered(4000), evidence.scattered(20_000))
  rough = best_rough_fits(few.loose, more.loose)

  // A rough fit doesn't round well yet, so within a patch, tables can beat a mix that's really
  // there. They can't across pairs that are spread out.
  (_, promise) = simplest_good_fit(rough, more)
  if Candidate.of(unmixed.adjustment, more).bytes <= promise.bytes { return unmixed.adjustment }

  fits =
    parallel.map(rough, fit => close_fit(fit, more.loose)).flat_map(fit => fit.with_smooth_rival())
  (best, close) = simplest_good_fit(fits, evidence)
  if unmixed.bytes <= close.bytes { return unmixed.adjustment }

  pairs = evidence.pairs()
  exact = exact_fit(best, pairs)
  var found = cheaper(close, Candidate.of(exact.rounded(pairs), evidence))
  if exact.recipe.shape is :before_mix {
    whole = exact_fit(exact.with_whole_tones(), more.loose)
    found = cheaper(found, Candidate.of(whole.rounded(pairs), evidence))
  }

  found.adjustment
}

fn best_unmixed(evidence: Evidence) -> Candidate {
  plain = cheaper(
    Candidate.of(Adjustment.unchanged(), evidence),
    Candidate.of(tables.from_medians(evidence), evidence),
  )
  if plain.bytes_for_errors() < 1.0 { return plain }
  cheaper(plain, Candidate.of(tables.from_rises(evidence), evidence))
}

// A mix's tables take up to this many bytes, so there's no point in fitting one to save less.
const worth_a_mix = 1500.0

// A fit with more unknowns can seem a little cheaper just by following retouched pairs. So a
// simpler one may cost up to this many times as much.
const simpler_fit_allowance = 1.015

// Returns the first of the fits that's about as cheap as any. The simplest come first.
fn simplest_good_fit(fits: [Fit], evidence: Evidence) -> (Fit, Candidate) {
  pairs = evidence.pairs()
  candidates = parallel.map(fits, fit => Candidate.of(fit.rounded(pairs), evidence))
  best = candidates.find_where(
    own => candidates.all(other => own.bytes <= simpler_fit_allowance * other.bytes)
  ) else panic("one of the fits is the cheapest")
  (fits[best], candidates[best])
}

// Fits every recipe to a few pairs, and returns the best of each shape, as judged by more. The
// simplest come first.
fn best_rough_fits(few: [Pair], more: [Pair]) -> List<Fit> {
  fits = parallel.map(recipes.all(), recipe => {
    fit = rough_fit(recipe, few)
    (fit, fit.error(more))
  })

  var best = List<Fit>()
  for shape in Shape.all {
    rivals = fits.filter(((fit, _)) => fit.recipe.shape == shape)
    (fit, _) = rivals.min_by(((_, error)) => error) else panic("there's a recipe for each shape")
    best.push(fit)
    if shape is :before_mix { best.push(with_curves(fit, few)) }
  }

  best
}
