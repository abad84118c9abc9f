// Learns the color adjustment from pairs of pixels. It fits several, and keeps the one that should
// make the smallest file. A poor fit only costs bytes, since every error is stored.
import parallel
import ./colors { Adjustment, Painter }
import ./fit { Fit, Stiffness }
import ./pairs { Pair, brightness }

// `pixel_count` is the size of the picture that the pairs stand for.
pub fn adjustment(pairs: [Pair], pixel_count: Size) -> Adjustment {
  if pairs.is_empty() { return Adjustment.unchanged() }
  if not is_negative(pairs) { return positive_adjustment(pairs, pixel_count) }

  // A mix is fitted with rising curves. So a negative is learned from the original's own negative,
  // and then its first tables are turned around.
  var flipped = copy pairs
  for edit pair in flipped {
    for edit sample in pair.original { sample = 255 - sample }
  }

  var learned = positive_adjustment(flipped, pixel_count)
  for edit tones in learned.tones { tones.reverse() }
  cheaper(
    Candidate.of(Adjustment.unchanged(), pairs, pixel_count),
    Candidate.of(learned, pairs, pixel_count),
  ).adjustment
}

// Whether the original's brighter pixels tend to be the finished picture's darker ones.
fn is_negative(pairs: [Pair]) -> Bool {
  mean = F64(pairs.sum(pair => brightness(pair.original))) / F64(pairs.size)
  pairs.sum(pair => (F64(brightness(pair.original)) - mean) * F64(brightness(pair.finished))) < 0.0
}

fn positive_adjustment(pairs: [Pair], pixel_count: Size) -> Adjustment {
  unmixed = cheaper(
    Candidate.of(Adjustment.unchanged(), pairs, pixel_count),
    Candidate.of(tone_tables(pairs), pairs, pixel_count),
  )
  if unmixed.bytes < worth_a_mix { return unmixed.adjustment }

  fits = parallel.map(Shape.all, shape => close_fit(pairs, shape))
  close = parallel.map(fits, fit => Candidate.of(fit.rounded(pairs), pairs, pixel_count))
  best = close.find_min_by(candidate => candidate.bytes) else panic("there's a fit for each shape")
  if unmixed.bytes <= close[best].bytes { return unmixed.adjustment }

  exact = exact_fit(fits[best], pairs, Shape.all[best]).rounded(pairs)
  cheaper(close[best], Candidate.of(exact, pairs, pixel_count)).adjustment
}

// A mix's tables take up to this many bytes, so there's no point in fitting one to save less.
const worth_a_mix = 1500.0

// An adjustment, and the size of file that it should give.
data Candidate { adjustment: Adjustment, bytes: F64 }

fn Candidate.of(take adjustment: Adjustment, pairs: [Pair], pixel_count: Size) -> Candidate {
  Candidate { adjustment, bytes: estimated_bytes(adjustment, pairs, pixel_count) }
}

fn cheaper(take first: Candidate, take second: Candidate) -> Candidate {
  if second.bytes < first.bytes { second } else { first }
}

// Where an adjustment may have curves. The first has fewer unknowns, so it's the more precise
// whenever it's enough.
type Shape = after_mix | both_sides

// A table that's this stiff stays straight.
const rigid = 1e3

fn Shape.stiffness(self, amount: F64) -> Stiffness {
  Stiffness { tones: if self is :after_mix { rigid } else { amount }, curves: amount }
}

// Starts with the mix alone, and then lets the tables bend more and more.
fn close_fit(pairs: [Pair], shape: Shape) -> Fit {
  count = min(pairs.size, 20_000)
  few = List.filled_by(count, at => pairs[at * pairs.size / count])
  var fit = Fit.unchanged()
  for amount in [rigid, rigid, 3.0, 0.3, 0.03, 0.01, 0.003, 0.001, 0.001, 0.001] {
    fit.improve(few, fit.aim_close(few), shape.stiffness(amount))
  }

  fit
}

// Goes on until the fit rounds as the editor did, if the editor's arithmetic has this shape.
fn exact_fit(take close: Fit, pairs: [Pair], shape: Shape) -> Fit {
  var fit = close
  if shape is :both_sides {
    for _ in 0..2 {
      fit.improve_each_tone(pairs, fit.aim_close(pairs))
      fit.improve(pairs, fit.aim_close(pairs), Stiffness { tones: 1e-6, curves: 0.003 })
    }
  }

  for margin in [0.1, 0.05, 0.05, 0.02, 0.02, 0.01, 0.01, 0.005] {
    aim = fit.aim_exact(pairs, margin)
    if shape is :both_sides { fit.improve_each_tone(pairs, aim) }
    fit.improve(pairs, aim, Stiffness { ..shape.stiffness(1e-7), curves: 1e-4 * margin })
  }

  fit
}

// Adds the adjustment's own size to the entropy of its misses over the whole picture.
fn estimated_bytes(candidate: Adjustment, pairs: [Pair], pixel_count: Size) -> F64 {
  painter = Painter.new(candidate)
  var counts = [0; 256], painted = [u8(0); 3]
  for pair in pairs {
    painter.paint(pair.original, edit painted)
    for channel in 0..3 { counts[Int(pair.finished[channel] -% painted[channel])] += 1 }
  }

  // A miss that isn't zero also costs a tile its exactness, even if every miss is the same.
  var bits = F64(3 * pairs.size - counts[0])
  for count in counts {
    if count > 0 {
      bits += F64(count) * (F64(3 * pairs.size) / F64(count)).log2()
    }
  }

  F64(candidate.encode().size) + bits / 8.0 * F64(pixel_count) / F64(pairs.size)
}

// Fits a table for each channel, and no mix. Each entry is the median of what that sample became,
// which is exact for curves, levels and white balance, and ignores retouching.
fn tone_tables(pairs: [Pair]) -> Adjustment {
  var learned = Adjustment.unchanged()
  learned.tones.parallel_each((channel, edit tones) => {
    var counts = List.filled(256 * 256, u32(0))
    for pair in pairs {
      counts[256 * Int(pair.original[channel]) + Int(pair.finished[channel])] += 1
    }

    medians = counts.chunks(256).map(outcomes => median(outcomes))
    for sample in 0..256 {
      tones[sample] = colors.tone_of(seen_or_between(medians, sample))
    }
  })

  learned
}

// Returns the median of a histogram, or none if it's empty.
fn median(counts: [u32]) -> Int? {
  total = counts.sum(count => Int(count))
  var passed = 0
  for value, count in counts {
    passed += count
    if 2 * passed > total { return value }
  }

  none
}

// Fills a gap in a table with a straight line. The table's ends are taken to be black and white.
fn seen_or_between(entries: [Int?], sample: Int) -> Int {
  if entries[sample] is some(seen) { return seen }

  low = entries[..sample].find_last_where(entry => entry is not none) else 0
  high = sample + (entries[sample..].find_where(entry => entry is not none) else (255 - sample))
  (from, to) = (entries[low] else 0, entries[high] else 255)
  from + (2 * (to - from) * (sample - low) + high - low).floor_div(2 * (high - low))
}
