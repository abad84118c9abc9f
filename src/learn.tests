import random
import ./studio/profiles { Conversion }

fn per_channel<T: Plain>(pixel: [Int; 3], change: fn(Int) -> T) -> [T; 3] {
  [change(pixel[0]), change(pixel[1]), change(pixel[2])]
}

// Returns random pixels from a band around gray, as a photograph's are, with what they become.
fn pairs_under(count: Size, edit_pixel: fn([Int; 3]) -> [Int; 3]) -> List<Pair> {
  var rng = random.new(1)
  List.filled_by(count, _ => {
    gray = rng.between(30, 225)
    pixel = [gray + rng.between(-30, 30), gray + rng.between(-15, 15), gray + rng.between(-30, 30)]
    Pair {
      original: per_channel(pixel, sample => u8(sample)),
      finished: per_channel(edit_pixel(pixel), sample => u8(sample.clamp(0, 255))),
    }
  })
}

// Returns how many samples in each thousand the learned adjustment gets wrong.
fn misses_per_thousand(learned: Adjustment, pairs: [Pair]) -> Int {
  painter = colors.Painter.new(learned)
  var misses = 0, painted = [u8(0); 3]
  for pair in pairs {
    painter.paint(pair.original, edit painted)
    for channel in 0..3 { misses += Int(painted[channel] != pair.finished[channel]) }
  }

  (1000 * misses).ceil_div(3 * pairs.size)
}

fn of_large_picture(take loose: List<Pair>) -> Evidence {
  Evidence { patches: [], loose, pixel_count: 1_000_000 }
}

fn learned_from(take pairs: List<Pair>) -> Adjustment { adjustment(of_large_picture(pairs)) }

test "unchanged colors, or no pairs at all, need no adjustment" {
  expect learned_from(pairs_under(500, pixel => pixel)) == Adjustment.unchanged()
  expect learned_from([]) == Adjustment.unchanged()
}

test "any curves are learned exactly, even ones that turn back" {
  pairs = pairs_under(3000, p => [p[0] * p[0] / 230, p[1] + 9, (p[2] - 128).abs()])
  expect misses_per_thousand(learned_from(pairs), pairs) == 0
}

test "retouched pixels don't bend a table" {
  clean = pairs_under(2000, p => [p[0] * 9 / 10, p[1], p[2] + 20])
  whitened = clean.map(pair => Pair { ..pair, finished: [255, 255, 255] })
  expect misses_per_thousand(learned_from(clean + whitened + clean), clean) == 0
}

fn curved(pixel: [Int; 3]) -> [Int; 3] {
  per_channel(pixel, sample => sample + sample * (255 - sample) / 500)
}

fn saturated(p: [Int; 3]) -> [Int; 3] {
  gray = 77 * p[0] + 150 * p[1] + 29 * p[2]
  per_channel(p, sample => (1333 * 256 * sample - 333 * gray + 128_000) / 256_000)
}

// Tables alone get over half of each of these wrong.
test "a mix is learned, with a curve on either side of it" {
  set_time_limit(120s)
  (has_curve_before, has_curve_after) = each((false, false), (false, true), (true, false))
  pairs = pairs_under(6000, pixel => {
    mixed = saturated(if has_curve_before { curved(pixel) } else { pixel })
    if has_curve_after { curved(mixed) } else { mixed }
  })

  expect misses_per_thousand(learned_from(pairs), pairs) <= 30
}

test "a curve after a mix is learned, though a sixth of the pairs are slightly dodged" {
  set_time_limit(120s)
  clean = pairs_under(6000, p => per_channel(p, sample => {
    level = 1.2 * F64(sample) - 0.1 * F64(p[0] + p[1])
    (level + level * (255.0 - level) / 500.0).round().to_int_clamped(0, 254)
  }))

  dodged = clean[..1200].map(pair => Pair {
    ..pair,
    finished: per_channel([0, 1, 2], at => pair.finished[at] + 1),
  })

  expect misses_per_thousand(learned_from(clean + dodged), clean) <= 30
}

test "a negative's mix is learned too" {
  set_time_limit(120s)
  pairs = pairs_under(6000, pixel => per_channel(saturated(pixel), sample => 255 - sample))
  expect misses_per_thousand(learned_from(pairs), pairs) <= 30
}

test "a mix is learned though one of its channels falls" {
  set_time_limit(120s)

  // Green isn't mixed, so its levels have no fraction.
  falling = each(1, 2)
  pairs = pairs_under(3000, pixel => {
    var mixed = saturated(pixel)
    mixed[1] = pixel[1]
    mixed[falling] = 255 - mixed[falling]
    mixed
  })

  expect misses_per_thousand(learned_from(pairs), pairs) <= 10
}

test "black and white is learned, though a tenth of the pairs are retouched" {
  set_time_limit(120s)
  clean = pairs_under(4000, p => [(77 * p[0] + 150 * p[1] + 29 * p[2] + 128) / 256; 3])
  retouched = clean[..400].map(pair => Pair { ..pair, finished: [200, 150, 120] })
  expect misses_per_thousand(learned_from(clean + retouched), clean) <= 10
}

fn leveled(pixel: [Int; 3]) -> [Int; 3] {
  per_channel(pixel, sample => (255 * (sample.clamp(70, 200) - 70) + 65) / 130)
}

test "a mix is learned after levels that clip" {
  set_time_limit(120s)
  pairs = pairs_under(6000, pixel => saturated(leveled(pixel)))
  expect misses_per_thousand(learned_from(pairs), pairs) <= 3
}

test "a change of profile is learned, though a tenth of the pairs are retouched" {
  set_time_limit(120s)
  conversion = each(Conversion.all)
  clean = pairs_under(6000, pixel => {
    converted = conversion.apply(per_channel(pixel, sample => F64(sample)))
    per_channel([0, 1, 2], channel => converted[channel].round().to_int_clamped(0, 255))
  })

  retouched = clean[..600].map(pair => Pair { ..pair, finished: [200, 150, 120] })
  expect misses_per_thousand(learned_from(clean + retouched), clean) <= 10
}

// Few pairs, equal pairs and clipped pairs all leave the equations nearly or wholly open.
test "any pairs give an adjustment that's no worse than none" (pairs: List<Pair>) {
  set_time_limit(120s)
  if pairs.is_empty() { return }
  evidence = of_large_picture(pairs)
  expect Candidate.of(adjustment(evidence), evidence).bytes
    <= Candidate.of(Adjustment.unchanged(), evidence).bytes
}

test "a table isn't stored if it would cost more than it saves" {
  pairs = pairs_under(16, p => [p[0] * p[0] / 230, p[1], p[2]])
  expect adjustment(Evidence { patches: [], loose: pairs, pixel_count: 16 })
    == Adjustment.unchanged()
}
