// Learns the color adjustment from pairs of pixels. It fits several, and keeps the one that should
// make the smallest file. A poor fit only costs bytes, since every error is stored.
import parallel
import ./colors { Adjustment, Painter }
import ./pairs { Pair }

// `pixel_count` is the size of the picture that the pairs stand for.
pub fn adjustment(pairs: [Pair], pixel_count: Size) -> Adjustment {
  if pairs.is_empty() { return Adjustment.unchanged() }

  candidates = [Adjustment.unchanged(), tone_tables(pairs)]
  sizes = parallel.map(candidates, candidate => estimated_bytes(candidate, pairs, pixel_count))
  candidates[sizes.find_min_by(size => size) else panic("there's always a candidate")]
}

// Adds the adjustment's own size to the entropy of its misses over the whole picture.
fn estimated_bytes(candidate: Adjustment, pairs: [Pair], pixel_count: Size) -> F64 {
  painter = Painter.new(candidate)
  var counts = [0; 256], painted = [u8(0); 3]
  for pair in pairs {
    painter.paint(pair.original, edit painted)
    for channel in 0..3 { counts[Int(pair.finished[channel] -% painted[channel])] += 1 }
  }

  // A miss that isn't zero also costs a tile its exactness, even if every miss is the same.
  var bits = F64(3 * pairs.size - counts[0])
  for count in counts {
    if count > 0 {
      bits += F64(count) * (F64(3 * pairs.size) / F64(count)).log2()
    }
  }

  F64(candidate.encode().size) + bits / 8.0 * F64(pixel_count) / F64(pairs.size)
}

// Fits a table for each channel, and no mix. Each entry is the median of what that sample became,
// which is exact for curves, levels and white balance, and ignores retouching.
fn tone_tables(pairs: [Pair]) -> Adjustment {
  var learned = Adjustment.unchanged()
  learned.tones.parallel_each((channel, edit tones) => {
    var counts = List.filled(256 * 256, u32(0))
    for pair in pairs {
      counts[256 * Int(pair.original[channel]) + Int(pair.finished[channel])] += 1
    }

    medians = counts.chunks(256).map(outcomes => median(outcomes))
    for sample in 0..256 {
      tones[sample] = colors.tone_of(seen_or_between(medians, sample))
    }
  })

  learned
}

// Returns the median of a histogram, or none if it's empty.
fn median(counts: [u32]) -> Int? {
  total = counts.sum(count => Int(count))
  var passed = 0
  for value, count in counts {
    passed += count
    if 2 * passed > total { return value }
  }

  none
}

// Fills a gap in a table with a straight line. The table's ends are taken to be black and white.
fn seen_or_between(entries: [Int?], sample: Int) -> Int {
  if entries[sample] is some(seen) { return seen }

  low = entries[..sample].find_last_where(entry => entry is not none) else 0
  high = sample + (entries[sample..].find_where(entry => entry is not none) else (255 - sample))
  (from, to) = (entries[low] else 0, entries[high] else 255)
  from + (2 * (to - from) * (sample - low) + high - low).floor_div(2 * (high - low))
}
