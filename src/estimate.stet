// Guesses what a picture would cost against a base, in a small part of the time that packing takes.
//
// Learning the colors is slow, but over a few pixels any adjustment is nearly linear. So each of
// some small patches gets a mix of its own, and costs whatever that leaves unexplained. The guess
// tends to be low, since no one adjustment may suit all the patches. But it's too high where a
// patch spans a bend in the adjustment, as it may at an edge or where levels clip. So a patch
// that plain tone tables explain is free.
import ./crop { Crop }
import ./picture { Picture, Side }

// A patch is a square of this many pixels, unless the picture is narrower.
const side = 8

pub fn bytes(base: Picture, crop: Crop, finished: Picture) -> F64 {
  area = finished.width * finished.height
  spacing = max((area / patch_count(area)).isqrt(), side)
  (lefts, tops) = (starts(finished.width, spacing), starts(finished.height, spacing))
  patches = tops.flat_map(y => lefts.map(x => Patch.at(base, crop, finished, x, y)))
  tables = tone_tables(patches)
  bits = patches.sum(patch => if patch.follows(tables) { 0.0 } else { patch.bits_per_pixel() })
  bits / F64(patches.size) * F64(area) / 8.0
}

fn patch_count(area: Size) -> Int { (area / (8 * side * side)).clamp(256, 8192) }

fn starts(length: Side, spacing: Int) -> List<Int> {
  room = max(length - side, 0)
  count = room / spacing + 1
  List.filled_by(count, at => (2 * at + 1) * room / (2 * count))
}

// The base's three channels, and then the finished picture's.
const channels = 6

// A patch has zeros after its first `count` pixels.
data Patch { samples: [[u8; side * side]; channels], count: Size }

fn Patch.at(base: Picture, crop: Crop, finished: Picture, x: Int, y: Int) -> Patch {
  (width, height) = (min(side, finished.width), min(side, finished.height))
  var samples = [[u8(0); side * side]; channels]
  for row in 0..height {
    before = base.span(crop.x + x, crop.y + y + row, width)
    after = finished.span(x, y + row, width)
    for column in 0..width {
      for channel in 0..3 {
        samples[channel][row * width + column] = before[3 * column + channel]
        samples[3 + channel][row * width + column] = after[3 * column + channel]
      }
    }
  }

  Patch { samples, count: width * height }
}

// What each of the base's samples became, for each channel.
type Tables = [[u8; 256]; 3]

// Boyer and Moore's vote finds the majority, if there is one.
fn tone_tables(patches: [Patch]) -> Tables {
  var tables = [[u8(0); 256]; 3], leads = [[0; 256]; 3]
  for patch in patches {
    for at in 0..patch.count {
      for channel in 0..3 {
        (before, after) = (Int(patch.samples[channel][at]), patch.samples[3 + channel][at])
        if leads[channel][before] == 0 { tables[channel][before] = after }
        leads[channel][before] += if tables[channel][before] == after { 1 } else { -1 }
      }
    }
  }

  tables
}

fn Patch.follows(self, tables: Tables) -> Bool {
  for channel in 0..3 {
    for at, before in @samples[channel][..@count] {
      if tables[channel][Int(before)] != @samples[3 + channel][at] { return false }
    }
  }

  true
}

fn Patch.bits_per_pixel(self) -> F64 {
  unexplained(@covariances())[3..].sum(variance => bits_per_sample(variance))
}

type Covariances = [[F64; channels]; channels]

// Fills in the diagonal and what's below it.
simd fn Patch.covariances(self) -> Covariances {
  var totals = [i32(0); channels], found = [[0.0; channels]; channels]
  for first in 0..channels {
    for sample in @samples[first] { totals[first] += i32(sample) }
    for second in 0..=first {
      var products = i32(0)
      for at in 0..side * side {
        products += i32(@samples[first][at]) * i32(@samples[second][at])
      }

      spread = @count * products - Int(totals[first]) * totals[second]
      found[first][second] = F64(spread) / F64(@count * @count)
    }
  }

  found
}

// Returns each channel's variance, once it's been predicted from those before it.
fn unexplained(between: Covariances) -> [F64; channels] {
  var left = copy between, variances = [0.0; channels]
  for known in 0..channels {
    if left[known][known] < 1e-6 { continue }
    variances[known] = left[known][known]
    for first in known + 1..channels {
      weight = left[first][known] / variances[known]
      for second in known + 1..=first { left[first][second] -= weight * left[second][known] }
    }
  }

  variances
}

// Rounding an adjusted sample leaves a variance of 1/12, and by chance up to about this.
const rounding = 0.11

// Learned colors get nearly all of that rounding right. Beyond it, this is about the entropy of a
// normal distribution.
fn bits_per_sample(variance: F64) -> F64 {
  0.1 * min(variance, rounding) + 0.5 * (1.0 + 17.0 * max(variance - rounding, 0.0)).log2()
}
