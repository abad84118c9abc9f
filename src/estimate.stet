// Guesses what a picture would cost against a base, in a small part of the time that packing takes.
//
// Learning the colors is slow, but over a few pixels any adjustment is nearly linear. So each of
// some small patches gets a mix of its own, and costs whatever that leaves unexplained. The guess
// tends to be low, since no one adjustment may suit all the patches. But it's too high where a
// patch spans a bend in the adjustment, as it may at an edge or where levels clip.
import parallel
import ./crop { Crop }
import ./picture { Picture, Side }

// A patch is a square of this many pixels, unless the picture is narrower.
const side = 8

pub fn bytes(base: Picture, crop: Crop, finished: Picture) -> F64 {
  area = finished.width * finished.height
  spacing = max((area / patch_count(area)).isqrt(), side)
  (lefts, tops) = (starts(finished.width, spacing), starts(finished.height, spacing))
  rows = parallel.map(tops, y => lefts.sum(x => bits_per_pixel(base, crop, finished, x, y)))
  rows.sum() / F64(lefts.size * tops.size) * F64(area) / 8.0
}

fn patch_count(area: Size) -> Int { (area / (8 * side * side)).clamp(256, 8192) }

fn starts(length: Side, spacing: Int) -> List<Int> {
  room = max(length - side, 0)
  count = room / spacing + 1
  List.filled_by(count, at => (2 * at + 1) * room / (2 * count))
}

// The base's three channels, and then the finished picture's.
const channels = 6

type Patch = [[u8; side * side]; channels]
type Covariances = [[F64; channels]; channels]

fn bits_per_pixel(base: Picture, crop: Crop, finished: Picture, x: Int, y: Int) -> F64 {
  (width, height) = (min(side, finished.width), min(side, finished.height))
  var patch = [[u8(0); side * side]; channels]
  for row in 0..height {
    before = base.span(crop.x + x, crop.y + y + row, width)
    after = finished.span(x, y + row, width)
    for column in 0..width {
      for channel in 0..3 {
        patch[channel][row * side + column] = before[3 * column + channel]
        patch[3 + channel][row * side + column] = after[3 * column + channel]
      }
    }
  }

  unexplained(covariances(patch, width * height))[3..].sum(variance => bits_per_sample(variance))
}

// Fills in the diagonal and what's below it. The patch has zeros apart from its `count` pixels.
simd fn covariances(patch: Patch, count: Int) -> Covariances {
  var totals = [i32(0); channels], found = [[0.0; channels]; channels]
  for first in 0..channels {
    for sample in patch[first] { totals[first] += i32(sample) }
    for second in 0..=first {
      var products = i32(0)
      for at in 0..side * side { products += i32(patch[first][at]) * i32(patch[second][at]) }
      spread = count * products - Int(totals[first]) * totals[second]
      found[first][second] = F64(spread) / F64(count * count)
    }
  }

  found
}

// Returns each channel's variance, once it's been predicted from those before it.
fn unexplained(between: Covariances) -> [F64; channels] {
  var left = copy between, variances = [0.0; channels]
  for known in 0..channels {
    if left[known][known] < 1e-6 { continue }
    variances[known] = left[known][known]
    for first in known + 1..channels {
      weight = left[first][known] / variances[known]
      for second in known + 1..=first { left[first][second] -= weight * left[second][known] }
    }
  }

  variances
}

// Rounding an adjusted sample leaves a variance of 1/12, and by chance up to about this.
const rounding = 0.11

// Learned colors get nearly all of that rounding right. Beyond it, this is about the entropy of a
// normal distribution.
fn bits_per_sample(variance: F64) -> F64 {
  0.1 * min(variance, rounding) + 0.5 * (1.0 + 17.0 * max(variance - rounding, 0.0)).log2()
}
