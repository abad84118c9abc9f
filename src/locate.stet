// Finds where a finished picture was cut from its original.
//
// The colors may have changed, so this compares only whether a pixel is brighter or darker than its
// surroundings, which no tone curve alters. Retouched and replaced areas agree by chance alone, and
// add nothing to any position's score. Every position is tried on shrunken copies of the pictures,
// and the best few are followed through larger copies, down to a single pixel.
//
// Stripes agree at many positions, and a negative disagrees at the right one. So the answer is
// checked against the pictures' grain, and if that doesn't match, the grain itself is searched for.
import parallel
import ./crop { Crop }
import ./picture { Picture, Side }

// The finished picture is halved for as long as its shorter side stays this long.
const smallest_side = 40

// Probes are spread over a grid with this many cells each way.
const grid = 40

const max_candidates = 12

// Returns none if the finished picture is wider or taller than the original.
pub fn find_crop(original: Picture, finished: Picture) -> Crop? {
  if finished.width > original.width or finished.height > original.height { return none }
  if finished.width == original.width and finished.height == original.height {
    return Crop { x: 0, y: 0 }
  }

  (whole, part) = (Plane.of(original), Plane.of(finished))
  checked_by_grain(whole, part, best_matches(whole, part)[0])
}

// Returns the likely crop, unless its grain doesn't match and another is plainly better.
fn checked_by_grain(whole: Plane, part: Plane, likely: Match) -> Crop {
  probes = part.grain_probes()

  // This is six standard deviations above chance.
  convincing = 6 * probes.size.isqrt()
  if whole.score(probes, likely.crop, :grain) >= convincing { return likely.crop }

  as_negative = best_matches(whole, part.negative())[0]
  if as_negative.score > max(2 * likely.score, convincing) { return as_negative.crop }

  // This search is at full size, so it uses only some of the probes.
  few = probes.chunks(probes.size / 400 + 1).map(run => run[0])
  best = search_everywhere(whole, part, few, :grain).max_by(found => found.score)
    else panic("some row's best isn't beaten")
  if whole.score(probes, best.crop, :grain).abs() >= convincing { best.crop } else { likely.crop }
}

data Match { crop: Crop, score: Int }

// Returns at least one match, and the best first.
fn best_matches(whole: Plane, part: Plane) -> List<Match> {
  probes = part.probes()
  var matches = if min(part.width, part.height) / 2 < smallest_side {
    search_everywhere(whole, part, probes, :detail)
  } else {
    rough = best_matches(whole.halved(), part.halved())
    parallel.map(rough, near => search_near(whole, part, probes, 2 * near.crop.x, 2 * near.crop.y))
  }

  matches.sort_by_int(found => -found.score)
  matches.truncate(max_candidates)
  matches
}

// A picture's brightness.
data Plane { width: Side, height: Side, values: List<u8> }

fn Plane.of(picture: Picture) -> Plane {
  Plane.filled_by(picture.width, picture.height, (y, edit row) => {
    fill_brightness(picture.span(0, y, picture.width), edit row)
  })
}

fn Plane.halved(self) -> Plane {
  Plane.filled_by(@width / 2, @height / 2, (y, edit row) => {
    fill_means(@row(2 * y), @row(2 * y + 1), edit row)
  })
}

fn Plane.negative(self) -> Plane {
  Plane { width: @width, height: @height, values: @values.map(value => 255 - value) }
}

fn Plane.filled_by(width: Side, height: Side, fill_row: pure fn(Int, edit [u8])) -> Plane {
  var values = List.filled(width * height, u8(0))
  values.parallel_chunks(width, (start, edit row) => fill_row(start / width, edit row))
  Plane { width, height, values }
}

simd fn fill_brightness(pixels: [u8], edit row: [u8]) {
  require pixels.size == 3 * row.size

  for x in 0..row.size {
    row[x] = u8((u16(pixels[3 * x]) + 2 * u16(pixels[3 * x + 1]) + u16(pixels[3 * x + 2]) + 2) / 4)
  }
}

simd fn fill_means(upper: [u8], lower: [u8], edit row: [u8]) {
  require upper.size >= 2 * row.size, lower.size >= 2 * row.size

  for x in 0..row.size {
    total = u16(upper[2 * x]) + u16(upper[2 * x + 1]) + u16(lower[2 * x]) + u16(lower[2 * x + 1])
    row[x] = u8((total + 2) / 4)
  }
}

fn Plane.row(self, y: Int) -> [u8] { @values.chunk(y, @width) }

// A pixel is compared with the four that are this far away. At 1, a match that's half a pixel off,
// as it may be in a shrunken copy, would get the wrong sign at every edge.
const reach = 2

// How much brighter a pixel is than its surroundings. It has to be `reach` from every edge.
inline fn Plane.detail(self, x: Int, y: Int) -> Int {
  at = y * @width + x
  across = Int(@values[at - reach]) + Int(@values[at + reach])
  down = Int(@values[at - reach * @width]) + Int(@values[at + reach * @width])
  4 * Int(@values[at]) - across - down
}

// How much brighter a pixel is than the one to its left.
inline fn Plane.grain(self, x: Int, y: Int) -> Int {
  Int(@values[y * @width + x]) - Int(@values[y * @width + x - 1])
}

type Cue = detail | grain

inline fn Plane.sign(self, x: Int, y: Int, cue: Cue) -> Int {
  match cue {
    :detail => @detail(x, y).sign()
    :grain => @grain(x, y).sign()
  }
}

// A pixel of the finished picture that's brighter (1) or darker (-1), by one of the cues.
data Probe { x: Int, y: Int, sign: Int }

// A probe scores 1 if the original agrees with it, and -1 if it says the opposite.
inline fn Plane.score(self, probes: [Probe], crop: Crop, cue: Cue) -> Int {
  probes.sum(probe => probe.sign * @sign(crop.x + probe.x, crop.y + probe.y, cue))
}

// Picks the pixel with the most detail from the corner of each cell of the grid.
fn Plane.probes(self) -> List<Probe> {
  var probes = List<Probe>()
  for (top, bottom) in cells(@height) {
    for (left, right) in cells(@width) {
      var strongest = 0, probe: Probe? = none
      for y in top..bottom {
        for x in left..right {
          detail = @detail(x, y)
          if detail.abs() > strongest {
            (strongest, probe) = (detail.abs(), Probe { x, y, sign: detail.sign() })
          }
        }
      }

      if probe is some(found) { probes.push(found) }
    }
  }

  probes
}

// Picks one of the fainter steps in brightness from each cell, since the strong ones may be
// stripes.
fn Plane.grain_probes(self) -> List<Probe> {
  var probes = List<Probe>()
  for (top, bottom) in cells(@height) {
    for (left, right) in cells(@width) {
      var steps = List<Probe>()
      for y in top..bottom {
        for x in left..right {
          sign = @sign(x, y, :grain)
          if sign != 0 { steps.push(Probe { x, y, sign }) }
        }
      }

      steps.sort_by_int(step => @grain(step.x, step.y).abs())
      if steps.get(steps.size / 4) is some(faint) { probes.push(faint) }
    }
  }

  probes
}

// Divides a side into `grid` cells, and returns the start and end of the first 8 pixels of each.
fn cells(side: Side) -> List<(Int, Int)> {
  inner = max(side - 2 * reach, 0)
  List.filled_by(grid, cell => {
    start = cell * inner / grid
    (reach + start, reach + min((cell + 1) * inner / grid, start + 8))
  })
}

// Returns the best position within two pixels of (x, y).
fn search_near(whole: Plane, part: Plane, probes: [Probe], x: Int, y: Int) -> Match {
  var matches = List<Match>()
  for top in nearby(y, whole.height - part.height) {
    for left in nearby(x, whole.width - part.width) {
      crop = Crop { x: left, y: top }
      matches.push(Match { crop, score: whole.score(probes, crop, :detail) })
    }
  }

  matches.max_by(found => found.score) else panic("a position is always nearby")
}

fn nearby(middle: Int, last: Int) -> List<Int> {
  first = (middle - 2).clamp(0, last)
  List.filled_by(min(middle + 2, last) - first + 1, step => first + step)
}

// Scores every position as `Plane.score` does. It returns each row's best, unless the row above or
// below beats it, so that one broad peak can't crowd out the others.
fn search_everywhere(whole: Plane, part: Plane, probes: [Probe], cue: Cue) -> List<Match> {
  signs = Plane.filled_by(whole.width, whole.height, (y, edit row) => {
    if y < reach or y >= whole.height - reach { return }
    for x in reach..whole.width - reach { row[x] = u8.wrap(whole.sign(x, y, cue)) }
  })

  rows = parallel.filled_by(whole.height - part.height + 1, y => {
    var scores = List.filled(whole.width - part.width + 1, i16(0))
    for probe in probes {
      add_votes(signs.row(y + probe.y)[probe.x..], i16(probe.sign), edit scores)
    }

    // A negative's grain is reversed.
    if cue is :grain {
      for edit score in scores { score = i16(score.abs()) }
    }

    x = scores.find_max_by(score => score) else panic("there's at least one position")
    Match { crop: Crop { x, y }, score: scores[x] }
  })

  rows.filter(best => {
    y = best.crop.y
    rows[max(y - 1, 0)..min(y + 2, rows.size)].all(other => other.score <= best.score)
  })
}

// A score can't wrap, since it's at most the number of probes.
simd fn add_votes(signs: [u8], expected: i16, edit scores: [i16]) {
  require signs.size >= scores.size

  for x in 0..scores.size {
    scores[x] = scores[x] +% (expected *% i16(i8.wrap(signs[x])))
  }
}
