// Finds where a finished picture was cut from its original.
//
// The colors may have changed, so this compares only whether a pixel is brighter or darker than its
// surroundings, which no rising tone curve alters. Every position is tried on shrunken copies of
// the pictures, and the best few are followed through larger copies, down to a single pixel.
//
// That only proposes crops. Stripes agree at many positions, a new backdrop can agree with the old
// one at a wrong position, and a negative disagrees at the right one. So the pictures' grain
// decides, and unless it plainly bears out the first proposal, it's searched for too.
import parallel
import ./crop { Crop }
import ./mono { Area, Masks, Mono }
import ./picture { Picture, Side }

// The finished picture is halved for as long as its shorter side stays this long.
const smallest_side = 40

// Probes are spread over a grid with this many cells each way.
const grid = 40

// Only the corner of a cell is looked at, up to this many pixels each way.
const corner = 8

const max_candidates = 12

// Returns none if the finished picture is wider or taller than the original.
pub fn find_crop(original: Picture, finished: Picture) -> Crop? {
  search(original, finished, is_thorough: true)
}

// This is several times quicker than `find_crop` where there's no match, since it takes the first
// proposal. It can miss a negative, or a sitter who has a new backdrop.
pub fn guess_crop(original: Picture, finished: Picture) -> Crop? {
  search(original, finished, is_thorough: false)
}

fn search(original: Picture, finished: Picture, is_thorough: Bool) -> Crop? {
  if finished.width > original.width or finished.height > original.height { return none }
  if finished.width == original.width and finished.height == original.height {
    return Crop { x: 0, y: 0 }
  }

  best_crop(Mono.of(original), Mono.of(finished), is_thorough)
}

fn best_crop(original: Mono, finished: Mono, is_thorough: Bool) -> Crop {
  (whole, part) = (Plane.of(original), Plane.of(finished))
  likely = best_matches(whole, part)
  first = agreement(original, likely[0].crop, finished)
  if first.is_plain() or not is_thorough { return first.crop }

  by_detail = best_few(likely + best_matches(whole, part.negative()))
  proposals = by_detail + grain_matches(original, finished)
  agreements = parallel.map(proposals, found => agreement(original, found.crop, finished))
  best = agreements.max_by(found => found.score) else panic("there's always a proposal")

  // If the pictures share no grain, their detail is all there is to go by.
  if best.is_beyond_chance() { best.crop } else { by_detail[0].crop }
}

// Scores how much of the finished picture has the original's grain at this crop, if it plainly
// does.
pub fn plain_score(original: Picture, crop: Crop, finished: Picture) -> Int? {
  found = agreement(Mono.of(original), crop, Mono.of(finished))
  if found.is_plain() { found.score } else { none }
}

// How much of the finished picture has the original's grain, or its reverse, at a crop. `most` is
// the score of a perfect match. By chance, the score is around zero, with this `variance`.
data Agreement { crop: Crop, score: Int = 0, most: Int = 0, variance: Int = 0 }

fn Agreement.is_beyond_chance(self) -> Bool { @score > 8 * @variance.isqrt() }

// This is about twice what fine stripes get by themselves.
fn Agreement.is_plain(self) -> Bool { 8 * @score >= @most and @is_beyond_chance() }

// A patch counts by the square of its lead, so that a sitter who matches well outweighs a larger
// backdrop that matches a little.
fn agreement(original: Mono, crop: Crop, finished: Mono) -> Agreement {
  var found = Agreement { crop }
  for (top, bottom) in patches(finished.picture.height) {
    for (left, right) in patches(finished.picture.width) {
      area = Area { left, top, right: right + 1, bottom: bottom + 1 }
      votes = mono.compare_grain(original, crop, finished, area)
      squares = (right - left) * (bottom - top)
      found.score += votes.lead * votes.lead - votes.count
      found.most += squares * squares - squares
      found.variance += 2 * (votes.count * votes.count - votes.count)
    }
  }

  found
}

// A small picture has fewer patches than cells, so that each has enough votes to count.
fn patches(side: Side) -> List<(Int, Int)> { cells(side, min(side / (corner + 1), grid)) }

data Match { crop: Crop, score: Int }

// Returns at least one match, and the best first.
fn best_matches(whole: Plane, part: Plane) -> List<Match> {
  probes = part.probes()
  if min(part.width, part.height) / 2 < smallest_side {
    return search_everywhere(whole.detail_signs(), part.width, part.height, probes, :detail)
  }

  rough = best_matches(whole.halved(), part.halved())
  best_few(
    parallel.map(rough, near => search_near(whole, part, probes, 2 * near.crop.x, 2 * near.crop.y))
  )
}

fn best_few(take matches: List<Match>) -> List<Match> {
  var best = matches
  best.sort_by_int(found => -found.score)
  best.truncate(max_candidates)
  best
}

// Grain is searched for at full size. So the more positions there are, the fewer probes it uses, to
// keep near this many votes, which take about a tenth of a second.
const vote_budget = 10_000_000_000

fn grain_matches(original: Mono, finished: Mono) -> List<Match> {
  (width, height) = (finished.picture.width, finished.picture.height)
  positions = (original.picture.width - width + 1) * (original.picture.height - height + 1)
  probes = grain_probes(finished, (vote_budget / positions).isqrt().clamp(grid / 2, 2 * grid))
  search_everywhere(Plane.grain_signs(original), width, height, probes, :grain)
}

// A byte for each pixel: its brightness, or else a sign, with 255 for -1.
data Plane { width: Side, height: Side, values: List<u8> }

fn Plane.of(view: Mono) -> Plane {
  picture = view.picture
  Plane.filled_by(picture.width, picture.height, (y, edit row) => {
    fill_brightness(picture.span(0, y, picture.width), view.masks, edit row)
  })
}

// The last row and column have none.
fn Plane.grain_signs(view: Mono) -> Plane {
  (picture, width) = (view.picture, view.picture.width)
  Plane.filled_by(width, picture.height, (y, edit row) => {
    if y == picture.height - 1 { return }
    fill_grain_signs(picture.span(0, y, width), picture.span(0, y + 1, width), view.masks, edit row)
  })
}

fn Plane.detail_signs(self) -> Plane {
  Plane.filled_by(@width, @height, (y, edit row) => {
    if y < reach or y >= @height - reach { return }
    for x in reach..@width - reach { row[x] = u8.wrap(@detail(x, y).sign()) }
  })
}

fn Plane.halved(self) -> Plane {
  Plane.filled_by(@width / 2, @height / 2, (y, edit row) => {
    fill_means(@row(2 * y), @row(2 * y + 1), edit row)
  })
}

fn Plane.negative(self) -> Plane {
  Plane { width: @width, height: @height, values: @values.map(value => 255 - value) }
}

fn Plane.filled_by(width: Side, height: Side, fill_row: pure fn(Int, edit [u8])) -> Plane {
  var values = List.filled(width * height, u8(0))
  values.parallel_chunks(width, (start, edit row) => fill_row(start / width, edit row))
  Plane { width, height, values }
}

simd fn fill_brightness(pixels: [u8], masks: Masks, edit row: [u8]) {
  require pixels.size == 3 * row.size

  for x in 0..row.size { row[x] = u8((mono.brightness(pixels, x, masks) + 2) / 4) }
}

simd fn fill_grain_signs(upper: [u8], lower: [u8], masks: Masks, edit row: [u8]) {
  require upper.size == 3 * row.size, lower.size == upper.size

  for x in 0..row.size - 1 {
    row[x] = u8.wrap(mono.grain_between(upper, lower, x, masks).clamp(-1, 1))
  }
}

simd fn fill_means(upper: [u8], lower: [u8], edit row: [u8]) {
  require upper.size >= 2 * row.size, lower.size >= 2 * row.size

  for x in 0..row.size {
    total = u16(upper[2 * x]) + u16(upper[2 * x + 1]) + u16(lower[2 * x]) + u16(lower[2 * x + 1])
    row[x] = u8((total + 2) / 4)
  }
}

fn Plane.row(self, y: Int) -> [u8] { @values.chunk(y, @width) }

// A pixel is compared with the four that are this far away. At 1, a match that's half a pixel off,
// as it may be in a shrunken copy, would get the wrong sign at every edge.
const reach = 2

// How much brighter a pixel is than its surroundings. It has to be `reach` from every edge.
inline fn Plane.detail(self, x: Int, y: Int) -> Int {
  at = y * @width + x
  across = Int(@values[at - reach]) + Int(@values[at + reach])
  down = Int(@values[at - reach * @width]) + Int(@values[at + reach * @width])
  4 * Int(@values[at]) - across - down
}

type Cue = detail | grain

// A pixel of the finished picture that's brighter (1) or darker (-1), by one of the cues.
data Probe { x: Int, y: Int, sign: Int }

// A probe scores 1 if the original agrees with it, and -1 if it says the opposite.
inline fn Plane.score(self, probes: [Probe], crop: Crop) -> Int {
  probes.sum(probe => probe.sign * @detail(crop.x + probe.x, crop.y + probe.y).sign())
}

// Picks the pixel with the most detail from the corner of each cell of the grid.
fn Plane.probes(self) -> List<Probe> {
  var probes = List<Probe>()
  for (top, bottom) in cells(@height, grid) {
    for (left, right) in cells(@width, grid) {
      var strongest = 0, probe: Probe? = none
      for y in top..bottom {
        for x in left..right {
          detail = @detail(x, y)
          if detail.abs() > strongest {
            (strongest, probe) = (detail.abs(), Probe { x, y, sign: detail.sign() })
          }
        }
      }

      if probe is some(found) { probes.push(found) }
    }
  }

  probes
}

// Picks some middling grain from each of `count` by `count` cells. The strongest may be stripes,
// and the faintest may be rounding.
fn grain_probes(view: Mono, count: Size) -> List<Probe> {
  var probes = List<Probe>()
  for (top, bottom) in cells(view.picture.height, count) {
    for (left, right) in cells(view.picture.width, count) {
      var specks = List<(Int, Probe)>()
      for y in top..bottom {
        for x in left..right {
          amount = Int(view.grain_at(x, y))
          if amount != 0 {
            specks.push((amount.abs(), Probe { x, y, sign: amount.sign() }))
          }
        }
      }

      specks.sort_by_int(((strength, _)) => strength)
      if specks.get(specks.size / 2) is some((_, probe)) { probes.push(probe) }
    }
  }

  probes
}

// Divides a side into cells, and returns the start and end of each one's corner.
fn cells(side: Side, count: Size) -> List<(Int, Int)> {
  inner = max(side - 2 * reach, 0)
  List.filled_by(count, cell => {
    start = cell * inner / count
    (reach + start, reach + min((cell + 1) * inner / count, start + corner))
  })
}

// Returns the best position within two pixels of (x, y).
fn search_near(whole: Plane, part: Plane, probes: [Probe], x: Int, y: Int) -> Match {
  var matches = List<Match>()
  for top in nearby(y, whole.height - part.height) {
    for left in nearby(x, whole.width - part.width) {
      crop = Crop { x: left, y: top }
      matches.push(Match { crop, score: whole.score(probes, crop) })
    }
  }

  matches.max_by(found => found.score) else panic("a position is always nearby")
}

fn nearby(middle: Int, last: Int) -> List<Int> {
  first = (middle - 2).clamp(0, last)
  List.filled_by(min(middle + 2, last) - first + 1, step => first + step)
}

// Scores every crop of this size as `Plane.score` does, and returns the best few. Each is the best
// of its row and of the rows next to it, so that one broad peak can't crowd out the others.
fn search_everywhere(
  signs: Plane,
  width: Side,
  height: Side,
  probes: [Probe],
  cue: Cue,
) -> List<Match> {
  rows = parallel.filled_by(signs.height - height + 1, y => {
    var scores = List.filled(signs.width - width + 1, i16(0))
    for probe in probes {
      add_votes(signs.row(y + probe.y)[probe.x..], i16(probe.sign), edit scores)
    }

    // A negative's grain is reversed.
    if cue is :grain {
      for edit score in scores { score = i16(score.abs()) }
    }

    x = scores.find_max_by(score => score) else panic("there's at least one position")
    Match { crop: Crop { x, y }, score: scores[x] }
  })

  best_few(rows.filter(best => {
    y = best.crop.y
    rows[max(y - 1, 0)..min(y + 2, rows.size)].all(other => other.score <= best.score)
  }))
}

// A score can't wrap, since it's at most the number of probes.
simd fn add_votes(signs: [u8], expected: i16, edit scores: [i16]) {
  require signs.size >= scores.size

  for x in 0..scores.size {
    scores[x] = scores[x] +% (expected *% i16(i8.wrap(signs[x])))
  }
}
