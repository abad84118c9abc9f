// Fits the color mix together with the tone tables on each side of it, by Gauss-Newton steps.
//
// The floats here only propose numbers, which are then stored as integers. So a difference file
// unpacks the same on any machine.
import parallel
import ./colors { Adjustment, level_count, lowest_level, middle_gray, mix_unit, tone_unit }
import ./least_squares { System, Term }
import ./pairs { Pair }

// While they're fitted, the tables bend only at knots that are this many sample values apart.
const spacing = 8
const tone_knots = 256 / spacing + 1
const curve_knots = level_count / tone_unit / spacing + 1
const first_curve_knot = F64(lowest_level / tone_unit)

// Where each group of unknowns begins.
const tones_at = 0
const mix_at = tones_at + 3 * tone_knots
const curves_at = mix_at + 9
const unknown_count = curves_at + 3 * curve_knots

// An adjustment in floats, with a sample value as the unit. A curve stands in for each table of
// steps.
pub type Fit {
  tones: [[F64; 256]; 3],
  mix: [[F64; 3]; 3],
  curves: [[F64; curve_knots]; 3],  // the finished sample at each knot among the levels
}

pub fn Fit.unchanged() -> Fit {
  var tones = [0.0; 256], curve = [0.0; curve_knots]
  for sample in 0..256 { tones[sample] = F64(sample - middle_gray) }
  for knot in 0..curve_knots {
    curve[knot] = first_curve_knot + F64(middle_gray + knot * spacing)
  }

  Fit {
    tones: [tones; 3],
    mix: [[1.0, 0.0, 0.0], [0.0, 1.0, 0.0], [0.0, 0.0, 1.0]],
    curves: [curve; 3],
  }
}

// A place on a finished channel's curve: `part` of the way from a knot to the next one.
data OnCurve { knot: Int, part: F64, sample: F64, slope: F64 }

inline fn Fit.at_level(self, channel: Int, level: F64) -> OnCurve {
  position = (level - first_curve_knot) / F64(spacing)
  knot = position.to_int_clamped(0, curve_knots - 2)
  part = position - F64(knot)
  rise = @curves[channel][knot + 1] - @curves[channel][knot]
  OnCurve { knot, part, sample: @curves[channel][knot] + part * rise, slope: rise / F64(spacing) }
}

inline fn Fit.tone(self, pair: Pair, from: Int) -> F64 { @tones[from][Int(pair.original[from])] }

inline fn Fit.predict(self, pair: Pair, channel: Int) -> OnCurve {
  var level = 0.0
  for from in 0..3 { level += @mix[channel][from] * @tone(pair, from) }
  @at_level(channel, level)
}

// Black and white say only that the true value was at least that far out.
inline fn is_clipped(sample: u8) -> Bool { sample == 0 or sample == 255 }

// Returns the size of miss beyond which a sample is taken to be retouched. It follows the median
// miss, so it tightens as the fit improves, but it stays well above the error of rounding.
fn Fit.tolerance(self, pairs: [Pair]) -> F64 {
  var misses = List<F64>()
  for at in 0..pairs.size by pairs.size / 1000 + 1 {
    for channel, sample in pairs[at].finished {
      if is_clipped(sample) { continue }
      misses.push((F64(sample) - @predict(pairs[at], channel).sample).abs())
    }
  }

  misses.sort_by(miss => miss)
  max(7.0 * (misses.get(misses.size / 2) else 0.0), 2.0)
}

// What a step aims for. A prediction is on target between the `low` and the `high` of its finished
// sample, and is ignored if it's further off than `tolerance`.
pub type Aim { low: [[F64; 256]; 3], high: [[F64; 256]; 3], tolerance: F64 }

// Aims to come close to each sample.
pub fn Fit.aim_close(self, pairs: [Pair]) -> Aim {
  var samples = [0.0; 256]
  for sample in 0..256 { samples[sample] = F64(sample) }
  Aim { low: [samples; 3], high: [samples; 3], tolerance: @tolerance(pairs) }
}

// Aims to round to each sample, with `margin` to spare. Once a fit is close, only the pairs that
// are near a step can say how to improve it, and the rest would add the noise of their own
// rounding.
pub fn Fit.aim_exact(self, pairs: [Pair], margin: F64) -> Aim {
  var aim = Aim { ..@aim_close(pairs), tolerance: 6.0 * margin }
  for channel, steps in @rounded(pairs).steps {
    for below, step in steps {
      edge = @at_level(channel, F64(step) / F64(tone_unit)).sample
      aim.high[channel][below] = edge - margin
      aim.low[channel][below + 1] = edge + margin
    }
  }

  aim
}

// Returns how far a prediction has to move, and how much that matters, by Tukey's biweight.
inline fn Aim.judge(self, channel: Int, sample: u8, predicted: F64) -> (F64, F64) {
  (low, high) = (@low[channel][Int(sample)], @high[channel][Int(sample)])
  if is_clipped(sample) or low < predicted < high { return (0.0, 0.0) }

  miss = min(max(predicted, low), high) - predicted
  room = max(1.0 - miss * miss / (@tolerance * @tolerance), 0.0)
  (miss, room * room)
}

// What a bend at a knot costs, against a miss of the same size in every pair.
pub data Stiffness { tones: F64, curves: F64 }

// Takes one step toward the aim, unless the equations have no solution.
pub fn Fit.improve(edit self, pairs: [Pair], aim: Aim, stiffness: Stiffness) {
  var system = parallel.fold(
    pairs.size,
    4,
    System.new(unknown_count),
    (edit part, at) => @add_pair(edit part, pairs[at], aim),
    (edit total, take part) => total.merge(part),
  )

  count = F64(pairs.size)
  for channel in 0..3 {
    knots = List.filled_by(tone_knots, knot => @tone_at_knot(channel, knot))
    add_bends(edit system, tones_at + channel * tone_knots, knots, count * stiffness.tones)
    add_bends(
      edit system,
      curves_at + channel * curve_knots,
      @curves[channel],
      count * stiffness.curves,
    )
    add_anchors(edit system, channel)
  }

  if system.solve(1e-9) is some(changes) { @apply(changes) }
}

// A table could be stretched, and the mix shrunk to match, with no change in any prediction. So
// each row of the mix keeps its sum, and each first table is held at two knots.
fn add_anchors(edit system: System, channel: Int) {
  row = mix_at + 3 * channel
  system.add([whole(row), whole(row + 1), whole(row + 2)], 0.0, 1e9)
  for sample in [64, 160] {
    system.add([whole(tones_at + channel * tone_knots + sample / spacing)], 0.0, 1e5)
  }
}

fn whole(unknown: Size) -> Term { Term { unknown, factor: 1.0 } }

fn Fit.add_pair(self, edit system: System, pair: Pair, aim: Aim) {
  for channel, sample in pair.finished {
    point = @predict(pair, channel)
    (miss, weight) = aim.judge(channel, sample, point.sample)
    if weight == 0.0 { continue }

    // How the prediction moves with each unknown: two knots of each tone table, a row of the mix,
    // and two knots of the curve.
    var terms = [Term { unknown: 0, factor: 0.0 }; 11]
    for from in 0..3 {
      original = Int(pair.original[from])
      knot = tones_at + from * tone_knots + original / spacing
      part = F64(original % spacing) / F64(spacing)
      pull = point.slope * @mix[channel][from]
      terms[2 * from] = Term { unknown: knot, factor: pull * (1.0 - part) }
      terms[2 * from + 1] = Term { unknown: knot + 1, factor: pull * part }
      terms[6 + from] = Term {
        unknown: mix_at + 3 * channel + from,
        factor: point.slope * @tone(pair, from),
      }
    }

    knot = curves_at + channel * curve_knots + point.knot
    terms[9] = Term { unknown: knot, factor: 1.0 - point.part }
    terms[10] = Term { unknown: knot + 1, factor: point.part }
    system.add(terms, miss, weight)
  }
}

// The last knot is just past the table's end.
fn Fit.tone_at_knot(self, channel: Int, knot: Int) -> F64 {
  tones = @tones[channel]
  tones.get(knot * spacing) else (2.0 * tones[255] - tones[254])
}

// Asks for a table to be straight, which also carries it across values that no pair has.
fn add_bends(edit system: System, first: Size, knots: [F64], stiffness: F64) {
  for knot in 0..knots.size - 2 {
    middle = first + knot + 1
    terms = [whole(middle - 1), Term { unknown: middle, factor: -2.0 }, whole(middle + 1)]
    system.add(terms, 2.0 * knots[knot + 1] - knots[knot] - knots[knot + 2], stiffness)
  }
}

fn Fit.apply(edit self, changes: [F64]) {
  for channel in 0..3 {
    for sample, edit tone in @tones[channel] {
      knot = tones_at + channel * tone_knots + sample / spacing
      part = F64(sample % spacing) / F64(spacing)
      tone += (1.0 - part) * changes[knot] + part * changes[knot + 1]
    }

    for from in 0..3 { @mix[channel][from] += changes[mix_at + 3 * channel + from] }
    for knot in 0..curve_knots {
      @curves[channel][knot] += changes[curves_at + channel * curve_knots + knot]
    }
  }
}

// Moves each entry of the first tone tables by itself. An editor that rounds to 8 bits before it
// mixes leaves jagged tables, which knots can't follow.
pub fn Fit.improve_each_tone(edit self, pairs: [Pair], aim: Aim) {
  for from in 0..3 {
    pulls = parallel.fold(
      pairs.size,
      4,
      [Pull { total: 0.0, weight: 1.0 }; 256],
      (edit part, at) => part[Int(pairs[at].original[from])].add(@pull(pairs[at], from, aim)),
      (edit total, take part) => {
        for sample in 0..256 { total[sample].add(part[sample]) }
      },
    )

    for sample, pull in pulls { @tones[from][sample] += pull.total / pull.weight }
  }
}

// A weighted sum of the moves that pairs ask of one entry.
data Pull { total: F64, weight: F64 }

fn Pull.add(edit self, other: Pull) {
  @total += other.total
  @weight += other.weight
}

fn Fit.pull(self, pair: Pair, from: Int, aim: Aim) -> Pull {
  var pull = Pull { total: 0.0, weight: 0.0 }
  for channel, sample in pair.finished {
    point = @predict(pair, channel)
    (miss, weight) = aim.judge(channel, sample, point.sample)
    factor = point.slope * @mix[channel][from]
    pull.add(Pull { total: weight * factor * miss, weight: weight * factor * factor })
  }

  pull
}

// Rounds the fit to integers. A number that's out of range is clipped, and the adjustment is then
// judged as it stands.
pub fn Fit.rounded(self, pairs: [Pair]) -> Adjustment {
  var adjustment = Adjustment.unchanged()
  for channel in 0..3 {
    adjustment.tones[channel].copy_from(@tones[channel].map(tone => in_units(tone, tone_unit)))
    adjustment.mix[channel].copy_from(@mix[channel].map(weight => in_units(weight, mix_unit)))
  }

  tolerance = @tolerance(pairs)
  steps = parallel.filled_by(3, channel => @steps(adjustment, pairs, channel, tolerance))
  for channel in 0..3 { adjustment.steps[channel] = steps[channel] }
  adjustment
}

fn in_units(value: F64, unit: Int) -> i16 {
  i16((value * F64(unit)).round().to_int_clamped(-32768, 32767))
}

// Turns a curve into steps. Each begins where the curve crosses a half, and moves only as far as it
// takes to have as many pairs below it as have a lower sample. That finds an editor's own rounding
// and clipping, which the curve smooths over.
fn Fit.steps(self, rounded: Adjustment, pairs: [Pair], channel: Int, tolerance: F64) -> [i16; 255] {
  // These lists start at the lowest level.
  curve = List.filled_by(level_count, at => {
    @at_level(channel, (F64(lowest_level + at) + 0.5) / F64(tone_unit)).sample.clamp(0.0, 255.0)
  })

  var up_to_level = List.filled(level_count, u32(0))

  var on_curve = [0; 256], with_sample = [0; 256]
  for sample in curve { on_curve[(sample + 0.5).to_int_clamped(0, 255)] += 1 }
  for pair in pairs {
    at = Int(rounded.levels(pair.original[0], pair.original[1], pair.original[2])[channel])
      - lowest_level
    if (F64(pair.finished[channel]) - curve[at]).abs() < tolerance {
      with_sample[Int(pair.finished[channel])] += 1
      up_to_level[at] += 1
    }
  }

  for at in 1..level_count { up_to_level[at] += up_to_level[at - 1] }

  var steps = [i16(0); 255], crossing = 0, lower = 0
  for sample in 0..255 {
    crossing += on_curve[sample]
    lower += with_sample[sample]
    earliest = if lower == 0 { 0 } else { up_to_level.partition_point(count => count < lower) + 1 }
    latest = up_to_level.partition_point(count => count <= lower)

    // Pairs of both kinds may share a level, which puts `latest` just before `earliest`.
    at = crossing.clamp(min(earliest, latest), max(earliest, latest))
    steps[sample] = i16(lowest_level + min(at, level_count - 1))
  }

  steps
}
