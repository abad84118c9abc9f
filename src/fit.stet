// Fits the color mix together with the tone tables on each side of it, by Gauss-Newton steps.
//
// The floats here only propose numbers, which are then stored as integers. So a difference file
// unpacks the same on any machine.
import parallel
import ./colors { Adjustment, level_count, lowest_level, middle_gray, mix_unit, tone_unit }
import ./evidence { Pair }
import ./least_squares { System, Term }
import ./light { Point, black, white }
import ./recipes { Recipe, Shape }

// While they're fitted, the tables bend only at knots that are this many sample values apart.
const spacing = 8
const tone_knots = 256 / spacing + 1
const curve_knots = level_count / tone_unit / spacing + 1
const first_curve_knot = F64(lowest_level / tone_unit)

// The unknowns are the knots of any tone tables, then the mix, and then the knots of any curves.
fn mix_at(shape: Shape) -> Size {
  if shape.has_tones { 3 * tone_knots } else { 0 }
}

fn curves_at(shape: Shape) -> Size { mix_at(shape) + 9 }

fn unknown_count(shape: Shape) -> Size {
  curves_at(shape) + (if shape.has_curves { 3 * curve_knots } else { 0 })
}

// An adjustment in floats, with a sample value as the unit. A curve stands in for each table of
// steps.
pub type Fit {
  pub readonly recipe: Recipe,
  tones: [[F64; 256]; 3],
  lights: [[Point; 256]; 3],        // what's mixed for each tone, as `set_tones` works it out
  mix: [[F64; 3]; 3],               // Each row adds up to 1.
  curves: [[F64; curve_knots]; 3],  // the finished sample at each knot among the levels
  is_jagged: Bool,                  // whether steps may leave the curves, to follow rounding
}

pub fn Fit.unchanged(recipe: Recipe) -> Fit {
  var tones = [0.0; 256], curve = [0.0; curve_knots]
  for sample in 0..256 { tones[sample] = F64(sample - middle_gray) }
  for knot in 0..curve_knots {
    curve[knot] = first_curve_knot + F64(middle_gray + knot * spacing)
  }

  Fit {
    recipe,
    tones: [tones; 3],
    lights: [lights_of(recipe, tones); 3],
    mix: [[1.0, 0.0, 0.0], [0.0, 1.0, 0.0], [0.0, 0.0, 1.0]],
    curves: [curve; 3],
    is_jagged: recipe.shape.has_curves,
  }
}

fn lights_of(recipe: Recipe, tones: [F64; 256]) -> [Point; 256] {
  var lights = [Point { value: 0.0, slope: 0.0 }; 256]
  for sample, tone in tones {
    lights[sample] = if recipe.clips and not (black <= tone <= white) {
      Point { value: tone.clamp(black, white), slope: 0.0 }
    } else {
      recipe.from.to_light(tone)
    }
  }

  lights
}

fn Fit.set_tones(edit self, channel: Int, new_tone: fn(Int, F64) -> F64) {
  for sample, edit tone in @tones[channel] { tone = new_tone(sample, tone) }
  @lights[channel] = lights_of(@recipe, @tones[channel])
}

// Lets a fit go on to learn curves after its mix.
pub fn Fit.on_both_sides(self) -> Fit {
  Fit { ..self, recipe: Recipe { ..@recipe, shape: :both_sides }, is_jagged: true }
}

// Jagged steps follow gentle retouching too, such as the rim of a dodged area. So this returns a
// fit that has them with a smooth rival.
pub fn Fit.with_smooth_rival(self) -> List<Fit> {
  if @is_jagged { [self, Fit { ..self, is_jagged: false }] } else { [self] }
}

// Rounds the tones to whole samples, as an editor that works in 8 bits does, and fixes them there.
pub fn Fit.with_whole_tones(self) -> Fit {
  var fit = Fit { ..self, recipe: Recipe { ..@recipe, shape: :mix_only } }
  for channel in 0..3 { fit.set_tones(channel, (_, tone) => tone.round()) }
  fit
}

// A place on a finished channel's curve: `part` of the way from a knot to the next one.
data OnCurve { knot: Int, part: F64, sample: F64, slope: F64 }

inline fn Fit.at_level(self, channel: Int, level: F64) -> OnCurve {
  tone = @recipe.to.to_tone(level)
  position = (tone.value - first_curve_knot) / F64(spacing)
  knot = position.to_int_clamped(0, curve_knots - 2)
  part = position - F64(knot)
  rise = @curves[channel][knot + 1] - @curves[channel][knot]
  OnCurve {
    knot,
    part,
    sample: @curves[channel][knot] + part * rise,
    slope: tone.slope * rise / F64(spacing),
  }
}

inline fn Fit.light(self, pair: Pair, from: Int) -> Point {
  @lights[from][Int(pair.original[from])]
}

inline fn Fit.predict(self, pair: Pair, channel: Int) -> OnCurve {
  var level = 0.0
  for from in 0..3 { level += @mix[channel][from] * @light(pair, from).value }
  @at_level(channel, level)
}

// Black and white say only that the true value was at least that far out.
inline fn is_clipped(sample: u8) -> Bool { sample == 0 or sample == 255 }

// Returns the size of miss beyond which a sample is taken to be retouched. It follows the median
// miss, so it tightens as the fit improves, but it stays well above the error of rounding.
fn Fit.tolerance(self, pairs: [Pair]) -> F64 {
  var misses = List<F64>()
  for at in 0..pairs.size by pairs.size / 1000 + 1 {
    for channel, sample in pairs[at].finished {
      if is_clipped(sample) { continue }
      misses.push((F64(sample) - @predict(pairs[at], channel).sample).abs())
    }
  }

  misses.sort_by(miss => miss)
  max(7.0 * (misses.get(misses.size / 2) else 0.0), 2.0)
}

// Measures how far off a fit is, in a way that retouched pairs can't dominate.
pub fn Fit.error(self, pairs: [Pair]) -> F64 {
  pairs.sum(pair => {
    var product = 1.0
    for channel, sample in pair.finished {
      miss = F64(sample) - @predict(pair, channel).sample.clamp(0.0, 255.0)
      product *= 1.0 + miss * miss
    }

    product.ln()
  })
}

// What a step aims for. A prediction is on target between the `low` and the `high` of its finished
// sample, and is ignored if it's further off than `tolerance`.
pub type Aim { low: [[F64; 256]; 3], high: [[F64; 256]; 3], tolerance: F64 }

// Aims to come close to each sample. A fit that's still rough needs a wide `min_tolerance`, or
// it would take a color that it hasn't learned yet for retouching, and never learn it.
pub fn Fit.aim_close(self, pairs: [Pair], min_tolerance: F64) -> Aim {
  Aim { ..Aim.to_round(0.5), tolerance: max(@tolerance(pairs), min_tolerance) }
}

// Aims to round to each sample, with `margin` to spare. Once a fit is close, only the pairs that
// are near a step can say how to improve it, and the rest would add the noise of their own
// rounding.
pub fn Aim.to_round(margin: F64) -> Aim {
  var low = [-F64.infinity(); 256], high = [F64.infinity(); 256]
  for below in 0..255 {
    (high[below], low[below + 1]) = (F64(below) + 0.5 - margin, F64(below) + 0.5 + margin)
  }

  Aim { low: [low; 3], high: [high; 3], tolerance: 6.0 * margin }
}

// Does the same, but puts any curves' steps where the pairs show them to be.
pub fn Fit.aim_exact(self, pairs: [Pair], margin: F64) -> Aim {
  var aim = Aim.to_round(margin)
  if not @recipe.shape.has_curves { return aim }

  scale = @scale(pairs)
  for channel, steps in @rounded(pairs).steps {
    for below, step in steps {
      edge = @at_level(channel, scale.level(F64(step))).sample
      aim.high[channel][below] = edge - margin
      aim.low[channel][below + 1] = edge + margin
    }
  }

  aim
}

// Returns how far a prediction has to move, and how much that matters, by Tukey's biweight.
inline fn Aim.judge(self, channel: Int, sample: u8, predicted: F64) -> (F64, F64) {
  (low, high) = (@low[channel][Int(sample)], @high[channel][Int(sample)])
  if low < predicted < high { return (0.0, 0.0) }

  miss = min(max(predicted, low), high) - predicted
  room = max(1.0 - miss * miss / (@tolerance * @tolerance), 0.0)
  (miss, room * room)
}

// What a bend at a knot costs, against a miss of the same size in every pair. `friction` is what a
// knot's move costs, against a miss in one pair.
pub data Stiffness { tones: F64, curves: F64, friction: F64 = 0.03 }

// Takes one step toward the aim, with tone tables that bend only at their knots.
pub fn Fit.improve(edit self, pairs: [Pair], aim: Aim, stiffness: Stiffness) {
  @move_knots(pairs, aim, stiffness, keeps_bends: false)
}

// Takes one step toward the aim, with tone tables that may be jagged or have corners.
pub fn Fit.refine(edit self, pairs: [Pair], aim: Aim, stiffness: Stiffness) {
  if @recipe.shape.has_tones { @move_each_tone(pairs, aim) }
  @move_knots(pairs, aim, stiffness, keeps_bends: true)
}

// Moves the knots and the mix, unless the equations have no solution. With `keeps_bends`, the bends
// that the tone tables already have cost nothing.
fn Fit.move_knots(edit self, pairs: [Pair], aim: Aim, stiffness: Stiffness, keeps_bends: Bool) {
  shape = @recipe.shape
  var system = parallel.fold(
    pairs.size,
    if pairs.size > 10_000 { 4 } else { 1 },
    System.new(unknown_count(shape)),
    (edit part, at) => @add_pair(edit part, pairs[at], aim),
    (edit total, take part) => total.merge(part),
  )

  count = F64(pairs.size)
  for channel in 0..3 {
    if shape.has_tones {
      knots = List.filled_by(tone_knots, knot => {
        if keeps_bends { 0.0 } else { @tone_at_knot(channel, knot) }
      })

      add_bends(edit system, channel * tone_knots, knots, count * stiffness.tones)
    }

    if shape.has_curves {
      first = curves_at(shape) + channel * curve_knots
      add_bends(edit system, first, @curves[channel], count * stiffness.curves)
    }

    add_anchors(edit system, shape, channel)
  }

  add_friction(edit system, shape, stiffness.friction)
  if system.solve(1e-9) is some(changes) { @apply(changes) }
}

// A table could be stretched, and the mix or a curve shrunk to match, with no change in any
// prediction. So each row of the mix keeps its sum, and if there are tables on both sides, each
// first one is held at two knots.
fn add_anchors(edit system: System, shape: Shape, channel: Int) {
  row = mix_at(shape) + 3 * channel
  system.add([whole(row), whole(row + 1), whole(row + 2)], 0.0, 1e12)
  if shape is not :both_sides { return }

  for sample in [64, 160] {
    system.add([whole(channel * tone_knots + sample / spacing)], 0.0, 1e5)
  }
}

// Asks each unknown to stay put, so that one that few pairs bear on isn't thrown far off. A weight
// of the mix is held harder than a knot, since it's multiplied by a whole tone.
fn add_friction(edit system: System, shape: Shape, at_knots: F64) {
  for unknown in 0..unknown_count(shape) {
    is_weight = mix_at(shape) <= unknown < curves_at(shape)
    system.add([whole(unknown)], 0.0, if is_weight { 1000.0 } else { at_knots })
  }
}

fn whole(unknown: Size) -> Term { Term { unknown, factor: 1.0 } }

fn Fit.add_pair(self, edit system: System, pair: Pair, aim: Aim) {
  shape = @recipe.shape
  for channel, sample in pair.finished {
    point = @predict(pair, channel)
    (miss, weight) = aim.judge(channel, sample, point.sample)
    if weight == 0.0 { continue }

    // How the prediction moves with each unknown: two knots of each tone table, a row of the mix,
    // and two knots of the curve.
    var terms = [Term { unknown: 0, factor: 0.0 }; 11]
    for from in 0..3 {
      original = Int(pair.original[from])
      knot = from * tone_knots + original / spacing
      part = F64(original % spacing) / F64(spacing)
      pull = point.slope * @mix[channel][from] * @light(pair, from).slope
      terms[2 * from] = Term { unknown: knot, factor: pull * (1.0 - part) }
      terms[2 * from + 1] = Term { unknown: knot + 1, factor: pull * part }
      terms[6 + from] = Term {
        unknown: mix_at(shape) + 3 * channel + from,
        factor: point.slope * @light(pair, from).value,
      }
    }

    knot = curves_at(shape) + channel * curve_knots + point.knot
    terms[9] = Term { unknown: knot, factor: 1.0 - point.part }
    terms[10] = Term { unknown: knot + 1, factor: point.part }
    match shape {
      :mix_only => system.add(terms[6..9], miss, weight)
      :after_mix => system.add(terms[6..], miss, weight)
      :before_mix => system.add(terms[..9], miss, weight)
      :both_sides => system.add(terms, miss, weight)
    }
  }
}

// The last knot is just past the table's end.
fn Fit.tone_at_knot(self, channel: Int, knot: Int) -> F64 {
  tones = @tones[channel]
  tones.get(knot * spacing) else (2.0 * tones[255] - tones[254])
}

// Asks for a table to be straight, which also carries it across values that no pair has.
fn add_bends(edit system: System, first: Size, knots: [F64], stiffness: F64) {
  for knot in 0..knots.size - 2 {
    middle = first + knot + 1
    terms = [whole(middle - 1), Term { unknown: middle, factor: -2.0 }, whole(middle + 1)]
    system.add(terms, 2.0 * knots[knot + 1] - knots[knot] - knots[knot + 2], stiffness)
  }
}

fn Fit.apply(edit self, changes: [F64]) {
  shape = @recipe.shape
  for channel in 0..3 {
    if shape.has_tones {
      @set_tones(channel, (sample, tone) => {
        knot = channel * tone_knots + sample / spacing
        part = F64(sample % spacing) / F64(spacing)
        tone + (1.0 - part) * changes[knot] + part * changes[knot + 1]
      })
    }

    for from in 0..3 {
      @mix[channel][from] += changes[mix_at(shape) + 3 * channel + from]
    }

    if shape.has_curves {
      for knot in 0..curve_knots {
        @curves[channel][knot] += changes[curves_at(shape) + channel * curve_knots + knot]
      }
    }
  }
}

// Moves each entry of the first tone tables by itself. An editor that rounds to 8 bits before it
// mixes leaves jagged tables, which knots can't follow.
fn Fit.move_each_tone(edit self, pairs: [Pair], aim: Aim) {
  for from in 0..3 {
    pulls = parallel.fold(
      pairs.size,
      4,
      [Pull { total: 0.0, weight: 1.0 }; 256],
      (edit part, at) => part[Int(pairs[at].original[from])].add(@pull(pairs[at], from, aim)),
      (edit total, take part) => {
        for sample in 0..256 { total[sample].add(part[sample]) }
      },
    )

    @set_tones(from, (sample, tone) => tone + pulls[sample].total / pulls[sample].weight)
  }
}

// A weighted sum of the moves that pairs ask of one entry.
data Pull { total: F64, weight: F64 }

fn Pull.add(edit self, other: Pull) {
  @total += other.total
  @weight += other.weight
}

fn Fit.pull(self, pair: Pair, from: Int, aim: Aim) -> Pull {
  var pull = Pull { total: 0.0, weight: 0.0 }
  for channel, sample in pair.finished {
    point = @predict(pair, channel)
    (miss, weight) = aim.judge(channel, sample, point.sample)
    factor = point.slope * @mix[channel][from] * @light(pair, from).slope
    pull.add(Pull { total: weight * factor * miss, weight: weight * factor * factor })
  }

  pull
}

// How tones and levels are stored: what zero stands for, and how many go to one of the fit's units.
data Scale { zero: F64, unit: Int }

fn Scale.stored(self, level: F64) -> i16 { in_units(level - @zero, @unit) }
inline fn Scale.level(self, stored: F64) -> F64 { @zero + stored / F64(@unit) }

// Dark samples stand for so little light that 16 bits can barely tell them apart. So light gets the
// whole range, which in a dark picture only goes up to twice the brightest that the pairs have.
fn Fit.scale(self, pairs: [Pair]) -> Scale {
  if @recipe.from is :plain { return Scale { zero: 0.0, unit: tone_unit } }

  var darkest = black, brightest = black + 1.0
  for pair in pairs {
    for from in 0..3 {
      value = @light(pair, from).value
      if value < darkest { darkest = value }
      if value > brightest { brightest = value }
    }
  }

  top = max(brightest, min(2.0 * brightest - black, white))
  Scale { zero: (darkest + top) / 2.0, unit: (65000.0 / (top - darkest)).to_int_clamped(1, 65000) }
}

// Rounds the fit to integers. A number that's out of range is clipped, and the adjustment is then
// judged as it stands.
pub fn Fit.rounded(self, pairs: [Pair]) -> Adjustment {
  scale = @scale(pairs)
  var adjustment = Adjustment.unchanged()
  for channel in 0..3 {
    adjustment.tones[channel].copy_from(@lights[channel].map(point => scale.stored(point.value)))
    adjustment.mix[channel] = rounded_row(@mix[channel])
  }

  tolerance = if @is_jagged { @tolerance(pairs) } else { 0.55 }
  steps = parallel.filled_by(3, channel => {
    find_steps(@sample_at_each_level(channel, scale), adjustment, pairs, channel, tolerance)
  })

  for channel in 0..3 { adjustment.steps[channel] = steps[channel] }
  adjustment
}

// The row still adds up to exactly 1, so rounding it doesn't move any gray.
fn rounded_row(weights: [F64; 3]) -> [i16; 3] {
  (red, blue) = (in_units(weights[0], mix_unit), in_units(weights[2], mix_unit))
  [red, in_units(F64(mix_unit - Int(red) - Int(blue)), 1), blue]
}

fn in_units(value: F64, unit: Int) -> i16 {
  i16((value * F64(unit)).round().to_int_clamped(-32768, 32767))
}

// The list starts at the lowest level.
fn Fit.sample_at_each_level(self, channel: Int, scale: Scale) -> List<F64> {
  List.filled_by(level_count, at => {
    @at_level(channel, scale.level(F64(lowest_level + at) + 0.5)).sample.clamp(0.0, 255.0)
  })
}

// Turns a curve into steps. Each begins where the curve crosses a half, and moves only as far as it
// takes to have as many pairs below it as have a lower sample. That finds an editor's own rounding
// and clipping, which the curve smooths over.
fn find_steps(
  curve: [F64],
  rounded: Adjustment,
  pairs: [Pair],
  channel: Int,
  tolerance: F64,
) -> [i16; 255] {
  var up_to_level = List.filled(level_count, u32(0))
  var on_curve = [0; 256], with_sample = [0; 256]
  for sample in curve { on_curve[(sample + 0.5).to_int_clamped(0, 255)] += 1 }
  for pair in pairs {
    at = Int(rounded.levels(pair.original[0], pair.original[1], pair.original[2])[channel])
      - lowest_level
    if (F64(pair.finished[channel]) - curve[at]).abs() < tolerance {
      with_sample[Int(pair.finished[channel])] += 1
      up_to_level[at] += 1
    }
  }

  for at in 1..level_count { up_to_level[at] += up_to_level[at - 1] }

  var steps = [i16(0); 255], crossing = 0, lower = 0
  for sample in 0..255 {
    crossing += on_curve[sample]
    lower += with_sample[sample]
    below = nearest_count(up_to_level, lower)
    earliest = if below == 0 { 0 } else { up_to_level.partition_point(count => count < below) + 1 }
    latest = up_to_level.partition_point(count => count <= below)
    at = crossing.clamp(earliest, latest)
    steps[sample] = i16(lowest_level + min(at, level_count - 1))
  }

  steps
}

// A step can't part the pairs that share a level, as many do after clipping, so it goes with most
// of them. Returns whichever of zero and these rising counts is nearest to `wanted`.
fn nearest_count(counts: [u32], wanted: Int) -> Int {
  at = counts.partition_point(count => count < wanted)
  (under, over) = (if at == 0 { 0 } else { Int(counts[at - 1]) }, Int(counts[at]))
  if wanted - under < over - wanted { under } else { over }
}

expect [0, 1, 3, 4, 5, 103].map(wanted => nearest_count([4, 4, 104], wanted))
  == [0, 0, 4, 4, 4, 104]
