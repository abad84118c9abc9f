// The color adjustment between an original and a finished picture.
//
// Each of the original's channels goes through a tone table, a 3 by 3 integer mix turns those tones
// into three levels, and a second tone table turns each level into a finished sample. That covers a
// curve that was applied before a change of saturation, after it, or both.
import ./coder

// Tones and levels are in 128ths of a sample value, and the mix is in 8192ths. Anything coarser
// would get the rounding of one sample in a hundred wrong, and that would cost more than
// retouching.
pub const tone_unit = 128
pub const mix_unit = 8192

// They're measured from middle gray, so a mix has room to overshoot both black and white.
pub const middle_gray = 128
pub const lowest_level = -32768
pub const level_count = 65536

pub fn tone_of(sample: Int) -> i16 { i16((sample - middle_gray) * tone_unit) }

pub data Adjustment {
  tones: [[i16; 256]; 3],  // tones[channel][sample]
  mix: [[i16; 3]; 3],      // mix[finished channel][original channel]
  steps: [[i16; 255]; 3],  // A finished sample is the number of steps at or below its level.
}

pub fn Adjustment.unchanged() -> Adjustment {
  var tones = [i16(0); 256], steps = [i16(0); 255]
  for sample in 0..256 { tones[sample] = tone_of(sample) }
  for sample in 0..255 { steps[sample] = tone_of(sample) + tone_unit / 2 }

  Adjustment {
    tones: [tones; 3],
    mix: [[mix_unit, 0, 0], [0, mix_unit, 0], [0, 0, mix_unit]],
    steps: [steps; 3],
  }
}

pub inline fn Adjustment.levels(self, red: u8, green: u8, blue: u8) -> [i16; 3] {
  tones = [Int(@tones[0][Int(red)]), Int(@tones[1][Int(green)]), Int(@tones[2][Int(blue)])]
  [mixed(@mix[0], tones), mixed(@mix[1], tones), mixed(@mix[2], tones)]
}

inline fn mixed(weights: [i16; 3], tones: [Int; 3]) -> i16 {
  total = Int(weights[0]) * tones[0] + Int(weights[1]) * tones[1] + Int(weights[2]) * tones[2]
  i16(total.floor_div(mix_unit).clamp(lowest_level, lowest_level + level_count - 1))
}

// Makes a finished channel fall where it rose, so that each of its samples s becomes 255 - s.
pub fn Adjustment.invert(edit self, channel: Int) {
  // Levels round down, so one with a fraction becomes -1 - level, and one with none becomes -level.
  // The steps can only suit one kind, and a fraction is nearly certain unless the weights are
  // whole.
  turn = Int(@mix[channel].all(weight => weight % mix_unit == 0))
  for edit weight in @mix[channel] { weight = i16(0).saturating_sub(weight) }
  for edit step in @steps[channel] { step = i16(turn).saturating_sub(step) }
  @steps[channel].reverse()
}

// An adjustment that's ready to apply, with the sample of every level worked out.
pub type Painter { adjustment: Adjustment, samples: Box<[[u8; level_count]; 3]> }

pub fn Painter.new(adjustment: Adjustment) -> Painter {
  var samples = Box.of([[u8(0); level_count]; 3])
  for channel in 0..3 {
    var end = level_count
    for below, step in reverse adjustment.steps[channel].sorted() {
      start = Int(step) - lowest_level
      samples[channel][start..end].fill(u8(below + 1))
      end = start
    }
  }

  Painter { adjustment, samples }
}

// Predicts a run of finished pixels from the original's.
pub fn Painter.paint(self, original: [u8], edit predicted: [u8]) {
  require predicted.size == original.size

  for pixel in 0..original.size / 3 {
    at = 3 * pixel
    levels = @adjustment.levels(original[at], original[at + 1], original[at + 2])
    for channel in 0..3 {
      predicted[at + channel] = @samples[channel][Int(levels[channel]) - lowest_level]
    }
  }
}

pub fn Adjustment.encode(self) -> List<u8> {
  var writer = coder.Writer.new(), models = SeriesModels.new()
  for tones in @tones { put_series(edit writer, edit models, tones) }
  for weights in @mix { put_series(edit writer, edit models, weights) }
  for steps in @steps { put_series(edit writer, edit models, steps) }
  writer.finish()
}

pub fn Adjustment.decode(stream: [u8]) -> Adjustment fails coder.BadStream {
  var reader = coder.Reader.new(stream), models = SeriesModels.new()
  var adjustment = Adjustment.unchanged()
  for edit tones in adjustment.tones { read_series(edit reader, edit models, edit tones) }
  for edit weights in adjustment.mix { read_series(edit reader, edit models, edit weights) }
  for edit steps in adjustment.steps { read_series(edit reader, edit models, edit steps) }
  reader.finish()
  adjustment
}

// A tone table is nearly straight, so a series is stored as its bends: the changes in its slope,
// which wrap at 16 bits. First comes the number of low bits that are zero in every value, and then
// each bend without those bits, as a signed low byte and the high byte that's left.
type SeriesModels { shift: coder.Model, low: coder.Model, high: coder.Model }

fn SeriesModels.new() -> SeriesModels {
  SeriesModels { shift: coder.Model.new(), low: coder.Model.new(), high: coder.Model.new() }
}

fn put_series(edit writer: coder.Writer, edit models: SeriesModels, series: [i16]) {
  shift = series.map(value => min(value.trailing_zeros(), 15)).min() else 0
  writer.put_symbol(edit models.shift, shift)
  var previous = i16(0), slope = i16(0)
  for value in series {
    bend = (value -% previous -% slope) >> shift
    (previous, slope) = (value, value -% previous)
    low = i8.wrap(bend)
    writer.put_code(edit models.low, coder.to_code(u8.wrap(low)))
    writer.put_code(edit models.high, coder.to_code(u8.wrap((bend -% i16(low)) >> 8)))
  }
}

fn read_series(edit reader: coder.Reader, edit models: SeriesModels, edit series: [i16]) {
  shift = reader.next_symbol(edit models.shift)
  var previous = i16(0), slope = i16(0)
  for edit value in series {
    low = i8.wrap(coder.from_code(reader.next_code(edit models.low)))
    high = i8.wrap(coder.from_code(reader.next_code(edit models.high)))
    slope = slope +% i16.wrap((Int(high) * 256 + Int(low)) * (1 << shift))
    previous = previous +% slope
    value = previous
  }
}
