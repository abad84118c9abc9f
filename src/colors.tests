import random

fn painted(adjustment: Adjustment, pixels: [u8]) -> List<u8> {
  var predicted = List.filled(pixels.size, u8(0))
  Painter.new(adjustment).paint(pixels, edit predicted)
  predicted
}

// Any numbers at all can come from a file. Dropping low bits tries each way to store a series.
fn any_adjustment(seed: u16) -> Adjustment {
  var rng = random.new(seed), adjustment = Adjustment.unchanged()
  shift = rng.below(16)
  for channel in 0..3 {
    for edit tone in adjustment.tones[channel] { tone = i16.wrap(rng.next() <<% shift) }
    for edit weight in adjustment.mix[channel] { weight = i16.wrap(rng.next() <<% shift) }
    for edit step in adjustment.steps[channel] { step = i16.wrap(rng.next() <<% shift) }
  }

  adjustment
}

test "the unchanged adjustment changes no sample, and is small" {
  pixels = List.filled_by(3 * 256, i => u8(i % 256))
  expect painted(Adjustment.unchanged(), pixels) == pixels
  expect Adjustment.unchanged().encode().size <= 80
}

test "a mix rounds and clips" {
  mix: [[i16; 3]; 3] = [[4096, 4096, 0], [0, 16384, 0], [0, -8192, 8192]]
  adjustment = Adjustment { ..Adjustment.unchanged(), mix }
  expect painted(adjustment, [10, 21, 30, 0, 200, 10]) == [16, 0, 137, 100, 255, 0]
}

test "painting agrees with a plain version" (seed: u16, pixel: [u8; 3]) {
  adjustment = any_adjustment(seed)
  for channel, sample in painted(adjustment, pixel) {
    var total = 0
    for from in 0..3 {
      total += Int(adjustment.mix[channel][from]) * Int(adjustment.tones[from][Int(pixel[from])])
    }

    level = total.floor_div(8192).clamp(-32768, 32767)
    expect Int(sample) == adjustment.steps[channel].count(step => step <= level)
  }
}

test "any adjustment reads back" (seed: u16) {
  adjustment = any_adjustment(seed)
  expect Adjustment.decode(adjustment.encode()) == adjustment
}
