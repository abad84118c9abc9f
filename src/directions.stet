// A mix is fitted with rising curves. So in a negative, where every channel falls, or a duotone,
// where some do, the pairs are turned upright, and what's learned from them is turned back.
import ./candidate { Candidate, cheaper }
import ./colors { Adjustment }
import ./evidence { Block, Evidence, Pair, patch_size, side }
import ./grain { Shade, Votes }
import ./mono

// A channel that's mostly clipped, or whose curve turns back, can seem to fall. So a duotone is
// believed only if its errors take under a byte for this many pixels, or else if it takes under
// this share of what the picture otherwise would.
const pixels_per_byte_of_sure_duotone = 250.0
const max_share_of_doubtful_duotone = 0.9

// Calls `learn` with the pairs turned each way that's likely, and returns the best result.
pub fn learn_upright(evidence: Evidence, learn: fn(Evidence) -> Candidate) -> Candidate {
  falling = falling_channels(evidence.blocks())
  duotone = if falling.size is 1 | 2 { as_duotone(evidence, falling, learn) } else { none }
  few_errors = F64(evidence.pixel_count) / pixels_per_byte_of_sure_duotone
  if duotone is some(sure) and sure.bytes_for_errors() < few_errors { return sure }

  one_way = if is_negative(evidence) { as_negative(evidence, learn) } else { learn(evidence) }

  if duotone is some(doubtful) and doubtful.bytes < max_share_of_doubtful_duotone * one_way.bytes {
    return doubtful
  }

  one_way
}

// The finished picture's falling channels are inverted while it's learned.
fn as_duotone(evidence: Evidence, falling: [Int], learn: fn(Evidence) -> Candidate) -> Candidate {
  var upright = copy evidence
  upright.edit_pairs((edit pair) => {
    for channel in falling { pair.finished[channel] = 255 - pair.finished[channel] }
  })

  var learned = learn(upright).adjustment
  for channel in falling { learned.invert(channel) }
  Candidate.of(learned, evidence)
}

// A negative is learned from the original's own negative, and then its first tables are turned
// around.
fn as_negative(evidence: Evidence, learn: fn(Evidence) -> Candidate) -> Candidate {
  var upright = copy evidence
  upright.edit_pairs((edit pair) => {
    for edit sample in pair.original { sample = 255 - sample }
  })

  var learned = learn(upright).adjustment
  for edit tones in learned.tones { tones.reverse() }
  cheaper(Candidate.of(Adjustment.unchanged(), evidence), Candidate.of(learned, evidence))
}

// This goes by the grain, since a picture's bluer parts can be its darker ones with no adjustment.
// Each finished channel's is compared with that of the original's three together, in the first
// square of each whole block.
fn falling_channels(blocks: [Block]) -> List<Int> {
  var votes = [Votes { lead: 0, count: 0 }; 3]
  for block in blocks {
    if block.size < patch_size { continue }
    before =
      first_square(block, pair => i16(pair.original[0]) + pair.original[1] + pair.original[2])
    for channel in 0..3 {
      votes[channel].add(before, first_square(block, pair => pair.finished[channel]))
    }
  }

  [0, 1, 2].filter(channel => votes[channel].is_reversed())
}

fn first_square(block: Block, shade: fn(Pair) -> Shade) -> Int {
  grain.of_square(shade(block[0]), shade(block[1]), shade(block[side]), shade(block[side + 1]))
}

// Whether the original's brighter pixels tend to be the finished picture's darker ones. Clipping a
// channel can give that impression, so the channels have to bear it out one by one too.
fn is_negative(evidence: Evidence) -> Bool {
  trend(evidence, pixel => Int(mono.brightness(pixel, 0, [0; 3]))) < 0.0
    and [0, 1, 2].sum(channel => trend(evidence, pixel => Int(pixel[channel]))) < 0.0
}

// Returns a multiple of the covariance between a measure of the two pictures' pixels.
fn trend(evidence: Evidence, measure: fn([u8; 3]) -> Int) -> F64 {
  var total = 0, products = 0.0
  evidence.each_pair(pair => { total += measure(pair.original) })
  mean = F64(total) / F64(evidence.pair_count())
  evidence.each_pair(pair => {
    products += (F64(measure(pair.original)) - mean) * F64(measure(pair.finished))
  })

  products
}
