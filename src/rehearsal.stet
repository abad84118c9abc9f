// Estimates what an adjustment's errors would cost, by treating each block of pairs much as the
// coder treats a tile. So an area that's evenly dodged or burned is nearly free here too.
import parallel
import ./colors { Adjustment, Painter }
import ./evidence { Block, Evidence, patch_size, side }

// An even miss still costs a little wherever the coder starts afresh. This is for each sample.
const bits_per_miss = 1.0 / 256.0

// `errors` counts the samples with each error, and `misses` those that were painted wrongly.
data Tally { errors: [Int; 256] = [0; 256], misses: Int = 0 }

pub fn bits(adjustment: Adjustment, evidence: Evidence) -> F64 {
  (painter, blocks) = (Painter.new(adjustment), evidence.blocks())
  tally = parallel.fold(
    blocks.size,
    4,
    Tally {},
    (edit part, number) => part.add(painter, blocks[number]),
    (edit total, take part) => {
      for error, count in part.errors { total.errors[error] += count }
      total.misses += part.misses
    },
  )

  samples = F64(3 * evidence.pair_count())
  entropy = tally.errors.sum(count => {
    if count == 0 { 0.0 } else { F64(count) * (samples / F64(count)).log2() }
  })

  // An error that isn't zero also costs a tile its exactness.
  entropy + (samples - F64(tally.errors[0])) + bits_per_miss * F64(tally.misses)
}

// A number for each pixel of a block.
type Square = [Int; patch_size]

fn Tally.add(edit self, painter: Painter, block: Block) {
  var misses = [[0; patch_size]; 3], painted = [u8(0); 3]
  for at, pair in block {
    painter.paint(pair.original, edit painted)
    for channel in 0..3 {
      misses[channel][at] = i8.wrap(pair.finished[channel] -% painted[channel])
      @misses += Int(misses[channel][at] != 0)
    }
  }

  for errors in smaller_form([
    less_drift(misses[0]),
    less_drift(misses[1]),
    less_drift(misses[2]),
  ]) {
    for error in errors[..block.size] { @errors[Int(u8.wrap(error))] += 1 }
  }
}

// Takes from each miss the mean of the four before it. The block is mirrored at its edges.
fn less_drift(misses: Square) -> Square {
  var errors = misses
  for y in 0..side {
    (row, above) = (y * side, (y - 1).abs() * side)
    for x in 0..side {
      (left, right) = ((x - 1).abs(), if x + 1 < side { x + 1 } else { x - 1 })
      total = misses[row + left] + misses[above + left] + misses[above + x] + misses[above + right]
      errors[row + x] -= (total + total.sign()) / 4
    }
  }

  errors
}

// Takes green's errors from red's and blue's, if that leaves less.
fn smaller_form(separate: [Square; 3]) -> [Square; 3] {
  var linked = separate, gain = 0
  for channel in [0, 2] {
    for at in 0..patch_size {
      linked[channel][at] -= separate[1][at]
      gain += separate[channel][at].abs() - linked[channel][at].abs()
    }
  }

  if gain > 0 { linked } else { separate }
}
