// Measures what each predictor would cost in a tile, and chooses between them.
import ./predictors { Predictor }

// Tiles are squares of this many pixels, and are cut short at the right and bottom edges.
pub const side = 16

// Returns how many tiles cover this many pixels.
pub fn count(pixels: Size) -> Size { pixels.ceil_div(side) }

// How a tile's errors are written.
pub type Form =
  | exact     // They're all zero, so nothing is written.
  | separate  // Each channel's error is written as it is.
  | linked    // Red's and blue's have green's subtracted, which suits a change of brightness.

pub data Mode { predictor: Predictor, form: Form }

// A predictor's cost in a tile, in 16ths of a bit, and the form that gives it.
pub data Measure { form: Form, cost: Int }

// An error of size n costs log2(2n + 1) bits, which is what it takes to name one of the numbers
// from -n to n. That tracks what the adaptive codes spend, and needs no trial run of them.
const error_costs: [u8; 256] = cost_of_each_error()

fn cost_of_each_error() -> [u8; 256] {
  var costs = [u8(0); 256]
  for error in -128..128 {
    bits = F64(2 * error.abs() + 1).log2()
    costs[error.floor_mod(256)] = u8((16.0 * bits).round().to_int_clamped(0, 255))
  }

  costs
}

inline fn cost(error: u8) -> Int { error_costs[Int(error)] }

// Measures the tile in `column`, given a predictor's errors for a whole row of tiles.
pub fn measure(errors: [u8], width: Size, column: Size) -> Measure {
  require width > 0

  var green = 0, separate = 0, linked = 0
  for row in errors.chunks(3 * width) {
    span = row.chunk_up_to(column, 3 * side)
    for pixel in 0..span.size / 3 {
      (r, g, b) = (span[3 * pixel], span[3 * pixel + 1], span[3 * pixel + 2])
      green += cost(g)
      separate += cost(r) + cost(b)
      linked += cost(r -% g) + cost(b -% g)
    }
  }

  form: Form = if green + separate == 0 {
    :exact
  } else if linked < separate {
    :linked
  } else {
    :separate
  }

  Measure { form, cost: green + min(separate, linked) }
}

// Chooses the predictor with the lower cost, and the original in a tie. There's no measure for the
// original if the finished picture doesn't fit inside it.
pub fn choose(original: Measure?, neighbors: Measure) -> Mode {
  claim match result.predictor {
    :original => original is some(own) and own.cost <= neighbors.cost and result.form == own.form
    :neighbors => result.form == neighbors.form
      and (original is none or (original is some(other) and neighbors.cost < other.cost))
  }

  if original is some(own) and own.cost <= neighbors.cost {
    Mode { predictor: :original, form: own.form }
  } else {
    Mode { predictor: :neighbors, form: neighbors.form }
  }
}
