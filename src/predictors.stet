// The two ways to predict a finished sample. An error is the sample minus its prediction, and wraps
// at 8 bits.
//
// Both depend only on pixels that come earlier, and not on which predictor those used, so each tile
// can choose by itself.

part proofs/rebuilding

import ./rows { Rows, margin }

pub type Predictor =
  | original   // the original's pixel with its colors adjusted, which is called "painted" here
  | neighbors  // the finished picture's own pixels to the left and above

// The median edge detector, from JPEG-LS.
inline fn from_neighbors(left: u8, above: u8, corner: u8) -> u8 {
  (low, high) = (min(left, above), max(left, above))
  low +% (high -% min(max(corner, low), high))
}

// Dodging, burning and vignettes move a whole area away from its painted pixels, so the original's
// prediction adds the mean of the four nearest misses. A half rounds toward zero, so that a stray
// miss of 1 or 2 doesn't spread.
inline fn drift(left: u8, corner: u8, above: u8, ahead: u8) -> u8 {
  total = i16(i8.wrap(left)) + i16(i8.wrap(corner)) + i16(i8.wrap(above)) + i16(i8.wrap(ahead))
  u8.wrap((total + 1 - (total >> 15)) >> 2)
}

// What the predictors remember. A miss is a finished sample minus the painted one.
pub type History { finished: Rows, misses: Rows }
  claim @finished.has_stride(@stride()) and @misses.has_stride(@stride())
  claim every method { @stride() == old @stride() }

pub spec fn History.stride(self) -> Int { @finished.current.size - 2 * margin }

// A predictor's error for a byte of the current row.
pub spec fn History.error_at(self, predictor: Predictor, at: Int) -> u8 {
  require 0 <= at < @stride()

  match predictor {
    :original => original_error(@misses.above, @misses.current, at)
    :neighbors => neighbor_error(@finished.above, @finished.current, at)
  }
}

spec fn original_error(above: [u8], misses: [u8], at: Int) -> u8 {
  require 0 <= at < above.size - 2 * margin, misses.size == above.size

  misses[at + margin] -% drift(misses[at], above[at], above[at + 3], above[at + 6])
}

spec fn neighbor_error(above: [u8], row: [u8], at: Int) -> u8 {
  require 0 <= at < above.size - 2 * margin, row.size == above.size

  row[at + margin] -% from_neighbors(row[at], above[at + 3], above[at])
}

// The painted sample that a byte's miss was measured from.
pub spec fn History.painted_at(self, at: Int) -> u8 {
  require 0 <= at < @stride()

  @finished.current[at + margin] -% @misses.current[at + margin]
}

pub spec fn History.is_same_outside(self, other: History, start: Int, end: Int) -> Bool {
  @finished.is_same_outside(other.finished, start, end)
    and @misses.is_same_outside(other.misses, start, end)
}

pub fn History.new(width: Size) -> History {
  claim result.stride() == 3 * width

  History { finished: Rows.new(width), misses: Rows.new(width) }
}

pub fn History.next_row(edit self) {
  @finished.advance()
  @misses.advance()
}

// Gives the current row its pixels.
pub simd fn History.set_row(edit self, finished: [u8], painted: [u8]) {
  require painted.size == finished.size
  claim @row() == finished and @is_same_outside(old self, 0, finished.size)
  claim every at in 0..finished.size { @painted_at(at) == painted[at] }

  edit misses = @misses.row()[..finished.size]
  for at in 0..finished.size { misses[at] = finished[at] -% painted[at] }
  @finished.row().copy_from(finished)
}

// Works out a predictor's errors for the current row.
pub fn History.find_errors(self, predictor: Predictor, edit errors: [u8]) {
  claim errors.size == @stride()
  claim every at in 0..errors.size { errors[at] == @error_at(predictor, at) }

  match predictor {
    :original => original_errors(@misses.above, @misses.current, edit errors)
    :neighbors => neighbor_errors(@finished.above, @finished.current, edit errors)
  }
}

simd fn original_errors(above: [u8], misses: [u8], edit errors: [u8]) {
  require above.size == errors.size + 2 * margin, misses.size == above.size
  claim every at in 0..errors.size { errors[at] == original_error(above, misses, at) }

  for at in 0..errors.size {
    errors[at] = misses[at + margin] -% drift(misses[at], above[at], above[at + 3], above[at + 6])
  }
}

simd fn neighbor_errors(above: [u8], row: [u8], edit errors: [u8]) {
  require above.size == errors.size + 2 * margin, row.size == above.size
  claim every at in 0..errors.size { errors[at] == neighbor_error(above, row, at) }

  for at in 0..errors.size {
    errors[at] = row[at + margin] -% from_neighbors(row[at], above[at + 3], above[at])
  }
}

// Rebuilds the current row from byte `start` on, for as many bytes as there are errors. Everything
// to the left has to be rebuilt already.
pub fn History.rebuild(edit self, predictor: Predictor, start: Size, painted: [u8], errors: [u8]) {
  require painted.size == errors.size
  proved require start + errors.size <= @stride()
  claim never panics
  claim @is_same_outside(old self, start, start + errors.size)
  claim every at in start..start + errors.size {
    @error_at(predictor, at) == errors[at - start] and @painted_at(at) == painted[at - start]
  }

  end = start + errors.size + 2 * margin
  edit row = @finished.current[start..end]
  edit misses = @misses.current[start..end]
  match predictor {
    :original => {
      above = @misses.above[start..end]
      for at, error in errors {
        miss = error +% drift(misses[at], above[at], above[at + 3], above[at + 6])
        misses[at + margin] = miss
        row[at + margin] = painted[at] +% miss
      }
    }
    :neighbors => {
      above = @finished.above[start..end]
      for at, error in errors {
        sample = error +% from_neighbors(row[at], above[at + 3], above[at])
        row[at + margin] = sample
        misses[at + margin] = sample -% painted[at]
      }
    }
  }
}

pub fn History.row(self) -> [u8] { @finished.row() }
