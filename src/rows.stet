// The row that's being coded and the one above it, with three bytes for each pixel.

// Each row has a pixel of zeros at both ends, so that every pixel has all of its neighbors. The
// byte at `at` in a picture's row is at `at + margin` here.
pub const margin = 3

pub data Rows { above: List<u8>, current: List<u8> }

// Whether both rows are for a picture with this many bytes in a row.
pub spec fn Rows.has_stride(self, stride: Int) -> Bool {
  stride >= 0 and @above.size == stride + 2 * margin and @current.size == stride + 2 * margin
}

// Whether they differ only in the current row's bytes from `start` up to `end`.
pub spec fn Rows.is_same_outside(self, other: Rows, start: Int, end: Int) -> Bool {
  @above == other.above and @current.size == other.current.size and every at in 0..@current.size {
    start + margin <= at < end + margin or @current[at] == other.current[at]
  }
}

// The first row has zeros above it.
pub fn Rows.new(width: Size) -> Rows {
  blank = List.filled(3 * width + 2 * margin, u8(0))
  Rows { above: blank, current: blank }
}

// Moves down a row. The caller has to fill all of the new one.
pub fn Rows.advance(edit self) { swap(edit @above, edit @current) }

// Returns the current row without its margins.
pub fn Rows.row(self) -> edit [u8] { @current[margin..@current.size - margin] }
