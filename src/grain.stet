// Grain is a picture's finest texture. Shapes, shading and patterns can look alike by coincidence,
// but grain matches only where one picture was made from the other.

// Some measure of a pixel: one of its samples, their sum, or its brightness.
pub type Shade = i16 where 0 <= it <= 4 * 255

// The grain of a square of four pixels is one diagonal minus the other, which cancels even shading.
// Nothing is rounded, since a smooth picture's only grain is its own rounding.
pub inline fn of_square(
  top_left: Shade,
  top_right: Shade,
  bottom_left: Shade,
  bottom_right: Shade,
) -> i16 {
  (top_left + bottom_right) - (bottom_left + top_right)
}

// A square has a vote if it has grain in both pictures: 1 for the same sign, and otherwise -1.
// `lead` is their sum, which is far below zero in a negative. By chance, its square is about the
// same as `count`.
pub data Votes { lead: Int, count: Int }

pub inline fn Votes.add(edit self, first_grain: Int, second_grain: Int) {
  vote = (first_grain * second_grain).sign()
  @lead += vote
  @count += vote.abs()
}

// Whether the lead is further below zero than chance would put it.
pub fn Votes.is_reversed(self) -> Bool { @lead < 0 and @lead * @lead > 16 * @count }
