// Accounts for the bytes of a difference file.
import ./bands { Tile }
import ./coder { parts_per_byte }
import ./crop { Crop }
import ./picture { Side }
import ./predictors { Predictor }

// The decoder fills this in as it reads, so it's what was really spent and not an estimate.
pub data Ledger {
  width: Side,
  height: Side,
  crop: Crop?,
  file_size: Size,
  colors_size: Size,
  framing_size: Size,
  padding: Int,       // at the ends of the bands, in the same unit as a tile's `spent`
  tiles: List<Tile>,  // row by row
}

// Whether the parts come to the file's size, to the last part of a bit.
pub spec fn Ledger.is_balanced(self) -> Bool {
  (@colors_size + @framing_size) * parts_per_byte + bands.spent_by(@tiles) + @padding
      == @file_size * parts_per_byte
    and @padding >= 0
    and every tile in @tiles { tile.spent >= 0 }
}

pub data Totals { colors: Int, original: Int, neighbors: Int, framing: Int }

// Each line is counted by itself, and none is taken from the file's size. The tiles' lines are
// rounded down to whole bytes, and what that cuts off goes with the padding.
pub fn Ledger.totals(self) -> Totals {
  claim if @is_balanced() {
    result.colors + result.original + result.neighbors + result.framing == @file_size
  }

  (original, neighbors) = (@spent_on(:original), @spent_on(:neighbors))
  loose = @padding + original % parts_per_byte + neighbors % parts_per_byte
  Totals {
    colors: @colors_size,
    original: original / parts_per_byte,
    neighbors: neighbors / parts_per_byte,
    framing: @framing_size + loose / parts_per_byte,
  }
}

fn Ledger.spent_on(self, predictor: Predictor) -> Int {
  @tiles.sum(tile => if tile.mode.predictor == predictor { tile.spent } else { 0 })
}

pub fn Ledger.summary(self) -> Text {
  place = match @crop {
    some(crop) => "cropped at ({crop.x}, {crop.y})"
    none => "which doesn't fit inside the original"
  }

  totals = @totals()
  share = 100.0 * F64(@file_size) / F64(3 * @width * @height)
  lines = [
    (totals.original, @describe_tiles(:original, "the original")),
    (totals.neighbors, @describe_tiles(:neighbors, "neighboring pixels")),
    (totals.colors, "tone tables and color mix"),
    (totals.framing, "header, checksums and padding"),
    (@file_size, "in all, {share.to_fixed(2)}% of the raw pixels"),
  ]

  "The finished picture is {@width} x {@height}, {place}.\n\n{byte_table(lines)}"
}

// Each line has a count of bytes, and what they're for.
pub fn byte_table(lines: [(Int, Text)]) -> Text {
  var text = "{"bytes".pad_start(11)}\n"
  for (bytes, use) in lines { text.add("{bytes.with_commas().pad_start(11)}  {use}\n") }
  text
}

fn Ledger.describe_tiles(self, predictor: Predictor, source: Str) -> Text {
  count = @tiles.count(tile => tile.mode.predictor == predictor)
  exact = @tiles.count(tile => tile.mode.predictor == predictor and tile.mode.form is :exact)
  noun = if count == 1 { "tile" } else { "tiles" }
  "{count.with_commas()} {noun} predicted from {source} ({exact.with_commas()} exactly)"
}
