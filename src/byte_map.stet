// Draws where a difference's bytes went, as text or as a picture.
import ./coder
import ./ledger { Ledger }
import ./picture { Picture }
import ./predictors { Predictor }
import ./tiles

// What a rectangle of tiles cost, and the predictor that most of them use.
data Area { bits_per_pixel: F64, predictor: Predictor }

// The rectangle is cut short at the picture's edges.
fn area(ledger: Ledger, left: Size, top: Size, columns: Size, rows: Size) -> Area {
  across = tiles.count(ledger.width)
  (right, bottom) = (min(left + columns, across), min(top + rows, tiles.count(ledger.height)))
  var spent = 0, lead_of_original = 0
  for row in top..bottom {
    for tile in ledger.tiles.chunk(row, across)[left..right] {
      spent += tile.spent
      lead_of_original += if tile.mode.predictor is :original { 1 } else { -1 }
    }
  }

  width = min(right * tiles.side, ledger.width) - left * tiles.side
  height = min(bottom * tiles.side, ledger.height) - top * tiles.side
  Area {
    bits_per_pixel: 8.0 * F64(spent) / F64(coder.parts_per_byte) / F64(width * height),
    predictor: if lead_of_original >= 0 { :original } else { :neighbors },
  }
}

// A shade is for areas of at least this many bits per pixel.
table Shade | from: F64 | original: Char | neighbors: Char {
  free      | 0.0       | ' '            | '-'
  light     | 0.25      | '.'            | '~'
  medium    | 1.0       | '+'            | 'o'
  heavy     | 4.0       | '#'            | '@'
}

const legend = """
  bits per pixel       under 1/4   under 1   under 4   4 or more
  from the original    (blank)     .         +         #
  from the neighbors   -           ~         o         @

  """

const max_columns = 64
const max_lines = 32

// A character stands for an area that's twice as high as it's wide, as the character itself is.
pub fn as_text(ledger: Ledger) -> Text {
  (across, down) = (tiles.count(ledger.width), tiles.count(ledger.height))
  scale = max(across.ceil_div(max_columns), down.ceil_div(2 * max_lines))
  border = "+{"-".repeat(across.ceil_div(scale))}+\n"
  var text = ""
  for top in 0..down by 2 * scale {
    text.push('|')
    for left in 0..across by scale {
      text.push_char(area(ledger, left, top, scale, 2 * scale).mark())
    }

    text.add("|\n")
  }

  "{border}{text}{border}{legend}"
}

fn Area.mark(self) -> Char {
  shade = Shade.all.last_where(shade => shade.from <= @bits_per_pixel) else :free
  match @predictor {
    :original => shade.original
    :neighbors => shade.neighbors
  }
}

// Returns the PPM file of a dim gray copy of the finished picture, with each tile tinted by its
// cost: orange if it uses the original, and blue if it uses its neighbors.
pub fn as_picture(ledger: Ledger, finished: Picture) -> List<u8> {
  require finished.width == ledger.width, finished.height == ledger.height

  stride = 3 * finished.width
  var pixels = copy finished.pixels
  pixels.parallel_chunks(tiles.side * stride, (start, edit strip) => {
    for column in 0..tiles.count(finished.width) {
      tint = area(ledger, column, start / (tiles.side * stride), 1, 1).tint()
      for y in 0..strip.size / stride {
        dim_and_tint(edit strip.chunk(y, stride).chunk_up_to(column, 3 * tiles.side), tint)
      }
    }
  })

  picture.to_file(finished.width, finished.height, pixels)
}

// The tint is full at 8 bits per pixel. Blue never fades out, so that a free backdrop still shows.
fn Area.tint(self) -> List<u8> {
  strength = min(@bits_per_pixel / 8.0, 1.0).sqrt()
  color = match @predictor {
    :original => [170.0 * strength, 85.0 * strength, 0.0]
    :neighbors => [0.0, 15.0 + 85.0 * strength, 40.0 + 130.0 * strength]
  }

  color.map(sample => u8(sample.to_int_clamped(0, 170)))
}

fn dim_and_tint(edit pixels: [u8], tint: [u8]) {
  for at in 0..pixels.size by 3 {
    gray = u8((Int(pixels[at]) + Int(pixels[at + 1]) + Int(pixels[at + 2])) / 9)
    for channel in 0..3 { pixels[at + channel] = gray + tint[channel] }
  }
}
