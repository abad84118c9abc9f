// Codes the finished picture in bands of rows. Each band is a stream of its own, with fresh models,
// so that all cores can work at once.
//
// For each row of tiles, a stream has the tiles' modes, and then the errors of each row of pixels.
import ./coder { Reader, Writer }
import ./colors { Painter }
import ./contexts { Contexts }
import ./crop { Crop }
import ./picture { Picture, Side }
import ./predictors { History }
import ./tiles { Mode }

// A band is this many rows high, apart from the last one.
pub const height = 16 * tiles.side

// The size of one row of a whole tile.
const tile_bytes = 3 * tiles.side

// What the encoder and the decoder both know. There's no crop if the finished picture is wider or
// taller than the original.
pub data Source { original: Picture, crop: Crop?, painter: Painter }

fn Source.paint_row(self, y: Size, edit painted: [u8]) {
  if @crop is some(crop) {
    @painter.paint(@original.span(crop.x, crop.y + y, painted.size / 3), edit painted)
  }
}

// Encodes the pixels of the band that starts at row `top`.
pub fn encode(source: Source, width: Side, top: Size, pixels: [u8]) -> List<u8> {
  stride = 3 * width
  var writer = Writer.new(), history = History.new(width), contexts = Contexts.new(width)
  var painted = List.filled(stride, u8(0))
  var from_original = List.filled(min(tiles.side * stride, pixels.size), u8(0))
  var from_neighbors = copy from_original
  for number, strip in pixels.chunks(tiles.side * stride).list() {
    row_count = strip.size / stride
    for y in 0..row_count {
      source.paint_row(top + number * tiles.side + y, edit painted)
      history.next_row()
      history.set_row(strip.chunk(y, stride), painted)
      history.find_errors(:original, edit from_original.chunk(y, stride))
      history.find_errors(:neighbors, edit from_neighbors.chunk(y, stride))
    }

    modes = List.filled_by(
      tiles.count(width),
      column => tiles.choose(
        source.crop.map(_ => tiles.measure(from_original[..strip.size], width, column)),
        tiles.measure(from_neighbors[..strip.size], width, column),
      ),
    )

    for mode in modes { contexts.put_mode(edit writer, mode) }
    for y in 0..row_count {
      contexts.next_row()
      for column, mode in modes {
        errors = match mode.predictor {
          :original => from_original.chunk(y, stride)
          :neighbors => from_neighbors.chunk(y, stride)
        }

        contexts.put_errors(
          edit writer,
          mode,
          column * tile_bytes,
          errors.chunk_up_to(column, tile_bytes),
        )
      }
    }
  }

  writer.finish()
}

// A decoded tile, and what its mode and errors took up, in `coder.parts_per_byte`ths of a byte.
pub data Tile { mode: Mode, spent: Int }

// A band's tiles, row by row, and the end of its stream that none of them used, in the same unit.
pub data Spending { tiles: List<Tile>, padding: Int }

// Decodes the band that starts at row `top` into `pixels`.
pub fn decode(source: Source, width: Side, top: Size, stream: [u8], edit pixels: [u8]) -> Spending
    fails coder.BadStream {
  stride = 3 * width
  columns = tiles.count(width)
  var reader = Reader.new(stream), history = History.new(width), contexts = Contexts.new(width)
  var painted = List.filled(stride, u8(0)), errors = [u8(0); tile_bytes]
  var decoded = List<Tile>()
  for y in 0..pixels.size / stride {
    if y % tiles.side == 0 {
      for _ in 0..columns {
        before = reader.position()
        mode = contexts.next_mode(edit reader)
        if mode.predictor is :original and source.crop is none { fail coder.BadStream {} }
        decoded.push(Tile { mode, spent: reader.position() - before })
      }
    }

    source.paint_row(top + y, edit painted)
    history.next_row()
    contexts.next_row()
    for column, edit tile in decoded.last_items(columns) {
      start = column * tile_bytes
      size = min(tile_bytes, stride - start)
      before = reader.position()
      contexts.next_errors(edit reader, tile.mode, start, edit errors[..size])
      tile.spent += reader.position() - before
      history.rebuild(tile.mode.predictor, start, painted[start..start + size], errors[..size])
    }

    pixels.chunk(y, stride).copy_from(history.row())
  }

  reader.finish()
  Spending { tiles: decoded, padding: reader.unused() }
}
