// Codes the finished picture in bands of rows. Each band is a stream of its own, with fresh models,
// so that all cores can work at once.
//
// For each row of tiles, a stream has the tiles' modes, and then the errors of each row of pixels.
import ./coder { Reader, Writer }
import ./colors { Painter }
import ./contexts { Contexts }
import ./crop { Crop }
import ./picture { Picture, Side }
import ./predictors { History }
import ./tiles { Mode }

// A band is this many rows high, apart from the last one.
pub const height = 16 * tiles.side

// The size of one row of a whole tile.
const tile_bytes = 3 * tiles.side

// What the encoder and the decoder both know. There's no crop if the finished picture is wider or
// taller than the original.
pub data Source { original: Picture, crop: Crop?, painter: Painter }

// Whether any crop leaves room in the original for this many columns and rows.
pub fn Source.covers(self, width: Side, rows: Size) -> Bool {
  if @crop is some(crop) {
    crop.x + width <= @original.width and crop.y + rows <= @original.height
  } else {
    rows <= picture.max_side
  }
}

fn Source.paint_row(self, y: Size, edit painted: [u8]) {
  if @crop is some(crop) {
    @painter.paint(@original.span(crop.x, crop.y + y, painted.size / 3), edit painted)
  }
}

// Encodes the pixels of the band that starts at row `top`.
pub fn encode(source: Source, width: Side, top: Size, pixels: [u8]) -> List<u8> {
  stride = 3 * width
  var writer = Writer.new(), history = History.new(width), contexts = Contexts.new(width)
  var painted = List.filled(stride, u8(0))
  var from_original = List.filled(min(tiles.side * stride, pixels.size), u8(0))
  var from_neighbors = copy from_original
  for number, strip in pixels.chunks(tiles.side * stride).list() {
    row_count = strip.size / stride
    for y in 0..row_count {
      source.paint_row(top + number * tiles.side + y, edit painted)
      history.next_row()
      history.set_row(strip.chunk(y, stride), painted)
      history.find_errors(:original, edit from_original.chunk(y, stride))
      history.find_errors(:neighbors, edit from_neighbors.chunk(y, stride))
    }

    modes = List.filled_by(
      tiles.count(width),
      column => tiles.choose(
        source.crop.map(_ => tiles.measure(from_original[..strip.size], width, column)),
        tiles.measure(from_neighbors[..strip.size], width, column),
      ),
    )

    for mode in modes { contexts.put_mode(edit writer, mode) }
    for y in 0..row_count {
      contexts.next_row()
      for column, mode in modes {
        errors = match mode.predictor {
          :original => from_original.chunk(y, stride)
          :neighbors => from_neighbors.chunk(y, stride)
        }

        contexts.put_errors(
          edit writer,
          mode,
          column * tile_bytes,
          errors.chunk_up_to(column, tile_bytes),
        )
      }
    }
  }

  writer.finish()
}

// A decoded tile, and what its mode and errors took up, in `coder.parts_per_byte`ths of a byte.
pub data Tile { mode: Mode, spent: Int }

// A band's tiles, row by row, and the end of its stream that none of them used, in the same unit.
pub data Spending { tiles: List<Tile>, padding: Int }

// Each part of the stream is charged to one tile, apart from the padding in its last word.
pub spec fn Spending.is_for(self, stream: [u8]) -> Bool {
  spent_by(@tiles) + @padding == stream.size * coder.parts_per_byte
    and 0 < @padding <= 4 * coder.parts_per_byte
    and every tile in @tiles { tile.spent >= 0 }
}

// What's true of each band is true of them all together.
pub proof fn spendings_add_up(spendings: [Spending], streams: [[u8]]) {
  require spendings.size == streams.size
  require every band, spending in spendings { spending.is_for(streams[band]) }
  claim spent_by(spendings.flat_map(band => band.tiles)) + spendings.sum(band => band.padding)
    == streams.sum(stream => stream.size) * coder.parts_per_byte

  if streams.size > 0 {
    spendings_add_up(spendings[..streams.size - 1], streams[..streams.size - 1])
  }
}

// Decodes the band that starts at row `top` into `pixels`.
pub fn decode(source: Source, width: Side, top: Size, stream: [u8], edit pixels: [u8]) -> Spending
    fails coder.BadStream {
  require source.covers(width, top + pixels.size / (3 * width))
  claim never panics

  claim if succeeds { result.is_for(stream) }

  stride = 3 * width
  columns = tiles.count(width)
  var reader = Reader.new(stream), history = History.new(width), contexts = Contexts.new(width)
  var painted = List.filled(stride, u8(0)), decoded = List<Tile>()
  for y in 0..pixels.size / stride {
    invariant history.stride() == stride and contexts.stride() == stride and painted.size == stride
    invariant reader.bytes == stream and spent_by(decoded) == reader.position()
    invariant every tile in decoded { tile.spent >= 0 }
    invariant y == 0 or decoded.size >= columns

    if y % tiles.side == 0 {
      decoded.append(read_modes(edit reader, edit contexts, columns, source.crop is not none))
    }

    source.paint_row(top + y, edit painted)
    history.next_row()
    contexts.next_row()
    read_row(edit reader, edit contexts, edit history, painted, edit decoded.last_items(columns))
    pixels.chunk(y, stride).copy_from(history.row())
  }

  reader.finish()
  Spending { tiles: decoded, padding: reader.unused() }
}

pub spec fn spent_by(some_tiles: [Tile]) -> Int { some_tiles.sum(tile => tile.spent) }

// Starts a row of tiles.
fn read_modes(
  edit reader: Reader,
  edit contexts: Contexts,
  columns: Size,
  has_crop: Bool,
) -> List<Tile> fails coder.BadStream {
  claim never panics
  claim reader.bytes == old reader.bytes and contexts.stride() == old contexts.stride()
  claim if succeeds {
    result.size == columns
      and spent_by(result) == reader.position() - old reader.position()
      and every tile in result { tile.spent >= 0 }
  }

  var row = List<Tile>()
  for column in 0..columns {
    invariant row.size == column and spent_by(row) == reader.position() - old reader.position()

    before = reader.position()
    mode = contexts.next_mode(edit reader)
    if mode.predictor is :original and not has_crop { fail coder.BadStream {} }
    row.push(Tile { mode, spent: reader.position() - before })
  }

  row
}

// Rebuilds a row of pixels in the history, and charges each tile for its part.
fn read_row(
  edit reader: Reader,
  edit contexts: Contexts,
  edit history: History,
  painted: [u8],
  edit row: [Tile],
) fails coder.BadStream {
  proved require history.stride() == painted.size and contexts.stride() == painted.size
  proved require (row.size - 1) * tile_bytes < painted.size
  proved require every tile in row { 0 <= tile.spent <= reader.position() }
  claim never panics
  claim history.stride() == painted.size and contexts.stride() == painted.size
  claim reader.bytes == old reader.bytes
  claim if succeeds {
    spent_by(row) - spent_by(old row) == reader.position() - old reader.position()
      and every tile in row { tile.spent >= 0 }
  }

  var errors = [u8(0); tile_bytes]
  for column in 0..row.size {
    invariant every tile in row { 0 <= tile.spent <= reader.position() }

    (mode, start) = (row[column].mode, column * tile_bytes)
    size = min(tile_bytes, painted.size - start)
    before = reader.position()
    contexts.next_errors(edit reader, mode, start, edit errors[..size])
    row[column].spent += reader.position() - before
    history.rebuild(mode.predictor, start, painted[start..start + size], errors[..size])
  }
}
