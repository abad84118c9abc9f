// Makes a difference file from two pictures, and gets the finished one back from it.
import parallel
import xxh
import ./bands { Source, Spending }
import ./coder
import ./colors { Adjustment, Painter }
import ./container { Contents, Parsed }
import ./learn
import ./ledger { Ledger }
import ./locate
import ./pairs
import ./picture { Side }
import ./tiles

// Why an input can't be used.
pub type Refusal =
  | bad_original(picture.Problem)
  | bad_finished(picture.Problem)
  | not_a_difference
  | damaged
  | wrong_original

pub data Packed { file: List<u8>, ledger: Ledger }
pub data Unpacked { finished_file: List<u8>, ledger: Ledger }

// Makes the difference file, given the files of the two pictures.
pub fn pack(original_file: [u8], finished_file: [u8]) -> Packed fails Refusal {
  // This holds because of the check below, and not because the coder is proved.
  claim if succeeds {
    unpack(original_file, result.file).finished_file == finished_file
  }

  claim if succeeds {
    result.ledger.file_size == result.file.size and result.ledger.is_balanced()
  }

  // An archive's size is measured against `encode`.
  claim if succeeds { result.file == encode(original_file, finished_file) }

  file = encode(original_file, finished_file)

  // The finished picture may be deleted once it's packed, so a bug mustn't get as far as a file.
  restored = unpack(original_file, file) catch _ { panic("the new difference can't be unpacked") }
  if restored.finished_file != finished_file {
    panic("the new difference doesn't give the finished picture")
  }

  Packed { file, ledger: restored.ledger }
}

// Returns the file that `pack` does, but leaves checking it to the caller.
pub fn encode(original_file: [u8], finished_file: [u8]) -> List<u8> fails Refusal {
  original = picture.parse(original_file) catch problem { fail :bad_original(problem) }
  finished = picture.parse(finished_file) catch problem { fail :bad_finished(problem) }
  crop = locate.find_crop(original, finished)
  adjustment = if crop is some(found) {
    learn.adjustment(pairs.collect(original, found, finished))
  } else {
    Adjustment.unchanged()
  }

  source = Source { original, crop, painter: Painter.new(adjustment) }
  band_size = 3 * finished.width * bands.height
  streams = parallel.filled_by(finished.height.ceil_div(bands.height), band => {
    pixels = finished.pixels.chunk_up_to(band, band_size)
    bands.encode(source, finished.width, band * bands.height, pixels)
  })

  checksums = parallel.map([original_file, finished_file], file => container.checksum(file))
  Contents {
    original_checksum: checksums[0],
    finished_checksum: checksums[1],
    header: finished.header,
    crop,
    colors: adjustment.encode(),
    bands: streams.map(stream => stream[..]),
  }.to_file()
}

pub fn unpack(original_file: [u8], file: [u8]) -> Unpacked fails Refusal {
  // No two files can crash it, even if the difference is forged with good checksums.
  claim never panics

  // The original has the checksum that the file records, and so does the picture that's returned.
  claim if succeeds { file.le64(4) == xxh.xxh64(original_file, 0) }
  claim if succeeds { file.le64(12) == xxh.xxh64(result.finished_file, 0) }

  // The file itself is intact.
  claim if succeeds {
    file.size >= 8 and file.le64(file.size - 8) == xxh.xxh64(file[..file.size - 8], 0)
  }

  // The map accounts for every byte.
  claim if succeeds {
    result.ledger.file_size == file.size and result.ledger.is_balanced()
  }

  parsed = container.parse(file) catch problem {
    fail match problem {
      :not_a_difference => Refusal.not_a_difference
      :damaged => Refusal.damaged
    }
  }

  if container.checksum(original_file) != parsed.contents.original_checksum { fail :wrong_original }
  restored = decode(original_file, parsed, file.size) catch _ { fail :damaged }
  if container.checksum(restored.finished_file) != parsed.contents.finished_checksum {
    fail :damaged
  }

  restored
}

// The contents have a good checksum, but may be forged. Any failure here means that they are.
fn decode(original_file: [u8], parsed: Parsed, file_size: Size) -> Unpacked {
  proved require parsed.size() == file_size
  claim never panics
  claim if succeeds {
    result.ledger.file_size == file_size and result.ledger.is_balanced()
  }

  contents = parsed.contents
  original = picture.parse(original_file)
  picture.Header { width, height, size: header_size } = picture.parse_header(contents.header)
  if header_size != contents.header.size { fail Refusal.damaged }
  if contents.crop is some(crop) and not crop.fits(original, width, height) { fail Refusal.damaged }
  if contents.bands.size != height.ceil_div(bands.height) { fail Refusal.damaged }

  // The streams' sizes can be added up without overflow.
  prove every n in 0..=contents.bands.size {
    0 <= contents.bands[..n].sum(stream => stream.size) <= file_size
  }

  // A few forged bytes mustn't make us allocate a picture that they couldn't describe.
  tile_count = tiles.count(width) * tiles.count(height)
  if tile_count.ceil_div(coder.max_symbols_per_byte) > contents.bands.sum(stream => stream.size) {
    fail Refusal.damaged
  }

  painter = Painter.new(Adjustment.decode(contents.colors))
  source = Source { original, crop: contents.crop, painter }
  var file = List.filled(header_size + 3 * width * height, u8(0))
  file[..header_size].copy_from(contents.header)
  decoded = decode_bands(source, width, height, contents.bands, edit file[header_size..])

  // The padding can be added up without overflow.
  prove every band in decoded { 0 < band.padding <= 4 * coder.parts_per_byte }
  prove decoded.size <= picture.max_side / bands.height

  proof bands.spendings_add_up(decoded, contents.bands)
  ledger = Ledger {
    width,
    height,
    crop: contents.crop,
    file_size,
    colors_size: contents.colors.size,
    framing_size: parsed.framing_size,
    padding: decoded.sum(band => band.padding),
    tiles: decoded.flat_map(band => band.tiles),
  }

  Unpacked { finished_file: file, ledger }
}

fn decode_bands(
  source: Source,
  width: Side,
  height: Side,
  streams: [[u8]],
  edit pixels: [u8],
) -> List<Spending> fails coder.BadStream {
  proved require source.covers(width, height) and pixels.size == 3 * width * height
  proved require streams.size == height.ceil_div(bands.height)
  claim never panics
  claim if succeeds {
    result.size == streams.size
      and every band, spending in result { spending.is_for(streams[band]) }
  }

  band_size = 3 * width * bands.height
  var decoded = List.filled(streams.size, Spending { tiles: [], padding: 0 })
  parallel.each_index(streams.size, band => {
    edit part = pixels.chunk_up_to(band, band_size)
    decoded[band] = bands.decode(source, width, band * bands.height, streams[band], edit part)
  })

  decoded
}
