// Checks the program's reading of a difference file against the plain decoder's.
import ./coder
import ./difference
import ./plain

// Expects the same picture and the same account of the bytes, and returns the picture's file.
pub fn agreed_picture(original: [u8], file: [u8]) -> List<u8> {
  (unpacked, reading) = (difference.unpack(original, file), plain.unpack(original, file))
  expect unpacked.finished_file == reading.finished

  // The program reads its position to a tenth of a bit, around a tile's mode and each of its rows.
  ledger = unpacked.ledger
  expect ledger.tiles.size == reading.tiles.size
  for at, tile in ledger.tiles {
    counted = reading.tiles[at]
    expect (tile.mode.predictor is :original) == counted.uses_original
    expect (tile.mode.form is :exact) == counted.is_exact
    slack = if counted.is_exact { 0.1 } else { 1.7 }
    expect (8.0 * F64(tile.spent) / F64(coder.parts_per_byte) - counted.bits).abs() <= slack
  }

  framing = file.size - reading.colors_size - reading.band_sizes.sum()
  expect ledger.colors_size == reading.colors_size and ledger.framing_size == framing

  // A band's errors in reading the position cancel, apart from the last.
  padding = 8.0 * F64(reading.band_sizes.sum()) - reading.tiles.sum(tile => tile.bits)
  expect (8.0 * F64(ledger.padding) / F64(coder.parts_per_byte) - padding).abs()
    <= 0.1 * F64(reading.band_sizes.size)

  totals = ledger.totals()
  expect totals.colors + totals.original + totals.neighbors + totals.framing == file.size
  reading.finished
}
