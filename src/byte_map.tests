import ./bands { Tile }

fn tile(predictor: Predictor, bytes: Int) -> Tile {
  Tile { mode: tiles.Mode { predictor, form: :separate }, spent: bytes * coder.parts_per_byte }
}

fn ledger_of(width: Int, height: Int, take all: List<Tile>) -> Ledger {
  Ledger {
    width,
    height,
    crop: none,
    file_size: 0,
    colors_size: 0,
    framing_size: 0,
    padding: 0,
    tiles: all,
  }
}

// A whole tile has 256 pixels, so 32 bytes are a bit for each. The last one here has only 16.
test "each shade starts where the legend says" {
  costs = [7, 8, 31, 32, 127, 128]
  row = costs.map(bytes => tile(:original, bytes)) + costs.map(bytes => tile(:neighbors, bytes))
  expect as_text(ledger_of(12 * 16 + 1, 16, row + [tile(:original, 8)]))
    == "+-------------+\n| ..++#-~~oo@#|\n+-------------+\n{legend}"
}

test "a large picture's text fits a terminal, and shows where the bytes are" {
  var all = List.filled(100 * 150, tile(:original, 0))
  all[149 * 100 + 99] = tile(:original, 768)
  lines = as_text(ledger_of(1600, 2400, all)).lines().map(line => "{line}")
  expect lines.size == 25 + 2 + 3
  expect lines[1..25].all(line => line == "|{" ".repeat(34)}|")
  expect lines[25] == "|{" ".repeat(33)}#|"
}

test "the picture tints each tile by its predictor and its cost" {
  finished = Picture {
    width: 17,
    height: 17,
    header: [],
    pixels: List.filled(3 * 17 * 17, u8(255)),
  }

  all: List<Tile> = [
    tile(:original, 0),
    tile(:original, 16),
    tile(:neighbors, 0),
    tile(:neighbors, 9),
  ]
  file = as_picture(ledger_of(17, 17, all), finished)
  drawn = picture.parse(file)
  expect drawn.span(15, 15, 2) == [85, 85, 85, 255, 170, 85]
  expect drawn.span(15, 16, 2) == [85, 100, 125, 85, 185, 255]
}
