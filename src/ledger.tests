import ./tiles

fn tile(predictor: Predictor, form: tiles.Form, bytes: Int) -> Tile {
  Tile { mode: tiles.Mode { predictor, form }, spent: bytes * parts_per_byte }
}

test "the summary, worked by hand" {
  ledger = Ledger {
    width: 48,
    height: 16,
    crop: Crop { x: 7, y: 9 },
    file_size: 1152,
    colors_size: 100,
    framing_size: 48,
    padding: 3 * parts_per_byte,
    tiles: [
      tile(:original, :exact, 1),
      tile(:original, :linked, 400),
      tile(:neighbors, :separate, 600),
    ],
  }

  expect ledger.summary() == """
    The finished picture is 48 x 16, cropped at (7, 9).

          bytes
            401  2 tiles predicted from the original (1 exactly)
            600  1 tile predicted from neighboring pixels (0 exactly)
            100  tone tables and color mix
             51  header, checksums and padding
          1,152  in all, 50.00% of the raw pixels

    """
  expect Ledger { ..ledger, crop: none }.summary().contains("which doesn't fit inside the original")
}

test "parts of bytes go with the padding, and a byte that nothing counted isn't hidden there" {
  mode = tiles.Mode { predictor: :original, form: :linked }
  ledger = Ledger {
    width: 32,
    height: 16,
    crop: none,
    file_size: each(163, 999),
    colors_size: 100,
    framing_size: 48,
    padding: parts_per_byte / 2,
    tiles: [
      Tile { mode, spent: 19 * parts_per_byte / 4 },
      Tile { mode: tiles.Mode { ..mode, predictor: :neighbors }, spent: 39 * parts_per_byte / 4 },
    ],
  }

  expect ledger.totals() == Totals { colors: 100, original: 4, neighbors: 9, framing: 50 }
}
