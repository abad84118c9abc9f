fn plain_cost(error: Int) -> Int {
  size = min(error.floor_mod(256), (-error).floor_mod(256))
  (16.0 * F64(2 * size + 1).log2()).round().to_int() else panic("a cost is finite")
}

test "only an error of zero is free" {
  for error in 0..256 { expect (cost(u8(error)) == 0) == (error == 0) }
}

test "a measure takes the cheapest form" {
  expect measure([0, 0, 0], 1, 0) == Measure { form: :exact, cost: 0 }
  expect measure([0, 1, 0], 1, 0) == Measure { form: :separate, cost: 25 }
  expect measure([255, 255, 255], 1, 0) == Measure { form: :linked, cost: 25 }
}

// The picture is 20 by 3, so its second tile is cut short.
test "a measure agrees with a plain sum over the tile's own pixels" (
  spots: List<(u8, [u8; 3])>,
  is_second: Bool,
) {
  var errors = List.filled(3 * 20 * 3, u8(0))
  for (place, pixel) in spots { errors.chunk(Int(place) % 60, 3).copy_from(pixel) }

  var separate = 0, linked = 0
  for place, pixel in errors.chunks(3).list() {
    if (place % 20 >= 16) != is_second { continue }
    (red, green, blue) = (Int(pixel[0]), Int(pixel[1]), Int(pixel[2]))
    separate += plain_cost(red) + plain_cost(green) + plain_cost(blue)
    linked += plain_cost(red - green) + plain_cost(green) + plain_cost(blue - green)
  }

  found = measure(errors, 20, Int(is_second))
  expect found.cost == min(separate, linked)
  expect (found.form == :exact) == (separate == 0)
  expect (found.form == :linked) == (linked < separate)
}

test "the cheaper predictor wins" {
  (cheap, dear) = (Measure { form: :linked, cost: 5 }, Measure { form: :separate, cost: 6 })
  expect choose(cheap, dear) == Mode { predictor: :original, form: :linked }
  expect choose(dear, cheap) == Mode { predictor: :neighbors, form: :linked }
  expect choose(dear, dear).predictor == :original
  expect choose(none, dear).predictor == :neighbors
}
