import ./evidence { Pair }

fn bits_for(lightening: fn(Int) -> Int) -> F64 {
  loose = List.filled_by(4 * patch_size, at => {
    Pair { original: [u8(at); 3], finished: [u8(at + lightening(at)); 3] }
  })

  bits(Adjustment.unchanged(), Evidence { patches: [], loose, pixel_count: loose.size })
}

test "an even miss is nearly free, and an uneven one isn't" {
  expect bits_for(_ => 0) == 0.0
  expect 0.0 < bits_for(at => 8 * (at / patch_size)) < 1.0
  expect bits_for(at => 8 * (at % 2)) > 100.0
}
