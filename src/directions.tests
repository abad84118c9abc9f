test "clipping isn't taken for a negative, though a clipped channel dims as another brightens" {
  loose = List.filled_by(20, at => {
    Pair { original: [20, u8(60 - at), u8(70 + at)], finished: [0, 0, u8(2 * at)] }
  })

  expect not is_negative(Evidence { patches: [], loose, pixel_count: loose.size })
}
