import ./difference
import ./studio/canvas { Rectangle }
import ./studio/handwork
import ./studio/sitting { Look, Order }

fn guess(base: [u8], finished: [u8], crop: Crop = Crop { x: 0, y: 0 }) -> F64 {
  bytes(picture.parse(base), crop, picture.parse(finished))
}

const whole = Rectangle { x: 0, y: 0, width: 80, height: 120 }

test "a plain crop is free, however narrow" {
  base = sitting.photograph(80, 120)
  area = Rectangle { x: 5, y: 9, width: each(1, 7, 8, 75), height: each(1, 9, 111) }
  expect guess(base, handwork.cut(base, area), Crop { x: 5, y: 9 }) == 0.0
}

test "levels that clip are free, and undoing them isn't" {
  base = sitting.photograph(80, 120)
  pixels = picture.parse(base).pixels.map(sample => u8((2 * Int(sample) - 140).clamp(0, 255)))
  clipped = picture.to_file(80, 120, pixels)
  expect guess(base, clipped) == 0.0 and guess(clipped, base) > 1000.0
}

test "sharpening is guessed at a little less than it costs" {
  soft = sitting.photograph(80, 120)
  sharp = handwork.sharpened(soft)
  cost = F64(difference.pack(soft, sharp).file.size)
  expect 0.5 * cost < guess(soft, sharp) < cost
}

// Most of the small portrait's patches have an edge, and none of the backdrop's do.
test "a toned picture prefers its master to the original, and away from edges to other tones" {
  has_edges = each(true, false)
  soft = if has_edges {
    sitting.photograph(80, 120)
  } else {
    handwork.cut(sitting.photograph(300, 300), whole)
  }

  master = handwork.sharpened(soft)
  toned = [Look.contrast, :warm, :film, :linear_gray].map(look => {
    sitting.finish(master, Order { area: whole, look })
  })

  for own in toned {
    expect guess(master, own) < guess(soft, own)
    if has_edges { continue }
    for other in toned {
      expect other == own or guess(master, own) < guess(other, own)
    }
  }

  expect guess(toned[3], master) > 10.0 * guess(master, toned[3])
}
