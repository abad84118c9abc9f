import random

test "pairs come from what was kept, and not from what was replaced" {
  var rng = random.new(1)
  original = Picture { width: 20, height: 10, header: [], pixels: rng.bytes(3 * 20 * 10) }

  // The left half is the original at half its brightness, and the right half is new.
  var pixels = List<u8>()
  for y in 0..8 {
    pixels.append(original.span(3, 1 + y, 8).map(sample => sample / 2))
    pixels.append(rng.bytes(3 * 8))
  }

  finished = Picture { width: 16, height: 8, header: [], pixels }
  pairs = collect(original, Crop { x: 3, y: 1 }, finished).pairs()
  expect pairs.size == 8 * 8
  for pair in pairs {
    expect pair.finished[..] == pair.original.map(sample => sample / 2)
  }
}

test "reversed detail is used along with the rest" {
  var rng = random.new(1)
  original = Picture { width: 4, height: 12, header: [], pixels: rng.bytes(3 * 4 * 12) }
  reversed_patches = each(1, 2)
  var pixels = copy original.pixels
  for edit sample in pixels[..3 * 16 * reversed_patches] { sample = 255 - sample }

  pairs = collect(original, Crop { x: 0, y: 0 }, Picture { ..original, pixels }).pairs()
  expect pairs.size == 3 * 16
  expect pairs.count(pair => pair.finished != pair.original) == 16 * reversed_patches
}

test "doubtful pairs only fill gaps, unless there are few sure ones" {
  known = Pair { original: [1, 2, 3], finished: [1, 2, 3] }
  (clash, fresh) = (Pair { ..known, finished: [9; 3] }, Pair { ..known, original: [1, 2, 1] })
  var doubtful = List.filled(1, [clash; patch_size])
  doubtful[0][1..3].fill(fresh)
  enough = enough_pairs.ceil_div(patch_size)
  (many, few) =
    (List.filled(enough, [known; patch_size]), List.filled(enough - 1, [known; patch_size]))
  expect trusted(many, doubtful, 2000)
    == Evidence { patches: many, loose: [fresh], pixel_count: 2000 }
  expect trusted(few, doubtful, 2000)
    == Evidence { patches: few + doubtful, loose: [], pixel_count: 2000 }
}

test "a picture that's smaller than a patch gives no pairs" {
  tiny = Picture { width: 3, height: 1, header: [], pixels: "abcdefghi" }
  expect collect(tiny, Crop { x: 0, y: 0 }, tiny).pair_count() == 0
}
