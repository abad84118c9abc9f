fn numbered(number: Int) -> Pair { Pair { original: [u8(number); 3], finished: [0; 3] } }

// Two patches and then 18 loose pairs, numbered from 0 to 49.
fn fifty() -> Evidence {
  var patches = List.filled(2, [numbered(0); patch_size])
  for at in 0..32 { patches[at / patch_size][at % patch_size] = numbered(at) }
  Evidence { patches, loose: List.filled_by(18, at => numbered(32 + at)), pixel_count: 100 }
}

test "the patches come first, and loose pairs make blocks of their own" {
  evidence = fifty()
  expect evidence.pair_count() == 50
  expect evidence.pairs() == List.filled_by(50, at => numbered(at))
  var visited = List<Pair>()
  evidence.each_pair(pair => visited.push(pair))
  expect visited == evidence.pairs()
  expect evidence.blocks().map(block => (Int(block[0].original[0]), block.size))
    == [(0, 16), (16, 16), (32, 16), (48, 2)]
}

test "scattered pairs are all loose" {
  loose = [0, 10, 20, 30, 40].map(at => numbered(at))
  expect fifty().scattered(5) == Evidence { patches: [], loose, pixel_count: 100 }
  expect fifty().scattered(99).loose == fifty().pairs()
}

test "an edit reaches every pair" {
  var evidence = fifty()
  evidence.edit_pairs((edit pair) => { pair.finished = pair.original })
  expect evidence.pairs().all(pair => pair.finished == pair.original)
}
