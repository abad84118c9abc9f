import ./helpers { sealed }

fn sample_file() -> List<u8> {
  bands: List<[u8]> = ["one".bytes, "two".bytes]
  crop = Crop { x: 300, y: 5 }
  Contents {
    original_checksum: 1,
    finished_checksum: 2,
    header: "hd",
    crop,
    colors: "c",
    bands,
  }.to_file()
}

test "the layout, worked by hand" {
  checksums = concat([u64(1).le_bytes(), u64(2).le_bytes()])
  expect sample_file() == sealed(concat([
    "RPD1",
    checksums,
    [2],
    "hd",
    [1, 0xac, 2, 5, 1],
    "c",
    [3],
    "one",
    [3],
    "two",
  ]))
}

test "any contents read back" (
  sums: (u64, u64),
  crop: Crop?,
  first: List<u8>,
  rest: List<List<u8>>,
) {
  contents = Contents {
    original_checksum: sums.0,
    finished_checksum: sums.1,
    header: first,
    crop,
    colors: first,
    bands: rest.map(band => band[..]),
  }

  file = contents.to_file()
  expect parse(file).contents == contents
}

test "the framing is counted, even where a size has more bytes than it needs" {
  expect parse(sample_file()).framing_size == 20 + 3 + 4 + 3 + 8
  padded = sealed(concat([sample_file()[..20], [0, 0, 0x81, 0x80, 0], "c"]))
  expect parse(padded).framing_size == 20 + 2 + 3 + 8
}

fn problem_with(file: [u8]) -> Problem? {
  _ = parse(file) catch problem { return problem }
  none
}

test "every flipped bit and every cut is refused" {
  file = sample_file()
  for at in 0..file.size {
    expected: Problem = if at < 4 { :not_a_difference } else { :damaged }
    expect problem_with(file[..at]) == expected
    for bit in 0..8 {
      var flipped = copy file
      flipped[at] ^= u8(1) << bit
      expect problem_with(flipped) == expected
    }
  }
}

test "bad sections are refused, even under a good checksum" {
  start = sample_file()[..20].list()
  expect problem_with(sealed(concat([start, [0, 0, 0]]))) is none
  expect problem_with(sealed(concat([start, [0, 2, 0]]))) == :damaged
  expect problem_with(sealed(concat([start, [0, 0, 0, 9, 1]]))) == :damaged
  expect problem_with(sealed(start)) == :damaged
}
