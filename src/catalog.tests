import ./container { Contents }
import ./helpers { sealed }

// A difference file of 42 bytes.
fn stub() -> List<u8> {
  Contents {
    original_checksum: 1,
    finished_checksum: 2,
    header: "P6 3 2 255\n",
    crop: none,
    colors: "",
    bands: [],
  }.to_file()
}

fn file_of(versions: [(Str, Base)]) -> List<u8> {
  difference = stub()
  entries = versions.map(((name, base)) => Entry { name, base, difference })
  Catalog { original_checksum: 7, entries }.to_file()
}

fn sample_file() -> List<u8> { file_of([("a", 1), ("bc", none)]) }

test "the layout, worked by hand" {
  (first, second) = (concat([[1], "a", [2, 42], stub()]), concat([[2], "bc", [0, 42], stub()]))
  file = sealed(concat(["RPA1", u64(7).le_bytes(), [2], first, second]))
  expect sample_file() == file

  parsed = parse(file)
  expect parsed.catalog.to_file() == file
  expect parsed.framing_size == 13 + 4 + 5 + 8
  expect parsed.catalog.entries[0].header() == picture.Header { width: 3, height: 2, size: 11 }
}

fn problem_with(file: [u8]) -> Problem? {
  _ = parse(file) catch problem { return problem }
  none
}

test "every flipped bit, cut and added byte is refused" {
  file = sample_file()
  expect problem_with(concat([file, [0]])) == :damaged
  expect problem_with(sealed(file)) == :damaged
  for at in 0..file.size {
    expected: Problem = if at < 4 { :not_an_archive } else { :damaged }
    expect problem_with(file[..at]) == expected
    expect problem_with(concat([file[..at], [0], file[at..]])) == expected
    for bit in 0..8 {
      var flipped = copy file
      flipped[at] ^= u8(1) << bit
      expect problem_with(flipped) == expected
    }
  }
}

test "bad names, chains and differences are refused, even under a good checksum" {
  forged = each(
    file_of([]),
    file_of([("b", none), ("a", none)]),
    file_of([("a", none), ("a", none)]),
    file_of([("a\n", none)]),
    file_of([("a", 0)]),
    file_of([("a", 1)]),
    file_of([("a", 1), ("b", 0), ("c", none)]),
    sealed(concat([sample_file()[..12], [1, 1], "a", [0, 2], "no"])),
    sealed(sample_file()[..13 + 4 + 42]),
  )
  expect problem_with(forged) == :damaged
}

test "a name is UTF-8, with no control character" {
  expect is_name(each("Wallet 2.ppm", "Zoë, 5×7", "-o", " ", "a\\b"))
  expect not is_name(each("", "a/b", "a\tb", "\u{0}", "\u{7f}", "\u{85}"))
  expect not is_name([0x61, 0xff])
}
