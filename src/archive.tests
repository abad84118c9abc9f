import random
import ./helpers { noisy_file }

fn named(name: Str, file: [u8]) -> Version { Version { name: name.bytes, file } }

type SmallSide = Int where 1 <= it <= 6
type Sketch = (Bool, SmallSide, SmallSide)

// There are only two seeds, so that pictures often share pixels.
fn drawn(sketch: Sketch) -> List<u8> { noisy_file(u8(Int(sketch.0)), sketch.1, sketch.2) }

test "any versions come back, in any order, and take little more than their differences" (
  before: Sketch,
  after: [Sketch; 3],
  seed: u8,
) {
  set_time_limit(120s)
  original = drawn(before)
  versions = List.filled_by(3, at => named(["B", "a", "ä"][at], drawn(after[at])))
  file = make(original, versions)
  expect unpack(original, file) == versions
  for version in versions { expect extract(original, file, version.name) == version.file }
  expect file.size <= versions.sum(version => {
    difference.pack(original, version.file).file.size + version.name.size + 64
  })

  var shuffled = copy versions, rng = random.new(seed)
  rng.shuffle(edit shuffled)
  expect make(original, shuffled) == file
}

test "the refusal says what's at fault" {
  good = noisy_file(1, 1, 1)
  (a, b) = (named("a", good), named("b", good))
  expect make("GIF89a", [a]) fails :bad_original(:not_ppm)
  expect make(good, [a, named("b", "P6 1 1 255\n")]) fails :bad_version(['b'], :too_few_pixels)
  expect make(good, [a, named("\t", good)]) fails :bad_name(['\t'])
  expect make(good, [a, b, a]) fails :repeated_name(['a'])

  file = make(good, [a])
  expect extract(good, file, "b") fails :unknown_name(['b'])
  expect extract("GIF89a", file, "b") fails :wrong_original
  expect extract("GIF89a", file[..40], "b") fails :bad_archive(:damaged)
  expect extract(good, difference.pack(good, good).file, "a") fails :bad_archive(:not_an_archive)
}

test "extract rebuilds only its chain, and unpack rebuilds everything" {
  files = List.filled_by(4, seed => noisy_file(u8(seed), 2, 2))
  steps = List.filled_by(3, at => difference.pack(files[at], files[at + 1]).file)
  entries: List<Entry> = [
    Entry { name: "a", base: 2, difference: steps[2] },
    Entry { name: "b", base: none, difference: steps[0] },
    Entry { name: "c", base: 1, difference: steps[1] },
    Entry { name: "wrong base", base: 0, difference: steps[1] },
  ]
  original_checksum = container.checksum(files[0])
  forged = Catalog { original_checksum, entries }.to_file()
  expect extract(files[0], forged, "a") == files[3]
  expect extract(files[0], forged, "wrong base") fails :bad_archive(:damaged)
  expect unpack(files[0], forged) fails :bad_archive(:damaged)

  honest = Catalog { original_checksum, entries: entries[..3] }.to_file()
  expect unpack(files[0], honest)
    == [named("a", files[3]), named("b", files[1]), named("c", files[2])]
}

// This mends the archive's own checksum, so that the damage gets past it.
test "a forged archive is refused, or gives the right pictures" (changes: List<(u16, u8)>) {
  (original, finished) = (noisy_file(1, 1, 1), noisy_file(2, 3, 3))
  var file = make(original, [named("a", finished), named("b", finished)])
  end = file.size - 8
  for (place, byte) in changes { file[Int(place) % end] = byte }
  file.store_le64(end, container.checksum(file[..end]))
  versions = unpack(original, file) catch _ { return }
  expect versions.map(version => version.file) == [finished, finished]
}
