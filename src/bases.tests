import random
import ./helpers { noisy_file }

const side = 24

// Replaces two rows of pixels.
fn retouched(file: [u8], row: Size) -> List<u8> {
  var changed = copy file, rng = random.new(u64(100 + row))
  changed.last_items(3 * side * (side - row))[..6 * side].copy_from(rng.bytes(6 * side))
  changed
}

fn cropped(file: [u8]) -> List<u8> {
  whole = picture_of(file)
  picture.to_file(20, 20, List.filled_by(20, y => copy whole.span(3, 1 + y, 20)).join([]))
}

fn chosen_bases(original: [u8], files: [List<u8>]) -> List<Base> {
  stored = store(original, files.map(file => file[..]))
  for at, own in stored {
    base_file = if own.base is some(base) { files[base][..] } else { original }
    expect own.difference == difference.pack(base_file, files[at]).file
  }

  stored.map(own => own.base)
}

test "each round of retouching is stored against the one before" {
  set_time_limit(120s)
  var steps: List<List<u8>> = [noisy_file(1, side, side)]
  for round in 0..5 { steps.push(retouched(steps[round], 4 * round)) }
  files = [steps[4], cropped(steps[5]), steps[2], steps[5], steps[1], steps[3]]
  expect chosen_bases(steps[0], files) == [5, 3, 4, 0, none, 2]
}

test "a tie goes to the original" {
  original = noisy_file(1, side, side)
  expect chosen_bases(original, [original, cropped(original), original]) == [none, none, none]
}

test "copies are paid for once, even if they don't fit inside the original" {
  master = noisy_file(1, side, side)
  found = chosen_bases(each(noisy_file(2, side, side), cropped(master)), List.filled(6, master))
  expect found.count(base => base is none) == 1
}
