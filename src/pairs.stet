// Collects the pixels that the colors are learned from. A replaced backdrop can be most of a
// picture, so they come only from patches where both pictures show the same fine detail and grain.
// Either may be reversed, as in a negative, or where a tone curve turns back.
import parallel
import ./crop { Crop }
import ./evidence { Evidence, Pair, Patch, patch_size, side }
import ./mono { Area, Masks, Mono }
import ./picture { Picture }

// A large picture's patches are spaced out, so that there are about this many.
const wanted_patches = 1 << 14

// The colors can't be learned well from fewer than this.
const enough_pairs = 1000

pub fn collect(original: Picture, crop: Crop, finished: Picture) -> Evidence {
  pixel_count = finished.width * finished.height
  spacing = max((pixel_count / wanted_patches).isqrt(), side)
  (across, down) = (finished.width - side + spacing, finished.height - side + spacing)
  (whole, part) = (Mono.of(original), Mono.of(finished))
  rows = parallel.filled_by(down / spacing, row => {
    var found = Found {}
    for column in 0..across / spacing {
      (x, y) = (column * spacing, row * spacing)
      patch = patch_at(original, crop, finished, x, y)
      if not shares_detail(patch, whole.masks, part.masks) { continue }
      if shares_grain(whole, crop, part, x, y) {
        found.sure.push(patch)
      } else {
        found.doubtful.push(patch)
      }
    }

    found
  })

  trusted(rows.flat_map(row => row.sure), rows.flat_map(row => row.doubtful), pixel_count)
}

// Sure patches share detail and grain, and doubtful ones share only detail.
data Found { sure: List<Patch> = [], doubtful: List<Patch> = [] }

// A doubtful patch gives only its pairs with a sample value that no other pair has, unless the edit
// has left hardly any grain to go by.
fn trusted(take sure: List<Patch>, doubtful: [Patch], pixel_count: Size) -> Evidence {
  if patch_size * sure.size < enough_pairs {
    return Evidence { patches: sure + doubtful, loose: [], pixel_count }
  }

  var loose = List<Pair>(), seen = [[false; 256]; 3]
  for patch in sure {
    for pair in patch { _ = mark_samples(edit seen, pair) }
  }

  for patch in doubtful {
    for pair in patch {
      if mark_samples(edit seen, pair) { loose.push(pair) }
    }
  }

  Evidence { patches: sure, loose, pixel_count }
}

// Returns whether any of the original's three samples is new.
fn mark_samples(edit seen: [[Bool; 256]; 3], pair: Pair) -> Bool {
  var is_new = false
  for channel, sample in pair.original {
    if not replace(edit seen[channel][Int(sample)], true) { is_new = true }
  }

  is_new
}

// A patch has too few votes by itself, so its grain is compared this far around it too.
const border = 2

// A new backdrop can have the old one's shading or stripes, but not its grain.
fn shares_grain(original: Mono, crop: Crop, finished: Mono, x: Int, y: Int) -> Bool {
  area = Area {
    left: max(x - border, 0),
    top: max(y - border, 0),
    right: min(x + side + border, finished.picture.width),
    bottom: min(y + side + border, finished.picture.height),
  }

  votes = mono.compare_grain(original, crop, finished, area)
  votes.lead.abs() > 2 * votes.count / 5 + 1
}

fn patch_at(original: Picture, crop: Crop, finished: Picture, x: Int, y: Int) -> Patch {
  var patch = [Pair { original: [0; 3], finished: [0; 3] }; patch_size]
  for row in 0..side {
    before = original.span(crop.x + x, crop.y + y + row, side)
    after = finished.span(x, y + row, side)
    for column in 0..side {
      patch[row * side + column].original.copy_from(before.chunk(column, 3))
      patch[row * side + column].finished.copy_from(after.chunk(column, 3))
    }
  }

  patch
}

// Tests whether the changes in brightness from pixel to pixel have a correlation beyond ±0.7.
fn shares_detail(patch: Patch, original: Masks, finished: Masks) -> Bool {
  var products = 0, original_squares = 0, finished_squares = 0
  for line in 0..side {
    for step in 1..side {
      (along, down) = (line * side + step, step * side + line)
      for (from, to) in [(along - 1, along), (down - side, down)] {
        before = change(patch[from].original, patch[to].original, original)
        after = change(patch[from].finished, patch[to].finished, finished)
        products += before * after
        original_squares += before * before
        finished_squares += after * after
      }
    }
  }

  2 * products * products > original_squares * finished_squares
}

inline fn change(from: [u8; 3], to: [u8; 3], masks: Masks) -> Int {
  mono.brightness(to, 0, masks) - mono.brightness(from, 0, masks)
}
