// Checks that the sitter's colors are learned, whichever way a curve runs and whatever the new
// backdrop is. There's no crop, so any stripes in the two backdrops line up.
import parallel
import /src/colors { Painter }
import /src/crop { Crop }
import /src/learn
import /src/pairs
import /src/picture { Picture }
import /src/studio/canvas { whole_of }
import /src/studio/scenes { Grade, Lighting, Style, Texture }
import /src/studio/trials
import ./harness

const width = 240
const height = 300

table Edit  | style: Style {
  untouched | :untouched
  curves    | :curves
  negative  | :negative
  solarized | :curves
  mix       | :mix
  profile   | :profile
  leveled   | :levels_then_saturation
}

fn Edit.apply(self, seed: u64, original: [u8]) -> List<u8> {
  var file = Grade.new(seed, @style).finish(original, whole_of(original))
  if self is :solarized {
    // The curve turns back in the middle of the picture's own range.
    edit pixels = file.last_items(3 * width * height)
    mean = pixels.sum(sample => Int(sample)) / pixels.size
    for edit sample in pixels { sample = u8((Int(sample) - mean).abs()) }
  }

  file
}

// Returns how many of each thousand samples in the oval the learned adjustment gets wrong, or none
// if levels have turned 99% of them black, which leaves nothing to learn.
fn misses_per_thousand(original: Picture, finished: Picture) -> Int? {
  found = pairs.collect(original, Crop { x: 0, y: 0 }, finished)
  var painted = List.filled(original.pixels.size, u8(0)), misses = 0, count = 0, blacks = 0
  Painter.new(learn.adjustment(found)).paint(original.pixels, edit painted)
  for at, sample in finished.pixels {
    if trials.is_in_oval(finished, at / 3 % width, at / 3 / width) {
      count += 1
      blacks += Int(sample == 0)
      misses += Int(sample != painted[at])
    }
  }

  if 100 * blacks >= 99 * count { none } else { 1000 * misses / count }
}

// Colors that are learned from the wrong pixels get most samples wrong. But no patch that a curve's
// turn runs through is recognized, and among stripes that's many of them, as README.md says.
table max_misses(change: Edit, texture: Texture, new_texture: Texture) -> Int {
  :solarized | :striped | :striped => 400
  :solarized | _        | _        => 60
  _          | _        | _        => 50
}

fn main() -> u8 {
  var faults = List<Text>(), seed = u64(0)
  for lighting in Lighting.all {
    for texture in Texture.all {
      for new_texture in Texture.all {
        seed += 2
        original_file = scenes.scene(seed, width, height, lighting, texture)
        backdrop = scenes.scene(seed + 1, width, height, lighting, new_texture)
        original = picture.parse(original_file)
        results = parallel.map(Edit.all, change => {
          sitter = change.apply(seed, original_file)
          finished = trials.cut_out(sitter, backdrop)
          (change, misses_per_thousand(original, picture.parse(finished)))
        })

        for (change, outcome) in results {
          if outcome is some(misses) and misses > max_misses(change, texture, new_texture) {
            faults.push("{change}, {lighting}, {texture} on {new_texture}: {misses} in 1,000 wrong")
          }
        }
      }
    }
  }

  harness.report(faults)
}
