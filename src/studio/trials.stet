// Draws an original and a finished picture from a seed, for tests that know the right answer.
import math { pi }
import random
import /src/crop { Crop }
import /src/picture { Picture }
import ./canvas { Rectangle, color_at, draw, picture_of }
import ./scenes { Grade, Lighting, Style, Texture }

// With a `new_backdrop`, all but an oval in the middle is replaced by another scene.
pub data Trial {
  seed: u64,
  style: Style,
  lighting: Lighting,
  texture: Texture,
  new_backdrop: Texture? = none,
}

// The two PPM files.
pub data Drawn { original: List<u8>, finished: List<u8>, crop: Crop }

pub fn Trial.draw(self) -> Drawn {
  var rng = random.new(@seed)
  (width, height) = (rng.between(160, 280), rng.between(200, 360))
  (x, y) = (rng.below(321 - width), rng.below(401 - height))
  original = scenes.scene(@seed, 320, 400, @lighting, @texture)
  var finished = Grade.new(@seed, @style).finish(original, Rectangle { x, y, width, height })
  if @new_backdrop is some(texture) {
    backdrop = scenes.scene(@seed + 100_000, width, height, @lighting, texture)
    finished = cut_out(finished, backdrop)
  }

  Drawn { original, finished, crop: Crop { x, y } }
}

// The oval takes up 30% of the finished picture.
pub fn is_in_oval(finished: Picture, x: Int, y: Int) -> Bool {
  (across, down) = (F64(x) / F64(finished.width) - 0.5, F64(y) / F64(finished.height) - 0.5)
  pi * (across * across + down * down) < 0.3
}

// Returns the PPM file of the sitter's oval, with the backdrop around it.
pub fn cut_out(sitter_file: [u8], backdrop_file: [u8]) -> List<u8> {
  (sitter, backdrop) = (picture_of(sitter_file), picture_of(backdrop_file))
  draw(sitter.width, sitter.height, 0, (x, y, edit _rng) => {
    if is_in_oval(sitter, x, y) { color_at(sitter, x, y) } else { color_at(backdrop, x, y) }
  })
}

// Every kind of scene and adjustment, twice over, with its own backdrop and each kind of new one.
pub fn all() -> List<Trial> {
  var found = List<Trial>(), backdrops: List<Texture?> = [none]
  for texture in Texture.all { backdrops.push(texture) }
  twice_over = backdrops + backdrops

  // The styles go ten at a time, so that a new one doesn't change the first ten's seeds.
  for styles in Style.all.chunks(10) {
    for new_backdrop in twice_over {
      for style in styles {
        for lighting in Lighting.all {
          for texture in Texture.all {
            found.push(Trial { seed: u64(found.size + 1), style, lighting, texture, new_backdrop })
          }
        }
      }
    }
  }

  found
}
