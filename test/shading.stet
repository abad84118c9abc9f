// Dodges and burns many scenes, with and without tone curves. Together, the curves and the shading
// should cost about what they do apart.
import parallel
import /src/bands { Source }
import /src/colors { Adjustment, Painter }
import /src/crop { Crop }
import /src/difference
import /src/picture { Picture }
import /src/studio/handwork { Shading }
import /src/studio/scenes { Lighting, Style, Texture }
import /src/studio/trials { Trial }

// What the tiles take against the picture as it was just before, with nothing to learn.
fn bytes_for_shading(before: Picture, after: Picture) -> Int {
  painter = Painter.new(Adjustment.unchanged())
  source = Source { original: before, crop: Crop { x: 0, y: 0 }, painter }
  var total = 0
  for band, pixels in after.pixels.chunks(3 * after.width * bands.height) {
    total += bands.encode(source, after.width, band * bands.height, pixels).size
  }

  total
}

fn main() -> u8 {
  var exit_code: u8 = 0, seed = u64(0)
  for style in [Style.untouched, :curves, :negative] {
    for lighting in Lighting.all {
      for texture in Texture.all {
        seed += 1

        // slow/edits.sh asks for all of the scenes.
        if seed % 5 != 3 and Env.args().is_empty() { continue }

        trial = Trial { seed, style, lighting, texture }
        drawn = trial.draw()
        unshaded = difference.pack(drawn.original, drawn.finished).file.size
        results = parallel.map(Shading.all, shading => {
          finished = handwork.shaded(drawn.finished, shading)
          apart =
            unshaded + bytes_for_shading(picture.parse(drawn.finished), picture.parse(finished))
          (shading, difference.pack(drawn.original, finished).file.size, apart)
        })

        for (shading, size, apart) in results {
          // A scene with no grain shows less of its curves, and takes up to 11% more.
          if size > apart + apart / 8 {
            Console.print("{trial} with {shading} takes {size} bytes, and {apart} apart")
            exit_code = 1
          }
        }
      }
    }
  }

  exit_code
}
