// Dodges and burns many scenes, with and without tone curves. Together, the curves and the shading
// should cost about what they do apart.
import parallel
import /src/bands { Source }
import /src/colors { Adjustment, Painter }
import /src/crop { Crop }
import /src/difference
import /src/picture { Picture }
import /src/studio/handwork { Shading }
import /src/studio/scenes { Lighting, Style, Texture }
import /src/studio/trials { Trial }
import ./harness

// What the tiles take against the picture as it was just before, with nothing to learn.
fn bytes_for_shading(before: Picture, after: Picture) -> Int {
  painter = Painter.new(Adjustment.unchanged())
  source = Source { original: before, crop: Crop { x: 0, y: 0 }, painter }
  var total = 0
  for band, pixels in after.pixels.chunks(3 * after.width * bands.height) {
    total += bands.encode(source, after.width, band * bands.height, pixels).size
  }

  total
}

fn faults(trial: Trial) -> List<Text> {
  drawn = trial.draw()
  unshaded = difference.pack(drawn.original, drawn.finished).file.size
  results = parallel.map(Shading.all, shading => {
    finished = handwork.shaded(drawn.finished, shading)
    apart = unshaded + bytes_for_shading(picture.parse(drawn.finished), picture.parse(finished))
    (shading, difference.pack(drawn.original, finished).file.size, apart)
  })

  // A scene with no grain shows less of its curves, and takes up to 11% more.
  results.filter_map(((shading, size, apart)) => {
    if size <= apart + apart / 8 { return none }
    "{trial} with {shading} takes {size} bytes, and {apart} apart"
  })
}

fn main() -> u8 {
  var all = List<Trial>()
  for style in [Style.untouched, :curves, :negative] {
    for lighting in Lighting.all {
      for texture in Texture.all {
        all.push(Trial { seed: u64(all.size + 1), style, lighting, texture })
      }
    }
  }

  chosen = harness.to_run(all, trial => trial.seed % 5 == 3)
  harness.report(chosen.flat_map(trial => faults(trial)))
}
