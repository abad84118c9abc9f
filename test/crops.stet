// Checks that the crop is found to the pixel, in every kind of drawn scene.
import /src/locate
import /src/picture
import /src/studio/trials
import ./harness

// The seeds of scenes with a new backdrop, where posterizing has also wiped out most of the
// sitter's grain, or in the last five, clipping has. README.md has that limit. Remove a seed if
// its crop is ever found.
const known_misses = [
  201, 205, 353, 365, 513, 525, 673, 685, 1153, 1313, 1317, 1473, 1481, 1484, 1817, 1933, 2124,
  2573, 2700,
]

fn main() -> u8 {
  var faults = List<Text>()
  for trial in trials.all() {
    drawn = trial.draw()
    found = locate.find_crop(picture.parse(drawn.original), picture.parse(drawn.finished))
    is_missed = found != drawn.crop
    if is_missed != known_misses.has(Int(trial.seed)) {
      faults.push("{if is_missed { "missed" } else { "no longer missed" }}: {trial}")
    }
  }

  harness.report(faults)
}
