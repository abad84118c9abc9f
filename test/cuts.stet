// Moves parts of many scenes about, and archives each result with some plain cuts of it. No cut
// should take more than it does against its master, wherever the two seem to lie in the original.
import parallel
import random { Rng }
import /src/bases
import /src/difference
import /src/studio/canvas { Rectangle }
import /src/studio/handwork { cut, moved, sharpened }
import /src/studio/scenes { Lighting, Texture }
import ./harness

const width = 320
const height = 400

// Returns a rectangle inside this one, whose sides are at least this percentage of its own.
fn part_of(whole: Rectangle, percent: Int, edit rng: Rng) -> Rectangle {
  across = whole.width * rng.between(percent, 95) / 100
  down = whole.height * rng.between(percent, 95) / 100
  (x, y) = (rng.below(whole.width - across + 1), rng.below(whole.height - down + 1))
  Rectangle { x: whole.x + x, y: whole.y + y, width: across, height: down }
}

fn faults(seed: Int) -> List<Text> {
  var rng = random.new(u64(seed))
  original =
    scenes.scene(u64(seed), width, height, Lighting.all[seed % 4], Texture.all[seed / 4 % 4])
  whole = Rectangle { x: 0, y: 0, width, height }

  // The area may be most of the master. A long move leaves much of it there twice.
  area = part_of(whole, 45, edit rng)
  (x, y) = (rng.below(width - area.width + 1), rng.below(height - area.height + 1))
  master = sharpened(moved(original, area, x - area.x, y - area.y))

  corner = Rectangle { ..part_of(whole, 30, edit rng), x: 0, y: 0 }
  parts = [
    area,
    part_of(area, 50, edit rng),
    part_of(whole, 30, edit rng),
    corner,
    Rectangle { ..area, x: 0, width },
  ]
  parts.filter_map(part => {
    own = cut(master, part)
    size = bases.store(original, [own, master])[0].difference.size
    by_hand = difference.pack(master, own).file.size
    if size <= by_hand { return none }
    "seed {seed}: {part.width} x {part.height} takes {size} bytes, and {by_hand} by hand"
  })
}

fn main() -> u8 {
  seeds = harness.to_run(List.filled_by(16, seed => seed), seed => seed % 7 == 0)
  harness.report(parallel.map(seeds, seed => faults(seed)).flat_map(found => found))
}
