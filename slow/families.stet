// Archives drawn families of versions, each made from an earlier one, and compares the size with
// what packing each against its parent by hand would take. It runs for a few minutes:
//
//   stet build slow/families.stet -o tmp/families && tmp/families
import parallel
import random { Rng }
import /src/archive { Version }
import /src/difference
import /src/picture
import /src/studio/canvas { Rectangle }
import /src/studio/handwork
import /src/studio/scenes { Grade, Lighting, Style, Texture }
import /src/studio/trials
import /test/harness

const family_count = 96
const family_size = 10

// These are percentages of the size by hand. Only the known misses may reach `miss`, and the owner
// has accepted those.
const max_usual = 100
const miss = 105
const max_worst = 115
const known_misses = [27, 30, 49, 53]

// Returns a crop of the parent, perhaps with new colors or a new backdrop.
fn child_of(parent_file: [u8], edit rng: Rng) -> List<u8> {
  parent = picture.parse(parent_file)
  (seed, cut) = (u64(rng.below(1_000_000)), if rng.chance(0.5) { 0 } else { rng.between(1, 30) })
  (width, height) = (parent.width - cut, parent.height - cut)
  style = if rng.chance(0.3) { Style.untouched } else { Style.all[rng.below(Style.all.size)] }
  area = Rectangle { x: cut / 3, y: cut / 2, width, height }
  file = Grade.new(seed, style).finish(parent_file, area)
  if rng.chance(0.75) { return file }

  backdrop = scenes.scene(seed, width, height, :even, :smooth)
  trials.cut_out(file, backdrop)
}

// Returns the archive's size, as a percentage of the size by hand.
fn percent(number: Int) -> Int {
  var rng = random.new(u64(number))
  (lighting, texture) = (Lighting.all[number % 4], Texture.all[number / 4 % 4])
  original = scenes.scene(u64(number), 240, 300, lighting, texture)

  // Every third master has nothing of the original's, as if it had been resized or mirrored.
  soft = scenes.scene(u64(number + 1000 * Int(number % 3 == 0)), 240, 300, lighting, texture)
  var files: List<List<u8>> = [handwork.sharpened(soft)]
  var by_hand = difference.pack(original, files[0]).file.size
  while files.size < family_size {
    parent = files[if rng.chance(0.5) { 0 } else { rng.below(files.size) }]
    child = child_of(parent, edit rng)
    by_hand += difference.pack(parent, child).file.size
    files.push(child)
  }

  rng.shuffle(edit files)
  versions = List.filled_by(files.size, at => Version { name: "{at}".bytes, file: files[at] })
  100 * archive.make(original, versions).size / by_hand
}

fn main() -> u8 {
  percents = parallel.filled_by(family_count, number => percent(number))
  sorted = percents.sorted()
  (usual, worst) = (sorted[family_count / 2], sorted[family_count - 1])
  Console.print("{usual}% of the size by hand, and {worst}% at worst")

  var faults = List<Text>()
  if usual > max_usual { faults.push("the usual family takes {usual}%") }
  for number, share in percents {
    if share > max_worst or (share >= miss and not known_misses.has(number)) {
      faults.push("family {number} takes {share}%")
    }
  }

  harness.report(faults)
}
