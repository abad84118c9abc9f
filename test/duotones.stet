// Crops many scenes and tones them, with each channel rising, falling or flat. Each crop should be
// found, in the original and in the uncut duotone, and the colors should cost little.
import parallel
import random
import /src/difference
import /src/locate
import /src/picture
import /src/studio/handwork { duotone }
import /src/studio/scenes { Lighting, Texture }
import /src/studio/trials { Trial }
import ./harness

// The most that the tiles may take, as a share of what the picture does with no original. A
// smooth scene takes so little alone that its share is larger, even if every channel rises.
table max_percent(texture: Texture) -> Int {
  :smooth => 12
  else    => 4
}

fn faults(seed: Int) -> List<Text> {
  directions = [seed % 3 - 1, seed / 3 % 3 - 1, seed / 9 % 3 - 1]
  if directions == [0, 0, 0] { return [] }

  // In the first round, a falling channel can just cancel a rising one's brightness.
  var rng = random.new(u64(seed)), black = [0.0; 3], white = [0.0; 3]
  for channel, direction in directions {
    span = if seed < 27 { [240, 120, 240][channel] } else { rng.between(100, 255) }
    half = F64(direction * span) / 2.0
    (black[channel], white[channel]) = (127.5 - half, 127.5 + half)
  }

  (lighting, texture) = (Lighting.all[seed % 4], Texture.all[seed / 4 % 4])
  drawn = Trial { seed: u64(seed), style: :untouched, lighting, texture }.draw()
  (uncut, finished) = (duotone(drawn.original, black, white), duotone(drawn.finished, black, white))
  ledger = difference.pack(drawn.original, finished).ledger
  tiles = ledger.totals().original + ledger.totals().neighbors
  alone = harness.size_alone(finished)

  var found = List<Text>()
  if ledger.crop != drawn.crop { found.push("is missed in the original") }
  if locate.find_crop(picture.parse(uncut), picture.parse(finished)) != drawn.crop {
    found.push("is missed in the uncut duotone")
  }

  if 100 * tiles >= max_percent(texture) * alone {
    found.push("takes {tiles} bytes, and {alone} alone")
  }

  found.map(fault => "seed {seed}, {lighting}, {texture}: {directions[..]} {fault}")
}

fn main() -> u8 {
  seeds = harness.to_run(List.filled_by(3 * 27, seed => seed), seed => seed % 7 == 0)
  harness.report(parallel.map(seeds, seed => faults(seed)).flat_map(found => found))
}
